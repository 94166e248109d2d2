// Compares everyone's booklet with a plain model of one concert, which is written from NOTES.md and
// uses none of the server's code.
import calls { CallError, Seen }
import server/scenarios { kill, start }
import ./booklets
import ./main { play }
import ./parts
import ./test_calls { Performer, TestConcert, TestSong }
import ./test_company { Company, set_up }

with scenarios

type Who = oud | qanun | dalia | karim

table Act          | title: Str | singer: Who {
  layali_for_dalia | "Layali"   | :dalia
  layali_for_karim | "Layali"   | :karim
  sabah_for_dalia  | "Sabah"    | :dalia
  sabah_for_karim  | "Sabah"    | :karim
}

type Step =
  | add(Act)
  | take_out_first
  | move_last_to_top
  | publish
  | release(Act)
  | withdraw(Act)
  | toggle_qanun
  | update_layali

// ## The model

// The qanun only ever plays in Layali.
data Release { act: Act, number: Int, has_qanun: Bool, is_on_stands: Bool = true }

data Model {
  releases: List<Release> = [
    Release { act: :layali_for_dalia, number: 1, has_qanun: true },
    Release { act: :layali_for_karim, number: 2, has_qanun: true },
    Release { act: :sabah_for_karim, number: 1, has_qanun: false },
  ],
  has_qanun: Bool = true,
  draft: List<Act> = [:layali_for_dalia, :sabah_for_karim, :layali_for_karim],
  published: List<Act> = [],
}

fn Release.is_for(self, who: Who) -> Bool {
  who is :oud or who == @act.singer or (who is :qanun and @has_qanun)
}

fn Model.on_stands(self, act: Act) -> Release? {
  @releases.first_where(it => it.act == act and it.is_on_stands)
}

fn Model.next_number(self, act: Act) -> Int { @releases.count(it => it.act.title == act.title) + 1 }

fn Model.take_off(edit self, act: Act) {
  for edit it in @releases {
    if it.act == act { it.is_on_stands = false }
  }
}

// Returns false if the step is refused.
fn Model.apply(edit self, step: Step) -> Bool {
  match step {
    :add(act) => @draft.push(act)
    :take_out_first => if not @draft.is_empty() { _ = @draft.remove(0) }
    :move_last_to_top => if @draft.pop() is some(last) { @draft.insert(0, last) }
    :publish => {
      if @draft.is_empty() or @draft.any(it => @on_stands(it) is none) { return false }
      @published = @draft
    }
    :release(act) => {
      @take_off(act)
      has_qanun = @has_qanun and act.title == "Layali"
      @releases.push(Release { act, number: @next_number(act), has_qanun })
    }
    :withdraw(act) => @take_off(act)
    :toggle_qanun => @has_qanun = not @has_qanun
    :update_layali => {
      out_of_date = @releases.filter(
        it => it.is_on_stands and it.act.title == "Layali" and it.has_qanun != @has_qanun
      )
      if out_of_date.is_empty() { return false }
      for it in out_of_date { _ = @apply(:release(it.act)) }
    }
  }

  true
}

// Is empty if they can't see the concert.
fn Model.booklet(self, who: Who) -> List<Text> {
  if not @releases.any(it => @published.has(it.act) and it.is_for(who)) { return [] }
  @published.map(act => {
    under = match @on_stands(act) {
      none => "withdrawn"
      some(release) => if release.is_for(who) { "{release.number}" } else { "" }
    }

    "{act.title} for {act.singer.name}: {under}"
  })
}

// ## The server

fn performer(company: Company, who: Who) -> Performer {
  [copy company.oud, copy company.qanun, copy company.dalia, copy company.karim][Int(who)]
}

fn song_of(company: Company, act: Act) -> TestSong {
  if act.title == "Layali" { company.layali } else { company.sabah }
}

fn send(company: Company, concert: TestConcert, step: Step, model: Model) fails CallError {
  match step {
    :add(act) => concert.add_item(song_of(company, act).id, performer(company, act.singer).id)
    :take_out_first => if not model.draft.is_empty() { concert.take_out(0) }
    :move_last_to_top => if not model.draft.is_empty() { concert.move_to_top(model.draft.size - 1) }
    :publish => concert.publish()
    :release(act) => {
      // No earlier release of the song has this shift, so it isn't refused as a repeat.
      singer = performer(company, act.singer)
      _ = song_of(company, act).release(singer.id, model.next_number(act))
    }
    :withdraw(act) => if model.on_stands(act) is some(release) {
      song_of(company, act).withdraw(release.number)
    }
    :toggle_qanun => company.layali.edit_phrase("B", phrase => {
      phrase.instrument_ids = [company.oud.id]
      if not model.has_qanun { phrase.instrument_ids.push(company.qanun.id) }
    })
    :update_layali => _ = company.layali.update_all()
  }
}

fn booklet_of(reader: Performer, concert: TestConcert) -> List<Text> {
  is_listed = reader.client.send(Server.booklets.mine()).size == 1
  booklet = reader.client.send(Server.booklets.open(concert.id, none)) catch refusal {
    expect refusal.kind is :not_found and not is_listed
    return []
  }

  expect is_listed
  booklet.pages.map(page => {
    var under = if page.item.is_withdrawn { Text("withdrawn") } else { Text("") }
    for sheet in page.sheets {
      entry = sheet.entry
      expect sheet
        == reader.client.send(Server.parts.sheet(entry.song_id, entry.singer_id, reader.id, none))
      if entry.standing is :current(cover) { under.add("{cover.number}") }
    }

    "{page.item.title} for {page.item.singer.lower_ascii()}: {under}"
  })
}

fn is_accepted(company: Company, concert: TestConcert, step: Step, model: Model) -> Bool {
  send(company, concert, step, model) catch refusal {
    expect refusal.kind is :invalid
    return false
  }

  true
}

// Publishing after each round keeps most runs from being all drafts.
test "every booklet is what the model says, whatever the director does" (rounds: [[Step; 3]; 4]) {
  set_time_limit(2m)
  play(() => {
    company = set_up()
    concert = company.draft_thursday()
    var model = Model {}
    for round in rounds {
      for step in [round[0], round[1], :publish, round[2]] {
        expect is_accepted(company, concert, step, model) == model.apply(step)
        for who in Who.all {
          expect booklet_of(performer(company, who), concert) == model.booklet(who)
        }
      }
    }

    kill()
    start([])
    for who in Who.all {
      expect booklet_of(performer(company, who), concert) == model.booklet(who)
    }
  })
}
