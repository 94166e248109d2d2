// Compares the server with a plain model of the small band's book, which is written from NOTES.md
// and uses none of the server's code. The proofs would let a mutation refuse too much, and begin
// after the notes have been typed, so this goes from a director's call to what each musician reads.
import calls { Edit, Seen }
import tasks
import server/scenarios { Call, TestClient, kill, start }
import ./instruments
import ./main { play }
import ./parts
import ./phrases
import ./releases
import ./singers
import ./test_band { Band }
import ./test_calls { Performer, instrument_edit, saved_instrument }
import ./updates

with scenarios

// Karim has Dalia's range, and no account.
type Who = dalia | karim

// The edits toggle, so that a second one undoes the first. A step is for Dalia unless it names
// Karim.
type Step =
  | release_as_written
  | release_lower
  | release_for_karim
  | update_all
  | withdraw
  | withdraw_karims
  | retype_verse
  | respell_intro
  | rest_nay_in_intro
  | rest_nay_in_verse
  | swap_phrases
  | change_oud_clef
  | narrow_nay
  | narrow_nay_and_withdraw
  | remove_singer
  | confirm
  | confirm_karims

fn Step.shift(self) -> Int {
  if self is :release_lower | :release_for_karim { -10 } else { 0 }
}

fn Step.singer(self) -> Who {
  if self is :release_for_karim | :withdraw_karims | :confirm_karims { :karim } else { :dalia }
}

fn Step.label(self) -> Str {
  if self is :respell_intro | :rest_nay_in_intro { "Intro" } else { "Verse" }
}

// ## The model

// The oud plays both phrases, and the verse is sung.
data Tune { label: Text, pitches: List<Int>, is_respelled: Bool = false, has_nay: Bool = true }
data Played { label: Text, pitches: List<Int>, is_respelled: Bool }

data Parts {
  singer: Who,
  shift: Int,
  draft: List<Tune>,
  voice: List<Played>,
  oud: List<Played>,
  is_oud_in_bass: Bool,
  nay: List<Played>,
}

data Model {
  draft: List<Tune> = [
    Tune { label: "Intro", pitches: [114, 110, 106] },
    Tune { label: "Verse", pitches: [100, 103, 106, 110] },
  ],
  is_oud_in_bass: Bool = false,
  nay_has_d4: Bool = true,
  has_dalia: Bool = true,
  releases: List<Parts> = [],
  on_stands: Map<Who, Int> = Map(),
  read_by_nadia: List<Int> = [],
}

fn Model.nay_can_play(self, pitch: Int) -> Bool {
  92 <= pitch <= 134
    and (pitch % 2 == 0 or pitch % 24 is 7 | 17 | 21)
    and (@nay_has_d4 or pitch != 100)
}

fn moved(tune: Tune, by: Int) -> Played {
  Played {
    label: tune.label,
    pitches: tune.pitches.map(it => it + by),
    is_respelled: tune.is_respelled,
  }
}

// Everyone can manage both of the steps' shifts, though the nay may have to go up an octave.
fn Model.parts(self, singer: Who, shift: Int) -> Parts {
  Parts {
    singer,
    shift,
    draft: @draft,
    voice: @draft.filter(it => it.label == "Verse").map(it => moved(it, shift)),
    oud: @draft.map(it => moved(it, shift)),
    is_oud_in_bass: @is_oud_in_bass,
    nay: @draft.filter(it => it.has_nay).map(tune => {
      fits = tune.pitches.all(it => @nay_can_play(it + shift))
      moved(tune, if fits { shift } else { shift + 24 })
    }),
  }
}

fn Model.released(self, singer: Who) -> Parts? { @releases[(try @on_stands.get(singer)) - 1] }

fn Model.has(self, singer: Who) -> Bool { singer is :karim or @has_dalia }

fn Model.place(self, label: Str) -> Int { @draft.find_where(it => it.label == label) else never }

fn Model.needs_d4(self, singer: Who) -> Bool {
  @released(singer) is some(parts) and parts.nay.any(it => it.pitches.has(100))
}

// The parts that would replace each release that's out of date, lowest number first.
fn Model.corrections(self) -> List<Parts> {
  @on_stands.values().sorted().filter_map(number => {
    released = @releases[number - 1]
    now = @parts(released.singer, released.shift)
    if now == released { none } else { now }
  })
}

// Takes a step that was chosen on a screen which showed `seen`. Returns false if it's refused.
fn Model.apply(edit self, step: Step, seen: Model) -> Bool {
  singer = step.singer()
  match step {
    :release_as_written | :release_lower | :release_for_karim => {
      parts = @parts(singer, step.shift())
      is_as_seen =
        parts == seen.parts(singer, step.shift()) and @releases.size == seen.releases.size
      if not @has(singer) or not is_as_seen or @released(singer) == parts { return false }
      @releases.push(parts)
      @on_stands[singer] = @releases.size
    }
    :update_all => {
      corrections = @corrections()
      if corrections != seen.corrections() or @releases.size != seen.releases.size { return false }
      for parts in corrections {
        @releases.push(parts)
        @on_stands[parts.singer] = @releases.size
      }
    }
    :withdraw | :withdraw_karims => {
      number = @on_stands.get(singer) else return true
      if number != seen.on_stands.get(singer) { return false }
      _ = @on_stands.swap_remove(singer)
    }
    :retype_verse | :respell_intro | :rest_nay_in_intro | :rest_nay_in_verse => {
      at = @place(step.label())
      edit tune = @draft[at]
      if tune != seen.draft[seen.place(step.label())] { return false }
      if step is :retype_verse {
        tune.pitches[1] = if tune.pitches[1] == 103 { 102 } else { 103 }
      } else if step is :respell_intro {
        tune.is_respelled = not tune.is_respelled
      } else {
        tune.has_nay = not tune.has_nay
      }
    }
    :swap_phrases => if @draft[0].label == seen.draft[0].label { @draft.reverse() }
    :change_oud_clef => {
      if @is_oud_in_bass != seen.is_oud_in_bass { return false }
      @is_oud_in_bass = not @is_oud_in_bass
    }
    :narrow_nay | :narrow_nay_and_withdraw => {
      if @nay_has_d4 != seen.nay_has_d4 { return false }
      clashing = Who.all.filter(it => @nay_has_d4 and @needs_d4(it))
      if clashing.any(it => step is :narrow_nay or @on_stands.get(it) != seen.on_stands.get(it)) {
        return false
      }

      for it in clashing { _ = @on_stands.swap_remove(it) }

      @nay_has_d4 = not @nay_has_d4
    }
    :remove_singer => {
      if @on_stands.has(:dalia) { return false }
      @has_dalia = false
    }
    :confirm | :confirm_karims => {
      number = @on_stands.get(singer) else return false
      if number != seen.on_stands.get(singer) or @releases[number - 1].nay.is_empty() {
        return false
      }

      @read_by_nadia.push(number)
    }
  }

  true
}

// What one musician sees. `changed` has the labels of the phrases that are new or have other notes.
data Reading {
  number: Int,
  since: List<Int>,
  is_read: Bool,
  lines: List<Played>,
  changed: List<Text>,
  removed: List<Text>,
  is_reordered: Bool,
  has_new_clef: Bool,
}

type Stand = no_part | withdrawn | left_out | current(Reading)

// `history` has this musician's part in each release.
fn Model.stand(
  self,
  singer: Who,
  history: [List<Played>],
  read: [Int],
  is_oud: Bool = false,
) -> Stand {
  with_part = List.filled_by(history.size, i => i + 1).filter(it => not history[it - 1].is_empty())
  with_singer = with_part.filter(it => @releases[it - 1].singer == singer)
  if with_singer.is_empty() { return :no_part }
  number = @on_stands.get(singer) else return :withdrawn
  lines = history[number - 1]
  if lines.is_empty() { return :left_out }

  earlier =
    (if with_singer[0] < number { with_singer } else { with_part }).filter(it => it < number)
  known = earlier.filter(it => not earlier.any(later => it < later and read.has(later)))
  written = @releases[number - 1].draft.map(it => moved(it, 0))
  befores: List<List<Played>> = if known.is_empty() {
    [written.filter(it => labels(lines).has(it.label))]
  } else {
    known.map(it => copy history[it - 1])
  }

  :current(Reading {
    number,
    since: if known.is_empty() { [0] } else { known.reversed() },
    is_read: read.has(number),
    lines,
    changed: labels(lines.filter(it => befores.any(before => not before.has(it)))),
    removed: @draft.map(it => copy it.label).filter(label => {
      not labels(lines).has(label) and befores.any(before => labels(before).has(label))
    }),
    is_reordered: lines.size == 2
      and befores.any(before => labels(before) == labels(lines).reversed()),
    has_new_clef: is_oud
      and known.any(it => @releases[it - 1].is_oud_in_bass != @releases[number - 1].is_oud_in_bass),
  })
}

fn labels(lines: [Played]) -> List<Text> { lines.map(it => copy it.label) }

// Omar's, Nadia's and Dalia's with Dalia singing, and then with Karim.
fn Model.stands(self) -> List<Stand> {
  sung_by_dalia =
    @releases.map(it => if it.singer is :dalia { copy it.voice } else { List<Played>() })
  Who.all.flat_map(singer => [
    @stand(singer, @releases.map(it => copy it.oud), [], is_oud: true),
    @stand(singer, @releases.map(it => copy it.nay), @read_by_nadia),
    if @has_dalia { @stand(singer, sung_by_dalia, []) } else { :no_part },
  ])
}

// ## The server

// The band, with Karim as its second singer.
data Book { band: Band, karim_id: Text }

fn set_up() -> Book {
  band = test_band.set_up()
  karim = singers.Details { name: "Karim", lowest: "G3", highest: "G4" }
  Book { karim_id: band.director.send(Server.singers.add(karim)), band }
}

fn Book.id_of(self, singer: Who) -> Text {
  if singer is :dalia { @band.dalia.id } else { @karim_id }
}

// The call that the page would make now. Returns none if it would have no button for this step.
fn prepare(book: Book, step: Step, seen: Model) -> Call? {
  Band { director, oud, nay, layali, .. } = book.band
  (singer_id, on_stands) = (book.id_of(step.singer()), seen.on_stands.get(step.singer()))
  match step {
    :release_as_written | :release_lower | :release_for_karim => {
      if not seen.has(step.singer()) { return none }
      director.new_call(Server.releases.release(layali.choose(singer_id, step.shift()), ""))
    }
    :update_all => {
      plan = layali.update_plan()
      expect plan.out_of_date.map(it => some(it.number))
        == seen.corrections().map(it => seen.on_stands.get(it.singer))
      if plan.out_of_date.is_empty() { return none }
      director.new_call(Server.updates.release_all(Seen.of(plan), ""))
    }
    :withdraw | :withdraw_karims =>
      director.new_call(Server.releases.withdraw(layali.id, try on_stands))
    :retype_verse | :respell_intro | :rest_nay_in_intro | :rest_nay_in_verse => {
      saved = layali.phrase(step.label())
      var edited = copy saved.details
      if step is :retype_verse {
        edited.notes = if edited.notes.contains("Ed") { "re4 mib fa sol" } else { "D4 Ed F G" }
      } else if step is :respell_intro {
        edited.notes = if edited.notes.contains("#") { "A4 G F" } else { "A4 G E#" }
      } else {
        edited.instrument_ids = if edited.instrument_ids.size == 2 {
          [oud.id]
        } else {
          [oud.id, nay.id]
        }
      }

      director.new_call(Server.phrases.update(layali.id, saved.id, Edit.of(saved.details, edited)))
    }
    :swap_phrases =>
      director.new_call(Server.phrases.move(layali.id, layali.phrase(seen.draft[0].label).id, none))
    :change_oud_clef => {
      change = instrument_edit(director, oud.id, it => {
        it.clef = if seen.is_oud_in_bass { :tenor } else { :bass }
      })

      director.new_call(Server.instruments.update(oud.id, [], change))
    }
    :narrow_nay | :narrow_nay_and_withdraw => {
      saved = saved_instrument(director, nay.id).details
      edited = instruments.Details { ..saved, gaps: if seen.nay_has_d4 { "D4" } else { "" } }
      agreed = if step is :narrow_nay {
        []
      } else {
        director.send(Server.instruments.clashes(nay.id, edited))
      }

      director.new_call(Server.instruments.update(nay.id, agreed, Edit.of(saved, edited)))
    }
    :remove_singer => director.new_call(
      Server.singers.remove(
        Seen.of(try director.send(Server.singers.list()).first_where(it => it.id == singer_id))
      )
    )
    :confirm | :confirm_karims =>
      nay.client.new_call(Server.parts.confirm(layali.id, nay.id, Seen.of(try on_stands)))
  }
}

// A refusal has to be the mutation's own. One from the store's rules would be a 500.
fn is_accepted(call: Call) -> Bool {
  status = call.send().status()
  expect status < 500
  status < 300
}

fn stand_of(reader: Performer, book: Book, singer: Who) -> Stand {
  sheet = reader.sheet(book.band.layali, book.id_of(singer)) catch refusal {
    expect refusal.kind is :not_found
    return :no_part
  }

  lines = sheet.marked.lines
  match sheet.entry.standing {
    :withdrawn => :withdrawn
    :left_out(_) => :left_out
    :current(cover) => :current(Reading {
      number: cover.number,
      since: sheet.marked.since,
      is_read: sheet.entry.receipt is :read,
      lines: lines.map(line => Played {
        label: line.label,
        pitches: line.notes.map(it => Int(it.pitch)),
        is_respelled: line.notes.any(it => it.accidental is :sharp),
      }),
      changed: lines
        .filter(line => line.marks.any(it => it.what.change is not :unchanged))
        .map(it => copy it.label),
      removed: sheet.marked.removed.map(it => copy it.what.label),
      is_reordered: lines.any(line => line.marks.any(it => it.what.is_reordered)),
      has_new_clef: not sheet.marked.old_clefs.is_empty(),
    })
  }
}

fn stands_of(book: Book) -> List<Stand> {
  Who.all.flat_map(singer => [
    stand_of(book.band.oud, book, singer),
    stand_of(book.band.nay, book, singer),
    stand_of(book.band.dalia, book, singer),
  ])
}

// ## Comparing them

data Pending { step: Step, seen: Model, call: Call }

fn pending(book: Book, step: Step, model: Model) -> Pending? {
  Pending { step, seen: model, call: try prepare(book, step, model) }
}

fn send_and_compare(book: Book, edit model: Model, sent: Pending) {
  expect is_accepted(sent.call) == model.apply(sent.step, sent.seen)
  expect stands_of(book) == model.stands()
}

fn take_steps(book: Book, edit model: Model, steps: [Step]) {
  for step in steps {
    if pending(book, step, model) is some(next) { send_and_compare(book, edit model, next) }
  }
}

// The late step is chosen first and sent last, as from a screen that was left open.
data Round { late: Step, meanwhile: [Step; 2] }

test "every musician reads what the model says, whatever the directors do" (rounds: [Round; 6]) {
  set_time_limit(2m)
  play(() => {
    book = set_up()
    var model = Model {}
    for round in rounds {
      late = pending(book, round.late, model)
      take_steps(book, edit model, round.meanwhile)
      if late is some(next) { send_and_compare(book, edit model, next) }
    }

    kill()
    start([])
    expect stands_of(book) == model.stands()
  })
}

// Few generated runs have so many releases. Between them, something is edited or Nadia confirms.
test "over three releases, every musician's marks are what the model says" {
  set_time_limit(2m)
  edits = [
    Step.retype_verse,
    :respell_intro,
    :rest_nay_in_intro,
    :swap_phrases,
    :change_oud_clef,
    :confirm,
  ]
  (first, middle, second) =
    (each(edits), each(Step.release_as_written, :release_lower, :release_for_karim), each(edits))
  play(() => {
    book = set_up()
    var model = Model {}
    take_steps(book, edit model, [:release_as_written, first, middle, second, :release_as_written])
  })
}

test "when the singers take turns, every musician's marks are what the model says" {
  set_time_limit(2m)
  (first, second) = (each(Step.confirm, :rest_nay_in_verse), each(Step.confirm_karims, :withdraw))
  play(() => {
    book = set_up()
    var model = Model {}
    take_steps(book, edit model, [
      :release_as_written, first, :release_lower, :confirm, :release_for_karim, second,
      :retype_verse, :release_as_written, :release_for_karim, :narrow_nay_and_withdraw,
    ])
  })
}

// The model has no ids, so nothing has happened to it.
test "whatever came before, typing a phrase back changes nothing that's out of date or a repeat" (
  lead_up: [Step; 4],
) {
  set_time_limit(2m)
  at = each(0, 1)
  play(() => {
    book = set_up()
    var model = Model {}
    take_steps(book, edit model, [:release_for_karim, :release_as_written] + lead_up)
    layali = book.band.layali
    layali.type_back(model.draft[at].label)
    layali.move_phrase(model.draft[at].label, before: model.draft.get(at + 1)?.label)

    out_of_date = model.corrections().map(it => model.on_stands.get(it.singer) else never)
    flagged = layali.saved().on_stands.filter(it => it.is_out_of_date)
    expect flagged.map(it => it.summary.number).sorted() == out_of_date
    expect layali.update_plan().out_of_date.map(it => it.number) == out_of_date
    for step in [Step.release_as_written, :release_for_karim] {
      next = pending(book, step, model) else continue
      expect is_accepted(next.call) == model.apply(step, next.seen)
    }
  })
}

// ## Races

// The store makes one change at a time, so two calls that race take effect in one of these orders.
test "any two calls from the same moment agree with the model, in either order" {
  set_time_limit(2m)
  (is_released, first, second) = (each(false, true), each(Step.all), each(Step.all))
  play(() => {
    book = set_up()
    var model = Model {}
    if is_released { take_steps(book, edit model, [:release_as_written]) }
    for next in [first, second].filter_map(step => pending(book, step, model)) {
      send_and_compare(book, edit model, next)
    }
  })
}

// Few generated runs have two releases that are both out of date.
test "an update for two singers and any other call agree with the model, in either order" {
  set_time_limit(2m)
  (other, is_update_first) = (each(Step.all), each(true, false))
  play(() => {
    book = set_up()
    var model = Model {}
    take_steps(book, edit model, [:release_for_karim, :release_as_written, :rest_nay_in_intro])
    racing: [Step; 2] = if is_update_first { [:update_all, other] } else { [other, :update_all] }
    for next in racing.filter_map(step => pending(book, step, model)) {
      send_and_compare(book, edit model, next)
    }

    take_steps(book, edit model, [:update_all])
  })
}

// Each run has other calls, and another order of the server's tasks.
test "calls that arrive together take effect one at a time" (
  lead_up: [Step; 2],
  racing: [Step; 4],
) {
  set_time_limit(2m)
  play(() => {
    book = set_up()
    var model = Model {}
    take_steps(book, edit model, lead_up)
    sent = racing.filter_map(step => pending(book, step, model))
    (accepted, seen_meanwhile) = simulate(
      only: [],
      () => tasks.all(
        () => tasks.map_index(sent.size, i => is_accepted(sent[i].call)),
        () => stand_of(book.band.nay, book, :dalia),
      ),
    )

    outcomes =
      List.filled_by(sent.size, i => Outcome { step: sent[i].step, is_accepted: accepted[i] })
    expect has_order(model, model, outcomes, some(seen_meanwhile), stands_of(book))
  })
}

data Outcome { step: Step, is_accepted: Bool }

// Whether the model gives these outcomes in some order, passes through what Nadia saw during the
// race, and ends with these stands.
fn has_order(model: Model, seen: Model, left: [Outcome], nadia_saw: Stand?, end: [Stand]) -> Bool {
  unexplained = if nadia_saw == model.stands()[1] { none } else { copy nadia_saw }
  if left.is_empty() { return unexplained is none and model.stands() == end }
  for i, outcome in left {
    var next = copy model
    if next.apply(outcome.step, seen) == outcome.is_accepted
        and has_order(next, seen, left[..i] + left[i + 1..], unexplained, end) {
      return true
    }
  }

  false
}
