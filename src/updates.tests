import calls { Edit }
import tasks
import server/scenarios { anonymous }
import ./booklets
import ./history
import ./instruments
import ./main { play }
import ./releases
import ./singers
import ./test_company { Company, Performer, billing, set_up }

with scenarios

fn correct_a(company: Company) {
  company.edit_phrase(0, phrase => { phrase.notes = "D4 Ed F A" })
}

fn stale_numbers(company: Company) -> List<Int> { company.update_plan().stale.map(it => it.number) }

fn release_count(company: Company) -> Int {
  company.director.send(Server.history.list(company.layali)).size
}

fn ouds_a(company: Company, singer: Performer) -> Text {
  company.oud.sheet(company.layali, singer).marked.lines[0].notes.map(it => it.name()).join(" ")
}

fn edit_singer(company: Company, singer: Performer, change: fn(edit singers.Details)) {
  saved =
    company.director.send(Server.singers.list()).first_where(it => it.id == singer.id) else never
  var edited = copy saved.details
  change(edit edited)
  _ = company.director.send(Server.singers.update(singer.id, Edit.of(saved.details, edited)))
}

test "an update goes in the order of the old numbers, and keeps each singer's shift" {
  play(() => {
    company = set_up()
    expect company.release(company.layali, company.dalia, 4) == 3
    correct_a(company)
    expect stale_numbers(company) == [2, 3]
    expect company.update_all() == ["4 for Karim", "5 for Dalia"]
    expect ouds_a(company, company.karim) == "C4 D½♭4 E♭4 G4"
    expect ouds_a(company, company.dalia) == "E4 F½♯4 G4 B4"
  })
}

test "a release that's up to date stays, with its confirmations, and so do other songs" {
  play(() => {
    company = set_up()
    Company { oud, dalia, karim, layali, sabah, .. } = company
    correct_a(company)
    oud.confirm(layali, company.release(layali, dalia, 0))

    // This puts Sabah out of date too.
    edit_singer(company, karim, singer => { singer.clef = :tenor })
    expect stale_numbers(company) == [2] and company.update_all() == ["4 for Karim"]
    expect oud.list()
      == ["Layali for Dalia: 3 read", "Layali for Karim: 4 unread", "Sabah for Karim: 1 unread"]
    expect karim.sheet(sabah, karim).clef is :treble and karim.sheet(layali, karim).clef is :tenor
  })
}

test "a singer whose release was withdrawn, or who never had one, gets none" {
  play(() => {
    company = set_up()
    director = company.director
    _ = director.send(Server.singers.add(singers.Details {
      name: "Nour",
      lowest: "G3",
      highest: "D5",
    }))

    director.send(Server.releases.withdraw(company.layali, 1))
    correct_a(company)
    expect company.update_all() == ["3 for Karim"]
    expect company.dalia.list() == ["Layali for Dalia: withdrawn"]
  })
}

test "a published concert has the update without being published again" {
  play(() => {
    company = set_up()
    Company { oud, dalia, karim, layali, .. } = company
    id = company.draft(billing("Thursday"), [(layali, karim), (layali, dalia)])
    company.publish(id)
    correct_a(company)
    _ = company.update_all()
    pages = oud.client.send(Server.booklets.open(id, none)).pages
    expect pages.map(page => page.sheets.map(it => it.entry.standing))
        is [[:current(first)], [:current(second)]]
      and (first.number, second.number) == (4, 3)
  })
}

// ## Refusals

test "one shift that no longer works stops the whole update, until that release is dealt with" {
  play(() => {
    company = set_up()
    Company { director, qanun, karim, layali, .. } = company
    if each(true, false) {
      company.edit_phrase(0, phrase => { phrase.notes = "D4 Ed F G3" })
    } else {
      saved = instruments.instrument(director, qanun.id).details
      gaps = instruments.Details { ..saved, gaps: "D3 D4 D5" }
      _ = director.send(Server.instruments.update(qanun.id, [], Edit.of(saved, gaps)))
      company.edit_phrase(1, phrase => { phrase.notes = "G4 A Bb E4" })
    }

    expect company.update_all() fails e
      and e.message.starts_with(
        "The shift of release 2 no longer suits Karim and every instrument."
      )
    expect release_count(company) == 2
    if each(true, false) {
      director.send(Server.releases.withdraw(layali, 2))
      expect company.update_all() == ["3 for Dalia"]
    } else {
      _ = company.release(layali, karim, 2)
      expect company.update_all() == ["4 for Dalia"]
    }
  })
}

test "a song that has no sung phrase isn't updated" {
  play(() => {
    company = set_up()
    company.edit_phrase(0, phrase => { phrase.is_sung = false })
    expect company.update_all() fails e and e.message == "Mark a phrase as sung first."
  })
}

test "an update is refused if anything in it has changed since the director was asked" {
  play(() => {
    company = set_up()
    Company { director, dalia, karim, layali, .. } = company
    correct_a(company)
    _ = company.release(layali, dalia, 0)
    seen = Seen.of(company.update_plan())
    match each("phrase", "singer", "another singer", "release") {
      "phrase" => company.edit_phrase(0, phrase => { phrase.notes = "D4 Ed F F" })
      "singer" => edit_singer(company, karim, singer => { singer.clef = :tenor })
      "another singer" => edit_singer(company, dalia, singer => { singer.clef = :tenor })
      else => _ = company.release(layali, dalia, 4)
    }

    expect director.send(Server.updates.release_all(seen, "")) fails e
      and e.code == "changed_elsewhere"
  })
}

test "a caller can't choose the shifts, or leave a singer out" {
  play(() => {
    company = set_up()
    correct_a(company)
    var forged = company.update_plan()
    if each(true, false) { forged.stale[0].shift = 4 } else { _ = forged.stale.pop() }
    expect company.director.send(Server.updates.release_all(Seen.of(forged), "")) fails e
      and e.code == "changed_elsewhere"
  })
}

test "only a director can update, or see what an update would do" {
  play(() => {
    company = set_up()
    correct_a(company)
    call = Server.updates.release_all(Seen.of(company.update_plan()), "")
    expect company.oud.client.send(call) fails e and e.kind is :forbidden
    expect anonymous().send(call) fails e and e.kind is :signed_out
    expect company.oud.client.send(Server.updates.plan(company.layali)) fails e
      and e.kind is :forbidden
  })
}

// ## Repeats, races and crashes

test "the same update sent again releases nothing, even once there's more to correct" {
  play(() => {
    company = set_up()
    correct_a(company)
    call = Server.updates.release_all(Seen.of(company.update_plan()), "")
    _ = company.director.send(call)
    expect company.director.send(call) fails e and e.message.contains("up to date already")
    company.edit_phrase(0, phrase => { phrase.notes = "D4 Ed F F" })
    expect company.director.send(call) fails e and e.code == "changed_elsewhere"
    expect release_count(company) == 4
  })
}

const before_update: List<Text> = ["Layali for Dalia: 1 unread", "Layali for Karim: 2 unread"]
const after_update: List<Text> = ["Layali for Dalia: 3 unread", "Layali for Karim: 4 unread"]

test "of two updates at the same moment one is made, and a musician gets all of it or none" {
  play(() => {
    company = set_up()
    correct_a(company)
    call = Server.updates.release_all(Seen.of(company.update_plan()), "")
    (replies, seen_meanwhile) = simulate(
      only: [],
      () => tasks.all(
        () => tasks.map_index(2, _ => company.director.post_call(call)),
        () => company.qanun.list(),
      ),
    )

    expect replies.count(reply => reply.status() == 200) == 1
    expect seen_meanwhile == before_update or seen_meanwhile == after_update
    expect company.qanun.list() == after_update
  })
}

test "an update is made whole and once, even if the server crashes or its disk fails" {
  play(() => {
    company = set_up()
    correct_a(company)
    call = Server.updates.release_all(Seen.of(company.update_plan()), "")
    same_call = company.director.with_header("idempotency-key", "first-update")
    _ = simulate(() => same_call.post_call(call))
    listed = company.qanun.list()
    expect listed == before_update or listed == after_update
    expect same_call.send(call).map(it => it.number) == [3, 4]
    expect company.qanun.list() == after_update
  })
}
