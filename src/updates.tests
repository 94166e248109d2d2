import calls { Edit }
import tasks
import test_tabs { BrowserTab, css }
import server/scenarios { anonymous, becomes_true, wait }
import ./booklets
import ./history
import ./main { play }
import ./singers
import ./test_calls { Performer, draft_concert, edit_instrument, edit_singer }
import ./test_company { Company, set_up, singer_called }
import ./test_pages { highlighted, marks_shown }

with scenarios, test_tabs

fn correct_a(company: Company) { company.layali.retype("A", "D4 Ed F A") }

fn numbers_to_update(company: Company) -> List<Int> {
  company.layali.update_plan().out_of_date.map(it => it.number)
}

fn release_count(company: Company) -> Int {
  company.director.send(Server.history.list(company.layali.id)).size
}

fn ouds_a(company: Company, singer: Performer) -> Text {
  company.oud.sheet(company.layali, singer.id).marked.lines[0].notes.map(it => it.name()).join(" ")
}

test "an update goes in the order of the old numbers, and keeps each singer's shift" {
  play(() => {
    company = set_up()
    expect company.layali.release(company.dalia.id, 4) == 3
    correct_a(company)
    expect numbers_to_update(company) == [2, 3]
    expect company.layali.update_all() == ["4 for Karim", "5 for Dalia"]
    expect ouds_a(company, company.karim) == "C4 D½♭4 E♭4 G4"
    expect ouds_a(company, company.dalia) == "E4 F½♯4 G4 B4"
  })
}

test "a release that's up to date stays, with its confirmations, and so do other songs" {
  play(() => {
    company = set_up()
    Company { oud, dalia, karim, layali, sabah, .. } = company
    correct_a(company)
    oud.confirm(layali, layali.release(dalia.id, 0))

    // This puts Sabah out of date too.
    edit_singer(company.director, karim.id, singer => { singer.clef = :tenor })
    expect numbers_to_update(company) == [2] and layali.update_all() == ["4 for Karim"]
    expect oud.list()
      == ["Layali for Dalia: 3 read", "Layali for Karim: 4 unread", "Sabah for Karim: 1 unread"]
    expect karim.sheet(sabah, karim.id).clef is :treble
      and karim.sheet(layali, karim.id).clef is :tenor
  })
}

test "a singer whose release was withdrawn, or who never had one, gets none" {
  play(() => {
    company = set_up()
    _ = company.director.send(Server.singers.add(singer_called("Nour")))
    company.layali.withdraw(1)
    correct_a(company)
    expect company.layali.update_all() == ["3 for Karim"]
    expect company.dalia.list() == ["Layali for Dalia: withdrawn"]
  })
}

test "a published concert has the update without being published again" {
  play(() => {
    company = set_up()
    Company { oud, dalia, karim, layali, .. } = company
    concert =
      draft_concert(company.director, "Thursday", [(layali.id, karim.id), (layali.id, dalia.id)])
    concert.publish()
    correct_a(company)
    _ = layali.update_all()
    pages = oud.client.send(Server.booklets.open(concert.id, none)).pages
    expect pages.map(page => page.sheets.map(it => it.entry.standing))
        is [[:current(first)], [:current(second)]]
      and (first.number, second.number) == (4, 3)
  })
}

// ## Refusals

test "one shift that no longer works stops the whole update, until that release is dealt with" {
  play(() => {
    company = set_up()
    Company { director, qanun, karim, layali, .. } = company
    if each(true, false) {
      layali.retype("A", "D4 Ed F G3")
    } else {
      edit_instrument(director, qanun.id, it => { it.gaps = "D3 D4 D5" })
      layali.retype("B", "G4 A Bb E4")
    }

    expect layali.update_all() fails e
      and e.message.starts_with(
        "The shift of release 2 no longer suits Karim and every instrument."
      )
    expect release_count(company) == 2
    if each(true, false) {
      layali.withdraw(2)
      expect layali.update_all() == ["3 for Dalia"]
    } else {
      _ = layali.release(karim.id, 2)
      expect layali.update_all() == ["4 for Dalia"]
    }
  })
}

test "a song that has no sung phrase isn't updated" {
  play(() => {
    company = set_up()
    company.layali.edit_phrase("A", phrase => { phrase.is_sung = false })
    expect company.layali.update_all() fails e and e.message == "Mark a phrase as sung first."
  })
}

test "an update is refused if anything in it has changed since the director was asked" {
  play(() => {
    company = set_up()
    Company { director, dalia, karim, layali, .. } = company
    correct_a(company)
    _ = layali.release(dalia.id, 0)
    seen = Seen.of(layali.update_plan())
    match each("phrase", "singer", "another singer", "release") {
      "phrase" => layali.retype("A", "D4 Ed F F")
      "singer" => edit_singer(director, karim.id, singer => { singer.clef = :tenor })
      "another singer" => edit_singer(director, dalia.id, singer => { singer.clef = :tenor })
      else => _ = layali.release(dalia.id, 4)
    }

    expect director.send(Server.updates.release_all(seen, "")) fails e
      and e.code == "changed_elsewhere"
  })
}

test "a caller can't choose the shifts, or leave a singer out" {
  play(() => {
    company = set_up()
    correct_a(company)
    var forged = company.layali.update_plan()
    if each(true, false) { forged.out_of_date[0].shift = 4 } else { _ = forged.out_of_date.pop() }
    expect company.director.send(Server.updates.release_all(Seen.of(forged), "")) fails e
      and e.code == "changed_elsewhere"
  })
}

test "only a director can update, or see what an update would do" {
  play(() => {
    company = set_up()
    correct_a(company)
    call = Server.updates.release_all(Seen.of(company.layali.update_plan()), "")
    expect company.oud.client.send(call) fails e and e.kind is :forbidden
    expect anonymous().send(call) fails e and e.kind is :signed_out
    expect company.oud.client.send(Server.updates.plan(company.layali.id)) fails e
      and e.kind is :forbidden
  })
}

// ## Repeats, races and crashes

test "the same update sent again releases nothing, even once there's more to correct" {
  play(() => {
    company = set_up()
    correct_a(company)
    call = Server.updates.release_all(Seen.of(company.layali.update_plan()), "")
    _ = company.director.send(call)
    expect company.director.send(call) fails e and e.message.contains("up to date already")
    company.layali.retype("A", "D4 Ed F F")
    expect company.director.send(call) fails e and e.code == "changed_elsewhere"
    expect release_count(company) == 4
  })
}

const before_update: List<Text> = ["Layali for Dalia: 1 unread", "Layali for Karim: 2 unread"]
const after_update: List<Text> = ["Layali for Dalia: 3 unread", "Layali for Karim: 4 unread"]

test "of two updates at the same moment one is made, and a musician gets all of it or none" {
  play(() => {
    company = set_up()
    correct_a(company)
    call = Server.updates.release_all(Seen.of(company.layali.update_plan()), "")
    (replies, seen_meanwhile) = simulate(
      only: [],
      () => tasks.all(
        () => tasks.map_index(2, _ => company.director.post_call(call)),
        () => company.qanun.list(),
      ),
    )

    expect replies.count(reply => reply.status() == 200) == 1
    expect seen_meanwhile == before_update or seen_meanwhile == after_update
    expect company.qanun.list() == after_update
  })
}

test "an update is made whole and once, even if the server crashes or its disk fails" {
  play(() => {
    company = set_up()
    correct_a(company)
    call = Server.updates.release_all(Seen.of(company.layali.update_plan()), "")
    same_call = company.director.with_header("idempotency-key", "first-update")
    _ = simulate(() => same_call.post_call(call))
    listed = company.qanun.list()
    expect listed == before_update or listed == after_update
    expect same_call.send(call).map(it => it.number) == [3, 4]
    expect company.qanun.list() == after_update
  })
}

// ## The page

fn open_releases(company: Company) -> BrowserTab {
  company.director.open_tab("/songs/{company.layali.id}/releases")
}

fn ask(company: Company) -> BrowserTab {
  tab = open_releases(company)
  tab.click("Update all")
  tab
}

fn listed(tab: BrowserTab) -> List<Text> { tab.texts(css("dialog li")) }

fn stands_shown(tab: BrowserTab) -> List<Text> { tab.texts(css("section h2")) }

const both_made = "Now on the stands: release 3 for Dalia and release 4 for Karim."

test "the button comes with a correction, asks first, and changes nothing if that's canceled" {
  play(() => {
    company = set_up()
    tab = open_releases(company)
    expect not tab.is_visible("Update all")
    correct_a(company)
    expect becomes_true(15s, () => tab.is_visible("2 releases are out of date."))
    tab.click("Update all")
    expect listed(tab) == ["Release 1 for Dalia, as written", "Release 2 for Karim, down 1 tone"]
    expect tab.count(css("dialog .alert")) == 0
    tab.type("Message for the musicians", "Never mind")
    tab.click("Cancel")
    expect stands_shown(tab) == ["Release 2 is on the stands", "Release 1 is on the stands"]
    expect release_count(company) == 2
    tab.click("Update all")
    expect tab.value("Message for the musicians") == ""
  })
}

test "an update gives each singer an ordinary release, with the message and the usual marks" {
  play(() => {
    company = set_up()
    Company { oud, qanun, dalia, karim, layali, .. } = company
    for number in [1, 2] { oud.confirm(layali, number) }
    correct_a(company)
    tab = ask(company)
    tab.type("Message for the musicians", "Last note fixed")
    tab.click("Release to everyone")
    expect tab.is_visible(both_made) and not tab.is_visible("Update all")
    expect stands_shown(tab) == ["Release 4 is on the stands", "Release 3 is on the stands"]
    expect oud.list()[..2] == after_update and qanun.list() == after_update
    expect ouds_a(company, dalia) == "D4 E½♭4 F4 A4" and ouds_a(company, karim) == "C4 D½♭4 E♭4 G4"
    for (singer, since, last_note) in [(copy dalia, 1, "A4"), (copy karim, 2, "G4")] {
      part = oud.open_part(layali, singer.id)
      expect marks_shown(part) == ["A: Notes changed, since release {since}"]
      expect highlighted(part) == [last_note] and part.has_text(css("main"), "Last note fixed")
    }
  })
}

test "a phrase that's removed and typed back puts nothing out of date, until it's changed" {
  play(() => {
    company = set_up()
    Company { oud, dalia, layali, .. } = company
    oud.confirm(layali, 1)
    concert = company.publish_thursday()
    layali.type_back("B")

    tab = open_releases(company)
    expect not tab.is_visible("Update all") and tab.count(css(".alert")) == 0
    tab.visit("/songs")
    expect not tab.is_visible("Edited since")
    tab.visit("/concerts/{concert.id}")
    expect not tab.is_visible("Out of date")
    tab.visit("/songs/{layali.id}/shifts?singer={dalia.id}&shift=0")
    expect tab.is_visible("On the stands")
    expect layali.release(dalia.id, 0) fails e
      and e.message == "Those parts are on the stands already."
    expect oud.list()[0] == "Layali for Dalia: 1 read"

    layali.edit_phrase("B", phrase => { phrase.label = "Lazma" })
    expect open_releases(company).is_visible("2 releases are out of date.")
  })
}

test "the question lists only what's out of date" {
  play(() => {
    company = set_up()
    correct_a(company)
    _ = company.layali.release(company.dalia.id, 0)
    tab = ask(company)
    expect listed(tab) == ["Release 2 for Karim, down 1 tone"]
    tab.click("Release to everyone")
    expect tab.is_visible("Now on the stands: release 4 for Karim.")
  })
}

test "the question names an instrument that would lose its part, once" {
  play(() => {
    company = set_up()
    company.layali.set_players("B", [company.oud.id])
    tab = ask(company)
    expect tab.texts(css(".left-out")) == ["Qanun would lose its whole part."]
    tab.click("Release to everyone")
    expect company.qanun.list() == ["Layali for Dalia: not in 3", "Layali for Karim: not in 4"]
  })
}

test "the question says which shift no longer works, and can't be answered with a yes" {
  play(() => {
    company = set_up()
    company.layali.retype("A", "D4 Ed F G3")
    tab = ask(company)
    expect listed(tab).size == 2 and tab.is_disabled("Release to everyone")
    expect tab.has_text(css("dialog .alert"), "The shift of release 2 no longer suits Karim")
  })
}

test "a director is stopped once if the update changes while they're being asked" {
  play(() => {
    company = set_up()
    correct_a(company)
    tab = ask(company)
    is_withdrawn = each(false, true)
    if is_withdrawn { company.layali.withdraw(1) } else { company.layali.retype("A", "D4 Ed F F") }

    wait(15s)
    tab.click("Release to everyone")
    expect tab.has_text(css("dialog"), "changed") and release_count(company) == 2
    tab.click("Release to everyone")
    expect release_count(company) == if is_withdrawn { 3 } else { 4 }
  })
}

test "an update is made once, and the director is told, whatever the network does" {
  play(() => {
    company = set_up()
    correct_a(company)
    tab = ask(company)
    tab.type("Message for the musicians", "Last note fixed")
    tab.set_network(each(:lost_request(1), :lost_reply(1), :lost_reply(3), :repeat(5s)))
    tab.click("Release to everyone")
    expect becomes_true(45s, () => tab.is_visible(both_made))
    wait(45s)
    expect not tab.screen().contains("may not have been saved")
    expect release_count(company) == 4
    expect stands_shown(tab) == ["Release 4 is on the stands", "Release 3 is on the stands"]

    // The next correction doesn't bring back the question, or its message.
    company.layali.retype("A", "D4 Ed F F")
    wait(15s)
    tab.click("Update all")
    expect tab.value("Message for the musicians") == ""
  })
}

// Every reply is lost, or else the page would see the update, and have no button to press again.
test "trying again after the page has given up on the reply releases nothing twice" {
  play(() => {
    company = set_up()
    correct_a(company)
    tab = ask(company)
    tab.set_network(:lost_reply(1_000), only: "/_calls/")
    tab.click("Release to everyone")
    wait(2m)
    expect release_count(company) == 4
    tab.click("Release to everyone")
    tab.set_network(:ok)
    wait(45s)
    expect release_count(company) == 4
    expect stands_shown(tab) == ["Release 4 is on the stands", "Release 3 is on the stands"]
  })
}
