// Two singers who each have a release of one song.
import calls { Edit, Seen }
import test_tabs { css }
import server/scenarios { TestClient }
import ./main { play }
import ./parts
import ./phrases
import ./test_calls { edit_instrument }
import ./test_company { Company, set_up }
import ./test_pages { highlighted, marks_shown, notes_shown }

with scenarios, test_tabs

test "a musician has an entry for each singer, and confirms each by itself" {
  play(() => {
    company = set_up()
    tab = company.oud.client.open_tab("/")
    expect tab.texts(css(".tiles .muted")) == ["On D for Dalia", "On C for Karim", "On C for Karim"]
    tab.click("Layali for Dalia, Oud")
    expect notes_shown(tab) == "D4 E½♭4 F4 G4 G4 A4 B♭4 A4"
    tab.back()
    tab.click("Layali for Karim, Oud")
    expect notes_shown(tab) == "C4 D½♭4 E♭4 F4 F4 G4 A♭4 G4"
    tab.click("I've read release 2")
    expect company.oud.list()
      == ["Layali for Dalia: 1 unread", "Layali for Karim: 2 read", "Sabah for Karim: 1 unread"]

    office = company.director.open_tab("/songs/{company.layali.id}/releases")
    expect office.texts(css("[aria-label$=Karim] .desks small"))
      == ["Waiting for karim", "omar has read it", "Waiting for nadia"]
    expect office.texts(css("[aria-label$=Dalia] .desks small"))
      == ["Waiting for dalia", "Waiting for omar", "Waiting for nadia"]
  })
}

test "a singer reads only their own sung line" {
  play(() => {
    Company { dalia, karim, layali, .. } = set_up()
    expect dalia.list() == ["Layali for Dalia: 1 unread"]
    for part_id in [copy karim.id, copy dalia.id] {
      expect dalia.client.send(Server.parts.sheet(layali.id, karim.id, part_id, none)) fails e
        and e.kind is :not_found
    }

    expect dalia.confirm(layali, 2) fails _
  })
}

test "releasing or withdrawing for one singer leaves the other's release as it was" {
  play(() => {
    Company { director, oud, dalia, karim, layali, .. } = set_up()
    oud.confirm(layali, 2)
    before = oud.sheet(layali, karim.id)
    layali.retype("A", "D4 Ed F A")
    expect layali.release(dalia.id, 0) == 3 and oud.sheet(layali, karim.id) == before
    expect director.open_tab("/songs").texts(css(".tiles li:first-child .badge"))
      == ["Release 3 for Dalia", "Release 2 for Karim", "Edited since"]
    expect layali.withdraw(1) fails e and e.message == "Release 3 has replaced that one."

    tab = director.open_tab("/songs/{layali.id}/releases")
    tab.click("Withdraw release 3")
    tab.click("Withdraw it")
    expect tab.texts(css("section h2")) == ["Release 2 is on the stands"]
    expect oud.sheet(layali, karim.id) == before
      and oud.list()
        == ["Layali for Karim: 2 read", "Sabah for Karim: 1 unread", "Layali for Dalia: withdrawn"]
  })
}

test "an instrument that's left out for one singer keeps its part for the other" {
  play(() => {
    company = set_up()
    company.layali.set_players("B", [company.oud.id])
    _ = company.layali.release(company.karim.id, -4)
    expect company.qanun.list() == ["Layali for Dalia: 1 unread", "Layali for Karim: not in 3"]
  })
}

test "an instrument's edit withdraws only the singer's release that needs the note" {
  play(() => {
    Company { director, oud, qanun, .. } = set_up()
    expect edit_instrument(director, qanun.id, it => { it.gaps = "Ab4" }) fails e
      and e.message.contains("“Layali” for Karim.")
      and not e.message.contains("Dalia")

    tab = director.open_tab("/instruments")
    tab.click("Edit Qanun")
    tab.type("Single notes it can't play", "Ab4")
    tab.click("Save")
    expect tab.has_text(css("dialog.confirm"), "that's needed in “Layali” for Karim. Nobody")
    tab.click("Withdraw and save")
    expect oud.list()
      == ["Layali for Dalia: 1 unread", "Sabah for Karim: 1 unread", "Layali for Karim: withdrawn"]
  })
}

test "the preview, and the refusal of the same parts, go by this singer's release" {
  play(() => {
    Company { director, oud, dalia, karim, layali, sabah, .. } = set_up()
    expect layali.release(dalia.id, 0) fails e and e.message.contains("already")
    tab = director.open_tab("/songs/{sabah.id}/shifts?singer={dalia.id}&shift=0")
    expect tab.is_visible("Nothing has changed since the song as written.")

    layali.set_players("B", [oud.id])
    _ = layali.release(karim.id, -4)
    tab.visit("/songs/{layali.id}/shifts?singer={dalia.id}&shift=0")
    tab.click("Oud")
    expect tab.is_visible("Nothing has changed since release 1.")
    expect tab.texts(css(".left-out")) == ["Qanun would lose its whole part."]

    layali.withdraw(1)
    tab.reload()
    expect tab.is_visible("Nothing has changed since the song as written.")
      and tab.count(css(".left-out")) == 0
  })
}

test "a part's old address leads to its newest release on the stands, or else its last" {
  play(() => {
    Company { director, oud, qanun, dalia, karim, layali, .. } = set_up()
    old_address = "/parts/{layali.id}/{oud.id}"
    expect oud.client.open_tab(old_address).address() == "/parts/{layali.id}/{karim.id}/{oud.id}"
    layali.withdraw(2)
    expect oud.client.open_tab(old_address).address() == "/parts/{layali.id}/{dalia.id}/{oud.id}"
    layali.withdraw(1)
    expect oud.client.open_tab(old_address).has_text(css("main"), "withdrawn this song for Karim")
    expect qanun.client.open_tab(old_address).is_visible("There's no such part for you to read.")
  })
}

// ## Marks

test "a singer's first release is marked against the others', which are named with their singer" {
  play(() => {
    Company { oud, karim, layali, .. } = set_up()
    tab = oud.open_part(layali, karim.id)
    expect tab.is_visible("2 of 2 phrases have changed since Dalia's release 1.")
    expect marks_shown(tab) == [
      "A: Moved down 1 tone, since Dalia's release 1",
      "B: Moved down 1 tone, since Dalia's release 1",
    ]
  })
}

test "a later release is marked against its own singer's, and can be compared with any" {
  play(() => {
    Company { oud, dalia, layali, .. } = set_up()
    if each(false, true) { oud.confirm(layali, 2) }
    layali.retype("A", "D4 Ed F A")
    _ = layali.release(dalia.id, 0)
    tab = oud.open_part(layali, dalia.id)
    expect tab.is_visible("1 of 2 phrases has changed since release 1.")
    expect marks_shown(tab) == ["A: Notes changed, since release 1"] and highlighted(tab) == ["A4"]

    tab.type("Compare with", "Karim's release 2")
    expect marks_shown(tab) == [
      "A: Moved up 1 tone, Notes changed, since Karim's release 2",
      "B: Moved up 1 tone, since Karim's release 2",
    ]
  })
}

test "a part that this singer's earlier releases lacked is marked against the others'" {
  play(() => {
    Company { oud, qanun, dalia, karim, sabah, .. } = set_up()
    sabah.add_phrase(phrases.Details { label: "Coda", notes: "C4", instrument_ids: [qanun.id] })
    _ = (sabah.release(dalia.id, 0), sabah.release(karim.id, 4))
    expect qanun.sheet(sabah, karim.id).marked.since == [2]
    expect oud.sheet(sabah, karim.id).marked.since == [1]
  })
}
