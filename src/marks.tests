// What a musician's page marks, over several releases of one short song.
import test_tabs { BrowserTab, css }
import server/scenarios
import ../share/compass { Clef }
import ./main { play }
import ./music/ensemble { Name }
import ./note_fields { NotesText }
import ./people { id_of }
import ./phrases
import ./test_calls { Performer, edit_instrument }
import ./test_company { Company }
import ./test_pages { first_phrase_shown, highlighted, marks_shown, notes_shown }

with scenarios, test_tabs

// Unless a scene says otherwise, its releases are Layali's for Dalia, and its part is the Oud's.
// Release 1 is on the stands, as written.
fn set_up() -> Company {
  company = test_company.with_no_releases()
  _ = release(company, 0)
  company
}

fn release(company: Company, shift: Int) -> Int { company.layali.release(company.dalia.id, shift) }

fn open_part(company: Company) -> BrowserTab {
  company.oud.open_part(company.layali, company.dalia.id)
}

fn open_preview(company: Company) -> BrowserTab {
  tab = company.director.open_tab("/songs/{company.layali.id}/shifts?shift=0")
  tab.click("Oud")
  tab
}

fn set_clef(company: Company, clef: Clef) {
  edit_instrument(company.director, company.oud.id, oud => { oud.clef = clef })
}

fn add_for_oud(company: Company, label: Name, notes: NotesText) {
  company.layali.add_phrase(phrases.Details { label, notes, instrument_ids: [company.oud.id] })
}

test "going back to the key that a player confirmed is marked, since they may have played another" {
  play(() => {
    company = set_up()
    company.oud.confirm(company.layali, 1)
    _ = (release(company, 4), release(company, 0))
    tab = open_part(company)
    usual: List<Text> = [
      "A: Moved down 1 tone, since release 2",
      "B: Moved down 1 tone, since release 2",
    ]
    expect tab.is_visible("2 of 2 phrases have changed since releases 1 and 2.")
    expect marks_shown(tab) == usual and tab.texts(css(".was"))[0] == "Was E4 F½♯4 G4 A4"

    tab.type("Compare with", "release 1")
    expect tab.is_visible("Nothing has changed since release 1.") and marks_shown(tab).is_empty()
    tab.type("Compare with", "all that you may know")
    expect marks_shown(tab) == usual
  })
}

test "a player who never confirms is shown what a release that they missed has changed" {
  play(() => {
    company = set_up()
    Company { director, oud, qanun, dalia, layali, .. } = company
    edit_instrument(director, oud.id, it => it.player_ids.push(id_of(director, "nadia")))
    second_oud = Performer { client: qanun.client, id: oud.id }
    layali.retype("A", "D4 Ed F A")
    second_oud.confirm(layali, release(company, 0))
    layali.retype("B", "G4 A Bb G")
    _ = release(company, 0)
    (omar, nadia) = (open_part(company), second_oud.open_part(layali, dalia.id))
    expect marks_shown(omar)
      == ["A: Notes changed, since release 1", "B: Notes changed, since release 2"]
    expect omar.texts(css(".marked:last-child .note-name")) == ["A4", "G4"]
      and highlighted(omar).size == 2
    expect marks_shown(nadia) == ["B: Notes changed, since release 2"]
    expect nadia.is_visible("1 of 2 phrases has changed since release 2.")
  })
}

test "a phrase that differs from two releases in two ways shows both, on paper too" {
  play(() => {
    company = set_up()
    company.oud.confirm(company.layali, 1)
    company.layali.retype("A", "D4 Ed F A")
    _ = (release(company, 0), release(company, 4))
    tab = open_part(company)
    if each(false, true) { tab.set_printing(true) }
    expect tab.is_visible("2 of 2 phrases have changed since releases 1 and 2.")
    expect notes_shown(tab) == "E4 F½♯4 G4 B4 A4 B4 C5 B4"
    expect tab.texts(css(".marked:last-child .note-name")) == ["B4"] and highlighted(tab).size == 1
    expect marks_shown(tab) == [
      "A: Moved up 1 tone, since release 2",
      "A: Moved up 1 tone, Notes changed, since release 1",
      "B: Moved up 1 tone, since release 2",
    ]
    expect tab.texts(css(".was"))
      == ["Was D4 E½♭4 F4 A4 in release 2", "Was D4 E½♭4 F4 G4 in release 1", "Was G4 A4 B♭4 A4"]
  })
}

test "a note is highlighted if any of its phrase's marks highlights it" {
  play(() => {
    company = set_up()
    for notes in ["C4 Ed F A", "D4 Ed F A", "D4 Ed F G"].map(it => NotesText(it)) {
      company.layali.retype("A", notes)
      _ = release(company, 0)
    }

    tab = open_part(company)
    expect marks_shown(tab)
      == ["A: Notes changed, since release 3", "A: Notes changed, since release 2"]
    expect highlighted(tab) == ["D4", "G4"]
  })
}

// The Oud's A for Dalia and then for Karim, once it has been retyped and updated.
fn a_after_update(notes: NotesText) -> List<Text> {
  Company { oud, dalia, karim, layali, .. } = test_company.set_up()
  layali.retype("A", notes)
  _ = layali.update_all()
  [dalia.id[..], karim.id[..]].map(id => first_phrase_shown(oud.open_part(layali, id)))
}

test "a note that's corrected to the same as the next is the one that's highlighted" {
  play(() => {
    if each(true, false) {
      expect a_after_update("D4 Ed G G")
        == ["D4 E½♭4 [G4] G4, was D4 E½♭4 [F4] G4", "C4 D½♭4 [F4] F4, was C4 D½♭4 [E♭4] F4"]
    } else {
      expect a_after_update("Ed4 Ed F G")
        == ["[E½♭4] E½♭4 F4 G4, was [D4] E½♭4 F4 G4", "[D½♭4] D½♭4 E♭4 F4, was [C4] D½♭4 E♭4 F4"]
    }
  })
}

test "a note that's put into a phrase is highlighted, and nothing is struck out" {
  play(() => {
    expect a_after_update("D4 Ed F A G")[0] == "D4 E½♭4 F4 [A4] G4, was D4 E½♭4 F4 G4"
  })
}

test "notes that have each come one place sooner are all highlighted, and no move is named" {
  play(() => {
    Company { oud, dalia, layali, .. } = test_company.set_up()
    layali.retype("A", "Ed4 F G A")
    _ = layali.update_all()
    tab = oud.open_part(layali, dalia.id)
    expect first_phrase_shown(tab) == "[E½♭4] [F4] [G4] [A4], was [D4] [E½♭4] [F4] [G4]"
    expect marks_shown(tab) == ["A: Notes changed, since release 1"]
  })
}

test "a note that's taken out of a phrase is struck out, and nothing is highlighted" {
  play(() => {
    expect a_after_update("D4 F G")[0] == "D4 F4 G4, was D4 [E½♭4] F4 G4"
  })
}

test "a correction that comes with a new shift is marked as both" {
  play(() => {
    company = set_up()
    company.layali.retype("A", "F4 G A")
    company.oud.confirm(company.layali, release(company, 0))
    company.layali.retype("A", "F4 G Bb")
    _ = release(company, 4)
    tab = open_part(company)
    expect marks_shown(tab)[0] == "A: Moved up 1 tone, Notes changed, since release 2"
    expect first_phrase_shown(tab) == "G4 A4 [C5], was F4 G4 [A4]"
  })
}

test "a phrase that came and went since a player last confirmed is named" {
  play(() => {
    company = set_up()
    company.oud.confirm(company.layali, 1)
    add_for_oud(company, "C", "D4 C D")
    _ = release(company, 0)
    company.layali.remove_phrase("C")
    _ = release(company, 0)
    tab = open_part(company)
    expect marks_shown(tab).is_empty()
      and tab.is_visible("No longer in this part: C (was in release 2)")
    expect tab.is_visible("1 of 3 phrases has changed since releases 1 and 2.")
  })
}

// Omar confirms A, B, C and D, and is then given them in this order. N is a new phrase.
fn marks_for_order(order: Str) -> List<Text> {
  company = set_up()
  add_for_oud(company, "C", "F4 Ed D")
  add_for_oud(company, "D", "G4 F Ed")
  company.oud.confirm(company.layali, release(company, 0))
  if order.has('N') { add_for_oud(company, "N", "D4 C D") }
  for label in order.words() { company.layali.move_phrase(label) }
  _ = release(company, 0)
  marks_shown(open_part(company))
}

fn new_places(labels: [Str]) -> List<Text> {
  labels.map(label => "{label}: New place in the order, since release 2")
}

test "a new order marks the phrases that have moved, and never one that has kept its place" {
  play(() => {
    match each(1..=5) {
      1 => expect marks_for_order("C B A D") == new_places(["C", "A"])
      2 => expect marks_for_order("A D C B") == new_places(["D", "B"])
      3 => expect marks_for_order("B C D A") == new_places(["A"])
      4 => expect [new_places(["A"]), new_places(["B"])].has(marks_for_order("B A C D"))
      else => expect marks_for_order("N A B C D") == ["N: New phrase, since release 2"]
    }
  })
}

test "a phrase's place is counted without the phrases that have gone" {
  play(() => {
    company = test_company.set_up()
    Company { oud, layali, .. } = company
    add_for_oud(company, "C", "F4 Ed D")
    add_for_oud(company, "D", "G4 F Ed")
    oud.confirm(layali, release(company, 0))
    layali.remove_phrase("B")
    for label in ["D", "C", "A"] { layali.move_phrase(label) }
    _ = release(company, 0)
    tab = open_part(company)
    expect marks_shown(tab) == [
      "D: New place in the order, since release 3",
      "A: New place in the order, since release 3",
    ]
    expect tab.is_visible("No longer in this part: B (was in release 3)")
  })
}

test "a phrase that's spelled another way is marked, in the preview and on the stand" {
  play(() => {
    company = set_up()
    company.oud.confirm(company.layali, 1)
    company.layali.retype("B", "G4 A A# A")
    tab = if each(false, true) {
      open_preview(company)
    } else {
      _ = release(company, 0)
      open_part(company)
    }

    expect tab.is_visible("1 of 2 phrases has changed since release 1.")
    expect marks_shown(tab) == ["B: Written differently, since release 1"]
    expect highlighted(tab) == ["A♯4"] and tab.texts(css(".was del")) == ["B♭4"]
  })
}

test "a new clef is announced once, in the preview and on the stand, and marks no notes" {
  play(() => {
    company = set_up()
    company.oud.confirm(company.layali, 1)
    company.layali.retype("B", "G4 A A# A")
    company.oud.confirm(company.layali, release(company, 0))
    set_clef(company, :bass)
    tab = if each(false, true) {
      open_preview(company)
    } else {
      _ = release(company, 0)
      open_part(company)
    }

    expect tab.is_visible("Only the clef has changed since release 2.")
    expect tab.texts(css(".new-clef")) == ["The clef is now bass. It was treble in release 2."]
    expect marks_shown(tab).is_empty() and highlighted(tab).is_empty()
  })
}

test "each other clef that a player may know is named, with the last release that had it" {
  play(() => {
    company = set_up()
    for clef in [Clef.tenor, :treble, :bass] {
      set_clef(company, clef)
      _ = release(company, 0)
    }

    _ = release(company, 4)
    tab = open_part(company)
    expect tab.is_visible("2 of 2 phrases have changed since releases 1 to 4.")
    expect tab.texts(css(".new-clef")) == [
      "The clef is now bass. It was treble in release 3 and treble (sounding an octave lower) in release 2.",
    ]
  })
}

test "nothing has changed for a player if a phrase is removed and typed again just as it was" {
  play(() => {
    company = set_up()
    company.layali.type_back("B")

    // The release needs a change for someone else, or it would be refused as a repeat.
    company.layali.set_players("A", [company.oud.id, company.qanun.id])
    _ = release(company, 0)
    tab = open_part(company)
    expect tab.is_visible("Nothing has changed since release 1.")
    expect marks_shown(tab).is_empty() and tab.count(css(".removed")) == 0
  })
}

test "the preview and the release dialog name an instrument that would lose its whole part" {
  play(() => {
    company = set_up()
    company.layali.set_players("B", [company.oud.id])
    tab = open_preview(company)
    expect tab.texts(css(".left-out")) == ["Qanun would lose its whole part."]
    tab.click("Release")
    expect tab.texts(css("dialog .left-out")) == ["Qanun would lose its whole part."]
    tab.click("Release to everyone")
    tab.visit("/songs/{company.layali.id}/shifts?shift=4")
    expect tab.is_visible("Parts for Dalia, up 1 tone") and tab.count(css(".left-out")) == 0
  })
}
