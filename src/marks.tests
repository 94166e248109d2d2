// What a musician's page marks, over several releases of one short song.
import calls { Seen }
import test_tabs { BrowserTab, css }
import server/scenarios { TestClient }
import ../share/compass { Clef, every_tone }
import ./account { signed_in }
import ./instruments
import ./main { play }
import ./music/ensemble { Name }
import ./music/song { Heading }
import ./note_fields { NotesText }
import ./parts
import ./people { invited }
import ./phrases
import ./shifts { notes_shown }
import ./singers
import ./songs
import ./test_band { Band }

with scenarios, test_tabs

// Any shift suits these instruments. Omar and Nadia both play the oud, and a qanun has the nay's
// place in the band. Release 1 is on the stands, as written.
fn set_up() -> Band {
  director = signed_in("director")
  ((omar, omar_id), (nadia, nadia_id), (dalia, dalia_id)) =
    (invited("omar"), invited("nadia"), invited("dalia"))
  details = instruments.Details { name: "Qanun", lowest: "C2", highest: "C7", tones: every_tone }
  oud = director.send(Server.instruments.add(instruments.Details {
    ..details,
    name: "Oud",
    player_ids: [omar_id, nadia_id],
  }))

  qanun = director.send(Server.instruments.add(details))
  singer = director.send(Server.singers.add(singers.Details {
    name: "Dalia",
    lowest: "G3",
    highest: "D5",
    account_id: dalia_id,
  }))

  song = director.send(Server.songs.add(Heading { title: "Layali", tonic: 4 }))
  for phrase in [
    phrases.Details { label: "A", notes: "D4 Ed F G", is_sung: true, instrument_ids: [oud] },
    phrases.Details { label: "B", notes: "G4 A Bb A", instrument_ids: [oud, qanun] },
  ] {
    _ = director.send(Server.phrases.add(song, phrase))
  }

  band = Band { director, omar, nadia, dalia, oud, nay: qanun, singer, song }
  _ = band.release(0)
  band
}

fn confirm(player: TestClient, band: Band, number: Int) {
  player.send(Server.parts.confirm(band.song, band.oud, Seen.of(number)))
}

fn set_clef(band: Band, clef: Clef) {
  _ = band.director.send(Server.instruments.update(band.oud, [], band.oud_in(clef)))
}

fn open_part(player: TestClient, band: Band) -> BrowserTab {
  player.open_tab("/parts/{band.song}/{band.singer}/{band.oud}")
}

fn open_preview(band: Band, part_name: Str) -> BrowserTab {
  tab = band.director.open_tab("/songs/{band.song}/shifts?shift=0")
  tab.click(part_name)
  tab
}

// Each phrase's marks, as in "A: Moved up 1 tone, since release 2".
pub fn marks_shown(tab: BrowserTab) -> List<Text> {
  var shown = List<Text>()
  for i, label in tab.texts(css(".phrase h2")) {
    for place in 1..=tab.count(css(".phrase:nth-of-type({i + 1}) .mark")) {
      words = tab.texts(css(".phrase:nth-of-type({i + 1}) .mark:nth-child({place}) > *"))
      shown.push("{label}: {words.join(", ")}")
    }
  }

  shown
}

pub fn highlighted(tab: BrowserTab) -> List<Text> { tab.texts(css(".marked .note-name")) }

// The first phrase, with brackets around what's highlighted or struck out, as in "D4 [F4], was D4
// [E4]". A note's name alone wouldn't tell two of the same pitch apart.
pub fn first_phrase_shown(tab: BrowserTab) -> Text {
  now = bracketed(tab, ".phrase:nth-of-type(1) li", ".marked")
  "{now}, was {bracketed(tab, ".phrase:nth-of-type(1) .was > ", "del")}"
}

fn bracketed(tab: BrowserTab, notes: Str, chosen: Str) -> Text {
  names = tab.texts(css("{notes}:nth-child(n)"))
  List
    .filled_by(names.size, i => {
      is_chosen = tab.count(css("{notes}{chosen}:nth-child({i + 1})")) == 1
      if is_chosen { "[{names[i]}]" } else { copy names[i] }
    })
    .join(" ")
}

test "going back to the key that a player confirmed is marked, since they may have played another" {
  play(() => {
    band = set_up()
    confirm(band.omar, band, 1)
    _ = (band.release(4), band.release(0))
    tab = open_part(band.omar, band)
    usual: List<Text> = [
      "A: Moved down 1 tone, since release 2",
      "B: Moved down 1 tone, since release 2",
    ]
    expect tab.is_visible("2 of 2 phrases have changed since releases 1 and 2.")
    expect marks_shown(tab) == usual and tab.texts(css(".was"))[0] == "Was E4 F½♯4 G4 A4"

    tab.type("Compare with", "release 1")
    expect tab.is_visible("Nothing has changed since release 1.") and marks_shown(tab).is_empty()
    tab.type("Compare with", "all that you may know")
    expect marks_shown(tab) == usual
  })
}

test "a player who never confirms is shown what a release that they missed has changed" {
  play(() => {
    band = set_up()
    band.rewrite("A", "D4 Ed F A")
    confirm(band.nadia, band, band.release(0))
    band.rewrite("B", "G4 A Bb G")
    _ = band.release(0)
    (omar, nadia) = (open_part(band.omar, band), open_part(band.nadia, band))
    expect marks_shown(omar)
      == ["A: Notes changed, since release 1", "B: Notes changed, since release 2"]
    expect omar.texts(css(".marked:last-child .note-name")) == ["A4", "G4"]
      and highlighted(omar).size == 2
    expect marks_shown(nadia) == ["B: Notes changed, since release 2"]
    expect nadia.is_visible("1 of 2 phrases has changed since release 2.")
  })
}

test "a phrase that differs from two releases in two ways shows both, on paper too" {
  play(() => {
    band = set_up()
    confirm(band.omar, band, 1)
    band.rewrite("A", "D4 Ed F A")
    _ = (band.release(0), band.release(4))
    tab = open_part(band.omar, band)
    if each(false, true) { tab.set_printing(true) }
    expect tab.is_visible("2 of 2 phrases have changed since releases 1 and 2.")
    expect notes_shown(tab) == "E4 F½♯4 G4 B4 A4 B4 C5 B4"
    expect tab.texts(css(".marked:last-child .note-name")) == ["B4"] and highlighted(tab).size == 1
    expect marks_shown(tab) == [
      "A: Moved up 1 tone, since release 2",
      "A: Moved up 1 tone, Notes changed, since release 1",
      "B: Moved up 1 tone, since release 2",
    ]
    expect tab.texts(css(".was"))
      == ["Was D4 E½♭4 F4 A4 in release 2", "Was D4 E½♭4 F4 G4 in release 1", "Was G4 A4 B♭4 A4"]
  })
}

test "a note is highlighted if any of its phrase's marks highlights it" {
  play(() => {
    band = set_up()
    for notes in ["C4 Ed F A", "D4 Ed F A", "D4 Ed F G"].map(it => NotesText(it)) {
      band.rewrite("A", notes)
      _ = band.release(0)
    }

    tab = open_part(band.omar, band)
    expect marks_shown(tab)
      == ["A: Notes changed, since release 3", "A: Notes changed, since release 2"]
    expect highlighted(tab) == ["D4", "G4"]
  })
}

test "a correction that comes with a new shift is marked as both" {
  play(() => {
    band = set_up()
    band.rewrite("A", "F4 G A")
    confirm(band.omar, band, band.release(0))
    band.rewrite("A", "F4 G Bb")
    _ = band.release(4)
    tab = open_part(band.omar, band)
    expect marks_shown(tab)[0] == "A: Moved up 1 tone, Notes changed, since release 2"
    expect first_phrase_shown(tab) == "G4 A4 [C5], was F4 G4 [A4]"
  })
}

test "a phrase that came and went since a player last confirmed is named" {
  play(() => {
    band = set_up()
    confirm(band.omar, band, 1)
    coda = phrases.Details { label: "C", notes: "D4 C D", instrument_ids: [band.oud] }
    _ = band.director.send(Server.phrases.add(band.song, coda))
    _ = band.release(0)
    band.director.send(Server.phrases.remove(band.song, Seen.of(band.phrase("C"))))
    _ = band.release(0)
    tab = open_part(band.omar, band)
    expect marks_shown(tab).is_empty()
      and tab.is_visible("No longer in this part: C (was in release 2)")
    expect tab.is_visible("1 of 3 phrases has changed since releases 1 and 2.")
  })
}

// Omar confirms A, B, C and D, and is then given them in this order. N is a new phrase.
fn marks_for_order(order: Str) -> List<Text> {
  band = set_up()
  for (label, notes) in [("C", "F4 Ed D"), ("D", "G4 F Ed")] { add_for_oud(band, label, notes) }
  confirm(band.omar, band, band.release(0))
  if order.has('N') { add_for_oud(band, "N", "D4 C D") }
  for label in order.words() {
    band.director.send(Server.phrases.move(band.song, band.phrase(label).id, none))
  }

  _ = band.release(0)
  marks_shown(open_part(band.omar, band))
}

fn add_for_oud(band: Band, label: Str, notes: Str) {
  details = phrases.Details {
    label: Name(label),
    notes: NotesText(notes),
    instrument_ids: [band.oud],
  }

  _ = band.director.send(Server.phrases.add(band.song, details))
}

fn new_places(labels: [Str]) -> List<Text> {
  labels.map(label => "{label}: New place in the order, since release 2")
}

test "a new order marks the phrases that have moved, and never one that has kept its place" {
  play(() => {
    match each(1..=5) {
      1 => expect marks_for_order("C B A D") == new_places(["C", "A"])
      2 => expect marks_for_order("A D C B") == new_places(["D", "B"])
      3 => expect marks_for_order("B C D A") == new_places(["A"])
      4 => expect [new_places(["A"]), new_places(["B"])].has(marks_for_order("B A C D"))
      else => expect marks_for_order("N A B C D") == ["N: New phrase, since release 2"]
    }
  })
}

test "a phrase that's spelled another way is marked, in the preview and on the stand" {
  play(() => {
    band = set_up()
    confirm(band.omar, band, 1)
    band.rewrite("B", "G4 A A# A")
    tab = if each(false, true) {
      open_preview(band, "Oud")
    } else {
      _ = band.release(0)
      open_part(band.omar, band)
    }

    expect tab.is_visible("1 of 2 phrases has changed since release 1.")
    expect marks_shown(tab) == ["B: Written differently, since release 1"]
    expect highlighted(tab) == ["A♯4"] and tab.texts(css(".was del")) == ["B♭4"]
  })
}

test "a new clef is announced once, in the preview and on the stand, and marks no notes" {
  play(() => {
    band = set_up()
    confirm(band.omar, band, 1)
    band.rewrite("B", "G4 A A# A")
    confirm(band.omar, band, band.release(0))
    set_clef(band, :bass)
    tab = if each(false, true) {
      open_preview(band, "Oud")
    } else {
      _ = band.release(0)
      open_part(band.omar, band)
    }

    expect tab.is_visible("Only the clef has changed since release 2.")
    expect tab.texts(css(".new-clef")) == ["The clef is now bass. It was treble in release 2."]
    expect marks_shown(tab).is_empty() and highlighted(tab).is_empty()
  })
}

test "each other clef that a player may know is named, with the last release that had it" {
  play(() => {
    band = set_up()
    for clef in [Clef.tenor, :treble, :bass] {
      set_clef(band, clef)
      _ = band.release(0)
    }

    _ = band.release(4)
    tab = open_part(band.omar, band)
    expect tab.is_visible("2 of 2 phrases have changed since releases 1 to 4.")
    expect tab.texts(css(".new-clef")) == [
      "The clef is now bass. It was treble in release 3 and treble (sounding an octave lower) in release 2.",
    ]
  })
}

test "nothing has changed for a player if a phrase is removed and typed again just as it was" {
  play(() => {
    band = set_up()
    saved = band.phrase("B")
    band.director.send(Server.phrases.remove(band.song, Seen.of(saved)))
    _ = band.director.send(Server.phrases.add(band.song, saved.details))

    // The release needs a change for someone else, or it would be refused as a repeat.
    band.set_players("A", [band.oud, band.nay])
    _ = band.release(0)
    tab = open_part(band.omar, band)
    expect tab.is_visible("Nothing has changed since release 1.")
    expect marks_shown(tab).is_empty() and tab.count(css(".removed")) == 0
  })
}

test "the preview and the release dialog name an instrument that would lose its whole part" {
  play(() => {
    band = set_up()
    band.set_players("B", [band.oud])
    tab = open_preview(band, "Oud")
    expect tab.texts(css(".left-out")) == ["Qanun would lose its whole part."]
    tab.click("Release")
    expect tab.texts(css("dialog .left-out")) == ["Qanun would lose its whole part."]
    tab.click("Release to everyone")
    tab.visit("/songs/{band.song}/shifts?shift=4")
    expect tab.is_visible("Parts for Dalia, up 1 tone") and tab.count(css(".left-out")) == 0
  })
}
