import calls { Edit, Seen }
import tasks
import test_tabs { css }
import server/scenarios { TestClient, anonymous, becomes_true, kill, start, wait }
import ../share/typing { write_notes }
import ./main { play }
import ./music/song { Heading }
import ./people { invited }
import ./phrases
import ./songs
import ./test_band { Band, set_up }
import ./releases
import ./test_calls { edit_instrument }
import ./test_pages { notes_shown }

with scenarios

// Such as "2: A4 G4 | D4", which is the release's number and then each phrase.
fn read(reader: TestClient, band: Band, part_id: Str) -> Text {
  found = reader.send(Server.parts.sheet(band.layali.id, band.dalia.id, part_id, none))
  :current(it) = found.entry.standing else return "none"
  "{it.number}: {found.marked.lines.map(line => write_notes(line.notes)).join(" | ")}"
}

test "everyone reads their own part of the same release, which outlasts a restart" {
  play(() => {
    band = set_up()
    _ = (band.release(0), band.release(-10))
    kill()
    start([])
    expect read(band.oud.client, band, band.oud.id) == "2: E4 D4 C4 | A3 Bd3 C4 D4"
    expect read(band.nay.client, band, band.nay.id) == "2: E4 D4 C4 | A4 Bd4 C5 D5"
    expect read(band.dalia.client, band, band.dalia.id) == "2: A3 Bd3 C4 D4"
    expect read(band.director, band, band.nay.id) == read(band.nay.client, band, band.nay.id)
  })
}

test "drafting changes nothing that a musician reads" {
  play(() => {
    band = set_up()
    _ = band.release(0)
    before = band.oud.sheet(band.layali, band.dalia.id)
    band.layali.retype("Verse", "D4 Eb F# G")
    band.layali.remove_phrase("Intro")
    heading = band.layali.saved().heading
    _ = band.director.send(Server.songs.update(band.layali.id, Edit.of(heading, Heading {
      title: "Secret",
    })))

    _ = band.choose(-10)
    expect band.oud.sheet(band.layali, band.dalia.id) == before
    expect band.oud.client.send(Server.parts.mine()) == [before.entry]
  })
}

test "a musician who reads during a release gets the whole of one or the other" {
  play(() => {
    band = set_up()
    _ = band.release(0)
    releasing = Server.releases.release(band.choose(-10), "")
    simulate(only: [], () => {
      _ = tasks.map_index(4, i => {
        if i == 0 { return band.director.send(releasing) }
        expect read(band.nay.client, band, band.nay.id) is "1: A4 G4 F4 | D4 Ed4 F4 G4"
          | "2: E4 D4 C4 | A4 Bd4 C5 D5"
        0
      })
    })
  })
}

test "nobody reads a part that isn't theirs, or that's no longer theirs" {
  play(() => {
    band = set_up()
    _ = band.release(0)
    stranger = invited("mal").0
    expect stranger.send(Server.parts.mine()).is_empty()
    for (reader, part_id) in [
      (stranger, band.oud.id),
      (band.oud.client, band.nay.id),
      (band.oud.client, band.dalia.id),
      (band.dalia.client, band.oud.id),
    ] {
      expect read(reader, band, part_id) fails e and e.kind is :not_found
    }

    expect read(anonymous(), band, band.oud.id) fails e and e.kind is :signed_out
    edit_instrument(band.director, band.oud.id, oud => oud.player_ids.clear())
    expect read(band.oud.client, band, band.oud.id) fails e and e.kind is :not_found
  })
}

test "a song's parts go when it's removed" {
  play(() => {
    band = set_up()
    band.oud.confirm(band.layali, band.release(0))
    band.layali.remove()
    expect band.oud.client.send(Server.parts.mine()).is_empty()
    expect read(band.oud.client, band, band.oud.id) fails e and e.kind is :not_found
  })
}

test "only a part's own player can say that they've read it, and only while it's on the stands" {
  play(() => {
    band = set_up()
    _ = (band.release(0), band.release(-10))
    expect band.nay.client.send(
      Server.parts.confirm(band.layali.id, band.oud.id, Seen.of(2))
    ) fails e and e.kind is :not_found
    expect band.director.send(Server.parts.confirm(band.layali.id, band.oud.id, Seen.of(2))) fails e
      and e.kind is :forbidden
    expect band.oud.confirm(band.layali, each(1, 3)) fails e
      and e.message.contains("no longer on the stands")
    for _ in 0..2 { band.oud.confirm(band.layali, 2) }

    expect band.oud.client.send(Server.parts.mine())[0].receipt is :read
    expect band.nay.client.send(Server.parts.mine())[0].receipt is :unread
  })
}

test "changes are marked since the last release that each musician read, and all after it" {
  play(() => {
    band = set_up()
    _ = band.release(0)
    band.oud.confirm(band.layali, band.release(-10))
    _ = band.release(-14)
    expect band.nay.sheet(band.layali, band.dalia.id).marked.since == [2, 1]

    // The marks stay once he has read the new one, since he still has to learn it.
    band.oud.confirm(band.layali, 3)
    expect band.oud.sheet(band.layali, band.dalia.id).marked.since == [2]
  })
}

// ## Through the page

test "the director sees who has read the release on the stands" with test_tabs {
  play(() => {
    band = set_up()
    _ = band.release(0)
    (office, tab) =
      (band.director.open_tab("/songs/{band.layali.id}/releases"), band.oud.client.open_tab("/"))
    expect tab.texts(css(".tiles .badge")) == ["Oud", "Release 1", "New"]
    tab.click("Layali for Dalia, Oud")
    tab.click("I've read release 1")
    tab.click("My parts")
    expect tab.texts(css(".tiles .badge")) == ["Oud", "Release 1"]
    expect becomes_true(15s, () => office.is_visible("omar has read it"))
    expect office.texts(css(".desks small"))
      == ["Waiting for dalia", "omar has read it", "Waiting for nadia"]

    _ = band.release(-10)
    expect becomes_true(15s, () => office.is_visible("Waiting for omar"))
    office.click("Nay")
    expect notes_shown(office) == "E4 D4 C4 A4 B½♭4 C5 D5"
      and office.count(css(".receipt .primary")) == 0
  })
}

test "a musician is stopped once if a new release comes while they're reading" with test_tabs {
  play(() => {
    band = set_up()
    _ = band.release(0)
    tab = band.oud.open_part(band.layali, band.dalia.id)
    band.layali.retype("Intro", "A4 G G")
    _ = band.release(0)
    expect becomes_true(15s, () => tab.texts(css(".stamp strong")) == ["Release 2"])
    tab.click(css(".receipt .primary"))
    expect band.oud.client.send(Server.parts.mine())[0].receipt is :unread
    expect tab.screen().contains("this has changed since you opened it")
    tab.click(css(".receipt .primary"))
    expect band.oud.client.send(Server.parts.mine())[0].receipt is :read

    // This one brings the button back, so he can't press it for the release before.
    _ = band.release(-10)
    expect becomes_true(15s, () => tab.texts(css(".stamp strong")) == ["Release 3"])
    tab.click(css(".receipt .primary"))
    expect band.oud.client.send(Server.parts.mine())[0].receipt is :read
  })
}

test "an open part follows a new release, and says when it's withdrawn" with test_tabs {
  play(() => {
    band = set_up()
    tab = band.nay.client.open_tab("/")
    expect tab.is_visible("Nothing has been released for you yet.")
    _ = band.release(0)
    expect becomes_true(15s, () => tab.is_visible("Bayati on D for Dalia"))
    tab.click("Layali for Dalia, Nay")
    expect notes_shown(tab) == "A4 G4 F4 D4 E½♭4 F4 G4"

    _ = band.release(-10, message: "Slower, please")
    expect becomes_true(15s, () => tab.texts(css(".stamp strong")) == ["Release 2"])
    expect notes_shown(tab) == "E4 D4 C4 A4 B½♭4 C5 D5"
    expect tab.is_visible("Bayati on A for Dalia, down 2½ tones")
      and tab.is_visible("Slower, please")
    expect tab.count(css(".phrase:last-child .badge", text: "An octave above the shift")) == 1

    band.layali.withdraw(2)
    expect becomes_true(15s, () => notes_shown(tab) == "")
    expect tab.has_text(css("main"), "The director has withdrawn this song for Dalia.")
  })
}

test "a musician sees each change marked, against the release that they choose" with test_tabs {
  play(() => {
    band = set_up()
    _ = band.release(0)
    tab = band.oud.open_part(band.layali, band.dalia.id)
    expect tab.is_visible("Nothing has changed since the song as written.")
      and tab.count(css(".changed")) == 0

    _ = band.release(-10)
    band.layali.retype("Verse", "D4 Eb F G")
    _ = band.release(-10)
    tab.reload()
    tab.type("Compare with", "release 2")
    expect tab.is_visible("1 of 2 phrases has changed since release 2.")
      and tab.value("Compare with") == "2"
    expect tab.texts(css(".changed h2")) == ["Verse"]
      and tab.texts(css(".change")) == ["Notes changed"]
    expect tab.texts(css(".marked .note-name")) == ["B♭3"]
    expect tab.texts(css(".was")) == ["Was A3 B½♭3 C4 D4"]
      and tab.texts(css(".was del")) == ["B½♭3"]

    tab.type("Compare with", "release 1")
    expect tab.texts(css(".change"))
      == ["Moved down 2½ tones", "Moved down 2½ tones", "Notes changed"]
    expect tab.texts(css(".was")) == ["Was A4 G4 F4", "Was D4 E½♭4 F4 G4"]
    tab.type("Compare with", "the song as written")
    expect tab.texts(css(".was")) == ["Was A4 G4 F4", "Was D4 E♭4 F4 G4"]
    expect notes_shown(tab) == "E4 D4 C4 A3 B♭3 C4 D4"
  })
}

test "a comparison that was chosen for one release doesn't hide the next one's changes"
    with test_tabs {
  play(() => {
    band = set_up()
    _ = (band.release(-10), band.release(-14))
    tab = band.oud.open_part(band.layali, band.dalia.id)
    tab.type("Compare with", "the song as written")

    band.layali.retype("Verse", "D4 Eb F G")
    _ = band.release(0)
    expect becomes_true(15s, () => tab.texts(css(".stamp strong")) == ["Release 3"])
    expect tab.texts(css(".since p")) == ["2 of 2 phrases have changed since releases 1 and 2."]
    expect tab.value("Compare with") == "usual" and tab.texts(css(".marked .note-name")) == ["E♭4"]
  })
}

test "a musician is told of a phrase that's new, and of one that has gone" with test_tabs {
  play(() => {
    band = set_up()
    _ = band.release(0)
    band.layali.remove_phrase("Intro")
    coda = phrases.Details { label: "Coda", notes: "D4", instrument_ids: [band.oud.id] }
    band.layali.add_phrase(coda)
    _ = band.release(0)
    tab = band.oud.client.open_tab(
      "/parts/{band.layali.id}/{band.dalia.id}/{band.oud.id}?release=2&since=7"
    )
    expect tab.is_visible("2 of 3 phrases have changed since release 1.")
      and tab.value("Compare with") == "usual"
    expect tab.texts(css(".change")) == ["New phrase"]
      and tab.is_visible("No longer in this part: Intro (was in release 1)")
  })
}

test "a phrase whose name or words alone have changed is marked" with test_tabs {
  play(() => {
    band = set_up()
    _ = band.release(0)
    is_renamed = each(true, false)
    band.layali.edit_phrase("Verse", verse => {
      if is_renamed { verse.label = "Refrain" } else { verse.words = "يا ليل" }
    })

    _ = band.release(0)
    tab = band.dalia.open_part(band.layali, band.dalia.id)
    expect tab.is_visible("1 of 1 phrase has changed since release 1.")
    expect tab.texts(css(".changed .badge")) == ["New name or words"]
  })
}

test "a part is drawn in its own clef, with its words, its order and its octaves marked"
    with test_tabs {
  play(() => {
    band = set_up()
    high = phrases.Details { label: "Cry", words: "آه", notes: "D5", instrument_ids: [band.oud.id] }
    band.layali.add_phrase(high)
    _ = band.release(0)
    band.layali.move_phrase("Cry", before: "Intro")
    _ = band.release(0)
    tab = band.oud.open_part(band.layali, band.dalia.id)
    expect tab.texts(css(".phrase h2")) == ["Cry", "Intro", "Verse"] and tab.is_visible("آه")
    expect tab.texts(css(".changed .badge"))
      == ["New place in the order", "An octave below the shift"]

    // In the oud's clef, D4 is on the fourth line.
    expect tab.attribute(css(".changed .head"), "transform") == "translate(0 -30)"
  })
}

test "a musician who's left out of a release is told, and isn't shown their old part"
    with test_tabs {
  play(() => {
    band = set_up()
    _ = band.release(0)
    for label in ["Intro", "Verse"] { band.layali.set_players(label, [band.oud.id]) }
    _ = band.release(-4)
    tab = band.nay.client.open_tab("/")
    expect tab.texts(css(".tiles .badge")) == ["Nay", "Not in release 2"]
    tab.click("Layali for Dalia, Nay")
    expect notes_shown(tab) == "" and tab.has_text(css("main"), "Release 2 has no part for you")
  })
}

test "a newcomer is told what to do, and a director starts at the songs" with test_tabs {
  play(() => {
    band = set_up()
    expect invited("mal").0.open_tab("/").has_text(css("main"), "Ask the director")
    expect band.director.open_tab("/").address() == "/songs"
  })
}

test "a phrase is played a note at a time, and can be stopped" with test_tabs {
  play(() => {
    band = set_up()
    _ = band.release(0)
    tab = band.oud.open_part(band.layali, band.dalia.id)
    tab.click("Play Verse")
    wait(600ms)
    expect tab.texts(css(".sounding .note-name")) == ["E½♭4"]
    wait(2s)
    expect tab.count(css(".sounding")) == 0
    tab.click("Play Verse")
    tab.click("Stop Verse")
    expect tab.count(css(".sounding")) == 0
  })
}

test "a musician can read in solfège, which their device remembers" with test_tabs {
  play(() => {
    band = set_up()
    _ = band.release(-10)
    tab = band.dalia.open_part(band.layali, band.dalia.id)
    tab.click("Do Re Mi")
    expect notes_shown(tab) == "La3 Si½♭3 Do4 Re4" and tab.has_text(css(".key"), "Bayati on La")
    tab.reload()
    expect tab.texts(css(".was")) == ["Was Re4 Mi½♭4 Fa4 Sol4"]
  })
}
