import calls { CallError, Edit }
import tasks
import test_tabs { css }
import server/scenarios { anonymous }
import ../share/typing { read_note }
import ./instruments
import ./main { play }
import ./music/arrangement { arrange, band_of, phrase, song_of, voice }
import ./note_fields { NotesText }
import ./shifts
import ./singers
import ./test_band { Band, set_up }
import ./test_company { Company, singer_called }
import ./parts
import ./test_calls {
  edit_singer, instrument_edit, remove_instrument, remove_singer, saved_instrument,
}

with scenarios

fn is_on_stands(band: Band, shift: Int) -> Bool {
  band.director.send(Server.shifts.options(band.layali.id, none, shift))?.chosen?.is_on_stands
    == true
}

// The edit that gives the nay these gaps.
fn nay_without(band: Band, gaps: NotesText) -> Edit<instruments.Details> {
  instrument_edit(band.director, band.nay.id, nay => { nay.gaps = gaps })
}

fn set_nays_gaps(band: Band, gaps: NotesText) {
  _ = band.director.send(Server.instruments.update(band.nay.id, [], nay_without(band, gaps)))
}

test "each release replaces the last, and the same parts aren't released twice" {
  play(() => {
    band = set_up()
    expect band.release(0) == 1 and band.release(-10) == 2
    expect is_on_stands(band, -10) and not is_on_stands(band, 0)
    expect band.release(-10) fails e and e.message == "Those parts are on the stands already."
  })
}

test "a shift that can't be sung or played is refused, whatever the caller says they saw" {
  play(() => {
    band = set_up()
    forged = Choice { ..band.choose(0).value, shift: each(-4, 1, -24, 215) }
    expect band.director.send(Server.releases.release(Seen.of(forged), "")) fails e
      and e.message.contains("no longer suits")
  })
}

test "a choice is refused first for a singer who has gone, then for no sung phrase, then for its shift" {
  play(() => {
    Company { director, layali, .. } = test_company.set_up()
    nour = director.send(Server.singers.add(singer_called("Nour")))
    call = Server.releases.release(layali.choose(nour, 0), "")
    edit_singer(director, nour, it => { it.lowest = "E4" })
    expect director.send(call) fails e
      and e.message == "That shift no longer suits the singer and every instrument. Choose another."
    layali.edit_phrase("A", it => { it.is_sung = false })
    expect director.send(call) fails e and e.message == "Mark a phrase as sung first."
    remove_singer(director, nour)
    expect director.send(call) fails e and e.message == "That singer has been removed."

    // A song that has gone comes before all of those.
    layali.remove()
    expect director.send(call) fails e and e.message == "That song has been removed."
  })
}

test "parts that have changed since the director saw them aren't released" {
  play(() => {
    band = set_up()
    seen = band.choose(0)
    match each("phrase", "instrument", "release") {
      "phrase" => band.layali.retype("Intro", "A4 G G")
      "instrument" => set_nays_gaps(band, "Ed4")
      else => _ = band.release(-10)
    }

    expect band.director.send(Server.releases.release(seen, "")) fails e
      and e.code == "changed_elsewhere"
  })
}

// The claims say that the fingerprints match, so it has to cover all that a musician would read.
test "any difference in the parts changes their fingerprint, and isn't a repeat" {
  song = song_of([phrase("Verse", "D4 Eb F", "voice oud")])
  made = arrange(
    song,
    "dalia",
    voice("C4", "G4"),
    band_of([arrangement.instrument("oud", "C3", "C5")]),
    0,
  ) else never
  var edited = copy made
  edit part = if each(true, false) { edited.voice } else { edited.parts[0] }
  match each("pitch", "spelling", "label", "words", "clef", "name", "phrase", "title") {
    "pitch" => part.lines[0].notes[2] = read_note("F+4")
    "spelling" => part.lines[0].notes[1] = read_note("D#4")
    "label" => part.lines[0].phrase.label = "Refrain"
    "words" => part.lines[0].phrase.words = "Ya leil"
    "clef" => part.clef = :bass
    "name" => part.name = "Nour"
    "phrase" => part.lines.clear()
    else => edited.heading.title = "Sabah"
  }

  expect fingerprint.of(edited) != fingerprint.of(made) and not arrangement.repeats(edited, made)
}

test "of three releases at the same moment, exactly one is made" {
  play(() => {
    band = set_up()
    choices = [0, -10, -14].map(shift => band.choose(shift))
    simulate(only: [], () => {
      replies =
        tasks.map_index(3, i => band.director.post_call(Server.releases.release(choices[i], "")))
      expect replies.count(reply => reply.status() == 200) == 1
    })
  })
}

test "a release and an edit that takes away one of its notes can't both succeed" {
  play(() => {
    band = set_up()
    (seen, narrowing) = (band.choose(0), nay_without(band, "Ed4 Ed5"))
    simulate(only: [], () => {
      replies = tasks.map_index(2, i => {
        if i == 0 {
          band.director.post_call(Server.releases.release(seen, ""))
        } else {
          band.director.post_call(Server.instruments.update(band.nay.id, [], narrowing))
        }
      })

      expect replies.count(reply => reply.status() == 200) == 1
    })
  })
}

test "a release is made once, even if the server crashes or its disk fails" {
  play(() => {
    band = set_up()
    call = Server.releases.release(band.choose(0), "")
    same_call = band.director.with_header("idempotency-key", "first-release")
    _ = simulate(() => same_call.post_call(call))
    expect same_call.send(call) == 1 and band.release(-10) == 2
  })
}

test "a late withdrawal doesn't take away a newer release" {
  play(() => {
    band = set_up()
    _ = (band.release(0), band.release(-10))
    expect band.layali.withdraw(1) fails e and e.message == "Release 2 has replaced that one."
    band.layali.withdraw(2)
    expect not is_on_stands(band, -10) and band.release(-10) == 3
  })
}

test "an instrument can lose a note that the stands don't need, but not one that they do" {
  play(() => {
    band = set_up()
    _ = band.release(0)
    set_nays_gaps(band, "Ed5")
    expect set_nays_gaps(band, "Ed4") fails e
      and e.message.contains("Nay would be unable to play its released part in “Layali” for Dalia.")
    expect saved_instrument(band.director, band.nay.id).details.gaps == "Ed5"
  })
}

test "agreeing to withdraw one release doesn't withdraw a newer one" {
  play(() => {
    band = set_up()
    _ = band.release(0)
    narrowed = instruments.Details {
      ..saved_instrument(band.director, band.nay.id).details,
      gaps: "D4",
    }

    clashes = band.director.send(Server.instruments.clashes(band.nay.id, narrowed))
    expect clashes == [
      instruments.Clash { song_id: band.layali.id, number: 1, title: "Layali", singer: "Dalia" },
    ]
    _ = band.release(-10)
    expect band.director.send(
      Server.instruments.update(band.nay.id, clashes, nay_without(band, "D4"))
    ) fails e and e.message.contains("would be unable to play")
    expect is_on_stands(band, -10)
  })
}

test "an instrument loses a needed note only if the director agrees to withdraw the release"
    with test_tabs {
  play(() => {
    band = set_up()
    _ = band.release(0)
    tab = band.director.open_tab("/instruments")
    tab.click("Edit Nay")
    tab.type("Single notes it can't play", "Ed4")
    tab.click("Save")
    expect tab.has_text(
      css("dialog.confirm"),
      "This takes away a note that's needed in “Layali” for Dalia.",
    )
    tab.click(css("dialog.confirm button", text: "Cancel"))
    expect is_on_stands(band, 0) and saved_instrument(band.director, band.nay.id).details.gaps == ""

    tab.click("Save")
    tab.click("Withdraw and save")
    expect saved_instrument(band.director, band.nay.id).details.gaps == "Ed4"
    for musician in [copy band.oud.client, copy band.nay.client] {
      expect musician.send(Server.parts.mine())[0].standing is :withdrawn
    }
  })
}

test "an instrument or a singer can't be removed until their release is withdrawn" {
  play(() => {
    band = set_up()
    director = band.director
    _ = band.release(0)
    for label in ["Intro", "Verse"] { band.layali.remove_phrase(label) }

    no_nay = Server.instruments.remove(Seen.of(saved_instrument(director, band.nay.id)))
    no_singer = Server.singers.remove(Seen.of(director.send(Server.singers.list())[0]))
    expect director.send(no_nay) fails e and e.message.contains("Withdraw or replace")
    expect director.send(no_singer) fails e
      and e.message.contains("“Layali” is released for Dalia.")
    band.layali.withdraw(1)
    director.send(no_nay)
    director.send(no_singer)
  })
}

// The changes that a release on the stands can get in the way of.
type Blocked = remove_singer | remove_nay | narrow_nay

fn attempt(band: Band, change: Blocked) fails CallError {
  match change {
    :remove_singer => remove_singer(band.director, band.dalia.id)
    :remove_nay => remove_instrument(band.director, band.nay.id)
    :narrow_nay => set_nays_gaps(band, "Ed4")
  }
}

fn refusal_of(band: Band, change: Blocked) -> Text? {
  attempt(band, change) catch refusal { return refusal.message.lower_ascii() }
  none
}

test "a refusal advises withdrawing or replacing a release just when that would get past it" {
  (change, remedy) = (each(Blocked.all), each("withdraw", "replace"))
  play(() => {
    band = set_up()
    _ = band.release(0)
    for label in ["Intro", "Verse"] { band.layali.set_players(label, [band.oud.id]) }
    advice = refusal_of(band, change) else panic("it wasn't refused")
    if remedy == "withdraw" { band.layali.withdraw(1) } else { _ = band.release(-10) }

    expect advice.contains(remedy) == (refusal_of(band, change) is none)
  })
}

test "only a director can release or withdraw" {
  play(() => {
    band = set_up()
    _ = band.release(0)
    call = Server.releases.release(band.choose(-10), "")
    expect band.oud.client.send(call) fails e and e.kind is :forbidden
    expect anonymous().send(call) fails e and e.kind is :signed_out
    expect band.oud.client.send(Server.releases.withdraw(band.layali.id, 1)) fails e
      and e.kind is :forbidden
  })
}
