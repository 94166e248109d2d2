import calls { Edit, Seen }
import test_tabs { BrowserTab, css }
import server/scenarios
import ./account { signed_in }
import ./main { play }
import ./music/song { Heading }
import ./phrases
import ./test_band { set_up }
import ./parts
import ./people { invited }
import ./singers
import ./songs
import ./test_calls { add_song, edit_instrument, sung }
import ./test_pages { notes_shown }

with scenarios, test_tabs

test "a director compares the shifts that fit a singer, and reads the parts for each" {
  play(() => {
    band = set_up()
    tab = band.director.open_tab("/songs/{band.layali.id}")
    tab.click("Shifts")
    expect tab.texts(css(".ranked .title"))
      == ["Bayati on A down 2½ tones", "Bayati on D as written", "Bayati on G down 3½ tones"]
    expect tab.texts(css(".facts")) == [
      "A3 to D4 · All comfortable · 1 octave move",
      "D4 to G4 · 1 strained note · No octave moves",
      "G3 to C4 · 2 strained notes · 1 octave move",
    ]
    expect notes_shown(tab) == "A3 B½♭3 C4 D4"
    tab.click("Nay")
    expect notes_shown(tab) == "E4 D4 C4 A4 B½♭4 C5 D5"
      and tab.texts(css(".phrase .badge"))
        == ["Moved down 2½ tones", "Moved up 3½ tones", "An octave above the shift"]

    tab.click("Shift as written")
    expect notes_shown(tab) == "A4 G4 F4 D4 E½♭4 F4 G4" and tab.count(css(".phrase .badge")) == 0
    tab.click("12 shifts fit the voice, but not the instruments")
    expect tab.texts(css(".blocked li:first-child small")) == ["Nay has no D½♭4, for Verse."]
  })
}

// Returns the first and last pitch that a bar covers in the chosen shift. Its ruler has the 29
// quarter tones from 84 up.
fn bar_ends(tab: BrowserTab, bar: Str) -> List<Int> {
  (ruler, box) =
    (tab.bounding_box(css("[aria-current] .ruler")), tab.bounding_box(css("[aria-current] {bar}")))
  [box.x, box.x + box.width - ruler.width / 29.0].map(x => {
    84 + (((x - ruler.x) / ruler.width * 29.0).round().to_int() else never)
  })
}

test "the sung line is drawn where it lies in the singer's range" {
  play(() => {
    band = set_up()
    tab = band.director.open_tab("/songs/{band.layali.id}/shifts?shift=0")

    // G3 is 86, A3 is 90, D4 is 100, F4 is 106 and G4 is 110.
    expect bar_ends(tab, ".reach") == [86, 110]
    expect bar_ends(tab, ".comfortable") == [90, 106]
    expect bar_ends(tab, ".sung") == [100, 110]
  })
}

test "a director sees what a shift would change for each musician" {
  play(() => {
    band = set_up()
    _ = band.release(-10)
    band.layali.retype("Intro", "A4 G G")
    tab = band.director.open_tab("/songs/{band.layali.id}/shifts?shift=-10")
    expect tab.is_visible("Nothing has changed since release 1.")
    tab.click("Oud")
    expect tab.is_visible("1 of 2 phrases has changed since release 1.")
    expect tab.texts(css(".marked .note-name")) == ["D4"]
  })
}

test "an instrument is named, as it's now called, only if it would lose all of a part on the stands" {
  play(() => {
    band = set_up()
    _ = band.release(0)
    band.layali.set_players("Intro", [band.oud.id])
    tab = band.director.open_tab("/songs/{band.layali.id}/shifts")
    expect tab.count(css(".left-out")) == 0

    band.layali.remove_phrase("Intro")
    band.layali.set_players("Verse", [])
    edit_instrument(band.director, band.nay.id, nay => { nay.name = "Kawala" })
    tab.reload()
    expect tab.texts(css(".left-out")) == ["Oud and Kawala would lose their whole parts."]

    band.layali.withdraw(1)
    tab.reload()
    expect tab.is_visible("Release") and tab.count(css(".left-out")) == 0
  })
}

test "the shifts open at the singer who's on the stands, and follow the one that's picked" {
  play(() => {
    band = set_up()
    _ = band.director.send(Server.singers.add(singers.Details {
      name: "Karim",
      lowest: "D3",
      highest: "G3",
    }))

    tab = band.director.open_tab("/songs/{band.layali.id}/shifts")
    tab.click("Karim")
    expect tab.texts(css(".ranked .title")) == ["Bayati on D down an octave"]
    tab.click("Release")
    tab.click("Release to everyone")
    tab.click("Shifts")
    expect tab.is_visible("Parts for Karim, down an octave") and tab.is_visible("On the stands")
    expect band.dalia.client.send(Server.parts.mine()).is_empty()
  })
}

test "the screen says why there's nothing to choose" {
  play(() => {
    band = set_up()
    director = band.director
    song_id = director.send(Server.songs.add(Heading { title: "Wide" }))
    tab = director.open_tab("/songs/{song_id}/shifts")
    expect tab.is_visible("Mark a phrase as sung, to see which shifts fit.")
    _ = director.send(Server.phrases.add(song_id, sung("Leap", "C4 C+5")))
    tab.reload()
    expect tab.is_visible(
      "The sung line spans 6¼ tones, and Dalia's range only an octave. No shift can fit."
    )
  })
}

test "with no singers there's nothing to rank, but a song that has gone is still refused" {
  play(() => {
    director = signed_in("director")
    song = add_song(director, Heading { title: "Layali" }, [sung("Verse", "D4")])
    call = Server.shifts.options(song.id, none, none)
    expect director.send(call) is none
    song.remove()
    expect director.send(call) fails e and e.message == "That song has been removed."
  })
}

test "a musician can't rank a draft" {
  play(() => {
    band = set_up()
    expect invited("mal").0.send(Server.shifts.options(band.layali.id, none, none)) fails e
      and e.kind is :forbidden
  })
}
