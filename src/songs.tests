import calls { Edit }
import test_tabs { css }
import server/scenarios { wait }
import ./account { signed_in }
import ./main { play }
import ./test_band { set_up }

with scenarios, test_tabs

test "a director adds a song, renames it and removes it" {
  play(() => {
    tab = signed_in("director").open_tab("/songs")
    tab.click("Add song")
    tab.type("Title", "Layali")
    tab.type("Maqam", "Sikah")
    tab.type("Tonic, as written", "E½♭")
    tab.click("Save")
    expect tab.texts(css("h1")) == ["Layali"] and tab.is_visible("Sikah on E½♭, as written")

    tab.click("Edit this song")
    tab.type("Title", "ليالي")
    tab.click("Save")
    expect tab.texts(css("h1")) == ["ليالي"]

    tab.click("Remove this song")
    tab.click("Remove")
    expect tab.address() == "/songs" and tab.count(css(".tiles li")) == 0
  })
}

test "a director is stopped once if a song is rewritten while they're removing it" {
  play(() => {
    band = set_up()
    tab = band.director.open_tab("/songs/{band.layali.id}")
    tab.click("Remove this song")
    band.layali.retype("Verse", "D4 Eb F# G")
    wait(15s)
    tab.click("Remove")
    expect band.director.send(Server.songs.list()).size == 1

    // Their own edits stop nothing.
    tab.click("Edit Intro")
    tab.type("Notes", "A4 G G")
    tab.click("Save")
    tab.click("Remove this song")
    tab.click("Remove")
    expect band.director.send(Server.songs.list()).is_empty()
  })
}

type Meanwhile =
  | heading
  | notes
  | label
  | words
  | performers
  | order
  | new_phrase
  | lost_phrase
  | release
  | release_and_withdrawal

test "a song isn't removed if anything that would go with it has changed" {
  (is_out_of_date, meanwhile) = (each(false, true), each(Meanwhile.all))
  play(() => {
    band = set_up()
    (director, layali) = (band.director, band.layali)
    if is_out_of_date {
      _ = band.release(0)
      layali.retype("Intro", "A4 G G")
    }

    seen = layali.saved()
    match meanwhile {
      :heading => _ = director.send(Server.songs.update(layali.id, Edit.of(seen.heading, Heading {
        title: "Sabah",
      })))
      :notes => layali.retype("Verse", "D4 Eb F G")
      :label => layali.edit_phrase("Verse", verse => { verse.label = "Refrain" })
      :words => layali.edit_phrase("Verse", verse => { verse.words = "يا ليل" })
      :performers => layali.set_players("Verse", [band.oud.id])
      :order => layali.move_phrase("Intro")
      :new_phrase => layali.add_phrase(layali.phrase("Verse").details)
      :lost_phrase => layali.remove_phrase("Verse")
      :release => _ = band.release(-10)
      :release_and_withdrawal => layali.withdraw(band.release(-10))
    }

    expect director.send(Server.songs.remove(Seen.of(seen))) fails e
      and e.code == "changed_elsewhere"
    layali.remove()
  })
}

test "songs are listed by title, and found by title or maqam" {
  play(() => {
    director = signed_in("director")
    for (title, maqam) in [("Zahra", "Rast"), ("asmar", "Hijaz"), ("Layali", "Rast")] {
      _ = director.send(Server.songs.add(Heading { title, maqam }))
    }

    tab = director.open_tab("/songs")
    expect tab.texts(css(".tiles h2")) == ["asmar", "Layali", "Zahra"]
    tab.type("Search", "rast")
    expect tab.texts(css(".tiles h2")) == ["Layali", "Zahra"]
    tab.type("Search", "saba")
    expect tab.is_visible("No song matches that.")
  })
}
