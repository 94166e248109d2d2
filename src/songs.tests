import test_tabs { css }
import server/scenarios { wait }
import ./account { signed_in }
import ./main { play }
import ./test_band { set_up }

with scenarios, test_tabs

test "a director adds a song, renames it and removes it" {
  play(() => {
    tab = signed_in("director").open_tab("/songs")
    tab.click("Add song")
    tab.type("Title", "Layali")
    tab.type("Maqam", "Sikah")
    tab.type("Tonic, as written", "E½♭")
    tab.click("Save")
    expect tab.texts(css("h1")) == ["Layali"] and tab.is_visible("Sikah on E½♭, as written")

    tab.click("Edit this song")
    tab.type("Title", "ليالي")
    tab.click("Save")
    expect tab.texts(css("h1")) == ["ليالي"]

    tab.click("Remove this song")
    tab.click("Remove")
    expect tab.address() == "/songs" and tab.count(css(".tiles li")) == 0
  })
}

test "a director is stopped once if a song is rewritten while they're removing it" {
  play(() => {
    band = set_up()
    tab = band.director.open_tab("/songs/{band.song}")
    tab.click("Remove this song")
    band.rewrite("Verse", "D4 Eb F# G")
    wait(15s)
    tab.click("Remove")
    expect band.director.send(Server.songs.list()).size == 1

    // Their own edits stop nothing.
    tab.click("Edit Intro")
    tab.type("Notes", "A4 G G")
    tab.click("Save")
    tab.click("Remove this song")
    tab.click("Remove")
    expect band.director.send(Server.songs.list()).is_empty()
  })
}

test "songs are listed by title, and found by title or maqam" {
  play(() => {
    director = signed_in("director")
    for (title, maqam) in [("Zahra", "Rast"), ("asmar", "Hijaz"), ("Layali", "Rast")] {
      _ = director.send(Server.songs.add(Heading { title, maqam }))
    }

    tab = director.open_tab("/songs")
    expect tab.texts(css(".tiles h2")) == ["asmar", "Layali", "Zahra"]
    tab.type("Search", "rast")
    expect tab.texts(css(".tiles h2")) == ["Layali", "Zahra"]
    tab.type("Search", "saba")
    expect tab.is_visible("No song matches that.")
  })
}
