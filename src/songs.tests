import calls { Edit }
import test_tabs { css }
import server/scenarios { wait }
import ./account { signed_in }
import ./main { play }
import ./phrases
import ./releases
import ./test_band { set_up }

with scenarios, test_tabs

test "a director adds a song, renames it and removes it" {
  play(() => {
    tab = signed_in("director").open_tab("/songs")
    tab.click("Add song")
    tab.type("Title", "Layali")
    tab.type("Maqam", "Sikah")
    tab.type("Tonic, as written", "E½♭")
    tab.click("Save")
    expect tab.texts(css("h1")) == ["Layali"] and tab.is_visible("Sikah on E½♭, as written")

    tab.click("Edit this song")
    tab.type("Title", "ليالي")
    tab.click("Save")
    expect tab.texts(css("h1")) == ["ليالي"]

    tab.click("Remove this song")
    tab.click("Remove")
    expect tab.address() == "/songs" and tab.count(css(".tiles li")) == 0
  })
}

test "a director is stopped once if a song is rewritten while they're removing it" {
  play(() => {
    band = set_up()
    tab = band.director.open_tab("/songs/{band.song}")
    tab.click("Remove this song")
    band.rewrite("Verse", "D4 Eb F# G")
    wait(15s)
    tab.click("Remove")
    expect band.director.send(Server.songs.list()).size == 1

    // Their own edits stop nothing.
    tab.click("Edit Intro")
    tab.type("Notes", "A4 G G")
    tab.click("Save")
    tab.click("Remove this song")
    tab.click("Remove")
    expect band.director.send(Server.songs.list()).is_empty()
  })
}

type Meanwhile =
  | heading
  | notes
  | label
  | words
  | performers
  | order
  | new_phrase
  | lost_phrase
  | release
  | release_and_withdrawal

test "a song isn't removed if anything that would go with it has changed" {
  (is_out_of_date, meanwhile) = (each(false, true), each(Meanwhile.all))
  play(() => {
    band = set_up()
    director = band.director
    if is_out_of_date {
      _ = band.release(0)
      band.rewrite("Intro", "A4 G G")
    }

    (seen, verse) = (director.send(Server.songs.one(band.song)), band.phrase("Verse"))
    var edited = copy verse.details
    match meanwhile {
      :heading => _ = director.send(Server.songs.update(band.song, Edit.of(seen.heading, Heading {
        title: "Sabah",
      })))
      :notes => edited.notes = "D4 Eb F G"
      :label => edited.label = "Refrain"
      :words => edited.words = "يا ليل"
      :performers => edited.instrument_ids = [band.oud]
      :order => director.send(Server.phrases.move(band.song, band.phrase("Intro").id, none))
      :new_phrase => _ = director.send(Server.phrases.add(band.song, edited))
      :lost_phrase => director.send(Server.phrases.remove(band.song, Seen.of(verse)))
      :release => _ = band.release(-10)
      :release_and_withdrawal =>
        director.send(Server.releases.withdraw(band.song, band.release(-10)))
    }

    if edited != verse.details {
      _ = director.send(Server.phrases.update(band.song, verse.id, Edit.of(verse.details, edited)))
    }

    expect director.send(Server.songs.remove(Seen.of(seen))) fails e
      and e.code == "changed_elsewhere"
    director.send(Server.songs.remove(Seen.of(director.send(Server.songs.one(band.song)))))
  })
}

test "songs are listed by title, and found by title or maqam" {
  play(() => {
    director = signed_in("director")
    for (title, maqam) in [("Zahra", "Rast"), ("asmar", "Hijaz"), ("Layali", "Rast")] {
      _ = director.send(Server.songs.add(Heading { title, maqam }))
    }

    tab = director.open_tab("/songs")
    expect tab.texts(css(".tiles h2")) == ["asmar", "Layali", "Zahra"]
    tab.type("Search", "rast")
    expect tab.texts(css(".tiles h2")) == ["Layali", "Zahra"]
    tab.type("Search", "saba")
    expect tab.is_visible("No song matches that.")
  })
}
