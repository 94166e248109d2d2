import tasks
import test_tabs { css }
import server/scenarios { TestClient, wait }
import ./account { signed_in }
import ./instruments
import ./main { play }
import ./music/song { Heading }
import ./people { invited }
import ./songs
import ./test_band
import ./test_calls { oud, remove_instrument, saved_instrument, sung }
import ./test_company { Company }

with scenarios

fn new_song(director: TestClient) -> Text {
  director.send(Server.songs.add(Heading { title: "Layali" }))
}

fn labels(director: TestClient, song_id: Str) -> Text {
  director.send(Server.phrases.list(song_id)).map(it => it.details.label).join(" ")
}

test "phrases are added at the end, and can be moved anywhere" {
  play(() => {
    director = signed_in("director")
    song_id = new_song(director)
    ids = ["a", "b", "c"].map(it => director.send(Server.phrases.add(song_id, sung(it, "C4"))))
    for (moved, before, order) in [
      (0, some(2), "b a c"), (2, some(1), "c b a"), (1, none, "c a b"), (0, some(0), "c a b"),
    ] {
      director.send(Server.phrases.move(song_id, ids[moved], before.map(at => copy ids[at])))
      expect labels(director, song_id) == order
    }
  })
}

test "a phrase stays put if it's moved before itself, and a move that names a removed one is refused" {
  play(() => {
    Company { director, layali, .. } = test_company.set_up()
    layali.move_phrase("A", before: "A")
    expect labels(director, layali.id) == "A B"

    layali.add_phrase(sung("C", "C4"))
    (a, gone) = (layali.phrase("A").id, layali.phrase("C").id)
    layali.remove_phrase("C")
    (moved, before) = each((a, gone), (gone, a))
    expect director.send(Server.phrases.move(layali.id, moved, before)) fails e
      and e.kind is :not_found
      and e.message == "That phrase has been removed."
    expect labels(director, layali.id) == "A B"
  })
}

test "each mistake in a phrase is explained" {
  play(() => {
    director = signed_in("director")
    song_id = new_song(director)
    for (details, message) in [
      (sung("a", "C4 Q"), "“Q” isn't a note"),
      (sung("a", " "), "1 to 64 notes"),
      (sung("a", "C4 ".repeat(65)), "1 to 64 notes"),
      (Details { label: "a", notes: "C4" }, "Choose who sings or plays"),
      (Details { label: "a", notes: "C4", instrument_ids: ["gone"] }, "Choose who sings or plays"),
    ] {
      expect director.send(Server.phrases.add(song_id, details)) fails e
        and e.message.contains(message)
    }

    for _ in 0..40 {
      _ = director.send(Server.phrases.add(song_id, sung("a", "C4 ".repeat(64))))
    }

    expect director.send(Server.phrases.add(song_id, sung("a", "C4"))) fails e
      and e.message == "A song can have up to 40 phrases."
  })
}

test "phrases that are added at the same moment are all kept" {
  play(() => {
    director = signed_in("director")
    song_id = new_song(director)
    simulate(only: [], () => {
      _ = tasks.map_index(
        4,
        i => director.post_call(Server.phrases.add(song_id, sung("{i}", "C4"))),
      )
    })

    expect labels(director, song_id).words().list().sorted() == ["0", "1", "2", "3"]
  })
}

test "a screen that's out of date can't overwrite or remove a phrase, or remove its song" {
  play(() => {
    director = signed_in("director")
    song_id = new_song(director)
    seen_song = director.send(Server.songs.one(song_id))
    id = director.send(Server.phrases.add(song_id, sung("a", "C4")))
    seen = copy director.send(Server.phrases.list(song_id))[0]
    _ = director.send(Server.phrases.update(song_id, id, Edit.of(seen.details, sung("a", "D4"))))
    expect director.send(
      Server.phrases.update(song_id, id, Edit.of(seen.details, sung("a", "E4")))
    ) fails _
    expect director.send(Server.phrases.remove(song_id, Seen.of(seen))) fails e
      and e.code == "changed_elsewhere"
    expect director.send(Server.songs.remove(Seen.of(seen_song))) fails e
      and e.code == "changed_elsewhere"
  })
}

test "an instrument can't be removed while a song uses it" {
  play(() => {
    director = signed_in("director")
    (song_id, oud_id) = (new_song(director), director.send(Server.instruments.add(oud())))
    _ = director.send(Server.phrases.add(song_id, Details {
      label: "a",
      notes: "C4",
      instrument_ids: [oud_id],
    }))

    removal = Server.instruments.remove(Seen.of(saved_instrument(director, oud_id)))
    expect director.send(removal) fails e
      and e.message == "Oud plays in “Layali”. Take it out of that song's phrases first."
    director.send(Server.songs.remove(Seen.of(director.send(Server.songs.one(song_id)))))
    director.send(removal)
  })
}

test "a musician can't see or change a draft" {
  play(() => {
    (song_id, ann) = (new_song(signed_in("director")), invited("ann").0)
    expect ann.send(Server.songs.list()) fails e and e.kind is :forbidden
    expect ann.send(Server.phrases.list(song_id)) fails e and e.kind is :forbidden
    expect ann.send(Server.phrases.add(song_id, sung("a", "C4"))) fails e and e.kind is :forbidden
  })
}

// ## Through the page

test "a director sees a phrase as they type it, and then saves, edits and removes it"
    with test_tabs {
  play(() => {
    director = signed_in("director")
    _ = director.send(Server.instruments.add(oud()))
    tab = director.open_tab("/songs/{new_song(director)}")
    tab.click("Add phrase")
    tab.type("Name", "Verse")
    tab.type("Notes", "re4 mid x")
    expect tab.has_text(css(".preview"), "“x” isn't a note.")
    tab.type("Notes", "re4 mid fa+")
    expect tab.texts(css(".preview .note-name")) == ["D4", "E½♭4", "F½♯4"]
    expect tab.attribute(css("li:nth-child(1) .head"), "transform") == "translate(0 5)"
    expect tab.attribute(css("li:nth-child(3) .head"), "transform") == "translate(0 -5)"
    expect tab.count(css("li:nth-child(2) .half_flat, li:nth-child(3) .half_sharp")) == 2
    tab.click("The singer")
    tab.click("Save")
    expect tab.texts(css(".performers .badge")) == ["Sung", "Oud"]

    tab.click("Edit Verse")
    expect tab.value("Notes") == "D4 Ed4 F+4"
    tab.type("Notes", "G4 A")
    tab.click("Oud")
    tab.click("Save")
    expect tab.texts(css(".note-name")) == ["G4", "A4"]
    expect tab.texts(css(".performers .badge")) == ["Sung"]

    tab.click("Remove Verse")
    tab.click("Remove")
    expect tab.is_visible("Type the song a phrase at a time.")
  })
}

test "a phrase is moved with the keys, and shows in its new place before it's saved"
    with test_tabs {
  play(() => {
    director = signed_in("director")
    song_id = new_song(director)
    for label in ["a", "b", "c"] {
      _ = director.send(Server.phrases.add(song_id, sung(label, "C4")))
    }

    tab = director.open_tab("/songs/{song_id}")
    tab.set_network(:late_request(5s))
    tab.press_in("Move a", "space")
    tab.press("down")
    tab.press("space")
    expect tab.texts(css(".phrase h2")) == ["b", "a", "c"] and labels(director, song_id) == "a b c"
    wait(6s)
    expect tab.texts(css(".phrase h2")) == ["b", "a", "c"] and labels(director, song_id) == "b a c"
  })
}

test "a phrase can still be saved if an instrument is removed while it's being typed"
    with test_tabs {
  play(() => {
    director = signed_in("director")
    oud_id = director.send(Server.instruments.add(oud()))
    tab = director.open_tab("/songs/{new_song(director)}")
    tab.click("Add phrase")
    tab.type("Name", "Verse")
    tab.type("Notes", "D4")
    tab.click("The singer")
    remove_instrument(director, oud_id)
    wait(15s)
    tab.click("Save")
    expect tab.texts(css(".performers .badge")) == ["Sung"]
  })
}

test "a click beside a form's dialog doesn't throw away what's been typed" with test_tabs {
  set_time_limit(2m)
  play(() => {
    band = test_band.set_up()
    tab = band.director.open_tab("/songs")
    for (screen, button, field) in [
      ("/songs", "Add song", "Title"),
      ("/songs/ID", "Edit this song", "Title"),
      ("/songs/ID", "Add phrase", "Notes"),
      ("/songs/ID", "Edit Verse", "Notes"),
      ("/songs/ID/shifts", "Release", "Message for the musicians"),
      ("/singers", "Add singer", "Name"),
      ("/singers", "Edit Dalia", "Name"),
      ("/instruments", "Add instrument", "Name"),
      ("/instruments", "Edit Nay", "Name"),
    ] {
      tab.visit(screen.replace("ID", band.layali.id))
      tab.click(button)
      tab.type(field, "D4 Ed F")
      tab.point_at(css("dialog"), -20.0, 20.0)
      tab.pointer_down()
      tab.pointer_up()
      expect tab.count(css("dialog")) == 1 and tab.value(field) == "D4 Ed F"
      tab.press_in(field, "escape")
      expect tab.count(css("dialog")) == 0
    }
  })
}
