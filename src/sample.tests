import calls { Seen }
import test_tabs { css }
import server/scenarios
import ./account { signed_in }
import ./concerts
import ./main { play }
import ./people { invited }
import ./releases
import ./shifts
import ./test_calls { draft_concert }

test "a director loads the sample, but only into an empty book" with scenarios, test_tabs {
  play(() => {
    expect invited("ann").0.send(Server.sample.load()) fails e and e.kind is :forbidden
    director = signed_in("director")
    tab = director.open_tab("/songs")
    tab.click("Load a sample ensemble")
    expect tab.texts(css(".tiles h2")) == ["Bab al-Hara", "Layali al-Nil", "Sabah al-Ward"]
    expect tab.is_visible("Bayati on D · 5 phrases")
    expect director.send(Server.sample.load()) fails e and e.message.contains("an empty book")
  })
}

test "the sample has a draft concert, which can be published once its songs are released"
    with scenarios, test_tabs {
  play(() => {
    director = signed_in("director")
    director.send(Server.sample.load())
    tab = director.open_tab("/concerts")
    expect tab.is_visible("Mar 15, 2027 · 4 items") and tab.texts(css(".tiles .badge")) == ["Draft"]
    tab.click("An evening by the Nile")
    expect tab.texts(css(".slot h3")) == [
      "1. Layali al-Nil for Dalia",
      "2. Sabah al-Ward for Karim",
      "3. Bab al-Hara for Nour",
      "4. Layali al-Nil for Karim",
    ]
    for item in director.send(Server.concerts.list())[0].items {
      options = director.send(Server.shifts.options(item.song_id, item.singer_id, none))
      _ = director.send(Server.releases.release(Seen.of(options?.chosen?.choice else never), ""))
    }

    tab.click("Publish")
    expect tab.texts(css(".publishing .badge")) == ["Published"]
  })
}

test "the example in README.md runs as it's shown there" with scenarios, test_tabs {
  play(() => {
    tab = signed_in("director").open_tab("/")
    for label in ["Load a sample ensemble", "Layali al-Nil", "Shifts"] { tab.click(label) }
    expect tab.texts(css(".ranked .title"))[0] == "Bayati on A down 2½ tones"
    expect tab.is_visible("Parts for Dalia, down 2½ tones")
    tab.click("Release")
    tab.click("Release to everyone")
    expect tab.is_visible("Release 1 is on the stands")

    tab.click("Oud")
    expect tab.texts(css(".phrase h2")) == ["Dulab", "Verse", "Refrain", "Qafla"]
    expect tab.count(css(".change", text: "Moved down 2½ tones")) == 4
    expect tab.texts(css(".phrase:nth-of-type(2) .note-name")).join(" ")
      == "A3 B½♭3 C4 D4 D4 E4 D4 C4 B½♭3 C4 D4"
    expect tab.texts(css(".was"))[1] == "Was D4 E½♭4 F4 G4 G4 A4 G4 F4 E½♭4 F4 G4"
  })
}

test "a book that has only a concert isn't empty" with scenarios {
  play(() => {
    director = signed_in("director")
    _ = draft_concert(director, "Thursday", [])
    expect not director.send(Server.sample.may_load())
  })
}
