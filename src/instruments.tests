import test_tabs { css }
import server/scenarios { TestClient }
import ./account { signed_in }
import ./main { play }
import ./people { invited }
import ./test_calls { oud, saved_instrument }

with scenarios

test "an instrument is saved with its notes in order, and each player once" {
  play(() => {
    (director, (_, ann)) = (signed_in("director"), invited("ann"))
    typed = Details {
      ..oud(),
      lowest: "do2",
      tones: [7, 0, 7],
      gaps: "mid3",
      player_ids: [ann, "nobody", ann],
    }

    saved = saved_instrument(director, director.send(Server.instruments.add(typed)))
    expect saved.details == Details { ..oud(), tones: [0, 7], gaps: "Ed3", player_ids: [ann] }
    expect saved.players == ["ann"]
  })
}

test "each mistake in an instrument is explained at its field" {
  play(() => {
    director = signed_in("director")
    _ = director.send(Server.instruments.add(Details { ..oud(), name: "Nay" }))
    for (details, field, message) in [
      (Details { ..oud(), name: "nay" }, "name", "Another instrument"),
      (Details { ..oud(), lowest: "H2" }, "lowest", "“H2” isn't a note"),
      (Details { ..oud(), lowest: "C2 D2" }, "lowest", "Enter one note"),
      (Details { ..oud(), highest: "B+1" }, "highest", "can't be below C2"),
      (Details { ..oud(), tones: [] }, "tones", "Choose the notes"),
      (Details { ..oud(), gaps: "C+5" }, "gaps", "C½♯5 is outside its range"),
    ] {
      expect director.send(Server.instruments.add(details)) fails e
        and e.field == field
        and e.message.contains(message)
    }
  })
}

test "whatever notes are sent are either read or refused as invalid" (details: Details) {
  _ = read_compass(details) catch refusal {
    expect refusal.kind is :invalid
    return
  }
}

test "a screen that's out of date can't overwrite or remove an instrument" {
  play(() => {
    director = signed_in("director")
    seen = saved_instrument(director, director.send(Server.instruments.add(oud())))
    _ = director.send(Server.instruments.update(seen.id, [], Edit.of(oud(), Details {
      ..oud(),
      highest: "F5",
    })))

    stale = Edit.of(oud(), Details { ..oud(), highest: "A4" })
    expect director.send(Server.instruments.update(seen.id, [], stale)) fails _
    expect director.send(Server.instruments.remove(Seen.of(seen))) fails e
      and e.code == "changed_elsewhere"
    expect saved_instrument(director, seen.id).details.highest == "F5"
  })
}

test "a musician can't see or add instruments" {
  play(() => {
    ann = invited("ann").0
    expect ann.send(Server.instruments.list()) fails e and e.kind is :forbidden
    expect ann.send(Server.instruments.add(oud())) fails e and e.kind is :forbidden
  })
}

// ## Through the page

test "a director adds an instrument, edits it and removes it" with test_tabs {
  play(() => {
    _ = invited("ann")
    tab = signed_in("director").open_tab("/instruments")
    tab.click("Add instrument")
    tab.type("Name", "Accordion")
    tab.type("Lowest note", "C4")
    tab.type("Highest note", "X5")
    tab.click("Piano keys")
    tab.click("E½♭")
    tab.type("Played by", "an")
    tab.click(css("[role=option]", text: "ann (ann@example.com)"))
    tab.click("Save")
    expect tab.has_text(css(".field-error"), "“X5” isn't a note.")
    tab.type("Highest note", "C5")
    tab.click("Save")
    expect tab.texts(css(".summary")) == ["C4 to C5 · Piano keys, with E½♭"]
    expect tab.texts(css("li .players")) == ["ann"]
    expect tab.count(css(".bar.key")) == 13 and tab.count(css(".bar.quarter")) == 1

    tab.click("Edit Accordion")
    tab.type("Single notes it can't play", "F#4")
    tab.click("Save")
    expect tab.texts(css(".summary")) == ["C4 to C5 · Piano keys, with E½♭ · No F♯4"]
    expect tab.count(css(".bar.key")) == 12

    tab.click("Remove Accordion")
    tab.click("Remove")
    expect tab.is_visible("Add each instrument, with the notes that it can play.")
  })
}
