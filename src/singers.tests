import test_tabs { css }
import server/scenarios
import ./account { signed_in }
import ./main { play }
import ./people { invited }
import ./test_calls { dalia, remove_singer }
import ./test_company

with scenarios

test "a singer's comfortable notes have to be in order, and within their range" {
  play(() => {
    director = signed_in("director")
    for (low, high, field, message) in [
      ("Gd3", "", "lowest_comfortable", "within their range, G3 to C5"),
      ("", "C+5", "highest_comfortable", "within their range, G3 to C5"),
      ("A4", "G4", "highest_comfortable", "can't be below A4"),
    ] {
      typed = Details { ..dalia(), lowest_comfortable: low, highest_comfortable: high }
      expect director.send(Server.singers.add(typed)) fails e
        and e.field == field
        and e.message.contains(message)
    }
  })
}

// Whatever the form isn't given back is lost at its next save.
test "a singer's form comes back as it was saved" {
  typed = Details {
    ..dalia(),
    clef: each(Clef.all),
    lowest_comfortable: each("", "G3", "G+3"),
    highest_comfortable: each("", "C5", "B#4", "Cd5"),
  }

  play(() => {
    director = signed_in("director")
    _ = director.send(Server.singers.add(typed))
    expect director.send(Server.singers.list())[0].details == typed
  })
}

test "a screen that's out of date can't overwrite or remove a singer" {
  play(() => {
    director = signed_in("director")
    id = director.send(Server.singers.add(dalia()))
    seen = copy director.send(Server.singers.list())[0]
    _ = director.send(Server.singers.update(id, Edit.of(dalia(), Details {
      ..dalia(),
      highest: "D5",
    })))

    stale = Edit.of(dalia(), Details { ..dalia(), highest: "A4" })
    expect director.send(Server.singers.update(id, stale)) fails _
    expect director.send(Server.singers.remove(Seen.of(seen))) fails e
      and e.code == "changed_elsewhere"
    expect director.send(Server.singers.list())[0].details.highest == "D5"
  })
}

test "a singer's removal is refused with advice to withdraw their release, and not to replace it" {
  play(() => {
    company = test_company.set_up()
    expect remove_singer(company.director, company.dalia.id) fails e
      and e.message == "“Layali” is released for Dalia. Withdraw that release first."
    company.layali.withdraw(1)
    remove_singer(company.director, company.dalia.id)
  })
}

test "a musician can't see or add singers" {
  play(() => {
    ann = invited("ann").0
    expect ann.send(Server.singers.list()) fails e and e.kind is :forbidden
    expect ann.send(Server.singers.add(dalia())) fails e and e.kind is :forbidden
  })
}

test "a director adds a singer, edits them and removes them" with test_tabs {
  play(() => {
    tab = signed_in("director").open_tab("/singers")
    tab.click("Add singer")
    tab.type("Name", "Dalia")
    tab.type("Lowest note", "sol3")
    tab.type("Highest note", "do5")
    tab.click("Save")
    expect tab.texts(css(".summary")) == ["G3 to C5"]

    tab.click("Edit Dalia")
    tab.type("Lowest comfortable note", "Bd3")
    tab.click("Save")
    expect tab.texts(css(".summary")) == ["G3 to C5 · Comfortable from B½♭3 to C5"]

    tab.click("Remove Dalia")
    tab.click("Remove")
    expect tab.is_visible("Add each singer, with the notes that they can reach.")
  })
}

test "a comfortable note is kept when the range is narrowed to it and widened again"
    with test_tabs {
  play(() => {
    director = signed_in("director")
    _ = director.send(Server.singers.add(Details { ..dalia(), highest_comfortable: "A4" }))
    tab = director.open_tab("/singers")
    for highest in ["A4", "C5"] {
      tab.click("Edit Dalia")
      tab.type("Highest note", highest)
      tab.click("Save")
    }

    expect tab.texts(css(".summary")) == ["G3 to C5 · Comfortable from G3 to A4"]
  })
}
