import test_tabs { BrowserTab, css }
import server/scenarios { wait }
import ./main { play }
import ./releases
import ./test_company { Company, billing, set_up }

with scenarios, test_tabs

fn add_item_by_form(tab: BrowserTab, title: Str, singer: Str) {
  tab.click("Add item")
  tab.type("Song", title[..3])
  tab.click(css("[role=option]", text: title))
  tab.type("Singer", singer)
  tab.click("Save")
}

fn drafted(tab: BrowserTab) -> List<Text> { tab.texts(css(".drafted h3")) }

test "a director drafts a concert, reorders it, renames it and removes it" {
  play(() => {
    tab = set_up().director.open_tab("/concerts")
    tab.click("Add concert")
    tab.type("Name", "Thursday")
    tab.type("Date", "2027-03-04")
    tab.click("Save")
    expect tab.is_visible("Thursday, March 4, 2027")
      and tab.is_visible("Add each song, with its singer.")
    for (title, singer) in [("Layali", "Dalia"), ("Sabah", "Karim"), ("Layali", "Dalia")] {
      add_item_by_form(tab, title, singer)
    }

    expect drafted(tab) == ["1. Layali for Dalia", "2. Sabah for Karim", "3. Layali for Dalia"]
    tab.press_in(css(".drafted li:nth-child(2) button:first-child"), "space")
    tab.press("up")
    tab.press("space")
    tab.click("Take out item 3")
    tab.reload()
    expect drafted(tab) == ["1. Sabah for Karim", "2. Layali for Dalia"]

    tab.click("Edit this concert")
    tab.type("Name", "Friday")
    tab.type("Date", "2027-03-05")
    tab.click("Save")
    tab.click("Concerts")
    expect tab.is_visible("Mar 5, 2027 · 2 items")
    tab.click("Friday")
    tab.click("Remove this concert")
    tab.click("Remove")
    expect tab.address() == "/concerts" and tab.count(css(".tiles li")) == 0
  })
}

test "an item can be moved before any other, or to the end" {
  play(() => {
    company = set_up()
    id = company.draft_thursday()
    ids = company.concert(id).items.map(it => copy it.id)
    (from, before, order) =
      each((0, 2, [1, 0, 2]), (0, 3, [1, 2, 0]), (2, 0, [2, 0, 1]), (1, 1, [0, 1, 2]))
    company.director.send(Server.concerts.move_item(id, ids[from], ids.get(before)))
    expect company.concert(id).items.map(it => copy it.id) == order.map(at => copy ids[at])
  })
}

test "a concert has up to 30 items, whose songs and singers exist" {
  play(() => {
    company = set_up()
    Company { director, dalia, layali, .. } = company
    id = company.draft(billing("Thursday"), List.filled(29, (layali, dalia)))
    expect director.send(Server.concerts.add_item(id, "gone", dalia.id)) fails e
      and e.kind is :invalid
    expect director.send(Server.concerts.add_item(id, layali, "gone")) fails e
      and e.kind is :invalid
    _ = director.send(Server.concerts.add_item(id, layali, dalia.id))
    expect director.send(Server.concerts.add_item(id, layali, dalia.id)) fails e
      and e.message == "A concert can have up to 30 items."
    expect director.open_tab("/concerts/{id}").is_disabled("Add item")
  })
}

test "a song or a singer can't be removed while a draft lists it, and each concert is named" {
  play(() => {
    company = set_up()
    Company { director, dalia, karim, sabah, .. } = company
    ids = [company.draft(billing("Friday", 5), [(sabah, dalia)]), company.draft_thursday()]
    expect company.remove_song(sabah) fails e
      and e.message.contains("“Sabah” is listed in “Thursday”, “Friday”.")
    expect company.remove_singer(karim) fails e
      and e.message.contains("Karim is listed in “Thursday”.")
    director.send(Server.releases.withdraw(company.layali, 1))
    expect company.remove_singer(dalia) fails e and e.message.contains("“Friday”")

    for id in ids {
      director.send(Server.concerts.remove(Seen.of(company.concert(id))))
    }

    company.remove_song(sabah)
    company.remove_singer(dalia)
  })
}

test "a director is stopped once if a concert is edited while they're removing it" {
  play(() => {
    company = set_up()
    id = company.draft_thursday()
    (tab, seen) = (company.director.open_tab("/concerts/{id}"), Seen.of(company.concert(id)))
    tab.click("Remove this concert")
    _ = company.director.send(Server.concerts.add_item(id, company.sabah, company.dalia.id))
    expect company.director.send(Server.concerts.remove(seen)) fails e
      and e.code == "changed_elsewhere"
    wait(15s)
    tab.click("Remove")
    expect company.director.send(Server.concerts.list()).size == 1
  })
}
