import tasks
import test_tabs { BrowserTab, css }
import server/scenarios { kill, start, wait }
import ./main { play }
import ./releases
import ./test_company { Company, billing, set_up }
import ./songs

with scenarios, test_tabs

fn add_item_by_form(tab: BrowserTab, title: Str, singer: Str) {
  tab.click("Add item")
  tab.type("Song", title[..3])
  tab.click(css("[role=option]", text: title))
  tab.type("Singer", singer)
  tab.click("Save")
}

fn drafted(tab: BrowserTab) -> List<Text> { tab.texts(css(".drafted h3")) }

test "a director drafts a concert, reorders it, renames it and removes it" {
  play(() => {
    tab = set_up().director.open_tab("/concerts")
    tab.click("Add concert")
    tab.type("Name", "Thursday")
    tab.type("Date", "2027-03-04")
    tab.click("Save")
    expect tab.is_visible("Thursday, March 4, 2027")
      and tab.is_visible("Add each song, with its singer.")
    for (title, singer) in [("Layali", "Dalia"), ("Sabah", "Karim"), ("Layali", "Dalia")] {
      add_item_by_form(tab, title, singer)
    }

    expect drafted(tab) == ["1. Layali for Dalia", "2. Sabah for Karim", "3. Layali for Dalia"]
    tab.press_in(css(".drafted li:nth-child(2) button:first-child"), "space")
    tab.press("up")
    tab.press("space")
    tab.click("Take out item 3")
    tab.reload()
    expect drafted(tab) == ["1. Sabah for Karim", "2. Layali for Dalia"]

    tab.click("Edit this concert")
    tab.type("Name", "Friday")
    tab.type("Date", "2027-03-05")
    tab.click("Save")
    tab.click("Concerts")
    expect tab.is_visible("Mar 5, 2027 · 2 items")
    tab.click("Friday")
    tab.click("Remove this concert")
    tab.click("Remove")
    expect tab.address() == "/concerts" and tab.count(css(".tiles li")) == 0
  })
}

test "an item can be moved before any other, or to the end" {
  play(() => {
    company = set_up()
    id = company.draft_thursday()
    ids = company.concert(id).items.map(it => copy it.id)
    (from, before, order) =
      each((0, 2, [1, 0, 2]), (0, 3, [1, 2, 0]), (2, 0, [2, 0, 1]), (1, 1, [0, 1, 2]))
    company.director.send(Server.concerts.move_item(id, ids[from], ids.get(before)))
    expect company.concert(id).items.map(it => copy it.id) == order.map(at => copy ids[at])
  })
}

test "a concert has up to 30 items, whose songs and singers exist" {
  play(() => {
    company = set_up()
    Company { director, dalia, layali, .. } = company
    id = company.draft(billing("Thursday"), List.filled(29, (layali, dalia)))
    expect director.send(Server.concerts.add_item(id, "gone", dalia.id)) fails e
      and e.kind is :invalid
    expect director.send(Server.concerts.add_item(id, layali, "gone")) fails e
      and e.kind is :invalid
    _ = director.send(Server.concerts.add_item(id, layali, dalia.id))
    expect director.send(Server.concerts.add_item(id, layali, dalia.id)) fails e
      and e.message == "A concert can have up to 30 items."
    expect director.open_tab("/concerts/{id}").is_disabled("Add item")
  })
}

test "a song or a singer can't be removed while a draft lists it, and each concert is named" {
  play(() => {
    company = set_up()
    Company { director, dalia, karim, sabah, .. } = company
    ids = [company.draft(billing("Friday", 5), [(sabah, dalia)]), company.draft_thursday()]
    expect company.remove_song(sabah) fails e
      and e.message.contains("“Sabah” is listed in “Thursday”, “Friday”.")
    expect company.remove_singer(karim) fails e
      and e.message.contains("Karim is listed in “Thursday”.")
    director.send(Server.releases.withdraw(company.layali, 1))
    expect company.remove_singer(dalia) fails e and e.message.contains("“Friday”")

    for id in ids {
      director.send(Server.concerts.remove(Seen.of(company.concert(id))))
    }

    company.remove_song(sabah)
    company.remove_singer(dalia)
  })
}

test "a director is stopped once if a concert is edited while they're removing it" {
  play(() => {
    company = set_up()
    id = company.draft_thursday()
    (tab, seen) = (company.director.open_tab("/concerts/{id}"), Seen.of(company.concert(id)))
    tab.click("Remove this concert")
    _ = company.director.send(Server.concerts.add_item(id, company.sabah, company.dalia.id))
    expect company.director.send(Server.concerts.remove(seen)) fails e
      and e.code == "changed_elsewhere"
    wait(15s)
    tab.click("Remove")
    expect company.director.send(Server.concerts.list()).size == 1
  })
}

// ## Publishing

test "publishing is refused with no items, and names each one that has no release" {
  play(() => {
    company = set_up()
    Company { director, dalia, karim, layali, sabah, .. } = company
    expect company.publish(company.draft(billing("Empty"), [])) fails e
      and e.message == "Add an item before you publish."

    id = company.draft(billing("Thursday"), [
      (layali, dalia),
      (sabah, karim),
      (layali, karim),
      (sabah, dalia),
    ])
    tab = director.open_tab("/concerts/{id}")
    tab.click("Publish")
    expect tab.screen().contains("There's no release on the stands of “Sabah” for Dalia.")
    expect company.concert(id).published is none
    tab.click("Take out item 4")
    tab.click("Publish")
    expect tab.texts(css(".publishing .badge")) == ["Published"] and not tab.is_visible("Publish")

    director.send(Server.releases.withdraw(layali, 1))
    director.send(Server.releases.withdraw(sabah, 1))
    expect company.publish(id) fails e
      and e.message == "There's no release on the stands of “Layali” for Dalia, “Sabah” for Karim."
  })
}

test "a director can't publish edits that they haven't seen" {
  play(() => {
    company = set_up()
    id = company.draft_thursday()
    (tab, seen) = (company.director.open_tab("/concerts/{id}"), Seen.of(company.concert(id)))
    match each("order", "name", "item") {
      "order" => company.move_to_top(id, 1)
      "name" => company.rename(id, "Friday")
      else => company.take_out(id, 0)
    }

    expect company.director.send(Server.concerts.publish(seen)) fails e
      and e.code == "changed_elsewhere"
    wait(15s)
    tab.click("Publish")
    expect company.concert(id).published is none
    tab.click("Publish")
    kill()
    start([])
    saved = company.concert(id)
    expect saved.published?.items == saved.items and saved.published?.billing == saved.billing
  })
}

test "the director sees each item's release and key, what's amiss, and who hasn't read it" {
  play(() => {
    company = set_up()
    Company { director, oud, karim, layali, sabah, .. } = company
    id = company.publish_thursday()
    company.edit_phrase(0, phrase => { phrase.notes = "D4 Ed F A" })
    oud.confirm(layali, company.release(layali, karim, 4))
    oud.confirm(sabah, 1)
    karim.confirm(sabah, 1)
    tab = director.open_tab("/concerts/{id}")
    expect tab.texts(css(".slot .badge")) == ["Release 1", "Out of date", "Release 1", "Release 3"]
    expect tab.texts(css(".slot .key"))
      == ["On D, as written", "On C, as written", "On E, up 1 tone"]
    expect tab.texts(css(".awaited")) == [
      "Waiting for dalia (Dalia), omar (Oud) and nadia (Qanun)",
      "Everyone who signs in for a part has read it.",
      "Waiting for karim (Karim) and nadia (Qanun)",
    ]
  })
}

test "a song stays until a concert is published without it, and a concert goes by itself" {
  play(() => {
    company = set_up()
    Company { director, oud, sabah, .. } = company
    id = company.publish_thursday()
    director.send(Server.releases.withdraw(sabah, 1))
    tab = director.open_tab("/concerts/{id}")
    expect tab.texts(css(".slot .badge")) == ["Release 1", "No release on the stands", "Release 2"]
    expect company.remove_song(sabah) fails e and e.message.contains("listed in “Thursday”.")

    tab.click("Take out item 2")
    expect tab.texts(css(".publishing .badge")) == ["Published", "Edited since"]
    expect tab.texts(css(".published h3"))
      == ["1. Layali for Dalia", "2. Sabah for Karim", "3. Layali for Karim"]
    expect company.remove_song(sabah) fails e and e.message.contains("listed in “Thursday”.")
    company.rename(id, "Gala")
    expect company.remove_song(sabah) fails e
      and e.message.contains("“Gala” (published as “Thursday”).")

    company.publish(id)
    company.remove_song(sabah)
    director.send(Server.concerts.remove(Seen.of(company.concert(id))))
    expect oud.list() == ["Layali for Dalia: 1 unread", "Layali for Karim: 2 unread"]
  })
}

test "a publication that races an edit has the order that its director saw, or is refused" {
  play(() => {
    company = set_up()
    (director, id) = (company.director, company.draft_thursday())
    seen = company.concert(id)
    simulate(only: [], () => {
      (publishing, _, _) = tasks.all(
        () => director.post_call(Server.concerts.publish(Seen.of(seen))),
        () => director.send(Server.concerts.move_item(id, seen.items[0].id, none)),
        () => director.send(Server.concerts.remove_item(id, seen.items[1].id)),
      )

      published = company.concert(id).published
      expect publishing.status() < 500
        and company.concert(id).items == [seen.items[2], seen.items[0]]
      expect if publishing.status() < 300 {
        published?.items == seen.items
      } else {
        published is none
      }
    })
  })
}

test "a song can't be both removed and added to a concert" {
  play(() => {
    company = set_up()
    Company { director, karim, sabah, .. } = company
    id = company.draft(billing("Thursday"), [])
    seen = Seen.of(director.send(Server.songs.one(sabah)))
    simulate(only: [], () => {
      (adding, removing) = tasks.all(
        () => director.post_call(Server.concerts.add_item(id, sabah, karim.id)).status(),
        () => director.post_call(Server.songs.remove(seen)).status(),
      )

      expect (adding < 300) != (removing < 300) and max(adding, removing) < 500
    })
  })
}
