import tasks
import test_tabs { BrowserTab, css }
import server/scenarios { kill, start, wait }
import ./main { play }
import ./test_calls { draft_concert, remove_singer }
import ./test_company { Company, set_up }
import ./songs

with scenarios, test_tabs

fn add_item_by_form(tab: BrowserTab, title: Str, singer: Str) {
  tab.click("Add item")
  tab.type("Song", title[..3])
  tab.click(css("[role=option]", text: title))
  tab.type("Singer", singer)
  tab.click("Save")
}

fn drafted(tab: BrowserTab) -> List<Text> { tab.texts(css(".drafted h3")) }

test "a director drafts a concert, reorders it, renames it and removes it" {
  play(() => {
    tab = set_up().director.open_tab("/concerts")
    tab.click("Add concert")
    tab.type("Name", "Thursday")
    tab.type("Date", "2027-03-04")
    tab.click("Save")
    expect tab.is_visible("Thursday, March 4, 2027")
      and tab.is_visible("Add each song, with its singer.")
    for (title, singer) in [("Layali", "Dalia"), ("Sabah", "Karim"), ("Layali", "Dalia")] {
      add_item_by_form(tab, title, singer)
    }

    expect drafted(tab) == ["1. Layali for Dalia", "2. Sabah for Karim", "3. Layali for Dalia"]
    tab.press_in(css(".drafted li:nth-child(2) button:first-child"), "space")
    tab.press("up")
    tab.press("space")
    tab.click("Take out item 3")
    tab.reload()
    expect drafted(tab) == ["1. Sabah for Karim", "2. Layali for Dalia"]

    tab.click("Edit this concert")
    tab.type("Name", "Friday")
    tab.type("Date", "2027-03-05")
    tab.click("Save")
    tab.click("Concerts")
    expect tab.is_visible("Mar 5, 2027 · 2 items")
    tab.click("Friday")
    tab.click("Remove this concert")
    tab.click("Remove")
    expect tab.address() == "/concerts" and tab.count(css(".tiles li")) == 0
  })
}

test "an item can be moved before any other, or to the end" {
  play(() => {
    company = set_up()
    concert = company.draft_thursday()
    ids = concert.saved().items.map(it => copy it.id)
    (from, before, order) =
      each((0, 2, [1, 0, 2]), (0, 3, [1, 2, 0]), (2, 0, [2, 0, 1]), (1, 1, [0, 1, 2]))
    company.director.send(Server.concerts.move_item(concert.id, ids[from], ids.get(before)))
    expect concert.saved().items.map(it => copy it.id) == order.map(at => copy ids[at])
  })
}

test "a move that names an item which has been taken out is refused, and changes nothing" {
  play(() => {
    concert = set_up().draft_thursday()
    items = concert.saved().items
    concert.take_out(2)
    (moved, before) = each((items[0].id, items[2].id), (items[2].id, items[0].id))
    expect concert.director.send(Server.concerts.move_item(concert.id, moved, before)) fails e
      and e.kind is :not_found
      and e.message == "That item has been removed."
    expect concert.saved().items == items[..2]
  })
}

test "a concert has up to 30 items, whose songs and singers exist" {
  play(() => {
    Company { director, dalia, layali, .. } = set_up()
    concert = draft_concert(director, "Thursday", List.filled(29, (layali.id, dalia.id)))
    expect concert.add_item("gone", dalia.id) fails e and e.kind is :invalid
    expect concert.add_item(layali.id, "gone") fails e and e.kind is :invalid
    concert.add_item(layali.id, dalia.id)
    expect concert.add_item(layali.id, dalia.id) fails e
      and e.message == "A concert can have up to 30 items."
    expect director.open_tab("/concerts/{concert.id}").is_disabled("Add item")
  })
}

test "a song or a singer can't be removed while a draft lists it, and each concert is named" {
  play(() => {
    company = set_up()
    Company { director, dalia, karim, sabah, .. } = company
    drafts = [
      draft_concert(director, "Friday", [(sabah.id, dalia.id)], day: 5),
      company.draft_thursday(),
    ]
    expect sabah.remove() fails e
      and e.message.contains("“Sabah” is listed in “Thursday”, “Friday”.")
    expect remove_singer(director, karim.id) fails e
      and e.message.contains("Karim is listed in “Thursday”.")
    company.layali.withdraw(1)
    expect remove_singer(director, dalia.id) fails e and e.message.contains("“Friday”")

    for concert in drafts { concert.remove() }
    sabah.remove()
    remove_singer(director, dalia.id)
  })
}

test "a director is stopped once if a concert is edited while they're removing it" {
  play(() => {
    company = set_up()
    concert = company.draft_thursday()
    (tab, seen) = (company.director.open_tab("/concerts/{concert.id}"), Seen.of(concert.saved()))
    tab.click("Remove this concert")
    concert.add_item(company.sabah.id, company.dalia.id)
    expect company.director.send(Server.concerts.remove(seen)) fails e
      and e.code == "changed_elsewhere"
    wait(15s)
    tab.click("Remove")
    expect company.director.send(Server.concerts.list()).size == 1
  })
}

// ## Publishing

test "publishing is refused with no items, and names each one that has no release" {
  play(() => {
    Company { director, dalia, karim, layali, sabah, .. } = set_up()
    expect draft_concert(director, "Empty", []).publish() fails e
      and e.message == "Add an item before you publish."

    concert = draft_concert(director, "Thursday", [
      (layali.id, dalia.id),
      (sabah.id, karim.id),
      (layali.id, karim.id),
      (sabah.id, dalia.id),
    ])
    tab = director.open_tab("/concerts/{concert.id}")
    tab.click("Publish")
    expect tab.screen().contains("There's no release on the stands of “Sabah” for Dalia.")
    expect concert.saved().published is none
    tab.click("Take out item 4")
    tab.click("Publish")
    expect tab.texts(css(".publishing .badge")) == ["Published"] and not tab.is_visible("Publish")

    layali.withdraw(1)
    sabah.withdraw(1)
    expect concert.publish() fails e
      and e.message == "There's no release on the stands of “Layali” for Dalia, “Sabah” for Karim."
  })
}

test "a director can't publish edits that they haven't seen" {
  play(() => {
    company = set_up()
    concert = company.draft_thursday()
    (tab, seen) = (company.director.open_tab("/concerts/{concert.id}"), Seen.of(concert.saved()))
    match each("order", "name", "item") {
      "order" => concert.move_to_top(1)
      "name" => concert.rename("Friday")
      else => concert.take_out(0)
    }

    expect company.director.send(Server.concerts.publish(seen)) fails e
      and e.code == "changed_elsewhere"
    wait(15s)
    tab.click("Publish")
    expect concert.saved().published is none
    tab.click("Publish")
    kill()
    start([])
    saved = concert.saved()
    expect saved.published?.items == saved.items and saved.published?.billing == saved.billing
  })
}

test "the director sees each item's release and key, what's amiss, and who hasn't read it" {
  play(() => {
    company = set_up()
    Company { director, oud, karim, layali, sabah, .. } = company
    concert = company.publish_thursday()
    layali.retype("A", "D4 Ed F A")
    oud.confirm(layali, layali.release(karim.id, 4))
    oud.confirm(sabah, 1)
    karim.confirm(sabah, 1)
    tab = director.open_tab("/concerts/{concert.id}")
    expect tab.texts(css(".slot .badge")) == ["Release 1", "Out of date", "Release 1", "Release 3"]
    expect tab.texts(css(".slot .key"))
      == ["On D, as written", "On C, as written", "On E, up 1 tone"]
    expect tab.texts(css(".awaited")) == [
      "Waiting for dalia (Dalia), omar (Oud) and nadia (Qanun)",
      "Everyone who signs in for a part has read it.",
      "Waiting for karim (Karim) and nadia (Qanun)",
    ]
  })
}

test "a song stays until a concert is published without it, and a concert goes by itself" {
  play(() => {
    company = set_up()
    Company { director, oud, sabah, .. } = company
    concert = company.publish_thursday()
    sabah.withdraw(1)
    tab = director.open_tab("/concerts/{concert.id}")
    expect tab.texts(css(".slot .badge")) == ["Release 1", "No release on the stands", "Release 2"]
    expect sabah.remove() fails e and e.message.contains("listed in “Thursday”.")

    tab.click("Take out item 2")
    expect tab.texts(css(".publishing .badge")) == ["Published", "Edited since"]
    expect tab.texts(css(".published h3"))
      == ["1. Layali for Dalia", "2. Sabah for Karim", "3. Layali for Karim"]
    expect sabah.remove() fails e and e.message.contains("listed in “Thursday”.")
    concert.rename("Gala")
    expect sabah.remove() fails e and e.message.contains("“Gala” (published as “Thursday”).")

    concert.publish()
    sabah.remove()
    concert.remove()
    expect oud.list() == ["Layali for Dalia: 1 unread", "Layali for Karim: 2 unread"]
  })
}

test "a publication that races an edit has the order that its director saw, or is refused" {
  play(() => {
    company = set_up()
    (director, concert) = (company.director, company.draft_thursday())
    seen = concert.saved()
    simulate(only: [], () => {
      (publishing, _, _) = tasks.all(
        () => director.post_call(Server.concerts.publish(Seen.of(seen))),
        () => director.send(Server.concerts.move_item(concert.id, seen.items[0].id, none)),
        () => director.send(Server.concerts.remove_item(concert.id, seen.items[1].id)),
      )

      published = concert.saved().published
      expect publishing.status() < 500 and concert.saved().items == [seen.items[2], seen.items[0]]
      expect if publishing.status() < 300 {
        published?.items == seen.items
      } else {
        published is none
      }
    })
  })
}

test "a song can't be both removed and added to a concert" {
  play(() => {
    Company { director, karim, sabah, .. } = set_up()
    concert = draft_concert(director, "Thursday", [])
    seen = Seen.of(sabah.saved())
    simulate(only: [], () => {
      (adding, removing) = tasks.all(
        () => director.post_call(Server.concerts.add_item(concert.id, sabah.id, karim.id)).status(),
        () => director.post_call(Server.songs.remove(seen)).status(),
      )

      expect (adding < 300) != (removing < 300) and max(adding, removing) < 500
    })
  })
}
