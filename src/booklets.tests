import calls { Edit, Seen }
import test_tabs { BrowserTab, css }
import server/scenarios { TestClient, becomes_true, wait }
import ./account { joined }
import ./concerts
import ./instruments
import ./main { play }
import ./music/song { Heading }
import ./people { id_of, invited }
import ./releases
import ./songs
import ./test_company { Company, Performer, billing, set_up }

with scenarios, test_tabs

// Each item's heading, and then its notes or what it has in their place.
fn items_shown(tab: BrowserTab) -> List<Text> {
  titles = tab.texts(css(".item .title"))
  List.filled_by(titles.size, at => {
    item = ".item:nth-of-type({at + 1})"
    "{titles[at]}: {tab.texts(css("{item} .note-name, {item} .tacet")).join(" ")}"
  })
}

fn open_booklet(reader: Performer, id: Str) -> BrowserTab {
  reader.client.open_tab("/booklets/{id}")
}

fn every_booklet(company: Company, id: Text) -> List<Booklet> {
  [copy company.oud, copy company.qanun, copy company.dalia, copy company.karim].map(
    it => it.client.send(Server.booklets.open(id, none))
  )
}

// Whether they're refused just as for a concert that doesn't exist, and aren't told of any.
fn is_hidden_from(musician: TestClient, id: Text) -> Bool {
  (real, made_up) = (
    musician.post_call(Server.booklets.open(id, none)),
    musician.post_call(Server.booklets.open("none", none)),
  )
  real.status() == 404
    and real.body == made_up.body
    and musician.send(Server.booklets.mine()).is_empty()
}

test "a published concert is one booklet, with each reader's own parts and rests" {
  play(() => {
    company = set_up()
    Company { oud, qanun, dalia, .. } = company
    id = company.draft_thursday()
    expect is_hidden_from(oud.client, id)
    company.publish(id)
    tab = oud.client.open_tab("/")
    tab.click("Thursday")
    expect tab.texts(css("main > header :is(h1, .date, .owner)"))
      == ["Thursday", "Thursday, March 4, 2027", "For Oud"]
    expect tab.has_text(css(".published"), "Published Mar 1, 2027")
    expect items_shown(tab) == [
      "1. Layali for Dalia: D4 E½♭4 F4 G4 G4 A4 B♭4 A4",
      "2. Sabah for Karim: C4 D4 E½♭4",
      "3. Layali for Karim: C4 D½♭4 E♭4 F4 F4 G4 A♭4 G4",
    ]
    expect tab.texts(css(".key")) == ["On D, as written", "On C, as written", "On C, down 1 tone"]
    expect tab.texts(css(".headline"))[2] == "2 of 2 phrases have changed since Dalia's release 1."
    expect items_shown(open_booklet(qanun, id)) == [
      "1. Layali for Dalia: G4 A4 B♭4 A4",
      "2. Sabah for Karim: You rest",
      "3. Layali for Karim: F4 G4 A♭4 G4",
    ]
    expect items_shown(open_booklet(dalia, id)) == [
      "1. Layali for Dalia: D4 E½♭4 F4 G4",
      "2. Sabah for Karim: You rest",
      "3. Layali for Karim: You rest",
    ]
    expect is_hidden_from(joined("mal"), id)
  })
}

test "a musician sees only the concerts that have an item on their list, earliest first" {
  play(() => {
    company = set_up()
    Company { director, oud, qanun, dalia, karim, layali, sabah, .. } = company
    matinee = company.draft(billing("Matinee", 9), [(sabah, karim)])
    company.publish(matinee)
    expect is_hidden_from(qanun.client, matinee) and is_hidden_from(dalia.client, matinee)
    expect qanun.client.send(Server.booklets.open(matinee, qanun.id)) fails e
      and e.message.contains("no such concert")

    company.publish(company.draft(billing("Wedding", 2), [(layali, dalia)]))
    _ = company.publish_thursday()
    expect oud.client.open_tab("/").texts(css(".tiles h2"))
      == ["Wedding", "Thursday", "Matinee", "Layali", "Layali", "Sabah"]

    // A withdrawn song is still on her list.
    director.send(Server.releases.withdraw(layali, 1))
    expect dalia.client.open_tab("/").texts(css(".concerts h2")) == ["Wedding", "Thursday"]
    director.send(Server.concerts.remove(Seen.of(company.concert(matinee))))
    expect karim.client.open_tab("/").texts(css(".concerts h2")) == ["Thursday"]
  })
}

test "no edit shows in a booklet until it's published, and a song's title not until it's released" {
  play(() => {
    company = set_up()
    Company { director, sabah, .. } = company
    id = company.publish_thursday()
    (before, seen) = (every_booklet(company, id), Seen.of(company.concert(id)))
    company.move_to_top(id, 1)
    company.rename(id, "Gala")
    _ = director.send(
      Server.songs.update(sabah, Edit.of(Heading { title: "Sabah" }, Heading { title: "Secret" }))
    )
    expect every_booklet(company, id) == before
    expect invited("bo", :director).0.send(Server.concerts.publish(seen)) fails e
      and e.code == "changed_elsewhere"

    wait(1m)
    company.publish(id)
    for booklet in every_booklet(company, id) {
      expect booklet.billing.name == "Gala" and booklet.published_at > before[0].published_at
      expect booklet.pages.map(it => "{it.item.title} for {it.item.singer}")
        == ["Sabah for Karim", "Layali for Dalia", "Layali for Karim"]
    }

    director.send(Server.releases.withdraw(sabah, 1))
    expect every_booklet(company, id).all(it => it.pages[0].item.title == "Sabah")
  })
}

test "an open booklet follows a new release, which a musician confirms there" {
  play(() => {
    company = set_up()
    Company { director, oud, karim, layali, .. } = company
    id = company.publish_thursday()
    (tab, before) = (open_booklet(oud, id), every_booklet(company, id))
    _ = company.release(layali, karim, 4, message: "Slower")
    for i, booklet in every_booklet(company, id) {
      expect booklet.pages[0] == before[i].pages[0]
      expect booklet.pages[2].sheets.size == [1, 1, 0, 1][i]
        and booklet.pages[2].sheets.all(
          it => it.entry.standing is :current(cover) and cover.number == 3
        )
    }

    expect becomes_true(
      15s,
      () => tab.texts(css(".stamp strong")) == ["Release 1", "Release 1", "Release 3"],
    )
    expect items_shown(tab)[2] == "3. Layali for Karim: E4 F½♯4 G4 A4 A4 B4 C5 B4"
    expect tab.texts(css(".mark > *"))[..2] == ["Moved up 2 tones", "since release 2"]
      and tab.is_visible("Slower")

    // It changed under his eyes, so his first press is stopped.
    tab.click("I've read release 3")
    expect oud.list()[1] == "Layali for Karim: 3 unread"
    tab.click("I've read release 3")
    expect oud.list()
      == ["Layali for Dalia: 1 unread", "Layali for Karim: 3 read", "Sabah for Karim: 1 unread"]
    expect director.open_tab("/concerts/{id}").texts(css(".awaited"))[2]
      == "Waiting for karim (Karim) and nadia (Qanun)"
  })
}

test "a withdrawn item keeps its place in every booklet, with no notes" {
  play(() => {
    company = set_up()
    id = company.publish_thursday()
    company.director.send(Server.releases.withdraw(company.sabah, 1))
    expect every_booklet(company, id).all(it => it.pages[1].sheets.is_empty())
    for reader in [copy company.oud, copy company.qanun, copy company.dalia, copy company.karim] {
      expect items_shown(open_booklet(reader, id))[1]
        == "2. Sabah for Karim: Withdrawn. The director has taken it off the stands."
    }
  })
}

test "a booklet has each of its reader's parts, and an item that comes twice is confirmed once" {
  play(() => {
    company = set_up()
    Company { director, oud, qanun, dalia, layali, .. } = company
    saved = instruments.instrument(director, qanun.id).details
    doubling =
      Edit.of(saved, instruments.Details { ..saved, player_ids: [id_of(director, "dalia")] })
    _ = director.send(Server.instruments.update(qanun.id, [], doubling))
    id = company.draft(billing("Encore"), [(layali, dalia), (layali, dalia)])
    company.publish(id)
    tab = open_booklet(dalia, id)
    expect tab.texts(css(".sheet h3")) == ["Qanun", "Dalia", "Qanun", "Dalia"]
    tab.click(css(".item:last-child .sheet:last-child .receipt button"))
    read = "The director can see that you've read release 1."
    expect tab.texts(css(".receipt")) == ["I've read release 1", read, "I've read release 1", read]
    expect is_hidden_from(qanun.client, id)

    company.edit_phrase(1, phrase => { phrase.instrument_ids = [oud.id] })
    _ = company.release(layali, dalia, 0)
    tab.reload()
    expect tab.texts(css(".sheet h3")) == ["Dalia", "Dalia"]
  })
}

test "a director opens and prints anyone's booklet, and a musician only their own" {
  play(() => {
    company = set_up()
    Company { director, oud, qanun, karim, .. } = company
    id = company.publish_thursday()
    (name, performer) = each(("Qanun", qanun), ("Karim", karim))
    tab = director.open_tab("/concerts/{id}")
    tab.click("Booklet for {name}")
    expect tab.is_visible("For {name}") and tab.count(css(".receipt")) == 0
    expect items_shown(tab) == items_shown(open_booklet(performer, id))
    expect oud.client.send(Server.booklets.open(id, performer.id)) fails e and e.kind is :not_found
    expect director.send(Server.booklets.open(id, "gone")) fails e and e.kind is :not_found
  })
}

test "on paper, a booklet has every item and mark, and no buttons" {
  play(() => {
    company = set_up()
    tab = open_booklet(company.oud, company.publish_thursday())
    on_screen = items_shown(tab)
    tab.set_printing(true)
    expect items_shown(tab) == on_screen
      and tab.texts(css(".change")) == ["Moved down 1 tone", "Moved down 1 tone"]
    expect not tab.is_visible("Print") and not tab.is_visible("I've read release 2")
  })
}
