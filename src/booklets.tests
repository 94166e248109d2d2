import calls { Edit, Seen }
import test_tabs { BrowserTab, css }
import server/scenarios { TestClient, becomes_true, wait }
import ./concerts
import ./main { play }
import ./music/song { Heading }
import ./people { id_of, invited }
import ./songs
import ./test_calls { Performer, TestConcert, draft_concert, edit_instrument }
import ./test_company { Company, set_up }

with scenarios, test_tabs

// Each item's heading, and then its notes or what it has in their place.
fn items_shown(tab: BrowserTab) -> List<Text> {
  titles = tab.texts(css(".item .title"))
  List.filled_by(titles.size, at => {
    item = ".item:nth-of-type({at + 1})"
    "{titles[at]}: {tab.texts(css("{item} .note-name, {item} .tacet")).join(" ")}"
  })
}

fn open_booklet(reader: Performer, concert: TestConcert) -> BrowserTab {
  reader.client.open_tab("/booklets/{concert.id}")
}

fn every_booklet(company: Company, concert: TestConcert) -> List<Booklet> {
  [copy company.oud, copy company.qanun, copy company.dalia, copy company.karim].map(
    it => it.client.send(Server.booklets.open(concert.id, none))
  )
}

// Whether they're refused just as for a concert that doesn't exist, and aren't told of any.
fn is_hidden_from(musician: TestClient, concert: TestConcert) -> Bool {
  (real, made_up) = (
    musician.post_call(Server.booklets.open(concert.id, none)),
    musician.post_call(Server.booklets.open("none", none)),
  )
  real.status() == 404
    and real.body == made_up.body
    and musician.send(Server.booklets.mine()).is_empty()
}

test "a published concert is one booklet, with each reader's own parts and rests" {
  play(() => {
    company = set_up()
    Company { oud, qanun, dalia, .. } = company
    concert = company.draft_thursday()
    expect is_hidden_from(oud.client, concert)
    concert.publish()
    tab = oud.client.open_tab("/")
    tab.click("Thursday")
    expect tab.texts(css("main > header :is(h1, .date, .owner)"))
      == ["Thursday", "Thursday, March 4, 2027", "For Oud"]
    expect tab.has_text(css(".published"), "Published Mar 1, 2027")
    expect items_shown(tab) == [
      "1. Layali for Dalia: D4 E½♭4 F4 G4 G4 A4 B♭4 A4",
      "2. Sabah for Karim: C4 D4 E½♭4",
      "3. Layali for Karim: C4 D½♭4 E♭4 F4 F4 G4 A♭4 G4",
    ]
    expect tab.texts(css(".key")) == ["On D, as written", "On C, as written", "On C, down 1 tone"]
    expect tab.texts(css(".headline"))[2] == "2 of 2 phrases have changed since Dalia's release 1."
    expect items_shown(open_booklet(qanun, concert)) == [
      "1. Layali for Dalia: G4 A4 B♭4 A4",
      "2. Sabah for Karim: You rest",
      "3. Layali for Karim: F4 G4 A♭4 G4",
    ]
    expect items_shown(open_booklet(dalia, concert)) == [
      "1. Layali for Dalia: D4 E½♭4 F4 G4",
      "2. Sabah for Karim: You rest",
      "3. Layali for Karim: You rest",
    ]
    expect is_hidden_from(invited("mal").0, concert)
  })
}

test "a musician sees only the concerts that have an item on their list, earliest first" {
  play(() => {
    company = set_up()
    Company { director, oud, qanun, dalia, karim, layali, sabah, .. } = company
    matinee = draft_concert(director, "Matinee", [(sabah.id, karim.id)], day: 9)
    matinee.publish()
    expect is_hidden_from(qanun.client, matinee) and is_hidden_from(dalia.client, matinee)
    expect qanun.client.send(Server.booklets.open(matinee.id, qanun.id)) fails e
      and e.message.contains("no such concert")

    draft_concert(director, "Wedding", [(layali.id, dalia.id)], day: 2).publish()
    _ = company.publish_thursday()
    expect oud.client.open_tab("/").texts(css(".tiles h2"))
      == ["Wedding", "Thursday", "Matinee", "Layali", "Layali", "Sabah"]

    // A withdrawn song is still on her list.
    layali.withdraw(1)
    expect dalia.client.open_tab("/").texts(css(".concerts h2")) == ["Wedding", "Thursday"]
    matinee.remove()
    expect karim.client.open_tab("/").texts(css(".concerts h2")) == ["Thursday"]
  })
}

test "no edit shows in a booklet until it's published, and a song's title not until it's released" {
  play(() => {
    company = set_up()
    Company { director, sabah, .. } = company
    concert = company.publish_thursday()
    (before, seen) = (every_booklet(company, concert), Seen.of(concert.saved()))
    concert.move_to_top(1)
    concert.rename("Gala")
    _ = director.send(
      Server.songs.update(
        sabah.id,
        Edit.of(Heading { title: "Sabah" }, Heading { title: "Secret" }),
      )
    )
    expect every_booklet(company, concert) == before
    expect invited("bo", :director).0.send(Server.concerts.publish(seen)) fails e
      and e.code == "changed_elsewhere"

    wait(1m)
    concert.publish()
    for booklet in every_booklet(company, concert) {
      expect booklet.billing.name == "Gala" and booklet.published_at > before[0].published_at
      expect booklet.pages.map(it => "{it.item.title} for {it.item.singer}")
        == ["Sabah for Karim", "Layali for Dalia", "Layali for Karim"]
    }

    sabah.withdraw(1)
    expect every_booklet(company, concert).all(it => it.pages[0].item.title == "Sabah")
  })
}

test "an open booklet follows a new release, which a musician confirms there" {
  play(() => {
    company = set_up()
    Company { director, oud, karim, layali, .. } = company
    concert = company.publish_thursday()
    (tab, before) = (open_booklet(oud, concert), every_booklet(company, concert))
    _ = layali.release(karim.id, 4, message: "Slower")
    for i, booklet in every_booklet(company, concert) {
      expect booklet.pages[0] == before[i].pages[0]
      expect booklet.pages[2].sheets.size == [1, 1, 0, 1][i]
        and booklet.pages[2].sheets.all(
          it => it.entry.standing is :current(cover) and cover.number == 3
        )
    }

    expect becomes_true(
      15s,
      () => tab.texts(css(".stamp strong")) == ["Release 1", "Release 1", "Release 3"],
    )
    expect items_shown(tab)[2] == "3. Layali for Karim: E4 F½♯4 G4 A4 A4 B4 C5 B4"
    expect tab.texts(css(".mark > *"))[..2] == ["Moved up 2 tones", "since release 2"]
      and tab.is_visible("Slower")

    // It changed under his eyes, so his first press is stopped.
    tab.click("I've read release 3")
    expect oud.list()[1] == "Layali for Karim: 3 unread"
    tab.click("I've read release 3")
    expect oud.list()
      == ["Layali for Dalia: 1 unread", "Layali for Karim: 3 read", "Sabah for Karim: 1 unread"]
    expect director.open_tab("/concerts/{concert.id}").texts(css(".awaited"))[2]
      == "Waiting for karim (Karim) and nadia (Qanun)"
  })
}

test "a withdrawn item keeps its place in every booklet, with no notes" {
  play(() => {
    company = set_up()
    concert = company.publish_thursday()
    company.sabah.withdraw(1)
    expect every_booklet(company, concert).all(it => it.pages[1].sheets.is_empty())
    for reader in [copy company.oud, copy company.qanun, copy company.dalia, copy company.karim] {
      expect items_shown(open_booklet(reader, concert))[1]
        == "2. Sabah for Karim: Withdrawn. The director has taken it off the stands."
    }
  })
}

test "a booklet has each of its reader's parts, and an item that comes twice is confirmed once" {
  play(() => {
    Company { director, oud, qanun, dalia, layali, .. } = set_up()
    edit_instrument(director, qanun.id, it => { it.player_ids = [id_of(director, "dalia")] })
    concert = draft_concert(director, "Encore", [(layali.id, dalia.id), (layali.id, dalia.id)])
    concert.publish()
    tab = open_booklet(dalia, concert)
    expect tab.texts(css(".sheet h3")) == ["Qanun", "Dalia", "Qanun", "Dalia"]
    tab.click(css(".item:last-child .sheet:last-child .receipt button"))
    read = "The director can see that you've read release 1."
    expect tab.texts(css(".receipt")) == ["I've read release 1", read, "I've read release 1", read]
    expect is_hidden_from(qanun.client, concert)

    layali.set_players("B", [oud.id])
    _ = layali.release(dalia.id, 0)
    tab.reload()
    expect tab.texts(css(".sheet h3")) == ["Dalia", "Dalia"]
  })
}

test "a director opens and prints anyone's booklet, and a musician only their own" {
  play(() => {
    company = set_up()
    Company { director, oud, qanun, karim, .. } = company
    concert = company.publish_thursday()
    (name, performer) = each(("Qanun", qanun), ("Karim", karim))
    tab = director.open_tab("/concerts/{concert.id}")
    tab.click("Booklet for {name}")
    expect tab.is_visible("For {name}") and tab.count(css(".receipt")) == 0
    expect items_shown(tab) == items_shown(open_booklet(performer, concert))
    expect oud.client.send(Server.booklets.open(concert.id, performer.id)) fails e
      and e.kind is :not_found
    expect director.send(Server.booklets.open(concert.id, "gone")) fails e and e.kind is :not_found
  })
}

test "on paper, a booklet has every item and mark, and no buttons" {
  play(() => {
    company = set_up()
    tab = open_booklet(company.oud, company.publish_thursday())
    on_screen = items_shown(tab)
    tab.set_printing(true)
    expect items_shown(tab) == on_screen
      and tab.texts(css(".change")) == ["Moved down 1 tone", "Moved down 1 tone"]
    expect not tab.is_visible("Print") and not tab.is_visible("I've read release 2")
  })
}
