// Two players and two singers for the scenes, who can manage any shift that's tried.
import calls { Edit, Seen }
import time
import server/scenarios { TestClient }
import ../share/compass { every_tone }
import ./account { signed_in }
import ./instruments
import ./concerts
import ./music/concert { Billing }
import ./music/ensemble { Name }
import ./music/song { Heading, Remark }
import ./parts
import ./people { invited }
import ./phrases
import ./releases
import ./shifts
import ./singers
import ./songs
import ./updates

// Someone who signs in, and the id of their instrument, or their own as a singer.
pub data Performer { client: TestClient, id: Text }

pub data Company {
  director: TestClient,
  oud: Performer,
  qanun: Performer,
  dalia: Performer,
  karim: Performer,
  layali: Text,
  sabah: Text,
}

// Layali's release 1 is for Dalia as written, and 2 for Karim down a tone. Sabah's 1 is for Karim.
pub fn set_up() -> Company {
  director = signed_in("director")
  (oud, qanun) = (add_player(director, "omar", "Oud"), add_player(director, "nadia", "Qanun"))
  (dalia, karim) = (add_singer(director, "dalia", "Dalia"), add_singer(director, "karim", "Karim"))
  layali = director.send(Server.songs.add(Heading { title: "Layali", tonic: 4 }))
  sabah = director.send(Server.songs.add(Heading { title: "Sabah" }))
  sung = phrases.Details { label: "A", notes: "D4 Ed F G", is_sung: true, instrument_ids: [oud.id] }
  played = phrases.Details { label: "B", notes: "G4 A Bb A", instrument_ids: [oud.id, qanun.id] }
  _ = director.send(Server.phrases.add(layali, sung))
  _ = director.send(Server.phrases.add(layali, played))
  _ = director.send(Server.phrases.add(sabah, phrases.Details { ..sung, notes: "C4 D Ed" }))

  company = Company { director, oud, qanun, dalia, karim, layali, sabah }
  _ = company.release(layali, dalia, 0)
  _ = company.release(layali, karim, -4)
  _ = company.release(sabah, karim, 0)
  company
}

fn add_player(director: TestClient, person: Str, name: Name) -> Performer {
  (client, person_id) = invited(person)
  details = instruments.Details {
    name,
    lowest: "C2",
    highest: "C7",
    tones: every_tone,
    player_ids: [person_id],
  }

  Performer { client, id: director.send(Server.instruments.add(details)) }
}

fn add_singer(director: TestClient, person: Str, name: Name) -> Performer {
  (client, account_id) = invited(person)
  details = singers.Details { name, lowest: "G3", highest: "D5", account_id }
  Performer { client, id: director.send(Server.singers.add(details)) }
}

pub fn Company.release(
  self,
  song_id: Text,
  singer: Performer,
  shift: Int,
  message: Remark = "",
) -> Int {
  options = @director.send(Server.shifts.options(song_id, singer.id, shift))
  choice = options?.chosen?.choice else panic("no shift works")
  expect choice.shift == shift
  @director.send(Server.releases.release(Seen.of(choice), message))
}

// Edits the phrase of Layali that's at this place.
pub fn Company.edit_phrase(self, at: Int, change: fn(edit phrases.Details)) {
  saved = copy @director.send(Server.phrases.list(@layali))[at]
  var edited = copy saved.details
  change(edit edited)
  _ = @director.send(Server.phrases.update(@layali, saved.id, Edit.of(saved.details, edited)))
}

// What the director is asked before they update Layali.
pub fn Company.update_plan(self) -> updates.Plan { @director.send(Server.updates.plan(@layali)) }

// Returns the releases that it made, such as "3 for Dalia".
pub fn Company.update_all(self, message: Remark = "") -> List<Text> {
  @director.send(Server.updates.release_all(Seen.of(@update_plan()), message))
    .map(it => "{it.number} for {it.singer}")
}

// Their list, with entries such as "Layali for Dalia: 1 unread".
pub fn Performer.list(self) -> List<Text> {
  @client.send(Server.parts.mine()).map(entry => {
    standing = match entry.standing {
      :current(cover) => "{cover.number} {entry.receipt.name}"
      :left_out(number) => "not in {number}"
      :withdrawn => "withdrawn"
    }

    "{entry.title} for {entry.singer}: {standing}"
  })
}

pub fn Performer.confirm(self, song_id: Text, number: Int) {
  @client.send(Server.parts.confirm(song_id, @id, Seen.of(number)))
}

pub fn Performer.sheet(self, song_id: Text, singer: Performer) -> parts.Sheet {
  @client.send(Server.parts.sheet(song_id, singer.id, @id, none))
}

// ## Concerts

pub fn billing(name: Name, day: Int = 4) -> Billing {
  Billing { name, date: time.Date.of(2027, 3, day) else never }
}

// Drafts a concert of these songs and singers, and returns its id.
pub fn Company.draft(self, billed: Billing, items: [(Text, Performer)]) -> Text {
  id = @director.send(Server.concerts.add(billed))
  for (song_id, singer) in items {
    _ = @director.send(Server.concerts.add_item(id, song_id, singer.id))
  }

  id
}

// Layali for Dalia, Sabah for Karim, and Layali for Karim.
pub fn Company.draft_thursday(self) -> Text {
  @draft(billing("Thursday"), [(@layali, @dalia), (@sabah, @karim), (@layali, @karim)])
}

pub fn Company.concert(self, id: Text) -> concerts.Listed {
  @director.send(Server.concerts.plan(id)).concert
}

pub fn Company.publish(self, id: Text) {
  @director.send(Server.concerts.publish(Seen.of(@concert(id))))
}

pub fn Company.publish_thursday(self) -> Text {
  id = @draft_thursday()
  @publish(id)
  id
}

pub fn Company.rename(self, id: Text, name: Name) {
  saved = @concert(id).billing
  _ = @director.send(Server.concerts.update(id, Edit.of(saved, Billing { ..saved, name })))
}

// These two take an item's place in the draft, from 0.
pub fn Company.move_to_top(self, id: Text, at: Int) {
  items = @concert(id).items
  @director.send(Server.concerts.move_item(id, items[at].id, items[0].id))
}

pub fn Company.take_out(self, id: Text, at: Int) {
  @director.send(Server.concerts.remove_item(id, @concert(id).items[at].id))
}

pub fn Company.remove_song(self, id: Text) {
  @director.send(Server.songs.remove(Seen.of(@director.send(Server.songs.one(id)))))
}

pub fn Company.remove_singer(self, singer: Performer) {
  listed = @director.send(Server.singers.list()).first_where(it => it.id == singer.id) else never
  @director.send(Server.singers.remove(Seen.of(listed)))
}
