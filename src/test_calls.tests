// The calls that the scenes make, each as the page would make it.
import calls { Edit, Seen }
import test_tabs { BrowserTab }
import time
import server/scenarios { TestClient }
import ../share/compass { every_tone }
import ./concerts
import ./instruments
import ./music/concert { Billing }
import ./music/ensemble { Name }
import ./music/song { Heading, Remark }
import ./note_fields { NotesText }
import ./parts
import ./people { invited }
import ./phrases
import ./releases { Choice }
import ./shifts
import ./singers
import ./songs
import ./updates

// ## Forms that are filled in correctly

pub fn oud() -> instruments.Details {
  instruments.Details { name: "Oud", clef: :tenor, lowest: "C2", highest: "C5", tones: every_tone }
}

pub fn dalia() -> singers.Details {
  singers.Details { name: "Dalia", lowest: "G3", highest: "C5" }
}

pub fn sung(label: Name, notes: NotesText) -> phrases.Details {
  phrases.Details { label, notes, is_sung: true }
}

// ## Performers

// Someone who signs in, and the id of their instrument, or their own as a singer.
pub data Performer { client: TestClient, id: Text }

// Each of these two invites the person, and gives them the part.
pub fn add_player(director: TestClient, person: Str, details: instruments.Details) -> Performer {
  (client, person_id) = invited(person)
  played = instruments.Details { ..details, player_ids: [person_id] }
  Performer { client, id: director.send(Server.instruments.add(played)) }
}

pub fn add_singer(director: TestClient, person: Str, details: singers.Details) -> Performer {
  (client, account_id) = invited(person)
  Performer {
    client,
    id: director.send(Server.singers.add(singers.Details { ..details, account_id })),
  }
}

// Their list, with entries such as "Layali for Dalia: 1 unread".
pub fn Performer.list(self) -> List<Text> {
  @client.send(Server.parts.mine()).map(entry => {
    standing = match entry.standing {
      :current(cover) => "{cover.number} {entry.receipt.name}"
      :left_out(number) => "not in {number}"
      :withdrawn => "withdrawn"
    }

    "{entry.title} for {entry.singer}: {standing}"
  })
}

pub fn Performer.confirm(self, song: TestSong, number: Int) {
  @client.send(Server.parts.confirm(song.id, @id, Seen.of(number)))
}

pub fn Performer.sheet(self, song: TestSong, singer_id: Text) -> parts.Sheet {
  @client.send(Server.parts.sheet(song.id, singer_id, @id, none))
}

pub fn Performer.open_part(self, song: TestSong, singer_id: Text) -> BrowserTab {
  @client.open_tab("/parts/{song.id}/{singer_id}/{@id}")
}

// ## Instruments and singers

pub fn saved_instrument(director: TestClient, id: Str) -> instruments.Listed {
  copy (director.send(Server.instruments.list()).first_where(it => it.id == id) else never)
}

pub fn edit_instrument(director: TestClient, id: Text, change: fn(edit instruments.Details)) {
  _ = director.send(Server.instruments.update(id, [], instrument_edit(director, id, change)))
}

// The same edit, for a scene that sends it later.
pub fn instrument_edit(
  director: TestClient,
  id: Str,
  change: fn(edit instruments.Details),
) -> Edit<instruments.Details> {
  edit_of(saved_instrument(director, id).details, change)
}

pub fn remove_instrument(director: TestClient, id: Str) {
  director.send(Server.instruments.remove(Seen.of(saved_instrument(director, id))))
}

pub fn saved_singer(director: TestClient, id: Str) -> singers.Listed {
  copy (director.send(Server.singers.list()).first_where(it => it.id == id) else never)
}

pub fn edit_singer(director: TestClient, id: Text, change: fn(edit singers.Details)) {
  _ = director.send(Server.singers.update(id, edit_of(saved_singer(director, id).details, change)))
}

pub fn remove_singer(director: TestClient, id: Str) {
  director.send(Server.singers.remove(Seen.of(saved_singer(director, id))))
}

fn edit_of<T: Copy + Owned>(saved: T, change: fn(edit T)) -> Edit<T> {
  var edited = copy saved
  change(edit edited)
  Edit.of(saved, edited)
}

// ## Songs

// A song, and the director who makes the calls about it. Its phrases go by their names.
pub data TestSong { director: TestClient, id: Text }

pub fn add_song(director: TestClient, heading: Heading, typed: [phrases.Details]) -> TestSong {
  added = TestSong { director, id: director.send(Server.songs.add(heading)) }
  for details in typed { added.add_phrase(details) }
  added
}

pub fn TestSong.saved(self) -> songs.Listed { @director.send(Server.songs.one(@id)) }

pub fn TestSong.remove(self) { @director.send(Server.songs.remove(Seen.of(@saved()))) }

pub fn TestSong.phrases(self) -> List<phrases.Listed> { @director.send(Server.phrases.list(@id)) }

pub fn TestSong.phrase(self, label: Str) -> phrases.Listed {
  copy (@phrases().first_where(it => it.details.label == label) else never)
}

pub fn TestSong.add_phrase(self, details: phrases.Details) {
  _ = @director.send(Server.phrases.add(@id, details))
}

pub fn TestSong.edit_phrase(self, label: Str, change: fn(edit phrases.Details)) {
  saved = @phrase(label)
  _ = @director.send(Server.phrases.update(@id, saved.id, edit_of(saved.details, change)))
}

pub fn TestSong.retype(self, label: Str, notes: NotesText) {
  @edit_phrase(label, phrase => { phrase.notes = notes })
}

pub fn TestSong.set_players(self, label: Str, instrument_ids: List<Text>) {
  @edit_phrase(label, phrase => { phrase.instrument_ids = instrument_ids })
}

// Puts a phrase just before another, or else at the end.
pub fn TestSong.move_phrase(self, label: Str, before: Str? = none) {
  next_id = before.map(it => copy @phrase(it).id)
  @director.send(Server.phrases.move(@id, @phrase(label).id, next_id))
}

pub fn TestSong.remove_phrase(self, label: Str) {
  @director.send(Server.phrases.remove(@id, Seen.of(@phrase(label))))
}

// Removes a phrase and adds it again as it was, which puts it at the end.
pub fn TestSong.type_back(self, label: Str) {
  saved = @phrase(label)
  @remove_phrase(label)
  @add_phrase(saved.details)
}

// ## Releases

// What the director sees when they look at this shift.
pub fn TestSong.choose(self, singer_id: Text, shift: Int) -> Seen<Choice> {
  options = @director.send(Server.shifts.options(@id, singer_id, shift))
  choice = options?.chosen?.choice else panic("no shift works")
  expect choice.shift == shift
  Seen.of(choice)
}

pub fn TestSong.release(self, singer_id: Text, shift: Int, message: Remark = "") -> Int {
  @director.send(Server.releases.release(@choose(singer_id, shift), message))
}

pub fn TestSong.withdraw(self, number: Int) {
  @director.send(Server.releases.withdraw(@id, number))
}

// What the director is asked before an update.
pub fn TestSong.update_plan(self) -> updates.Plan { @director.send(Server.updates.plan(@id)) }

// Returns the releases that it made, such as "3 for Dalia".
pub fn TestSong.update_all(self, message: Remark = "") -> List<Text> {
  @director.send(Server.updates.release_all(Seen.of(@update_plan()), message))
    .map(it => "{it.number} for {it.singer}")
}

// ## Concerts

// A concert, and the director who makes the calls about it. Its items go by their places, from 0.
pub data TestConcert { director: TestClient, id: Text }

// Each item is a song's id and a singer's. `day` is in March 2027.
pub fn draft_concert(
  director: TestClient,
  name: Name,
  items: [(Text, Text)],
  day: Int = 4,
) -> TestConcert {
  billing = Billing { name, date: time.Date.of(2027, 3, day) else never }
  drafted = TestConcert { director, id: director.send(Server.concerts.add(billing)) }
  for (song_id, singer_id) in items { drafted.add_item(song_id, singer_id) }
  drafted
}

pub fn TestConcert.saved(self) -> concerts.Listed {
  @director.send(Server.concerts.plan(@id)).concert
}

pub fn TestConcert.publish(self) { @director.send(Server.concerts.publish(Seen.of(@saved()))) }

pub fn TestConcert.remove(self) { @director.send(Server.concerts.remove(Seen.of(@saved()))) }

pub fn TestConcert.rename(self, name: Name) {
  renaming = edit_of(@saved().billing, billing => { billing.name = name })
  _ = @director.send(Server.concerts.update(@id, renaming))
}

pub fn TestConcert.add_item(self, song_id: Text, singer_id: Text) {
  _ = @director.send(Server.concerts.add_item(@id, song_id, singer_id))
}

pub fn TestConcert.move_to_top(self, at: Int) {
  items = @saved().items
  @director.send(Server.concerts.move_item(@id, items[at].id, items[0].id))
}

pub fn TestConcert.take_out(self, at: Int) {
  @director.send(Server.concerts.remove_item(@id, @saved().items[at].id))
}
