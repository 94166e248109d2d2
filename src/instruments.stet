// The ensemble's instruments, which only directors keep.
import calls { Edit, Seen }
import unicode
import server/backend { Staff, Tx }
import ../share/bidi { isolate }
import ../share/compass { Clef, Compass, every_tone }
import ../share/note { Tone }
import ../share/typing
import ../share/wording { quoted, song_for_singer }
import ./account
import ./music/ensemble { Instrument, Name }
import ./note_fields { NotesText }
import ./state { State }

// An instrument as its form has it.
pub data Details {
  name: Name,
  clef: Clef = :treble,
  lowest: NotesText,
  highest: NotesText,
  tones: List<Tone>,
  gaps: NotesText = "",
  player_ids: List<Text> = [],
}

pub data Listed { key id: Text, details: Details, compass: Compass, players: List<Text> }

export query list(_: Staff, db: State) -> List<Listed> {
  db.instruments.all().map(row => listed(db, row.key(), row.value()))
}

export mutation add(_: Staff, edit db: State, edit tx: Tx, details: Details) -> Text {
  id = tx.new_id()
  db.instruments.insert(id, read(db, id, details))
  id
}

// A release on the stands that has a note which an edit would take away.
pub data Clash { song_id: Text, number: Int, title: Text, singer: Text }

// The page asks this before it saves, so that the director can agree to withdraw these.
export query clashes(director: Staff, db: State, id: Text, details: Details) -> List<Clash> {
  edited = read_compass(details)
  db.all_on_stands().filter_map(((song_id, number)) => {
    released = (try db.release(director, song_id, number)).arrangement
    part = try released.parts.first_where(it => it.id == id)
    if part.is_playable(edited) { return none }
    Clash { song_id, number, title: released.heading.title, singer: released.voice.name }
  })
}

// The edit is refused if it clashes with any release but those in `to_withdraw`.
export mutation update(
  director: Staff,
  edit db: State,
  id: Text,
  to_withdraw: List<Clash>,
  details: Edit<Details>,
) -> Details {
  // A release is only withdrawn if the director agreed to that very one.
  claim every song_id: Text {
    every number: Int {
      db.is_on_stands(song_id, number) == (old db).is_on_stands(song_id, number)
        or any it in to_withdraw { it.song_id == song_id and it.number == number }
    }
  }

  saved = db.instruments.get(id) else fail calls.not_found("That instrument has been removed.")
  edited = read(db, id, details.over(details_of(db, saved)))
  db.instruments.put(id, edited)
  spec edited_db = db
  for (song_id, number) in db.unplayable_releases() {
    invariant every song: Text {
      every other: Int {
        db.is_on_stands(song, other) == edited_db.is_on_stands(song, other)
          or (not db.is_on_stands(song, other)
            and edited_db.unplayable_releases().has((song, other))
            and any it in to_withdraw { it.song_id == song and it.number == other })
      }
    }

    if to_withdraw.any(it => it.song_id == song_id and it.number == number) {
      db.take_off_stands(song_id, number)
    }
  }

  check_stands(db, director, saved.name)
  details_of(db, edited)
}

export mutation remove(director: Staff, edit db: State, seen: Seen<Listed>) {
  id = seen.value.id
  saved = db.instruments.get(id) else return
  seen.check_unchanged(listed(db, id, saved))
  if db.draft_using(director, id)?.heading.title is some(title) {
    fail calls.invalid(
      "{isolate(saved.name)} plays in {quoted(title)}. Take it out of that song's phrases first."
    )
  }

  db.instruments.remove(id)
  check_stands(db, director, saved.name)
}

// Call this after the change. If it fails, the change isn't saved.
fn check_stands(db: State, director: Staff, name: Str) {
  (song_id, number) = db.unplayable_releases().first() else return
  title = db.draft(director, song_id).heading.title
  release = db.release(director, song_id, number) else panic("it's on the stands")
  needed_in = song_for_singer(title, release.arrangement.voice.name)
  fail calls.invalid(
    "{isolate(name)} would be unable to play its released part in {needed_in}. Withdraw or replace that release first."
  )
}

fn listed(db: State, id: Str, saved: Instrument) -> Listed {
  details = details_of(db, saved)
  players = details.player_ids.map(player_id => account.name_of(db, player_id))
  Listed { id, details, compass: saved.compass, players }
}

fn details_of(db: State, saved: Instrument) -> Details {
  Details {
    name: saved.name,
    clef: saved.clef,
    lowest: saved.compass.range.low.typed(),
    highest: saved.compass.range.high.typed(),
    tones: saved.compass.tones,
    gaps: typing.write_notes(saved.compass.gaps),
    player_ids: known_people(db, saved.player_ids),
  }
}

// Leaves out repeats, and anyone whose invitation has been withdrawn.
fn known_people(db: State, ids: [Text]) -> List<Text> {
  var known = List<Text>()
  for id in ids {
    if db.names.has(id) and not known.has(id) { known.push(id) }
  }

  known
}

fn read(db: State, id: Str, details: Details) -> Instrument {
  check_name_is_free(db, id, details.name)
  Instrument {
    name: details.name,
    clef: details.clef,
    compass: read_compass(details),
    player_ids: known_people(db, details.player_ids),
  }
}

// Phrases and parts go by an instrument's name, so two of a kind need names that tell them apart.
fn check_name_is_free(db: State, id: Str, name: Str) {
  for row in db.instruments.all() {
    if row.key() != id and unicode.name_key(row.value().name) == unicode.name_key(name) {
      fail calls.invalid("Another instrument has that name.", field: "name")
    }
  }
}

fn read_compass(details: Details) -> Compass {
  range = note_fields.range(details.lowest, details.highest, "lowest", "highest")
  tones = every_tone.filter(tone => details.tones.has(tone))
  if tones.is_empty() {
    fail calls.invalid("Choose the notes that it can play.", field: "tones")
  }

  gaps = note_fields.notes(details.gaps, "gaps")
  if gaps.size > 48 { fail calls.invalid("List up to 48 notes.", field: "gaps") }
  if gaps.first_where(gap => not range.has(gap.pitch)) is some(stray) {
    fail calls.invalid("{stray.name()} is outside its range already.", field: "gaps")
  }

  Compass { range, tones, gaps }
}
