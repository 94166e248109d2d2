// The people whom songs are shifted for, which only directors keep. A singer needs no account.
import calls { Edit, Seen }
import server/backend { Staff, Tx }
import ../share/bidi { isolate }
import ../share/compass { Clef, Range }
import ../share/note { Note }
import ../share/wording { quoted }
import ./concerts
import ./music/ensemble { Name, Singer }
import ./note_fields { NotesText }
import ./state { State }

// A singer as their form has them. A comfortable note that's left blank is the end of their range.
pub data Details {
  name: Name,
  clef: Clef = :treble,
  lowest: NotesText,
  highest: NotesText,
  lowest_comfortable: NotesText = "",
  highest_comfortable: NotesText = "",
  account_id: Text? = none,
}

pub data Listed { key id: Text, details: Details, range: Range, comfortable: Range }

export query list(_: Staff, db: State) -> List<Listed> {
  db.singers.all().map(row => listed(db, row.key(), row.value()))
}

export mutation add(_: Staff, edit db: State, edit tx: Tx, details: Details) -> Text {
  id = tx.new_id()
  db.singers.insert(id, read(db, details))
  id
}

export mutation update(_: Staff, edit db: State, id: Text, details: Edit<Details>) -> Details {
  saved = db.singers.get(id) else fail calls.not_found("That singer has been removed.")
  edited = read(db, details.over(details_of(db, saved)))
  db.singers.put(id, edited)
  details_of(db, edited)
}

export mutation remove(director: Staff, edit db: State, seen: Seen<Listed>) {
  id = seen.value.id
  saved = db.singers.get(id) else return
  seen.check_unchanged(listed(db, id, saved))
  concerts.check_unlisted(director, db, id)
  if db.songs_released_for(id).first() is some(song_id) {
    released = db.released(director, song_id, id) else never
    fail calls.invalid(
      "{quoted(released.heading.title)} is released for {isolate(saved.name)}. Withdraw that release first."
    )
  }

  db.singers.remove(id)
}

pub fn listed(db: State, id: Str, saved: Singer) -> Listed {
  Listed { id, details: details_of(db, saved), range: saved.range, comfortable: saved.comfortable }
}

fn details_of(db: State, saved: Singer) -> Details {
  (range, comfortable) = (saved.range, saved.comfortable)
  Details {
    name: saved.name,
    clef: saved.clef,
    lowest: range.low.typed(),
    highest: range.high.typed(),
    lowest_comfortable: comfortable_field(
      comfortable.low, range.low, saved.is_comfortable_low_typed,
    ),
    highest_comfortable: comfortable_field(
      comfortable.high, range.high, saved.is_comfortable_high_typed,
    ),
    account_id: known_person(db, saved.account_id),
  }
}

fn comfortable_field(saved: Note, end_of_range: Note, is_typed: Bool) -> Text {
  if is_typed or saved != end_of_range { saved.typed() } else { "" }
}

// Returns none for someone whose invitation has been withdrawn.
fn known_person(db: State, account_id: Text?) -> Text? {
  id = try account_id
  if db.names.has(id) { id } else { none }
}

fn read(db: State, details: Details) -> Singer {
  range = note_fields.range(details.lowest, details.highest, "lowest", "highest")
  low = note_within(range, details.lowest_comfortable, "lowest_comfortable")
  high = note_within(range, details.highest_comfortable, "highest_comfortable")
  Singer {
    name: details.name,
    clef: details.clef,
    range,
    comfortable: note_fields.range_between(
      low else range.low,
      high else range.high,
      "highest_comfortable",
    ),
    account_id: known_person(db, details.account_id),
    is_comfortable_low_typed: low is not none,
    is_comfortable_high_typed: high is not none,
  }
}

fn note_within(range: Range, text: Str, field: Str) -> Note? {
  if text.is_blank() { return none }
  typed = note_fields.one_note(text, field)
  if not range.has(typed.pitch) {
    fail calls.invalid("This has to be within their range, {range.name()}.", field: field)
  }

  typed
}
