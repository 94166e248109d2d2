// The phrases of a song's draft.
import calls { Edit, Seen }
import server/backend { Staff, Tx }
import ../share/note { Note }
import ../share/ordering { move_before }
import ../share/song_limits { most_notes, most_phrases }
import ../share/typing
import ./music/ensemble { Name }
import ./music/song { Melody, Phrase, Remark, Song }
import ./note_fields { NotesText }
import ./state { State }

// A phrase as its form has it.
pub data Details {
  label: Name,
  words: Remark = "",
  notes: NotesText,
  is_sung: Bool = false,
  instrument_ids: List<Text> = [],
}

pub data Listed { key id: Text, details: Details, notes: List<Note> }

export query list(director: Staff, db: State, song_id: Text) -> List<Listed> {
  db.draft(director, song_id).phrases.map(listed)
}

export mutation add(
  director: Staff,
  edit db: State,
  edit tx: Tx,
  song_id: Text,
  details: Details,
) -> Text {
  draft = db.draft(director, song_id)
  if draft.phrases.size >= most_phrases {
    fail calls.invalid("A song can have up to {most_phrases} phrases.")
  }

  id = tx.new_id()
  db.save_draft(song_id, Song { ..draft, phrases: draft.phrases + [read(db, id, details)] })
  id
}

export mutation update(
  director: Staff,
  edit db: State,
  song_id: Text,
  id: Text,
  details: Edit<Details>,
) -> Details {
  var draft = db.draft(director, song_id)
  at = draft.phrases.find_where(it => it.id == id) else fail phrase_has_gone()
  edited = read(db, id, details.over(details_of(draft.phrases[at])))
  draft.phrases[at] = edited
  db.save_draft(song_id, draft)
  details_of(edited)
}

// Puts a phrase just before another, or else at the end.
export mutation move(director: Staff, edit db: State, song_id: Text, id: Text, before: Text?) {
  draft = db.draft(director, song_id)
  var phrases: List<Phrase> = copy draft.phrases
  if not move_before(edit phrases, it => it.id, id, before) { fail phrase_has_gone() }
  db.save_draft(song_id, Song { ..draft, phrases })
}

export mutation remove(director: Staff, edit db: State, song_id: Text, seen: Seen<Listed>) {
  draft = db.draft(director, song_id)
  saved = draft.phrases.first_where(it => it.id == seen.value.id) else return
  seen.check_unchanged(listed(saved))
  db.save_draft(song_id, Song { ..draft, phrases: draft.phrases.filter(it => it.id != saved.id) })
}

fn phrase_has_gone() -> calls.CallError { calls.not_found("That phrase has been removed.") }

fn listed(saved: Phrase) -> Listed {
  Listed { id: saved.id, details: details_of(saved), notes: saved.notes }
}

fn details_of(saved: Phrase) -> Details {
  Details {
    label: saved.label,
    words: saved.words,
    notes: typing.write_notes(saved.notes),
    is_sung: saved.is_sung,
    instrument_ids: saved.instrument_ids,
  }
}

fn read(db: State, id: Str, details: Details) -> Phrase {
  notes = Melody.of(note_fields.notes(details.notes, "notes"))
    else fail calls.invalid("A phrase has 1 to {most_notes} notes.", field: "notes")

  // This leaves out an instrument that was removed while the form was open, which has no box there.
  instrument_ids = db.instruments.all().keys().filter(it => details.instrument_ids.has(it))
  if instrument_ids.is_empty() and not details.is_sung {
    fail calls.invalid("Choose who sings or plays this phrase.", field: "instrument_ids")
  }

  Phrase {
    id,
    label: details.label,
    words: details.words,
    notes,
    is_sung: details.is_sung,
    instrument_ids,
  }
}
