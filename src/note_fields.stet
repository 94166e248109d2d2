// Reads the notes in a form's fields. A mistake is refused with a message at its field.
import calls
import ../share/compass { Range }
import ../share/note { Note }
import ../share/typing

pub fn notes(text: Str, field: Str) -> List<Note> {
  typing.read_notes(text) catch mistake { fail calls.invalid(mistake.message, field: field) }
}

pub fn one_note(text: Str, field: Str) -> Note {
  [only] = notes(text, field) else fail calls.invalid("Enter one note, such as G3.", field: field)
  only
}

pub fn range(low: Str, high: Str, low_field: Str, high_field: Str) -> Range {
  range_between(one_note(low, low_field), one_note(high, high_field), high_field)
}

pub fn range_between(lowest: Note, highest: Note, high_field: Str) -> Range {
  if highest.pitch < lowest.pitch {
    fail calls.invalid("This can't be below {lowest.name()}, the lowest note.", field: high_field)
  }

  Range { low: lowest, high: highest }
}

// The longest text that a field of notes may hold.
pub type NotesText = Text where it.size <= 1_000, "That's too many notes."
