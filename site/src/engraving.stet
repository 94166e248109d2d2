// Where notes go on a stave. A position counts lines and spaces up from the bottom line, so the
// five lines are at 0, 2, 4, 6 and 8.
import ../../share/compass { Clef }
import ../../share/note { Note }

// The bottom lines are E4, E3 and G2.
table bottom_step(clef: Clef) -> Int {
  :treble => 30
  :tenor  => 23
  :bass   => 18
}

pub fn position(note: Note, clef: Clef) -> Int { note.step() - bottom_step(clef) }

pub fn ledger_lines(position: Int) -> List<Int> {
  var lines = List<Int>()
  for line in min(position, 0)..=max(position, 8) {
    if line % 2 == 0 and not (0 <= line <= 8) { lines.push(line) }
  }

  lines
}

// There's no key signature, so every altered note has its sign. A natural has one only if its line
// or space has been altered earlier in the phrase.
pub fn needs_sign(notes: [Note], at: Size) -> Bool {
  this = notes[at]
  this.accidental is not :natural
    or notes[..at].any(it => it.step() == this.step() and it.accidental is not :natural)
}

// The clef for a phrase that isn't in anyone's part yet: treble, unless that's mostly ledger lines.
pub fn clef_for(notes: [Note]) -> Clef {
  total = notes.sum(it => position(it, :treble))
  if total >= -3 * notes.size { :treble } else if total >= -9 * notes.size { :tenor } else { :bass }
}
