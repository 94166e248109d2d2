// Reads the notes that a director types, such as "D4 Ed F G" or "re4 mid fa sol".
import ./note { Accidental, Letter, Note }

pub data Mistake { message: Text }

// Commas and bar lines count as spaces. Fails with a Mistake that quotes the first wrong word.
pub fn read_notes(text: Str) -> List<Note> {
  var notes = List<Note>()
  for word in text.replace(",", " ").replace("،", " ").replace("|", " ").words() {
    notes.push(read_note(word, after: notes.last()))
  }

  notes
}

// Writes notes so that `read_notes` gives them back.
pub fn write_notes(notes: [Note]) -> Text { notes.map(it => it.typed()).join(" ") }

// A note may leave out its octave if it comes after another.
pub fn read_note(word: Str, after: Note? = none) -> Note {
  lower = word.lower_ascii()
  (letter, after_letter) = read_letter(lower) else fail not_a_note(word)
  (accidental, digits) = read_accidental(after_letter)
  octave = if not digits.is_empty() {
    digits.parse_digits(10) else fail not_a_note(word)
  } else {
    previous = after else fail Mistake { message: "“{word}” needs an octave, as in {word}4." }
    nearest_octave(letter, previous)
  }

  note.named(letter, accidental, octave)
    else fail Mistake { message: "“{word}” is too high or too low. Notes run from C0 to B8." }
}

fn not_a_note(word: Str) -> Mistake {
  Mistake { message: "“{word}” isn't a note. Write notes such as C4, Bb3, F#4, Ed4 or F+4." }
}

// Solfège is tried first, since "do" and "fa" begin with letters that are notes too.
fn read_letter(word: Str) -> (Letter, Text)? {
  for letter in Letter.all {
    if word.strip_prefix(letter.solfege.lower_ascii()) is some(rest) { return (letter, rest) }
  }

  for letter in Letter.all {
    if word.strip_prefix(letter.name) is some(rest) { return (letter, rest) }
  }

  none
}

fn read_accidental(text: Str) -> (Accidental, Text) {
  for accidental in Accidental.all {
    if accidental is :natural { continue }
    for mark in [accidental.typed, accidental.sign] {
      if text.strip_prefix(mark) is some(rest) { return (accidental, rest) }
    }
  }

  (:natural, text)
}

// Every letter is within a fourth of the previous note, either above or below.
fn nearest_octave(letter: Letter, previous: Note) -> Int {
  (previous.step() - Int(letter) + 3).floor_div(7)
}
