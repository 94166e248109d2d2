// Notes, and their names. A pitch is a whole number of quarter tones, so nothing is ever rounded.

pub const octave_size = 24

// Counts quarter tones up from C0.
pub type Pitch = Int where 0 <= it < 9 * octave_size

// A pitch's place in its octave, counting up from C.
pub type Tone = Int where 0 <= it < octave_size

pub table Letter | tone: Tone | english: Str | solfege: Str {
  c              | 0          | "C"          | "Do"
  d              | 4          | "D"          | "Re"
  e              | 8          | "E"          | "Mi"
  f              | 10         | "F"          | "Fa"
  g              | 14         | "G"          | "Sol"
  a              | 18         | "A"          | "La"
  b              | 22         | "B"          | "Si"
}

pub table Accidental | offset: Int | typed: Str | sign: Str {
  flat               | -2          | "b"        | "♭"
  half_flat          | -1          | "d"        | "½♭"
  natural            | 0           | ""         | ""
  half_sharp         | 1           | "+"        | "½♯"
  sharp              | 2           | "#"        | "♯"
}

pub type Naming = letters | solfege

// A pitch and how it's spelled. The letter and the octave follow from these, so a note's name can't
// disagree with its pitch.
pub data Note { pitch: Pitch, accidental: Accidental } where can_spell(pitch, accidental)

pub fn can_spell(pitch: Pitch, accidental: Accidental) -> Bool {
  white_key = pitch - accidental.offset
  0 <= white_key < 9 * octave_size and letter_at(white_key % octave_size) is not none
}

table letter_at(tone: Int) -> Letter? {
  0    => :c
  4    => :d
  8    => :e
  10   => :f
  14   => :g
  18   => :a
  22   => :b
  else => none
}

// Returns none for a note that's below C0 or above B½♯8.
pub fn named(letter: Letter, accidental: Accidental, octave: Int) -> Note? {
  claim if result is some(note) {
    note.letter() == letter and note.accidental == accidental and note.octave() == octave
  }

  if not (0 <= octave <= 8) { return none }
  Note { pitch: try Pitch.of(octave * octave_size + letter.tone + accidental.offset), accidental }
}

pub fn Note.letter(self) -> Letter {
  letter_at((@pitch - @accidental.offset) % octave_size) else never
}

pub fn Note.octave(self) -> Int {
  // The letter, accidental and octave that a musician reads add up to the pitch.
  claim result * 24 + @letter().tone + @accidental.offset == @pitch

  (@pitch - @accidental.offset) / octave_size
}

// Counts the lines and spaces of a stave up from C0.
pub fn Note.step(self) -> Int { @octave() * 7 + Int(@letter()) }

// A name without the octave, such as "E½♭".
pub fn Note.tone_name(self, naming: Naming = :letters) -> Text {
  letter = @letter()
  "{if naming is :letters { letter.english } else { letter.solfege }}{@accidental.sign}"
}

// A name for reading, such as "E½♭4".
pub fn Note.name(self, naming: Naming = :letters) -> Text { "{@tone_name(naming)}{@octave()}" }

// A name for typing, such as "Ed4".
pub fn Note.typed(self) -> Text { "{@letter().english}{@accidental.typed}{@octave()}" }

// Spells a pitch as it's most often written in the maqamat.
pub fn plain(pitch: Pitch) -> Note {
  claim result.pitch == pitch

  Note { pitch, accidental: usual_accidental(pitch % octave_size) }
}

table usual_accidental(tone: Tone) -> Accidental {
  6 or 16 or 20                       => :flat
  3 or 7 or 13 or 17 or 21            => :half_flat
  1 or 5 or 9 or 11 or 15 or 19 or 23 => :half_sharp
  2 or 12                             => :sharp
  else                                => :natural
}

// Spells a pitch with this letter, or plainly if that would take more than a sharp or a flat.
pub fn spelled(pitch: Pitch, letter: Letter) -> Note {
  claim result.pitch == pitch

  for accidental in Accidental.all {
    if can_spell(pitch, accidental) and (pitch - accidental.offset) % octave_size == letter.tone {
      return Note { pitch, accidental }
    }
  }

  plain(pitch)
}

// Says how far a move of so many quarter tones is, as in "up 1¾ tones".
pub fn describe_move(quarter_tones: Int) -> Text {
  require -1_000 < quarter_tones < 1_000

  if quarter_tones == 0 { return "as written" }
  "{if quarter_tones > 0 { "up" } else { "down" }} {describe_distance(quarter_tones.abs())}"
}

pub fn describe_distance(quarter_tones: Size) -> Text {
  if quarter_tones == octave_size { return "an octave" }
  (tones, fraction) = (quarter_tones / 4, ["", "¼", "½", "¾"][quarter_tones % 4])
  if tones == 0 and quarter_tones > 0 { return "{fraction} tone" }
  "{tones}{fraction} {if quarter_tones == 4 { "tone" } else { "tones" }}"
}
