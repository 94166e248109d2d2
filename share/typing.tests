fn pitches(text: Str) -> List<Int> { read_notes(text).map(it => Int(it.pitch)) }

fn mistake_in(text: Str) -> Text {
  _ = read_notes(text) catch mistake { return mistake.message }
  ""
}

test "a quarter tone falls halfway between two piano keys" {
  expect pitches("Eb4 Ed4 E4") == [102, 103, 104]
  expect pitches("F4 F+4 F#4") == [106, 107, 108]
  expect pitches("B3 B+3 Cd4 C4") == [94, 95, 95, 96]
}

test "letters and solfège are read in either case, with any separator" {
  rast = "C4 D4 Ed4 F4 G4 A4 Bd4 C5"
  expect write_notes(read_notes("do4 RE4, mid4 | Fa4\nsol4،la4  si½♭4 c5")) == rast
  expect write_notes(read_notes("bb3 b3 dd4 dod4 fad4")) == "Bb3 B3 Dd4 Cd4 Fd4"
}

test "a note without an octave is the nearest to the one before" {
  expect write_notes(read_notes("G4 A Bd C D C G D G")) == "G4 A4 Bd4 C5 D5 C5 G4 D4 G4"
  expect write_notes(read_notes("C4 F C G")) == "C4 F4 C4 G3"
}

test "every note is read back from each of its names" {
  for pitch in 0..216 {
    for letter in Letter.all {
      it = note.spelled(pitch, letter)
      expect read_notes("{it.typed()} {it.name()} {it.name(:solfege)}") == [it, it, it]
    }
  }
}

test "a mistake is quoted" {
  expect mistake_in("C4 H4").starts_with("“H4” isn't a note.")
  expect mistake_in(each("C##4", "C4x", "C-1", "4", "دو", "C99999999999999999999"))
    .contains("isn't a note")
  expect mistake_in("Ed F") == "“Ed” needs an octave, as in Ed4."
  expect mistake_in(each("C9", "Cb0", "B#8", "B8 C", "C0 B")).contains("too high or too low")
  expect read_notes(" ").is_empty()
}

test "any text is either read or explained" (text: Text) {
  notes = read_notes(text) catch _ { return }
  expect read_notes(write_notes(notes)) == notes
}
