import /share/compass { every_tone, range_of }
import /share/typing { read_notes, write_notes }

fn moved(typed: Str, tonic: Letter, shift: Shift, octaves: Octaves = 0) -> Text {
  write_notes(shifted(read_notes(typed), note.plain(tonic.tone), shift, octaves))
}

test "a shifted maqam is spelled as its players would write it" {
  rast = "C4 D Ed F G A Bd C"
  expect moved(rast, :c, 4) == "D4 E4 F+4 G4 A4 B4 C+5 D5"
  expect moved(rast, :c, -4) == "Bb3 C4 Dd4 Eb4 F4 G4 Ad4 Bb4"
  expect moved("D4 Ed F G A Bb C D", :d, -14) == "G3 Ad3 Bb3 C4 D4 Eb4 F4 G4"
  expect moved("D4 Eb F# G", :d, 4) == "E4 F4 G#4 A4"
}

test "a quarter-tone shift keeps the intervals, even where a letter has to change" {
  expect moved("D4 Eb F# G", :d, 1) == "D+4 Ed4 Gd4 G+4"
}

test "an octave keeps the director's spelling" {
  expect moved("D#4 Gb4 Cd5", :d, -24) == "D#3 Gb3 Cd4"
  expect moved("D#4 Gb4 Cd5", :d, 0, octaves: 1) == "D#5 Gb5 Cd6"
}

test "a phrase moves by an octave only if it has to, and by no more than one" {
  violin = Compass { range: range_of("G3", "D5"), tones: every_tone }
  phrase = read_notes("G3 A B C")
  expect [0, -1, -24, -25, 28, 29, 52, 53].map(shift => find_octave(violin, phrase, Shift(shift)))
    == [some(0), some(1), some(1), none, some(0), some(-1), some(-1), none]
}

test "a phrase that could move either way moves back toward where it was written" {
  gapped = Compass { range: range_of("C2", "C7"), tones: every_tone, gaps: read_notes("B3 C4 D4") }
  expect [-2, 0, 4].map(shift => find_octave(gapped, read_notes("C4"), Shift(shift)))
    == [some(1), some(-1), some(-1)]
}
