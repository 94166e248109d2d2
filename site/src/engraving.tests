import ../../share/typing { read_note, read_notes }

test "middle C is in its place under each clef" {
  expect Clef.all.map(clef => position(read_note("C4"), clef)) == [-2, 5, 10]
}

test "a note's letter places it, and its accidental doesn't" {
  expect read_notes("Eb4 Ed4 E4 D#4 Cb5 F5").map(it => position(it, :treble)) == [0, 0, 0, -1, 5, 8]
}

test "ledger lines reach a note, and go no further" {
  expect ledger_lines(each(-1, 0, 8, 9)).is_empty()
  expect ledger_lines(-2) == [-2] and ledger_lines(-5) == [-4, -2] and ledger_lines(12) == [10, 12]
}

test "a natural sign cancels an earlier accidental on the same line" {
  notes = read_notes("B4 Bd4 Bd4 B4 B3")
  expect List.filled_by(5, at => needs_sign(notes, at)) == [false, true, true, true, false]
}

expect ["C4 G4", "C3 G3", "C2 G2"].map(it => clef_for(read_notes(it))) == [:treble, :tenor, :bass]
