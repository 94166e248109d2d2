test "an octave has 24 quarter tones, each with a plain name" {
  names = List.filled_by(24, tone => plain(96 + tone).name()).join(" ")
  expect names
    == "C4 C½♯4 C♯4 D½♭4 D4 D½♯4 E♭4 E½♭4 E4 E½♯4 F4 F½♯4 F♯4 G½♭4 G4 G½♯4 A♭4 A½♭4 A4 A½♯4 B♭4 B½♭4 B4 B½♯4"
}

test "a pitch takes the letter that's asked for, if a sharp or a flat reaches it" {
  expect spelled(102, :d).name() == "D♯4" and spelled(102, :e).name() == "E♭4"
  expect spelled(95, :c).name() == "C½♭4" and spelled(96, :b).name() == "B♯3"
  expect spelled(103, :d).name() == "E½♭4"
  expect spelled(0, :b).name() == "C0" and spelled(215, :c).name() == "B½♯8"
}

expect plain(117).name(:solfege) == "Si½♭4"

expect [0, 1, -2, 3, 4, -7, 8, -24, 26].map(describe_move) == [
  "as written",
  "up ¼ tone",
  "down ½ tone",
  "up ¾ tone",
  "up 1 tone",
  "down 1¾ tones",
  "up 2 tones",
  "down an octave",
  "up 6½ tones",
]
