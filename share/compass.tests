import ./typing { read_note, read_notes }

pub fn range_of(low: Str, high: Str) -> Range {
  Range { low: read_note(low), high: read_note(high) }
}

test "an instrument plays its own tones, within its range, apart from its gaps" {
  nay = Compass { range: range_of("C4", "D5"), tones: [0, 4, 7, 14], gaps: read_notes("C5") }
  playable = List.filled_by(300, i => i - 40).filter(pitch => nay.can_play(pitch))
  expect playable == read_notes("C4 D4 Ed4 G4 D5").map(it => Int(it.pitch))
}

fn described(tones: List<Tone>) -> Text {
  Compass { range: range_of("C4", "C5"), tones }.describe_tones()
}

test "an instrument's notes are described briefly" {
  expect described(every_tone) == "Every quarter tone"
  expect described(every_tone[2..]) == "Every quarter tone but C C½♯"
  expect described(piano_tones) == "Piano keys only"
  expect described(piano_tones + [7, 21]) == "Piano keys, with E½♭ B½♭"
  expect described([4, 7, 10]) == "Only D E½♭ F"
}
