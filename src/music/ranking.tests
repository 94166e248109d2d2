import /share/compass { piano_tones }
import /share/typing { read_note }
import ./arrangement { arrange, band_of, instrument, phrase, song_of, voice }
import ./song { Melody }

fn shifts(ranked: [Ranked]) -> List<Int> { ranked.map(it => Int(it.shift)) }

const bayati = song_of([phrase("Verse", "D4 Ed F G", "voice oud")])

test "whole semitones come before quarter tones, and then the nearest, and then the lower" {
  expect shifts(rank(bayati, voice("C4", "G#4"), Map())) == [0, -2, 2, -4, -1, 1, -3]
}

test "the singer's comfort counts for more than an octave move" {
  singer = Singer { ..voice("C4", "G4"), comfortable: compass.range_of("C4", "F#4") }
  ranked = rank(bayati, singer, band_of([instrument("oud", "C#4", "C6")]))
  expect ranked.map(it => (Int(it.shift), it.strained, it.octave_moves))
    == [(-2, 0, 0), (-4, 0, 1), (-3, 0, 1), (0, 1, 0), (-1, 1, 0)]
  expect ranked[1].sung.name() == "C4 to F4" and ranked[1].tonic == 0
}

test "a shift that an instrument can't play comes last, and says what's missing" {
  oud = instrument("oud", "C3", "C6", tones: piano_tones + [3])
  ranked = rank(bayati, voice("C4", "G4"), band_of([oud]))
  expect shifts(ranked) == [-4, 0, -2, -1, -3]
  expect ranked[0].obstacles.is_empty()
  expect ranked[1].obstacles
    == [Obstacle { instrument: "oud", phrase: "Verse", lacks: read_note("Ed4") }]
}

test "a phrase that's out of an instrument's range in every octave names no note" {
  ranked = rank(bayati, voice("D4", "G4"), band_of([instrument("oud", "C2", "F3")]))
  expect ranked[0].obstacles == [Obstacle { instrument: "oud", phrase: "Verse", lacks: none }]
}

test "there's no shift for a song that's too wide, or that isn't sung" {
  expect rank(bayati, voice("D4", "Gd4"), Map()).is_empty()
  expect rank(song_of([phrase("Intro", "D4", "oud")]), voice("C3", "C5"), Map()).is_empty()
  expect rank(song_of([]), voice("C3", "C5"), Map()).is_empty()
}

test "a song can be shifted from one end of the keyboard to the other" {
  ranked = rank(
    song_of([phrase("Cry", "C0", "voice oud")]),
    voice("B+8", "B+8"),
    band_of([instrument("oud", "C0", "B+8")]),
  )
  expect shifts(ranked) == [215] and ranked[0].obstacles.is_empty()
}

// ## Against a plain model

type Near = Int where 84 <= it <= 108
type Reach = Int where 0 <= it <= 40
data Drawn { first: Near, second: Near, is_sung: Bool, is_played: Bool }

test "the ranking agrees with trying every shift and octave" (
  drawn: [Drawn; 3],
  voice_low: Near,
  voice_reach: Reach,
  oud_low: Near,
  oud_reach: Reach,
  missing: Tone,
) {
  singer = voice(note.plain(voice_low).typed(), note.plain(voice_low + voice_reach).typed())
  tones = compass.every_tone.filter(tone => tone != missing)
  band = band_of([
    instrument(
      "oud",
      note.plain(oud_low).typed(),
      note.plain(oud_low + oud_reach).typed(),
      tones: tones,
    ),
  ])
  song = song_of(drawn.map(it => Phrase {
    id: "",
    label: "Phrase",
    notes: Melody([note.plain(it.first), note.plain(it.second)]),
    is_sung: it.is_sung,
    instrument_ids: if it.is_played { ["oud"] } else { [] },
  }))

  var expected = List<(Int, Int?)>()
  for shift in -100..100 {
    sung: List<Int> =
      drawn.filter(it => it.is_sung).flat_map(it => [it.first + shift, it.second + shift])
    if sung.is_empty() or sung.any(pitch => pitch < voice_low or pitch > voice_low + voice_reach) {
      continue
    }

    var moves = 0, is_playable = true
    for it in drawn.filter(it => it.is_played) {
      working = [0, 24, -24].filter(by => {
        [it.first + shift + by, it.second + shift + by].all(
          pitch => oud_low <= pitch <= oud_low + oud_reach and pitch % 24 != missing
        )
      })

      if working.is_empty() { is_playable = false } else if not working.has(0) { moves += 1 }
    }

    expected.push((shift, if is_playable { moves } else { none }))
    expect (arrange(song, "dalia", singer, band, Shift(shift)) is not none) == is_playable
  }

  found: List<(Int, Int?)> = rank(song, singer, band)
    .sorted_by(it => it.shift)
    .map(it => (Int(it.shift), if it.obstacles.is_empty() { some(it.octave_moves) } else { none }))
  expect found == expected
}
