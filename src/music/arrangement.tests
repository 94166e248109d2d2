import /share/compass { every_tone, piano_tones, range_of }
import /share/note { Accidental, Letter, Pitch, Tone }
import /share/typing { read_notes, write_notes }
import ./song { Melody }

pub fn phrase(label: Name, typed: Str, performers: Str) -> Phrase {
  ids = performers.words().list().map(it => Text(it))
  Phrase {
    id: label,
    label,
    notes: Melody(read_notes(typed)),
    is_sung: ids.has("voice"),
    instrument_ids: ids.filter(it => it != "voice"),
  }
}

pub fn song_of(phrases: List<Phrase>) -> Song {
  Song { heading: Heading { title: "Layali", tonic: 4 }, phrases }
}

pub fn voice(low: Str, high: Str) -> Singer {
  Singer {
    name: "Dalia",
    clef: :treble,
    range: range_of(low, high),
    comfortable: range_of(low, high),
  }
}

pub fn instrument(name: Name, low: Str, high: Str, tones: List<Tone> = every_tone) -> Instrument {
  Instrument { name, clef: :treble, compass: Compass { range: range_of(low, high), tones } }
}

pub fn band_of(instruments: [Instrument]) -> Map<Text, Instrument> {
  Map.of(instruments, it => (Text(it.name), copy it))
}

fn written_out(part: Part) -> Text {
  "{part.name}: {part.lines.map(line => write_notes(line.notes)).join(" | ")}"
}

const layali = song_of([
  phrase("Intro", "A4 G F Ed", "oud violin"),
  phrase("Verse", "D4 Ed F G", "voice violin"),
])

test "each phrase moves by itself, and an instrument that has none gets no part" {
  band = band_of([
    instrument("oud", "C2", "C4"), instrument("riq", "C4", "C4"), instrument("violin", "G3", "D6"),
  ])
  made = arrange(layali, "dalia", voice("F3", "C5"), band, -18) else panic("it fits")
  expect written_out(made.voice) == "Dalia: F3 Gd3 Ab3 Bb3"
  expect made.parts.map(written_out)
    == ["oud: C4 Bb3 Ab3 Gd3", "violin: C5 Bb4 Ab4 Gd4 | F4 Gd4 Ab4 Bb4"]

  higher = arrange(layali, "dalia", voice("F3", "C5"), band, -14) else panic("it fits")
  expect higher.parts.map(written_out)
    == ["oud: D3 C3 Bb2 Ad2", "violin: D4 C4 Bb3 Ad3 | G3 Ad3 Bb3 C4"]
}

test "the sung line is never moved by an octave to fit" {
  expect arrange(layali, "dalia", voice("C3", "C4"), Map(), 0) is none
  expect arrange(layali, "dalia", voice("D4", "G4"), Map(), each(-1, 1)) is none
  expect arrange(layali, "dalia", voice("D4", "G4"), Map(), 0) is not none
}

test "a quarter tone is never rounded for an instrument that lacks it" {
  band = band_of([instrument("oud", "C2", "C6", tones: piano_tones)])
  expect arrange(layali, "dalia", voice("C3", "C6"), band, each(0, 1, 2)) is none
}

// The song's form has only A♭ for this tonic.
test "Hijaz that's typed on G♯ is spelled from the new tonic" {
  song = Song {
    heading: Heading { title: "Bab", tonic: 16 },
    phrases: [phrase("Verse", "G#4 A B# C# D# E", "voice")],
  }

  made = arrange(song, "dalia", voice("C3", "C6"), Map(), -8) else panic("it fits")
  expect written_out(made.voice) == "Dalia: E4 F4 G#4 A4 B4 C5"
}

test "one note that's spelled another way doesn't change how the rest are shifted" {
  song = Song {
    heading: Heading { title: "Bab", tonic: 6 },
    phrases: [phrase("Verse", "D#4 Eb F G Eb", "voice")],
  }

  made = arrange(song, "dalia", voice("C3", "C6"), Map(), 4) else panic("it fits")
  expect written_out(made.voice) == "Dalia: E#4 F4 G4 A4 F4"
}

// How many quarter tones each degree is above the tonic, in Rast, Bayati, Hijaz and Ajam.
const maqamat: [[Int; 7]; 4] = [
  [0, 4, 7, 10, 14, 18, 21],
  [0, 3, 6, 10, 14, 16, 20],
  [0, 2, 8, 10, 14, 16, 20],
  [0, 4, 8, 10, 14, 18, 22],
]

// Gives each degree the next letter. It's none where that would take a double sharp or flat.
fn scale_on(tonic: Note, maqam: [Int]) -> List<Note?> {
  List.filled_by(7, degree => {
    step = tonic.step() + degree
    Accidental.all
      .filter_map(accidental => note.named(Letter.all[step % 7], accidental, step / 7))
      .first_where(it => it.pitch == tonic.pitch + maqam[degree])
  })
}

test "a scale on any tonic, however that's typed, is a scale on the new one" {
  tonic = note.named(each(Letter.all), each(Accidental.all), 4) else never
  for maqam in maqamat {
    typed = scale_on(tonic, maqam).filter_map(it => it)
    if typed.size < 7 { continue }

    // The second phrase has no tonic of its own to go by.
    song = Song {
      heading: Heading { title: "Scale", tonic: tonic.pitch % 24 },
      phrases: [typed[..3], typed[3..]].map(it => phrase("Verse", write_notes(it), "voice oud")),
    }

    (singer, band) = (voice("C1", "C8"), band_of([instrument("oud", "C1", "C8")]))
    for shift in -24..=24 {
      made = arrange(song, "dalia", singer, band, shift) else panic("it fits")
      pitch = Pitch(tonic.pitch + shift)
      new_tonic = if shift % 24 == 0 {
        note.spelled(pitch, tonic.letter())
      } else {
        note.plain(pitch)
      }

      for part in [made.voice] + made.parts {
        notes = part.lines.flat_map(line => copy line.notes)
        for degree, expected in scale_on(new_tonic, maqam) {
          if expected is not none { expect notes[degree] == expected }
        }
      }
    }
  }
}
