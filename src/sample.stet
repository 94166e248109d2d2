// A made-up ensemble, with its songs and a concert, for a director who wants to try the book first.
import calls
import time
import server/backend { Staff, Tx }
import ../share/compass { Clef, Compass, Range, every_tone, piano_tones }
import ../share/note { Letter, Note, Tone }
import ../share/typing
import ./music/concert { Billing, Concert, Item }
import ./music/ensemble { Instrument, Name, Singer }
import ./music/song { Heading, Melody, Phrase, Remark, Song }
import ./state { State }

export query may_load(_: Staff, db: State) -> Bool { is_empty(db) }

export mutation load(_director: Staff, edit db: State, edit tx: Tx) {
  if not is_empty(db) {
    fail calls.invalid("The sample can only be loaded into an empty book.")
  }

  var ids = Map<Text, Text>()
  for sample in instruments {
    invariant every _, known in ids { db.instruments.has(known) }

    id = tx.new_id()
    ids[sample.name] = id
    db.instruments.insert(id, sample)
  }

  var singer_ids = List<Text>(), song_ids = List<Text>()
  for sample in singers {
    id = tx.new_id()
    singer_ids.push(id)
    db.singers.insert(id, sample)
  }

  for sample in songs {
    invariant every id: Text {
      if db.songs.row(id) is some(stored) {
        every phrase in state.open_draft(_director, stored).phrases {
          every used in phrase.instrument_ids { db.instruments.has(used) }
        }
      }
    }

    id = tx.new_id()
    song_ids.push(id)
    db.save_draft(id, with_ids(sample, ids, edit tx))
  }

  items = running_order.map(((song, singer)) => Item {
    id: tx.new_id(),
    song_id: song_ids[song],
    singer_id: singer_ids[singer],
  })

  billing = Billing { name: "An evening by the Nile", date: time.date(tx.now + 14 * 24h) }
  db.save_concert(tx.new_id(), Concert { billing, items })
}

fn is_empty(db: State) -> Bool {
  db.instruments.size() == 0
    and db.singers.size() == 0
    and db.songs.size() == 0
    and db.concerts.size() == 0
}

// The sample's phrases name their instruments, whose ids aren't known until they're saved.
fn with_ids(take sample: Song, ids: Map<Text, Text>, edit tx: Tx) -> Song {
  claim every phrase in result.phrases {
    every id in phrase.instrument_ids {
      any _, known in ids { known == id }
    }
  }

  var phrases = List<Phrase>()
  for it in sample.phrases {
    instrument_ids = it.instrument_ids.map(name => ids.get(name) else panic("not in the sample"))
    phrases.push(Phrase { ..it, id: tx.new_id(), instrument_ids })
  }

  Song { ..sample, phrases }
}

// ## The sample

const instruments: List<Instrument> = [
  instrument("Oud", :tenor, "C2 C5", every_tone),
  instrument("Qanun", :treble, "G2 E6", every_tone),
  instrument("Nay", :treble, "C4 G6", piano_tones + [7, 11, 17, 21], gaps: "C#4"),
  instrument("Violin", :treble, "G3 D6", every_tone),
  instrument("Accordion", :treble, "F3 A6", piano_tones + [7, 17, 21]),
  instrument("Cello", :bass, "C2 A4", every_tone),
]

const singers: List<Singer> = [
  Singer { name: "Dalia", clef: :treble, range: range("F3 C5"), comfortable: range("G3 A4") },
  Singer { name: "Karim", clef: :tenor, range: range("A2 G4"), comfortable: range("C3 D4") },
  Singer { name: "Nour", clef: :treble, range: range("B3 G5"), comfortable: range("D4 E5") },
]

const songs: List<Song> = [
  Song {
    heading: Heading { title: "Layali al-Nil", maqam: "Bayati", tonic: Letter.d.tone },
    phrases: [
      played("Dulab", "D4 G G F G A G F Ed F G F Ed D C D", "Oud Qanun Nay Violin Accordion Cello"),
      sung("Verse", "يا ليل يا عين", "D4 Ed F G G A G F Ed F G", "Oud Qanun Violin"),
      played("Lazma", "G4 A Bb C Bb A G F G", "Qanun Nay Violin Accordion"),
      sung(
        "Refrain",
        "يا ليالي النيل عودي",
        "G4 A Bb C Bb A G F Ed F Ed D",
        "Oud Qanun Nay Violin Cello",
      ),
      played("Qafla", "G3 F Ed D C D Ed D", "Oud Qanun Cello"),
    ],
  },
  Song {
    heading: Heading { title: "Sabah al-Ward", maqam: "Rast", tonic: Letter.c.tone },
    phrases: [
      played("Opening", "C4 D Ed F G A Bd C Bb A G F Ed D C", "Oud Qanun Nay Violin"),
      sung("Verse", "صباح الورد يا جاري", "C4 D Ed F G G F Ed D Ed C", "Oud Qanun Cello"),
      played("Answer", "G4 A Bd C Bd A G", "Nay Violin Accordion"),
      sung("Refrain", "أمان أمان", "G4 A Bb A G F Ed D C", "Oud Qanun Violin Cello"),
    ],
  },
  Song {
    heading: Heading { title: "Bab al-Hara", maqam: "Hijaz", tonic: Letter.d.tone },
    phrases: [
      played("Opening", "D4 Eb F# G A G F# Eb D", "Oud Qanun Nay Violin Accordion Cello"),
      sung("Verse", "على باب الحارة", "D4 G F# G A Bb A G F# Eb D", "Oud Qanun Accordion"),
    ],
  },
]

// Each item's place in `songs`, and in `singers`.
const running_order: [(Int, Int); 4] = [(0, 0), (1, 1), (2, 2), (0, 1)]

fn instrument(name: Name, clef: Clef, ends: Str, tones: List<Tone>, gaps: Str = "") -> Instrument {
  Instrument {
    name,
    clef,
    compass: Compass { range: range(ends), tones: tones.sorted(), gaps: notes(gaps) },
  }
}

fn played(label: Name, typed: Str, players: Str) -> Phrase {
  instrument_ids = players.words().list().map(it => Text(it))
  Phrase { id: "", label, notes: Melody(notes(typed)), is_sung: false, instrument_ids }
}

fn sung(label: Name, words: Remark, typed: Str, players: Str) -> Phrase {
  Phrase { ..played(label, typed, players), words, is_sung: true }
}

fn range(ends: Str) -> Range {
  [low, high] = notes(ends) else panic("a range has two ends")
  Range { low, high }
}

fn notes(typed: Str) -> List<Note> {
  typing.read_notes(typed) catch _ { panic("not notes") }
}
