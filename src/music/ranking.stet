// Ranks the shifts of a song that fit a singer.
import /share/compass { Compass, Range }
import /share/note { Note, Pitch, Tone, octave_size }
import ./arrangement { fits_instrument, fits_voice }
import ./ensemble { Instrument, Name, Singer }
import ./shifting { Octaves, Shift }
import ./song { Phrase, Song }

// The first phrase that an instrument can't play. `lacks` is a note that it doesn't have, or none
// if the phrase is out of its range in every octave.
pub data Obstacle { instrument: Name, phrase: Name, lacks: Note? }

pub data Ranked {
  key shift: Shift,
  tonic: Tone,
  sung: Range,
  strained: Int,      // how many sung notes are outside the comfortable range
  octave_moves: Int,  // counted once for each instrument's phrase
  obstacles: List<Obstacle>,
}

// Lower is better, and each figure only breaks the ties of those before it.
fn Ranked.cost(self) -> (Bool, Int, Int, Bool, Int, Int) {
  (not @obstacles.is_empty(), @strained, @octave_moves, @shift % 2 != 0, @shift.abs(), @shift)
}

// Returns the best shift first. A song that has no sung phrase has none.
pub fn rank(song: Song, singer: Singer, band: Map<Text, Instrument>) -> List<Ranked> {
  spec is_sung = any phrase in song.phrases { phrase.is_sung }
  claim every it in result { fits_voice(song, singer.range, it.shift) }
  claim every shift: Shift {
    if is_sung and fits_voice(song, singer.range, shift) {
      any it in result { it.shift == shift }
    }
  }

  // A shift is offered just when `arrange` would accept it.
  claim every it in result {
    it.obstacles.is_empty()
      == every id, instrument in band { fits_instrument(song, id, instrument.compass, it.shift) }
  }

  claim every it in result { has_true_figures(it, song, singer, band) }

  // This is strict, so no shift is listed twice.
  claim every i in 0..result.size {
    every j in 0..i { is_better(result[j], result[i]) }
  }

  var ranked = List<Ranked>()
  if not song.phrases.any(phrase => phrase.is_sung) { return ranked }
  for shift in -215..=215 {
    invariant every it in ranked { it.shift < shift }
    invariant ranked.all_distinct(it => it.shift)
    invariant every lower: Shift {
      if lower < shift and fits_voice(song, singer.range, lower) {
        any it in ranked { it.shift == lower }
      }
    }

    if fits_voice(song, singer.range, shift) { ranked.push(assess(song, singer, band, shift)) }
  }

  ranked.sort_by(it => it.cost())
  ranked
}

// The order that NOTES.md gives. This doesn't use `cost`, so that a slip there is noticed.
spec fn is_better(a: Ranked, b: Ranked) -> Bool {
  if a.obstacles.is_empty() != b.obstacles.is_empty() { return a.obstacles.is_empty() }
  if a.strained != b.strained { return a.strained < b.strained }
  if a.octave_moves != b.octave_moves { return a.octave_moves < b.octave_moves }
  if (a.shift % 2 == 0) != (b.shift % 2 == 0) { return a.shift % 2 == 0 }
  if a.shift.abs() != b.shift.abs() { return a.shift.abs() < b.shift.abs() }
  a.shift < b.shift
}

spec fn has_true_figures(
  it: Ranked,
  song: Song,
  singer: Singer,
  band: Map<Text, Instrument>,
) -> Bool {
  it.strained == strained_notes(song, singer.comfortable, it.shift)
    and it.octave_moves == moved_phrases(song, band, it.shift)
    and (song.heading.tonic + it.shift - it.tonic) % 24 == 0
    and is_span(it.sung, all_sung(song), it.shift)
}

spec fn all_sung(song: Song) -> List<Note> {
  song.phrases.filter(phrase => phrase.is_sung).flat_map(phrase => phrase.notes)
}

// Whether a range runs from the lowest of these notes to the highest, once they're shifted.
spec fn is_span(range: Range, notes: [Note], shift: Shift) -> Bool {
  (every it in notes { range.low.pitch <= it.pitch + shift <= range.high.pitch })
    and (any it in notes { it.pitch + shift == range.low.pitch })
    and any it in notes { it.pitch + shift == range.high.pitch }
}

spec fn strained_notes(song: Song, comfortable: Range, shift: Shift) -> Int {
  all_sung(song).count(it => {
    it.pitch + shift < comfortable.low.pitch or it.pitch + shift > comfortable.high.pitch
  })
}

spec fn moved_phrases(song: Song, band: Map<Text, Instrument>, shift: Shift) -> Int {
  band.entries().rows().sum(row => song.phrases.count(phrase => {
    phrase.instrument_ids.has(row.key) and needs_octave(row.value.compass, phrase.notes, shift)
  }))
}

spec fn needs_octave(compass: Compass, notes: [Note], shift: Shift) -> Bool {
  not shifting.can_play(compass, notes, shift, 0)
    and (shifting.can_play(compass, notes, shift, 1)
      or shifting.can_play(compass, notes, shift, -1))
}

// Returns the lowest and the highest sung note, or none if nothing is sung.
pub fn sung_range(song: Song) -> Range? { extremes(sung_notes(song)) }

fn sung_notes(song: Song) -> List<Note> { song.sung_phrases().flat_map(it => copy it.notes) }

fn extremes(notes: [Note]) -> Range? {
  Range { low: try notes.min_by(it => it.pitch), high: try notes.max_by(it => it.pitch) }
}

fn assess(song: Song, singer: Singer, band: Map<Text, Instrument>, shift: Shift) -> Ranked {
  claim result.obstacles.is_empty()
    == every id, instrument in band { fits_instrument(song, id, instrument.compass, shift) }
  claim result.shift == shift and has_true_figures(result, song, singer, band)

  sung = shifting.shifted(sung_notes(song), song.typed_tonic(), shift, 0)
  Ranked {
    shift,
    tonic: shifting.shifted_tonic(song.heading.tonic, shift),
    sung: extremes(sung) else panic("the song has a sung phrase"),
    strained: sung.count(it => not singer.comfortable.has(it.pitch)),
    octave_moves: count_octave_moves(song, band, shift),
    obstacles: find_obstacles(song, band, shift),
  }
}

fn count_octave_moves(song: Song, band: Map<Text, Instrument>, shift: Shift) -> Int {
  claim result == moved_phrases(song, band, shift)

  var moves = 0
  for id, instrument in band {
    moves += song.phrases_for(id).count(phrase => {
      shifting.find_octave(instrument.compass, phrase.notes, shift) is some(octaves)
        and octaves != 0
    })
  }

  moves
}

fn find_obstacles(song: Song, band: Map<Text, Instrument>, shift: Shift) -> List<Obstacle> {
  claim result.is_empty()
    == every id, instrument in band { fits_instrument(song, id, instrument.compass, shift) }

  var obstacles = List<Obstacle>()
  for id, instrument in band {
    phrases = song.phrases_for(id)
    phrase = phrases.first_where(
      it => shifting.find_octave(instrument.compass, it.notes, shift) is none
    ) else continue
    lacks = lacking_note(instrument.compass, phrase, shift)
    obstacles.push(Obstacle { instrument: instrument.name, phrase: phrase.label, lacks })
  }

  obstacles
}

// Looks in the first octave where the phrase is within the instrument's range. The note is spelled
// as it is in the instrument's form.
fn lacking_note(compass: Compass, phrase: Phrase, shift: Shift) -> Note? {
  tries: [Octaves] = [0, -1, 1]
  octaves = try tries.first_where(octaves => {
    phrase.notes.all(it => compass.range.has(it.pitch + shift + octave_size * octaves))
  })

  pitches = phrase.notes.map(it => it.pitch + shift + octave_size * octaves)
  note.plain(try Pitch.of(try pitches.first_where(pitch => not compass.can_play(pitch))))
}
