// Writes out everyone's part for one shift of a song.
import json { Json }
import /share/compass { Clef, Compass, Range }
import /share/note { Note }
import ./ensemble { Instrument, Name, Singer }
import ./shifting { Octaves, Shift }
import ./song { Heading, Phrase, Song }

// A phrase as it was written, and the notes that one performer has for it.
pub data Line { phrase: Phrase, octaves: Octaves, notes: List<Note> }

// `id` is the singer's or the instrument's.
pub data Part { key id: Text, name: Name, clef: Clef, lines: List<Line> }

// An instrument that has no phrase in the song has no part.
pub data Arrangement { heading: Heading, shift: Shift, voice: Part, parts: List<Part> }

pub Arrangement is Json

// ## What an arrangement has to be
// The store's rules test these too, on whatever is released.

// Whether every note is the written one, moved by the shift and by the line's octaves.
pub fn Line.keeps_intervals(self, shift: Shift) -> Bool {
  written = @phrase.notes
  @notes.size == written.size
    and every i in 0..written.size { @notes[i].pitch == written[i].pitch + shift + 24 * @octaves }
}

pub fn Arrangement.keeps_intervals(self) -> Bool {
  (@voice.lines.all(line => line.octaves == 0 and line.keeps_intervals(@shift)))
    and @parts.all(part => part.lines.all(line => line.keeps_intervals(@shift)))
}

pub fn Part.is_within(self, range: Range) -> Bool {
  @lines.all(line => line.notes.all(it => range.low.pitch <= it.pitch <= range.high.pitch))
}

pub fn Part.is_playable(self, compass: Compass) -> Bool {
  @lines.all(line => line.notes.all(it => compass.can_play(it.pitch)))
}

// Whether it has the song's heading, and each part has just the phrases that the song gives it, in
// order. This doesn't use `phrases_for` or `sung_phrases`, since `arrange` does.
pub fn Arrangement.is_copied_from(self, song: Song) -> Bool {
  @heading == song.heading
    and @voice.lines.map(line => copy line.phrase) == song.phrases.filter(it => it.is_sung)
    and @parts.all(part => {
      part.lines.map(line => copy line.phrase)
        == song.phrases.filter(it => it.instrument_ids.has(part.id))
    })
}

pub fn Arrangement.has_part(self, id: Str) -> Bool { @parts.any(part => part.id == id) }

// Whether each phrase that has moved by an octave has a note that couldn't be played without that.
pub fn Part.moves_only_as_needed(self, compass: Compass, shift: Shift) -> Bool {
  @lines.all(line => {
    line.octaves == 0 or line.phrase.notes.any(it => not compass.can_play(it.pitch + shift))
  })
}

// ## Comparing two

// A phrase that's removed and typed back has a new id, which nobody can see. So use this, and not
// `==`, to ask whether a release is up to date.
pub fn repeats(made: Arrangement?, released: Arrangement?) -> Bool {
  claim result == is_repeat(made, released)

  now = made else return false
  earlier = released else return false
  if now.heading != earlier.heading or now.shift != earlier.shift { return false }
  if now.parts.size != earlier.parts.size { return false }
  for i, part in now.parts {
    if not part.repeats(earlier.parts[i]) { return false }
  }

  now.voice.repeats(earlier.voice)
}

fn Part.repeats(self, earlier: Part) -> Bool {
  claim result == is_repeated_part(self, earlier)

  if @id != earlier.id or @name != earlier.name or @clef != earlier.clef { return false }
  if @lines.size != earlier.lines.size { return false }
  for i, line in @lines {
    if not line.repeats(earlier.lines[i]) { return false }
  }

  true
}

fn Line.repeats(self, earlier: Line) -> Bool {
  was = earlier.phrase
  @octaves == earlier.octaves
    and @notes == earlier.notes
    and @phrase.label == was.label
    and @phrase.words == was.words
    and @phrase.notes == was.notes
    and @phrase.is_sung == was.is_sung
    and @phrase.instrument_ids == was.instrument_ids
}

// Whether releasing one in place of the other would change nothing but the ids of its phrases.
pub spec fn is_repeat(made: Arrangement?, released: Arrangement?) -> Bool {
  now = made else return false
  earlier = released else return false
  Arrangement { ..now, voice: earlier.voice, parts: earlier.parts } == earlier
    and is_repeated_part(now.voice, earlier.voice)
    and now.parts.size == earlier.parts.size
    and every i, part in now.parts { is_repeated_part(part, earlier.parts[i]) }
}

spec fn is_repeated_part(now: Part, earlier: Part) -> Bool {
  Part { ..now, lines: earlier.lines } == earlier
    and now.lines.size == earlier.lines.size
    and every i, line in now.lines {
      Line { ..line, phrase: Phrase { ..line.phrase, id: earlier.lines[i].phrase.id } }
        == earlier.lines[i]
    }
}

// ## Making one

pub fn fits_voice(song: Song, range: Range, shift: Shift) -> Bool {
  claim result == every phrase in song.phrases {
    if phrase.is_sung {
      every it in phrase.notes { range.low.pitch <= it.pitch + shift <= range.high.pitch }
    }
  }

  song.phrases.all(
    phrase => not phrase.is_sung or phrase.notes.all(it => range.has(it.pitch + shift))
  )
}

// Whether each of the instrument's phrases can be played in some octave.
pub fn fits_instrument(song: Song, id: Str, compass: Compass, shift: Shift) -> Bool {
  claim result == every phrase in song.phrases {
    if phrase.instrument_ids.has(id) {
      any octaves: Octaves { shifting.can_play(compass, phrase.notes, shift, octaves) }
    }
  }

  song.phrases_for(id).all(phrase => shifting.find_octave(compass, phrase.notes, shift) is not none)
}

// Returns none if the singer or any instrument can't manage this shift.
pub fn arrange(
  song: Song,
  singer_id: Str,
  singer: Singer,
  band: Map<Text, Instrument>,
  shift: Shift,
) -> Arrangement? {
  claim (result is not none)
    == (fits_voice(song, singer.range, shift)
      and every id, instrument in band { fits_instrument(song, id, instrument.compass, shift) })

  claim if result is some(made) { made.shift == shift and made.keeps_intervals() }
  claim if result is some(made) { made.is_copied_from(song) }
  claim if result is some(made) {
    made.voice.id == singer_id
      and made.voice.is_within(singer.range)
      and made.voice.lines.map(line => line.phrase) == song.phrases.filter(it => it.is_sung)
  }

  claim if result is some(made) {
    every part in made.parts {
      band.get(part.id) is some(instrument) and is_part_for(part, instrument.compass, song, shift)
    }
  }

  // A part that had another's name or clef would be played by the wrong person, or misread.
  claim if result is some(made) {
    made.voice.name == singer.name and made.voice.clef == singer.clef and every part in made.parts {
      band.get(part.id) is some(instrument)
        and part.name == instrument.name
        and part.clef == instrument.clef
    }
  }

  // Nobody who plays in the song is left without a part.
  claim if result is some(made) {
    every id, _ in band {
      song.phrases.all(it => not it.instrument_ids.has(id))
        or any part in made.parts { part.id == id }
    }
  }

  if not fits_voice(song, singer.range, shift) { return none }
  tonic = song.typed_tonic()
  var parts = List<Part>()
  for id, instrument in band {
    if song.phrases_for(id).is_empty() { continue }
    parts.push(try instrument_part(song, tonic, id, instrument, shift))
  }

  lines = song.sung_phrases().map(phrase => line_for(phrase, tonic, shift, 0))
  voice = Part { id: singer_id, name: singer.name, clef: singer.clef, lines }
  Arrangement { heading: song.heading, shift, voice, parts }
}

// It has all of the instrument's phrases in order, each playable, and moved only if it had to be.
spec fn is_part_for(part: Part, compass: Compass, song: Song, shift: Shift) -> Bool {
  part.lines.map(line => line.phrase) == song.phrases.filter(it => it.instrument_ids.has(part.id))
    and part.is_playable(compass)
    and every line in part.lines {
      line.keeps_intervals(shift)
        and (line.octaves == 0 or not shifting.can_play(compass, line.phrase.notes, shift, 0))
        and shifting.is_nearest_octave(compass, line.phrase.notes, shift, line.octaves)
    }
}

fn instrument_part(
  song: Song,
  tonic: Note,
  id: Str,
  instrument: Instrument,
  shift: Shift,
) -> Part? {
  claim (result is not none) == fits_instrument(song, id, instrument.compass, shift)
  claim if result is some(part) {
    part.id == id and is_part_for(part, instrument.compass, song, shift)
  }

  claim if result is some(part) {
    part.name == instrument.name and part.clef == instrument.clef
  }

  var lines = List<Line>()
  for phrase in song.phrases_for(id) {
    octaves = try shifting.find_octave(instrument.compass, phrase.notes, shift)
    lines.push(line_for(phrase, tonic, shift, octaves))
  }

  Part { id, name: instrument.name, clef: instrument.clef, lines }
}

fn line_for(phrase: Phrase, tonic: Note, shift: Shift, octaves: Octaves) -> Line {
  Line { phrase, octaves, notes: shifting.shifted(phrase.notes, tonic, shift, octaves) }
}
