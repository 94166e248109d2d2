// What a voice can reach, and what an instrument can play.
import ./note { Naming, Note, Tone, octave_size }

pub type Clef = treble | tenor | bass

pub data Range { low: Note, high: Note } where low.pitch <= high.pitch

pub fn Range.has(self, pitch: Int) -> Bool { @low.pitch <= pitch <= @high.pitch }

pub fn Range.name(self, naming: Naming = :letters) -> Text {
  "{@low.name(naming)} to {@high.name(naming)}"
}

// `tones` are the notes that it has in every octave, and `gaps` are single notes that it lacks.
pub data Compass { range: Range, tones: List<Tone>, gaps: List<Note> = [] }

pub fn Compass.can_play(self, pitch: Int) -> Bool {
  // The arranger and the store's rules both call this, so only this claim would notice a slip here.
  claim result
    == (@range.low.pitch <= pitch <= @range.high.pitch
      and (any tone in @tones { tone == pitch % 24 })
      and every gap in @gaps { gap.pitch != pitch })

  @range.has(pitch) and @tones.has(pitch % octave_size) and @gaps.all(gap => gap.pitch != pitch)
}

pub const every_tone: List<Tone> = List.filled_by(octave_size, tone => Tone(tone))
pub const piano_tones: List<Tone> = every_tone.filter(tone => tone % 2 == 0)

// Says which notes it has, as in "Piano keys, with E½♭ B½♭".
pub fn Compass.describe_tones(self, naming: Naming = :letters) -> Text {
  missing = every_tone.filter(tone => not @tones.has(tone))
  if missing.is_empty() { return "Every quarter tone" }
  if missing.size <= 3 {
    return "Every quarter tone but {list_tones(missing, naming)}"
  }

  if not piano_tones.all(tone => @tones.has(tone)) { return "Only {list_tones(@tones, naming)}" }
  extra = @tones.filter(tone => not piano_tones.has(tone))
  if extra.is_empty() { "Piano keys only" } else { "Piano keys, with {list_tones(extra, naming)}" }
}

fn list_tones(tones: [Tone], naming: Naming) -> Text {
  tones.map(tone => note.plain(tone).tone_name(naming)).join(" ")
}
