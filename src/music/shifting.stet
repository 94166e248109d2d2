// Moves one phrase.
import /share/compass { Compass }
import /share/note { Letter, Note, Pitch, Tone, octave_size }

// In quarter tones. No larger shift leaves any note on the keyboard.
pub type Shift = Int where -216 < it < 216

// How far an instrument's phrase moves, on top of the shift.
pub type Octaves = Int where -1 <= it <= 1

pub fn shifted_tonic(tonic: Tone, shift: Shift) -> Tone { (tonic + shift).floor_mod(octave_size) }

// Moves every note by the shift and the octaves. Each letter moves as far as the tonic's does, so
// the maqam still reads as a scale.
pub fn shifted(notes: [Note], tonic: Note, shift: Shift, octaves: Octaves) -> List<Note> {
  require every it in notes { 0 <= it.pitch + shift + 24 * octaves < 216 }

  claim result.size == notes.size
  claim every i in 0..notes.size { result[i].pitch == notes[i].pitch + shift + 24 * octaves }

  // Between any two notes, the interval is the one that was written.
  claim every i in 0..notes.size {
    every j in 0..notes.size {
      result[i].pitch - result[j].pitch == notes[i].pitch - notes[j].pitch
    }
  }

  letters = letters_moved(tonic, shift)
  notes.map(it => {
    letter = Letter.all[(Int(it.letter()) + letters).floor_mod(7)]
    note.spelled(Pitch(it.pitch + shift + octave_size * octaves), letter)
  })
}

// A song that stays on its tonic keeps the director's spelling.
fn letters_moved(tonic: Note, shift: Shift) -> Int {
  if shift % octave_size == 0 { return 0 }
  Int(note.plain(shifted_tonic(tonic.pitch % octave_size, shift)).letter()) - Int(tonic.letter())
}

pub fn can_play(compass: Compass, notes: [Note], shift: Shift, octaves: Octaves) -> Bool {
  claim result == every it in notes { compass.can_play(it.pitch + shift + 24 * octaves) }

  notes.all(it => compass.can_play(it.pitch + shift + octave_size * octaves))
}

// Finds the octave in which an instrument can play the whole of a shifted phrase, if there is one.
pub fn find_octave(compass: Compass, notes: [Note], shift: Shift) -> Octaves? {
  claim if result is some(octaves) { can_play(compass, notes, shift, octaves) }
  claim if can_play(compass, notes, shift, 0) { result == 0 }
  claim if result is some(octaves) { is_nearest_octave(compass, notes, shift, octaves) }
  claim if result is none {
    every octaves: Octaves { not can_play(compass, notes, shift, octaves) }
  }

  if can_play(compass, notes, shift, 0) { return 0 }
  toward_written: Octaves = if shift < 0 { 1 } else { -1 }
  if can_play(compass, notes, shift, toward_written) { return toward_written }
  if can_play(compass, notes, shift, -toward_written) { return -toward_written }
  none
}

// A phrase that could move either way ends up nearer to where it was written, or else lower.
pub spec fn is_nearest_octave(
  compass: Compass,
  notes: [Note],
  shift: Shift,
  octaves: Octaves,
) -> Bool {
  if octaves == 0 or not can_play(compass, notes, shift, -octaves) { return true }
  (taken, other) = ((shift + 24 * octaves).abs(), (shift - 24 * octaves).abs())
  taken < other or (taken == other and octaves == -1)
}
