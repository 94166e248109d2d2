// A song as the director has written it, before any shift.
import json { Json }
import /share/note { Accidental, Note, Tone, octave_size }
import /share/song_limits { most_notes, most_phrases }
import ./ensemble { Name }

pub type Melody = List<Note> where 1 <= it.size <= most_notes
pub type Maqam = Text where it.char_count() <= 40, "Keep this to 40 characters."
pub type Remark = Text where it.char_count() <= 300, "Keep this to 300 characters."

// `words` are what's sung, or a cue for the players.
pub data Phrase {
  key id: Text,
  label: Name,
  words: Remark = "",
  notes: Melody,
  is_sung: Bool,
  instrument_ids: List<Text>,
}

pub data Heading { title: Name, maqam: Maqam = "", tonic: Tone = 0 }

pub data Song { heading: Heading, phrases: List<Phrase> = [] } where phrases.size <= most_phrases

pub Song is Json

// The tonic as the phrases most often spell it, since the heading can't tell G♯ from A♭.
pub fn Song.typed_tonic(self) -> Note {
  typed =
    @phrases.flat_map(phrase => phrase.notes.filter(it => it.pitch % octave_size == @heading.tonic))
  usual = Accidental.all.max_by(accidental => typed.count(it => it.accidental == accidental))
  typed.first_where(it => it.accidental == usual) else note.plain(@heading.tonic)
}

pub fn Song.sung_phrases(self) -> List<Phrase> { @phrases.filter(phrase => phrase.is_sung) }

pub fn Song.phrases_for(self, instrument_id: Str) -> List<Phrase> {
  @phrases.filter(phrase => phrase.instrument_ids.has(instrument_id))
}

pub fn Song.has_phrase_for(self, instrument_id: Str) -> Bool {
  claim result == any phrase in @phrases { phrase.instrument_ids.has(instrument_id) }

  @phrases.any(phrase => phrase.instrument_ids.has(instrument_id))
}
