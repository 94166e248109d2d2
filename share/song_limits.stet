// How long a song may be. The phrases are short, and these keep a ranking quick.
pub const most_phrases = 40
pub const most_notes = 64
