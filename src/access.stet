// Who may see what. Exports get their drafts from these functions, and don't test the caller
// themselves. Only a director's call is given a `Staff`.
part of state

// ## Drafts

const directors = "directors"

// This is the only way to look inside a draft, as a claim in main.stet shows.
pub fn open_draft(_director: Staff, stored: Private<Song>) -> Song {
  copy (stored.read(private_rows.read_as(stored.owner)) else never)
}

pub fn State.draft(self, director: Staff, id: Str) -> Song {
  open_draft(director, @songs.get(id) else fail calls.not_found("That song has been removed."))
}

// Every song's id and draft.
pub fn State.drafts(self, director: Staff) -> List<(Text, Song)> {
  @songs.all().map(row => (row.key(), open_draft(director, row.value())))
}

pub fn State.save_draft(edit self, id: Str, take song: Song) {
  @songs.put(id, Private(directors, song))
}

// ## Releases
// State's `releases` is private, so this is how other modules read one.

pub fn State.release(self, _director: Staff, song_id: Str, number: Int) -> Release? {
  @releases.get((song_id, number))
}

// The arrangement that the musicians have for a song, if any.
pub fn State.released(self, director: Staff, song_id: Str) -> Arrangement? {
  (try @release(director, song_id, try @on_stands.get(song_id))).arrangement
}
