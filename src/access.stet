// Who may see what. Exports get their drafts from these functions, and don't test the caller
// themselves. Only a director's call is given a `Staff`.
part of state

// ## Drafts

const directors = "directors"

// This is the only way to look inside a draft, as a claim in main.stet shows.
pub fn open_draft(_director: Staff, stored: Private<Song>) -> Song {
  copy (stored.read(private_rows.read_as(stored.owner)) else never)
}

pub fn State.draft(self, director: Staff, id: Str) -> Song {
  open_draft(director, @songs.get(id) else fail calls.not_found("That song has been removed."))
}

// Every song's id and draft.
pub fn State.drafts(self, director: Staff) -> List<(Text, Song)> {
  @songs.all().map(row => (row.key(), open_draft(director, row.value())))
}

pub fn State.save_draft(edit self, id: Str, take song: Song) {
  @songs.put(id, Private(directors, song))
}
