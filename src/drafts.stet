// Reads, saves and removes the songs' drafts. Reading one takes a director.
part of state

pub fn State.draft(self, director: Staff, id: Str) -> Song {
  claim succeeds == @songs.has(id)
  claim if succeeds {
    @songs.row(id) is some(stored) and result == look_inside(stored)
  }

  open_draft(director, @songs.get(id) else fail calls.not_found("That song has been removed."))
}

// Every song's id and draft.
pub fn State.drafts(self, director: Staff) -> List<(Text, Song)> {
  @songs.all().map(row => (row.key(), open_draft(director, row.value())))
}

// The first draft that has a phrase for this instrument.
pub fn State.draft_using(self, director: Staff, instrument_id: Str) -> Song? {
  claim (result is none) == every id: Text {
    if @songs.row(id) is some(stored) { not look_inside(stored).has_phrase_for(instrument_id) }
  }

  @songs.all()
    .values()
    .first_where(stored => open_draft(director, stored).has_phrase_for(instrument_id))
    .map(stored => open_draft(director, stored))
}

// Whether these parts have all of the song's draft, and nothing else.
pub spec fn State.is_whole_draft(self, song_id: Str, made: Arrangement) -> Bool {
  stored = @songs.row(song_id) else return false
  made.is_copied_from(look_inside(stored)) and every id: Text {
    if @instruments.has(id) and look_inside(stored).has_phrase_for(id) { made.has_part(id) }
  }
}

pub fn State.save_draft(edit self, id: Str, take song: Song) {
  claim @songs.row(id) is some(stored) and identical(look_inside(stored), song)

  @songs.put(id, Private(directors, song))
}

// Its releases and confirmations go too. A claim in main.stet lists who calls this.
pub fn State.remove_song(edit self, song_id: Str) {
  @songs.remove(song_id)
  @on_stands.remove(song_id)
  _ = @releases.remove_range(:under(song_id))
  _ = @receipts.remove_range(:under(song_id))
}
