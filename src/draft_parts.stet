// The parts that a song's draft would release now, and how they compare with those on the stands.
// The preview, a release, "Update all" and every warning that a release is out of date go by this.
import server/backend { Staff }
import ./music/arrangement { Arrangement }
import ./music/ensemble { Instrument, Singer }
import ./music/ranking { Ranked }
import ./music/shifting { Shift }
import ./music/song { Song }
import ./state { State }

// All that goes into a release, apart from its shift, as it's recorded now.
pub data Sources { song: Song, singer_id: Text, singer: Singer, band: Map<Text, Instrument> }

// Fails if the song has been removed. Otherwise, returns none if there's no such singer.
pub fn gather(director: Staff, db: State, song_id: Str, wanted_singer: Text?) -> Sources? {
  song = db.draft(director, song_id)
  singer_id = try wanted_singer
  singer = try db.singers.get(singer_id)
  Sources { song, singer_id, singer, band: db.instruments.all().to_map() }
}

pub fn Sources.rank(self) -> List<Ranked> { ranking.rank(@song, @singer, @band) }

// Returns none if the singer or any instrument can't manage this shift.
pub fn Sources.arrange(self, shift: Shift) -> Arrangement? {
  arrangement.arrange(@song, @singer_id, @singer, @band, shift)
}

// The same, for a caller that needs only one shift. A singer who has gone can manage none.
pub fn at_shift(
  director: Staff,
  db: State,
  song_id: Str,
  singer_id: Str,
  shift: Shift,
) -> Arrangement? {
  (try gather(director, db, song_id, Text(singer_id))).arrange(shift)
}

// ## Comparing them with the stands

// `replacement` is none if the release's shift no longer works.
pub type Freshness = up_to_date | out_of_date(replacement: Arrangement?)

// A release is out of date if its shift would now give other parts, or none.
pub fn freshness(director: Staff, db: State, song_id: Str, released: Arrangement) -> Freshness {
  now = at_shift(director, db, song_id, released.voice.id, released.shift)
  if arrangement.repeats(now, released) { :up_to_date } else { :out_of_date(now) }
}

// Names the instruments that would lose their whole part, as they're called now.
pub fn left_out(db: State, made: Arrangement, released: Arrangement?) -> List<Text> {
  claim names_left_out(result, db, made, released)

  earlier = released else return []
  earlier.parts.filter(part => not made.has_part(part.id)).map(part => {
    instrument = db.instruments.get(part.id) else panic("it stays while the stands use it")
    Text(instrument.name)
  })
}

// ## What the claims mean
// These say it again from the saved rows, so that a slip above can't change a claim as well.

pub spec fn arranged(
  director: Staff,
  db: State,
  song_id: Str,
  singer_id: Str,
  shift: Shift,
) -> Arrangement? {
  draft = state.open_draft(director, try db.songs.row(song_id))
  singer = try db.singers.row(singer_id)
  arrangement.arrange(draft, singer_id, singer, db.instruments.all().to_map(), shift)
}

// The store's rules keep a singer while a release for them is on the stands.
pub spec fn is_out_of_date(director: Staff, db: State, song_id: Str, singer_id: Str) -> Bool {
  db.songs.has(song_id)
    and db.singers.has(singer_id)
    and db.released(director, song_id, singer_id) is some(released)
    and not arrangement.is_repeat(
      arranged(director, db, song_id, singer_id, released.shift),
      released,
    )
}

// Whether they're just the instruments that have a part on the stands, and none in the new release.
pub spec fn names_left_out(
  names: [Text],
  db: State,
  made: Arrangement,
  released: Arrangement?,
) -> Bool {
  earlier = released else return names.is_empty()
  (every part in earlier.parts {
    made.has_part(part.id) or any name in names { db.instruments.row(part.id)?.name == name }
  })
    and every name in names {
      any part in earlier.parts {
        not made.has_part(part.id) and db.instruments.row(part.id)?.name == name
      }
    }
}
