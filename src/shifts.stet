// The shifts that a director chooses among, worked out afresh from the draft.
import server/backend { Staff }
import ../share/compass { Range }
import ./music/arrangement { Arrangement }
import ./music/ranking { Ranked }
import ./singers
import ./state { State }

// `written` is the range of the sung line, if there is one. `chosen` is none if no shift works.
pub data Options {
  singer: singers.Listed,
  written: Range?,
  ranked: List<Ranked>,
  chosen: Arrangement?,
}

// Ranks for the given singer, or else the first. Chooses the given shift if that works, or else the
// best. Returns none if there are no singers.
export query options(
  director: Staff,
  db: State,
  song_id: Text,
  wanted_singer: Text?,
  wanted_shift: Int?,
) -> Options? {
  song = db.draft(director, song_id)
  singer_ids = db.singers.all().keys()
  singer_id = try (singer_ids.first_where(id => id == wanted_singer) else singer_ids.first())
  singer = try db.singers.get(singer_id)
  band = db.instruments.all().to_map()
  ranked = ranking.rank(song, singer, band)
  playable = ranked.filter(it => it.obstacles.is_empty())
  choice = playable.first_where(it => it.shift == wanted_shift) else playable.first()
  chosen = if choice is some(it) {
    arrangement.arrange(song, singer_id, singer, band, it.shift)
  } else {
    none
  }

  Options {
    singer: singers.listed(db, singer_id, singer),
    written: ranking.sung_range(song),
    ranked,
    chosen,
  }
}
