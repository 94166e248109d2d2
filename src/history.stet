// What a director sees of a song's releases.
import server/backend { Staff }
import ../share/note { Tone }
import ./account
import ./draft_parts
import ./music/arrangement { Arrangement }
import ./music/shifting { Shift }
import ./state { Release, State }

// A release without its parts. `tonic` is the shifted one.
pub data Summary {
  key number: Int,
  singer_id: Text,
  singer: Text,
  maqam: Text,
  tonic: Tone,
  shift: Shift,
  message: Text,
  released_by: Text,
  released_at: Moment,
}

pub fn Summary.new(db: State, number: Int, release: Release) -> Summary {
  Arrangement { heading, shift, voice, .. } = release.arrangement
  Summary {
    number,
    singer_id: voice.id,
    singer: voice.name,
    maqam: heading.maqam,
    tonic: shifting.shifted_tonic(heading.tonic, shift),
    shift,
    message: release.message,
    released_by: account.name_of(db, release.released_by),
    released_at: release.released_at,
  }
}

pub data OnStands { summary: Summary, is_out_of_date: Bool }

// One for each singer who has a release on the stands. The newest comes first.
pub fn all_on_stands(director: Staff, db: State, song_id: Str) -> List<OnStands> {
  db.numbers_on_stands(song_id)
    .reversed()
    .filter_map(number => on_stands(director, db, song_id, try db.singer_of(song_id, number)))
}

pub fn on_stands(director: Staff, db: State, song_id: Str, singer_id: Str) -> OnStands? {
  // The director is shown the release that the musicians have. The store's rules keep its singer.
  claim if succeeds and result is some(shown) {
    db.number_on_stands(song_id, singer_id) == shown.summary.number
  }

  claim if succeeds
      and db.released(director, song_id, singer_id) is some(made)
      and db.singers.has(singer_id) {
    result?.summary.singer_id == singer_id and result?.summary.shift == made.shift
  }

  // Every screen calls it out of date just when "Update all" would.
  claim if succeeds and result is some(shown) and db.singers.has(singer_id) {
    shown.is_out_of_date == draft_parts.is_out_of_date(director, db, song_id, singer_id)
  }

  number = try db.number_on_stands(song_id, singer_id)
  release = try db.release(director, song_id, number)
  freshness = draft_parts.freshness(director, db, song_id, release.arrangement)
  OnStands { summary: Summary(db, number, release), is_out_of_date: freshness is :out_of_date(_) }
}

// The newest comes first.
export query list(director: Staff, db: State, song_id: Text) -> List<Summary> {
  var summaries = List<Summary>()
  for number in reverse 1..=db.latest_number(song_id) {
    release = db.release(director, song_id, number) else panic("releases are numbered from 1")
    summaries.push(Summary(db, number, release))
  }

  summaries
}

pub data Reader { key id: Text, name: Text, has_read: Bool }
pub data Desk { number: Int, key part_id: Text, part_name: Text, readers: List<Reader> }

// Each part that's on the stands, and which of its players have said that they've read it.
export query desks(director: Staff, db: State, song_id: Text) -> List<Desk> {
  // Nobody is shown as having read a part unless they said so of that release, on the stands.
  claim succeeds and every desk in result {
    db.is_on_stands(song_id, desk.number) and every it in desk.readers {
      it.has_read == db.receipts.has((song_id, desk.part_id, it.id, desk.number))
    }
  }

  db.numbers_on_stands(song_id).flat_map(number => desks_of(director, db, song_id, number))
}

pub fn desks_of(director: Staff, db: State, song_id: Str, number: Int) -> List<Desk> {
  claim every desk in result {
    desk.number == number and every it in desk.readers {
      it.has_read == db.receipts.has((song_id, desk.part_id, it.id, number))
    }
  }

  released = db.release(director, song_id, number)?.arrangement else return []
  ([released.voice] + released.parts).map(part => Desk {
    number,
    part_id: part.id,
    part_name: part.name,
    readers: db.performer_ids(part.id).filter_map(id => Reader {
      id,
      name: try db.names.get(id),
      has_read: db.receipts.has((song_id, part.id, id, number)),
    }),
  })
}
