// What a musician reads: their own part of each release that's on the stands.
import calls
import unicode
import server/backend { Tx, User }
import ../share/compass { Clef }
import ../share/note { Tone }
import ./music/changes { Marked }
import ./music/shifting { Shift }
import ./state { Issue, PartReader, State }

// Which release a part is from. `tonic` is the shifted one.
pub data Cover {
  number: Int,
  singer: Text,
  maqam: Text,
  tonic: Tone,
  shift: Shift,
  message: Text,
  released_at: Moment,
}

// A song stays on a musician's list once they've had a part in it, so that they're told if that's
// been withdrawn, or if they've been left out of a later release.
pub type Standing = current(Cover) | left_out(number: Int) | withdrawn

// A director may look at any part, but only its own players are asked to say that they've read it.
pub type Receipt = not_asked | unread | read

pub data Entry {
  song_id: Text,
  part_id: Text,
  title: Text,
  part_name: Text,
  standing: Standing,
  receipt: Receipt,
}

// `marked` is empty unless the part is current. Its changes are since the release that's numbered
// `since`, which is one of `earlier`, or is 0 for the song as written.
pub data Sheet {
  entry: Entry,
  clef: Clef,
  marked: Marked = Marked {},
  since: Int = 0,
  earlier: List<Int> = [],
}

export query mine(user: User, db: State) -> List<Entry> {
  var entries = List<Entry>()
  for part_id in db.part_ids(user) {
    reader = db.reader(user, part_id)
    for song_id in Set.of(db.issued_to(reader).map(it => copy it.0)) {
      entries.push(entry(db, reader, song_id, latest_issue(db, reader, song_id)))
    }
  }

  entries.sorted_by(it => (it.standing is not :current(_), unicode.lower(it.title)))
}

export query sheet(
  user: User,
  db: State,
  song_id: Text,
  part_id: Text,
  wanted_since: Int?,
) -> Sheet {
  reader = db.reader(user, part_id)
  issue = db.current_issue(reader, song_id) else {
    latest = latest_issue(db, reader, song_id)
    return Sheet { entry: entry(db, reader, song_id, latest), clef: latest.part.clef }
  }

  earlier = issue_numbers(db, reader, song_id).filter(number => number < issue.number)
  since = match wanted_since {
    some(wanted) if wanted == 0 or earlier.has(wanted) => wanted

    // A musician who has missed a release still needs to see what that one changed.
    else =>
      earlier.last_where(number => db.has_read(reader, song_id, number)) else earlier.last() else 0
  }

  lines = issue.part.lines
  before = db.issue(reader, song_id, since)?.part.lines else changes.as_written(lines)
  Sheet {
    entry: entry(db, reader, song_id, issue),
    clef: issue.part.clef,
    marked: changes.mark(before, lines),
    since,
    earlier,
  }
}

// Takes the number of the release that they read, since a newer one may have come meanwhile.
export mutation confirm(
  user: User,
  edit db: State,
  edit tx: Tx,
  song_id: Text,
  part_id: Text,
  number: Int,
) {
  reader = db.reader(user, part_id)
  if not db.performs(user.id, part_id) {
    fail calls.forbidden("Only someone who has this part can say that they've read it.")
  }

  if db.current_issue(reader, song_id)?.number != number {
    fail calls.invalid(
      "Release {number} is no longer on the stands. Have another look at your part."
    )
  }

  if not db.has_read(reader, song_id, number) {
    db.receipts.insert((song_id, part_id, tx.user_id, number), tx.now)
  }
}

// The numbers of this song's releases that have the reader's part, in order.
fn issue_numbers(db: State, reader: PartReader, song_id: Str) -> List<Int> {
  db.issued_to(reader).filter(it => it.0 == song_id).map(it => it.1)
}

fn latest_issue(db: State, reader: PartReader, song_id: Str) -> Issue {
  number = issue_numbers(db, reader, song_id).last() else fail state.no_such_part()
  db.issue(reader, song_id, number) else panic("the index has just listed it")
}

fn entry(db: State, reader: PartReader, song_id: Str, issue: Issue) -> Entry {
  standing: Standing = match db.on_stands.get(song_id) {
    some(number) if number == issue.number => :current(cover(issue))
    some(number) => :left_out(number)
    none => :withdrawn
  }

  receipt: Receipt = if standing is not :current(_)
      or not db.performs(reader.user_id, reader.part_id) {
    :not_asked
  } else if db.has_read(reader, song_id, issue.number) {
    :read
  } else {
    :unread
  }

  Entry {
    song_id,
    part_id: issue.part.id,
    title: issue.heading.title,
    part_name: issue.part.name,
    standing,
    receipt,
  }
}

fn cover(issue: Issue) -> Cover {
  Cover {
    number: issue.number,
    singer: issue.singer,
    maqam: issue.heading.maqam,
    tonic: shifting.shifted_tonic(issue.heading.tonic, issue.shift),
    shift: issue.shift,
    message: issue.message,
    released_at: issue.released_at,
  }
}
