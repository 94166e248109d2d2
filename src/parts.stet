// What a musician reads: their own part of each release that's on the stands.
import calls { Seen }
import unicode
import server/backend { Tx, User }
import ../share/compass { Clef }
import ../share/note { Tone }
import ./music/arrangement { Part }
import ./music/changes { Earlier, Marked }
import ./music/shifting { Shift }
import ./state { Issue, PartReader, State }

// Which release a part is from. `tonic` is the shifted one.
pub data Cover {
  number: Int,
  maqam: Text,
  tonic: Tone,
  shift: Shift,
  message: Text,
  released_at: Moment,
}

// A song stays on a musician's list for each singer with whom they've had a part in it, so that
// they're told if that's been withdrawn, or if they've been left out of a later release.
pub type Standing = current(Cover) | left_out(number: Int) | withdrawn

// A director may look at any part, but only its own players are asked to say that they've read it.
pub type Receipt = not_asked | unread | read

pub data Entry {
  song_id: Text,
  singer_id: Text,
  part_id: Text,
  title: Text,
  singer: Text,
  part_name: Text,
  standing: Standing,
  receipt: Receipt,
}

pub data OtherSinger { number: Int, name: Text }

// `marked` is empty unless the part is current. It has the usual marks, or else those since
// `chosen`, which is one of `earlier`, or is 0 for the song as written. `other_singers` has the
// singer's name for each of `earlier` that's another singer's.
pub data Sheet {
  entry: Entry,
  clef: Clef,
  marked: Marked = Marked {},
  chosen: Int? = none,
  earlier: List<Int> = [],
  other_singers: List<OtherSinger> = [],
}

// A musician's choice of what to mark the changes since, which they made while reading `release`.
pub data Comparison { release: Int, since: Int }

export query mine(user: User, db: State) -> List<Entry> {
  claim succeeds and every it in result {
    db.is_given(user.id, it.part_id)
      and is_true_entry(it, db, user.id)
      and db.has_had_part(it.song_id, it.singer_id, it.part_id)
  }

  // Nobody is left unaware of a part that's on the stands for them, or that has been.
  claim every song_id: Text {
    every singer_id: Text {
      every part_id: Text {
        if succeeds
            and db.is_given(user.id, part_id)
            and (part_on_stands(db, song_id, singer_id, part_id) is not none
              or db.has_had_part(song_id, singer_id, part_id)) {
          any it in result { it.is_for(song_id, singer_id, part_id) }
        }
      }
    }
  }

  var entries = List<Entry>()
  part_ids = db.part_ids(user)
  for done, part_id in part_ids {
    invariant every it in entries {
      db.is_given(user.id, it.part_id)
        and is_true_entry(it, db, user.id)
        and db.has_had_part(it.song_id, it.singer_id, it.part_id)
    }

    invariant every song_id: Text {
      every singer_id: Text {
        every id in part_ids[..done] {
          if db.has_had_part(song_id, singer_id, id) {
            any it in entries { it.is_for(song_id, singer_id, id) }
          }
        }
      }
    }

    entries.append(entries_for(db, db.reader(user, part_id)))
  }

  entries.sorted_by(
    it => (it.standing is not :current(_), unicode.lower(it.title), unicode.lower(it.singer))
  )
}

fn entries_for(db: State, reader: PartReader) -> List<Entry> {
  claim succeeds and every it in result {
    it.part_id == reader.part_id
      and is_true_entry(it, db, reader.user_id)
      and db.has_had_part(it.song_id, it.singer_id, it.part_id)
  }

  claim every song_id: Text {
    every singer_id: Text {
      if succeeds and db.has_had_part(song_id, singer_id, reader.part_id) {
        any it in result { it.is_for(song_id, singer_id, reader.part_id) }
      }
    }
  }

  var entries = List<Entry>()
  sung = Set.of(db.songs_issued_to(reader))
  for (song_id, singer_id) in sung {
    invariant every key in sung {
      _rest.has(key) or any it in entries { it.is_for(key.0, key.1, reader.part_id) }
    }

    issue =
      db.current_issue(reader, song_id, singer_id) else latest_issue(db, reader, song_id, singer_id)
    entries.push(entry(db, reader, song_id, issue))
  }

  entries
}

export query sheet(
  user: User,
  db: State,
  song_id: Text,
  singer_id: Text,
  part_id: Text,
  wanted: Comparison?,
) -> Sheet {
  // Only a director or its own performers get a sheet, and they always do if it's on the stands.
  spec may_read = user.role >= 5 or db.is_given(user.id, part_id)
  claim if succeeds { may_read }
  claim if may_read and part_on_stands(db, song_id, singer_id, part_id) is not none { succeeds }

  claim if succeeds { is_true_entry(result.entry, db, user.id) }
  claim if succeeds { result.entry.is_for(song_id, singer_id, part_id) }

  // It has the notes that are on the stands, or else none, so an old part is never played from.
  claim if succeeds {
    if part_on_stands(db, song_id, singer_id, part_id) is some(part) {
      result.clef == part.clef and result.marked.shows(part.lines)
    } else {
      result.marked.lines.is_empty()
    }
  }

  // Its marks are against this same part, in the releases that it says they are.
  claim if succeeds and part_on_stands(db, song_id, singer_id, part_id) is some(part) {
    result.marked.is_tidy() and every since in result.marked.since {
      (since == 0 or db.saved_part(song_id, since, part_id) is not none)
        and result.marked.marks_changes(since, part_since(db, song_id, part_id, since, part), part)
    }
  }

  // Those are the usual ones, unless they chose another while reading this very release.
  claim if succeeds and result.entry.standing is :current(cover) {
    if wanted is some(chosen)
        and chosen.release == cover.number
        and (chosen.since == 0
          or (chosen.since < cover.number
            and db.saved_part(song_id, chosen.since, part_id) is not none)) {
      result.chosen == chosen.since and result.marked.since == [chosen.since]
    } else {
      result.chosen is none
        and is_usual_since(result.marked.since, db, user.id, song_id, part_id, cover.number)
    }
  }

  // Whichever release they've been playing from, the usual marks hide no change from them.
  claim if succeeds and result.chosen is none and result.entry.standing is :current(cover) {
    every number: Int {
      if may_know(db, user.id, song_id, part_id, cover.number, number)
          and db.saved_part(song_id, number, part_id) is some(known) {
        result.marked.hides_nothing_from(known)
      }
    }
  }

  // There are no marks just when it's the same as in each release that they're against.
  claim if succeeds and part_on_stands(db, song_id, singer_id, part_id) is some(part) {
    if result.marked.is_blank() {
      every since in result.marked.since {
        before = part_since(db, song_id, part_id, since, part)
        if changes.has_distinct_ids(before.lines) { changes.is_the_same(before, part) }
      }
    } else {
      any since in result.marked.since {
        not changes.is_the_same(part_since(db, song_id, part_id, since, part), part)
      }
    }
  }

  reader = db.reader(user, part_id)
  issue = db.current_issue(reader, song_id, singer_id) else {
    latest = latest_issue(db, reader, song_id, singer_id)
    return Sheet { entry: entry(db, reader, song_id, latest), clef: latest.part.clef }
  }

  earlier = issue_numbers(db, reader, song_id).filter(number => number < issue.number)
  own = earlier.filter(number => db.singer_of(song_id, number) == singer_id)
  chosen: Int? = if wanted is some(it)
      and it.release == issue.number
      and (it.since == 0 or earlier.has(it.since)) {
    it.since
  } else {
    none
  }

  since: List<Int> = if chosen is some(number) {
    [number]
  } else {
    usual_since(db, reader, song_id, issue.number, if own.is_empty() { earlier } else { own })
  }

  Sheet {
    entry: entry(db, reader, song_id, issue),
    clef: issue.part.clef,
    marked: changes.mark(earlier_parts(db, reader, song_id, since, issue.part), issue.part),
    chosen,
    earlier,
    other_singers: earlier
      .filter(number => db.singer_of(song_id, number) != singer_id)
      .map(number => OtherSinger {
        number,
        name: db.singer_name(reader, song_id, number) else panic("it has their part"),
      }),
  }
}

// A part's address used to name no singer. This gives the singer of its newest release on the
// stands, or else of its last.
export query latest_singer(user: User, db: State, song_id: Text, part_id: Text) -> Text {
  number = issue_numbers(db, db.reader(user, part_id), song_id)
      .max_by(it => (db.is_on_stands(song_id, it), it))
    else fail state.no_such_part()
  db.singer_of(song_id, number) else panic("the index has just listed it")
}

// Takes the number of the release that they read, since a newer one may have come meanwhile.
export mutation confirm(
  user: User,
  edit db: State,
  edit tx: Tx,
  song_id: Text,
  part_id: Text,
  seen: Seen<Int>,
) {
  spec number = seen.value
  claim succeeds
    == ((old db).is_given(user.id, part_id)
      and (old db).singer_of(song_id, number) is some(singer_id)
      and (old db).number_on_stands(song_id, singer_id) == number
      and (old db).saved_part(song_id, number, part_id) is not none)
  claim db.receipts.differs_only_at((old db).receipts, (song_id, part_id, tx.user_id, number))
  claim if succeeds and tx.user_id == user.id {
    db.receipts.has((song_id, part_id, user.id, number))
  }

  reader = db.reader(user, part_id)
  if not db.performs(user.id, part_id) {
    fail calls.forbidden("Only someone who has this part can say that they've read it.")
  }

  message = "Release {seen.value} is no longer on the stands. Have another look at your part."
  singer_id = db.issue(reader, song_id, seen.value)?.singer_id else fail calls.invalid(message)
  current = db.current_issue(reader, song_id, singer_id)?.number else fail calls.invalid(message)
  seen.check_unchanged(current, message: message)
  if not db.has_read(reader, song_id, current) {
    db.receipts.insert((song_id, part_id, tx.user_id, current), tx.now)
  }
}

// The numbers of this song's releases that have the reader's part, in order.
fn issue_numbers(db: State, reader: PartReader, song_id: Str) -> List<Int> {
  claim every number: Int {
    result.has(number) == (db.saved_part(song_id, number, reader.part_id) is not none)
  }

  claim every i in 0..result.size {
    every j in 0..i { result[j] < result[i] }
  }

  db.issued_to(reader).filter(it => it.0 == song_id).map(it => it.1)
}

// Someone may have played from a release without confirming it, or have missed it. So they may know
// the last earlier one that they confirmed, or any after it. Returns those, newest first, or
// else 0.
fn usual_since(
  db: State,
  reader: PartReader,
  song_id: Str,
  _current: Int,
  earlier: [Int],
) -> List<Int> {
  proved require every number: Int {
    earlier.has(number) == is_forerunner(db, song_id, reader.part_id, _current, number)
  }

  proved require every i in 0..earlier.size {
    every j in 0..i { earlier[j] < earlier[i] }
  }

  claim is_usual_since(result, db, reader.user_id, song_id, reader.part_id, _current)
  claim every i in 0..result.size {
    every j in 0..i { result[j] > result[i] }
  }

  if earlier.is_empty() { return [0] }
  first_known = earlier.find_last_where(number => db.has_read(reader, song_id, number)) else 0
  earlier[first_known..].reversed()
}

fn earlier_parts(
  db: State,
  reader: PartReader,
  song_id: Str,
  since: [Int],
  current: Part,
) -> List<Earlier> {
  claim result.size == since.size and every i, number in since {
    result[i].number == number
      and identical(result[i].part, part_since(db, song_id, reader.part_id, number, current))
  }

  since.map(number => Earlier {
    number,
    part: db.issue(reader, song_id, number)?.part else changes.as_written(current),
  })
}

fn latest_issue(db: State, reader: PartReader, song_id: Str, singer_id: Str) -> Issue {
  claim succeeds == db.has_had_part(song_id, singer_id, reader.part_id)
  claim if succeeds {
    result.singer_id == singer_id and db.issue(reader, song_id, result.number) == result
  }

  number = issue_numbers(db, reader, song_id)
      .last_where(it => db.singer_of(song_id, it) == singer_id)
    else fail state.no_such_part()
  db.issue(reader, song_id, number) else panic("the index has just listed it")
}

fn entry(db: State, reader: PartReader, song_id: Str, issue: Issue) -> Entry {
  standing: Standing = match db.number_on_stands(song_id, issue.singer_id) {
    some(number) if number == issue.number => :current(cover(issue))
    some(number) => :left_out(number)
    none => :withdrawn
  }

  receipt: Receipt = if standing is not :current(_)
      or not db.performs(reader.user_id, reader.part_id) {
    :not_asked
  } else if db.has_read(reader, song_id, issue.number) {
    :read
  } else {
    :unread
  }

  Entry {
    song_id,
    singer_id: issue.singer_id,
    part_id: issue.part.id,
    title: issue.heading.title,
    singer: issue.singer,
    part_name: issue.part.name,
    standing,
    receipt,
  }
}

fn cover(issue: Issue) -> Cover {
  Cover {
    number: issue.number,
    maqam: issue.heading.maqam,
    tonic: shifting.shifted_tonic(issue.heading.tonic, issue.shift),
    shift: issue.shift,
    message: issue.message,
    released_at: issue.released_at,
  }
}

// ## What a musician has to be told

pub spec fn part_on_stands(db: State, song_id: Str, singer_id: Str, part_id: Str) -> Part? {
  db.saved_part(song_id, try db.number_on_stands(song_id, singer_id), part_id)
}

spec fn Entry.is_for(self, song_id: Str, singer_id: Str, part_id: Str) -> Bool {
  @song_id == song_id and @singer_id == singer_id and @part_id == part_id
}

pub spec fn part_since(db: State, song_id: Str, part_id: Str, since: Int, current: Part) -> Part {
  db.saved_part(song_id, since, part_id) else changes.as_written(current)
}

// Whether an entry says what's on the stands, and whether this user has said that they've read it.
pub spec fn is_true_entry(it: Entry, db: State, user_id: Str) -> Bool {
  number = db.number_on_stands(it.song_id, it.singer_id)
    else return it.standing is :withdrawn and it.receipt is :not_asked
  if db.saved_part(it.song_id, number, it.part_id) is none {
    return it.standing == :left_out(number) and it.receipt is :not_asked
  }

  it.standing is :current(cover)
    and cover.number == number
    and db.saved_release(it.song_id, number) is some(release)
    and it.title == release.arrangement.heading.title
    and it.part_name == db.saved_part(it.song_id, number, it.part_id)?.name
    and cover.maqam == release.arrangement.heading.maqam
    and cover.shift == release.arrangement.shift
    and (release.arrangement.heading.tonic + cover.shift - cover.tonic) % 24 == 0
    and it.singer == release.arrangement.voice.name
    and cover.message == release.message
    and (it.receipt is :not_asked) == not db.is_given(user_id, it.part_id)
    and (it.receipt is :not_asked
      or (it.receipt is :read) == db.receipts.has((it.song_id, it.part_id, user_id, number)))
}

// Whether it's one of this singer's earlier releases that have the part, or if there are none, one
// of the song's.
spec fn is_forerunner(db: State, song_id: Str, part_id: Str, current: Int, number: Int) -> Bool {
  singer_id = db.singer_of(song_id, current)
  number < current
    and db.saved_part(song_id, number, part_id) is not none
    and (db.singer_of(song_id, number) == singer_id or every other: Int {
      if other < current and db.saved_part(song_id, other, part_id) is not none {
        db.singer_of(song_id, other) != singer_id
      }
    })
}

// A musician may know any of those releases, until they confirm a later one of them. Confirming
// the one on the stands doesn't count, since they still have to learn it.
spec fn may_know(
  db: State,
  user_id: Str,
  song_id: Str,
  part_id: Str,
  current: Int,
  number: Int,
) -> Bool {
  is_forerunner(db, song_id, part_id, current, number) and every later: Int {
    if number < later and is_forerunner(db, song_id, part_id, current, later) {
      not db.receipts.has((song_id, part_id, user_id, later))
    }
  }
}

// They're just the releases that the musician may know, or the song as written if there are none.
pub spec fn is_usual_since(
  since: [Int],
  db: State,
  user_id: Str,
  song_id: Str,
  part_id: Str,
  current: Int,
) -> Bool {
  if every number: Int { not may_know(db, user_id, song_id, part_id, current, number) } {
    since == [0]
  } else {
    every number: Int {
      since.has(number) == may_know(db, user_id, song_id, part_id, current, number)
    }
  }
}
