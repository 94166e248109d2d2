// "Update all", which releases a song's draft again for every singer whose release is out of date.
import calls { Seen }
import json { Json }
import server/backend { Staff, Tx }
import ../share/bidi { isolate }
import ./draft_parts { arranged, is_out_of_date }
import ./fingerprint
import ./music/arrangement { Arrangement }
import ./music/shifting { Shift }
import ./music/song { Remark, Song }
import ./state { Release, State }

// A release that's out of date. `fingerprint` is of the parts that would replace it, and is none if
// its shift no longer works. `left_out` names the instruments that would lose their whole part.
pub data OutOfDate {
  key number: Int,
  singer_id: Text,
  singer: Text,
  shift: Shift,
  fingerprint: Text?,
  left_out: List<Text>,
}

// What a director is asked, and sends back as seen. `out_of_date` has the lowest number first, and
// `follows` is the song's latest release. `obstacle` says why there can't be an update.
pub data Plan { song_id: Text, follows: Int, out_of_date: List<OutOfDate>, obstacle: Text? }

// A page that was opened before this field was renamed still works.
pub Plan is Json { out_of_date as "stale" }

export query plan(director: Staff, db: State, song_id: Text) -> Plan {
  claim succeeds == db.songs.has(song_id)
  claim if succeeds {
    result.song_id == song_id and result.follows == db.release_count(song_id)
  }

  // It lists just the releases that are out of date, each once, and says what's true of each.
  claim if succeeds {
    every it in result.out_of_date { is_true_of(it, director, db, song_id) }
  }

  claim every singer_id: Text {
    if succeeds and is_out_of_date(director, db, song_id, singer_id) {
      any it in result.out_of_date { it.singer_id == singer_id }
    }
  }

  claim if succeeds {
    every i in 0..result.out_of_date.size {
      every j in 0..i { result.out_of_date[j].number < result.out_of_date[i].number }
    }
  }

  claim if succeeds {
    (result.obstacle is none)
      == (not result.out_of_date.is_empty()
        and (any phrase in db.draft(director, song_id).phrases { phrase.is_sung })
        and every it in result.out_of_date { it.fingerprint is not none })
  }

  song = db.draft(director, song_id)
  var found = List<OutOfDate>()
  singer_ids = db.singers.all().keys()
  for done, singer_id in singer_ids {
    invariant every it in found {
      is_true_of(it, director, db, song_id) and singer_ids[..done].has(it.singer_id)
    }

    invariant found.all_distinct(it => it.number)
    invariant every id in singer_ids[..done] {
      if is_out_of_date(director, db, song_id, id) {
        any it in found { it.singer_id == id }
      }
    }

    if out_of_date_for(director, db, song_id, singer_id) is some(it) { found.push(it) }
  }

  spec unsorted = found
  out_of_date = found.sorted_by(it => it.number)
  proof permutation_distinct(unsorted, out_of_date, it => it.number)
  Plan {
    song_id,
    follows: db.latest_number(song_id),
    out_of_date,
    obstacle: obstacle(song, out_of_date),
  }
}

// Returns none if the singer has no release on the stands, or it's up to date.
fn out_of_date_for(director: Staff, db: State, song_id: Str, singer_id: Str) -> OutOfDate? {
  claim if db.songs.has(song_id) { succeeds }
  claim if succeeds {
    (result is not none) == is_out_of_date(director, db, song_id, singer_id)
  }

  claim if succeeds and result is some(it) {
    it.singer_id == singer_id and is_true_of(it, director, db, song_id)
  }

  number = try db.number_on_stands(song_id, singer_id)
  released = try db.released(director, song_id, singer_id)
  singer = try db.singers.get(singer_id)
  :out_of_date(replacement) =
    draft_parts.freshness(director, db, song_id, released) else return none
  OutOfDate {
    number,
    singer_id,
    singer: singer.name,
    shift: released.shift,
    fingerprint: replacement.map(made => fingerprint.of(made)),
    left_out: replacement.map(made => draft_parts.left_out(db, made, released)) else [],
  }
}

// One release that can't be made stops them all. Otherwise the players would have the right note
// for one singer, and the wrong note for the next.
fn obstacle(song: Song, out_of_date: [OutOfDate]) -> Text? {
  if out_of_date.is_empty() { return "Every release on the stands is up to date already." }
  if song.sung_phrases().is_empty() { return "Mark a phrase as sung first." }
  stuck = out_of_date.filter(it => it.fingerprint is none)
  if stuck.is_empty() { return none }
  reasons = stuck.map(
    it => "The shift of release {it.number} no longer suits {isolate(it.singer)} and every instrument."
  )
  "{reasons.join(" ")} Release another shift in its place, or withdraw it, and then update."
}

pub data Released { number: Int, singer: Text }

// The parts are worked out here, so a caller can't supply any notes, singers or shifts.
export mutation release_all(
  director: Staff,
  edit db: State,
  edit tx: Tx,
  seen: Seen<Plan>,
  message: Remark,
) -> List<Released> {
  spec asked = seen.value

  // It succeeds just when the director would still be asked the same, and there's no obstacle.
  claim succeeds
    == ((old db).songs.has(asked.song_id)
      and asked == plan(director, old db, asked.song_id)
      and asked.obstacle is none)

  // The releases that the director was asked about take the next numbers, in that order. Each is on
  // the stands, with the message, and with the parts whose fingerprint was sent back.
  claim if succeeds {
    result.size == asked.out_of_date.size and every i, it in asked.out_of_date {
      result[i].number == asked.follows + 1 + i
        and result[i].singer == it.singer
        and db.number_on_stands(asked.song_id, it.singer_id) == result[i].number
        and db.saved_release(asked.song_id, result[i].number) is some(saved)
        and saved.message == message
        and it.fingerprint == fingerprint.of(saved.arrangement)
        and saved.arrangement == arranged(director, old db, asked.song_id, it.singer_id, it.shift)
    }
  }

  // The song then has a newer release than they saw, so the same call can't succeed again.
  claim if succeeds {
    (old db).release_count(asked.song_id) == asked.follows
      and db.release_count(asked.song_id) == asked.follows + result.size
      and result.size > 0
  }

  // No singer's shift changes, and nobody gains or loses a release, in any song.
  claim every id: Text {
    every singer_id: Text {
      db.released(director, id, singer_id)?.shift
        == (old db).released(director, id, singer_id)?.shift
    }
  }

  // No singer is left with the wrong note.
  claim every singer_id: Text {
    if succeeds { not is_out_of_date(director, db, asked.song_id, singer_id) }
  }

  // Every confirmation stays, and so does each release that's up to date or of another song.
  claim db.receipts.contents() == (old db).receipts.contents()
  claim every id: Text {
    every singer_id: Text {
      (id == asked.song_id and is_out_of_date(director, old db, id, singer_id))
        or db.number_on_stands(id, singer_id) == (old db).number_on_stands(id, singer_id)
    }
  }

  song_id = seen.value.song_id
  current = plan(director, db, song_id)
  if current.obstacle is some(reason) { fail calls.invalid(reason) }
  seen.check_unchanged(
    current,
    message: "These releases or their parts have changed since you saw them. Check them and try again.",
  )

  releases = new_parts(director, db, song_id, current.out_of_date).map(made => Release {
    arrangement: made,
    message,
    released_by: director.id,
    released_at: tx.now,
  })

  db.put_all_on_stands(song_id, releases)

  // The store's rules need this of each row that has changed, and then of the stands.
  prove every id: Text {
    every number: Int {
      identical(db.saved_release(id, number), (old db).saved_release(id, number))
        or (db.saved_release(id, number) is some(saved)
          and (old db).is_whole_draft(id, saved.arrangement))
    }
  }

  prove if (old db).stands_are_playable() { db.stands_are_playable() }

  List.filled_by(current.out_of_date.size, i => Released {
    number: current.follows + 1 + i,
    singer: current.out_of_date[i].singer,
  })
}

// The parts that replace each of them, in order. Call this only if there's no obstacle.
fn new_parts(
  director: Staff,
  db: State,
  song_id: Str,
  out_of_date: [OutOfDate],
) -> List<Arrangement> {
  claim if db.songs.has(song_id) { succeeds }
  claim if succeeds {
    result.size == out_of_date.size
      and every i, it in out_of_date { is_made_for(result[i], it, director, db, song_id) }
  }

  var all = List<Arrangement>()
  for done, it in out_of_date {
    invariant all.size == done
      and every i in 0..done { is_made_for(all[i], out_of_date[i], director, db, song_id) }

    made = draft_parts.at_shift(director, db, song_id, it.singer_id, it.shift)
    all.push(made else panic("there's no obstacle"))
  }

  all
}

// ## What an update has to be

spec fn is_true_of(it: OutOfDate, director: Staff, db: State, song_id: Str) -> Bool {
  released = db.released(director, song_id, it.singer_id) else return false
  is_out_of_date(director, db, song_id, it.singer_id)
    and db.number_on_stands(song_id, it.singer_id) == it.number
    and db.singers.row(it.singer_id)?.name == it.singer
    and it.shift == released.shift
    and match arranged(director, db, song_id, it.singer_id, it.shift) {
      none => it.fingerprint is none
      some(made) => it.fingerprint == fingerprint.of(made)
        and draft_parts.names_left_out(it.left_out, db, made, released)
    }
}

// Whether they're the draft's parts for this singer and shift, and so pass the store's rules.
spec fn is_made_for(
  made: Arrangement,
  it: OutOfDate,
  director: Staff,
  db: State,
  song_id: Str,
) -> Bool {
  singer = db.singers.row(it.singer_id) else return false
  arranged(director, db, song_id, it.singer_id, it.shift) == made
    and made.voice.id == it.singer_id
    and made.shift == it.shift
    and made.keeps_intervals()
    and db.is_whole_draft(song_id, made)
    and made.voice.is_within(singer.range)
    and every part in made.parts {
      db.instruments.row(part.id) is some(instrument)
        and part.is_playable(instrument.compass)
        and part.moves_only_as_needed(instrument.compass, made.shift)
    }
}
