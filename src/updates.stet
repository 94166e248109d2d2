// "Update all", which releases a song's draft again for every singer whose release is out of date.
import calls { Seen }
import server/backend { Staff, Tx }
import ./fingerprint
import ./history { parts_now }
import ./music/shifting { Shift }
import ./music/song { Remark, Song }
import ./shifts
import ./state { Release, State }

// A release that's out of date. `fingerprint` is of the parts that would replace it, and is none if
// its shift no longer works. `left_out` names the instruments that would lose their whole part.
pub data Stale {
  key number: Int,
  singer_id: Text,
  singer: Text,
  shift: Shift,
  fingerprint: Text?,
  left_out: List<Text>,
}

// What a director is asked, and sends back as seen. `stale` has the lowest number first, and
// `follows` is the song's latest release. `obstacle` says why there can't be an update.
pub data Plan { song_id: Text, follows: Int, stale: List<Stale>, obstacle: Text? }

export query plan(director: Staff, db: State, song_id: Text) -> Plan {
  song = db.draft(director, song_id)
  stale = db.singers.all()
    .keys()
    .filter_map(singer_id => stale_for(director, db, song_id, singer_id))
    .sorted_by(it => it.number)
  Plan { song_id, follows: db.latest_number(song_id), stale, obstacle: obstacle(song, stale) }
}

// Returns none if the singer has no release on the stands, or it's up to date.
fn stale_for(director: Staff, db: State, song_id: Str, singer_id: Str) -> Stale? {
  number = try db.number_on_stands(song_id, singer_id)
  released = try db.released(director, song_id, singer_id)
  singer = try db.singers.get(singer_id)
  now = parts_now(director, db, song_id, singer_id, released.shift)
  if now == released { return none }
  band = db.instruments.all().to_map()
  Stale {
    number,
    singer_id,
    singer: singer.name,
    shift: released.shift,
    fingerprint: now.map(made => fingerprint.of(made)),
    left_out: now.map(made => shifts.left_out(made, released, band)) else [],
  }
}

// One release that can't be made stops them all. Otherwise the players would have the right note
// for one singer, and the wrong note for the next.
fn obstacle(song: Song, stale: [Stale]) -> Text? {
  if stale.is_empty() { return "Every release on the stands is up to date already." }
  if song.sung_phrases().is_empty() { return "Mark a phrase as sung first." }
  stuck = stale.filter(it => it.fingerprint is none)
  if stuck.is_empty() { return none }
  reasons = stuck.map(
    it => "The shift of release {it.number} no longer suits {it.singer} and every instrument."
  )
  "{reasons.join(" ")} Release another shift in its place, or withdraw it, and then update."
}

pub data Released { number: Int, singer: Text }

// The parts are worked out here, so a caller can't supply any notes, singers or shifts.
export mutation release_all(
  director: Staff,
  edit db: State,
  edit tx: Tx,
  seen: Seen<Plan>,
  message: Remark,
) -> List<Released> {
  song_id = seen.value.song_id
  current = plan(director, db, song_id)
  if current.obstacle is some(reason) { fail calls.invalid(reason) }
  seen.check_unchanged(
    current,
    message: "These releases or their parts have changed since you saw them. Check them and try again.",
  )

  var released = List<Released>()
  for it in current.stale {
    made = parts_now(director, db, song_id, it.singer_id, it.shift)
      else panic("the plan has no obstacle")
    number = db.put_on_stands(song_id, Release {
      arrangement: made,
      message,
      released_by: director.id,
      released_at: tx.now,
    })

    released.push(Released { number, singer: it.singer })
  }

  released
}
