// Releasing a shift to the musicians, and withdrawing it.
import calls { Seen }
import server/backend { Staff, Tx }
import ./draft_parts
import ./fingerprint
import ./music/arrangement { Arrangement }
import ./music/shifting { Shift }
import ./music/song { Remark }
import ./state { Release, State }

// What a director saw when they chose to release. The fingerprint covers every note of every part,
// and `follows` is the latest release, so nobody replaces one that they haven't seen.
pub data Choice { song_id: Text, singer_id: Text, shift: Shift, follows: Int, fingerprint: Text }

pub fn Choice.new(db: State, song_id: Str, made: Arrangement) -> Choice {
  claim result.song_id == song_id and result.fingerprint == fingerprint.of(made)

  Choice {
    song_id,
    singer_id: made.voice.id,
    shift: made.shift,
    follows: db.latest_number(song_id),
    fingerprint: fingerprint.of(made),
  }
}

// The parts are worked out here, so a caller can't supply any notes. Returns the release's number.
export mutation release(
  director: Staff,
  edit db: State,
  edit tx: Tx,
  seen: Seen<Choice>,
  message: Remark,
) -> Int {
  // What goes on the stands has the fingerprint of the parts that the director saw, and replaces
  // only the release that they knew of.
  spec chosen = seen.value
  claim db.keeps_other_singers(old db, chosen.song_id, chosen.singer_id)
  claim if succeeds {
    result == chosen.follows + 1
      and db.number_on_stands(chosen.song_id, chosen.singer_id) == result
      and db.released(director, chosen.song_id, chosen.singer_id) is some(saved)
      and saved.voice.id == chosen.singer_id
      and saved.shift == chosen.shift
      and fingerprint.of(saved) == chosen.fingerprint
  }

  // Nobody is asked to confirm a release that only repeats the one that they have.
  claim if succeeds {
    not arrangement.is_repeat(
      db.released(director, chosen.song_id, chosen.singer_id),
      (old db).released(director, chosen.song_id, chosen.singer_id),
    )
  }

  Choice { song_id, singer_id, shift, .. } = seen.value
  sources = draft_parts.gather(director, db, song_id, singer_id)
    else fail calls.invalid("That singer has been removed.")
  if sources.song.sung_phrases().is_empty() { fail calls.invalid("Mark a phrase as sung first.") }
  made = sources.arrange(shift) else fail calls.invalid(
    "That shift no longer suits the singer and every instrument. Choose another."
  )

  seen.check_unchanged(
    Choice(db, song_id, made),
    message: "These parts have changed since you saw them, or there's a newer release. Check them and try again.",
  )
  if arrangement.repeats(made, db.released(director, song_id, singer_id)) {
    fail calls.invalid("Those parts are on the stands already.")
  }

  // The store's rules need these of a new release.
  prove db.is_whole_draft(song_id, made)
  prove every part in made.parts {
    db.instruments.row(part.id) is some(instrument) and part.is_playable(instrument.compass)
  }

  db.put_on_stands(song_id, Release {
    arrangement: made,
    message,
    released_by: director.id,
    released_at: tx.now,
  })
}

// Takes the release's number, so that a late call can't withdraw a newer one.
export mutation withdraw(_: Staff, edit db: State, song_id: Text, number: Int) {
  // It takes off the release that the director named, and no other.
  claim if succeeds { not db.is_on_stands(song_id, number) }
  claim every id: Text {
    every other: Int {
      db.is_on_stands(id, other) == (old db).is_on_stands(id, other)
        or (id == song_id and other == number and not db.is_on_stands(id, other))
    }
  }

  claim db.keeps_other_singers(old db, song_id, (old db).singer_of(song_id, number))

  if db.is_on_stands(song_id, number) {
    db.take_off_stands(song_id, number)
  } else if db.singer_of(song_id, number) is some(singer_id)
      and db.number_on_stands(song_id, singer_id) is some(current) {
    fail calls.invalid("Release {current} has replaced that one.")
  }
}
