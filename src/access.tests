import calls { Edit, Seen }
import server/access_test { Customer }
import server/scenarios { TestClient, anonymous }
import server/two_worlds
import ./account { signed_in }
import ./booklets
import ./concerts
import ./instruments
import ./main { play }
import ./people { invited }
import ./music/ensemble { Name }
import ./music/song { Heading }
import ./phrases
import ./singers
import ./sample
import ./shifts
import ./songs
import ./updates
import ./test_band { Band, set_up }
import ./parts
import ./test_calls { TestConcert, add_song, dalia, draft_concert, oud, sung }

// This fails if a musician can see or change what's another's, or use what's only for directors.
// It finds each export by itself.
test "each route keeps musicians apart" with scenarios {
  set_time_limit(5m)
  access_test.run(play, set_up_users, [:shared("/_calls/account/join"), :shared("/_calls/reset/*")])
}

// This plays a scene twice, changing only a secret, and fails if any route then sends an outsider
// something different.
test "only a director can tell what a musician's email address is" with scenarios {
  set_time_limit(5m)
  two_worlds.run(play, worlds => {
    (director, (bo, bo_id)) = (signed_in("director"), invited("bo"))
    release_song_for(director, "bo", players: [bo_id])
    _ = worlds.secretly_either(
      owner: director,
      outsiders: [bo, anonymous()],
      () => director.post_call(Server.people.invite("Ann", "ann@example.com", :musician)),
      () => director.post_call(Server.people.invite("Ann", "amy@example.com", :musician)),
    )
    entry = copy bo.send(Server.parts.mine())[0]
    _ = bo.send(Server.parts.sheet(entry.song_id, entry.singer_id, entry.part_id, none))
    _ = bo.send(Server.parts.latest_singer(entry.song_id, entry.part_id))
    _ = bo.send(Server.booklets.open(bo.send(Server.booklets.mine())[0].id, entry.part_id))
    _ = bo.post_call(Server.shifts.options(entry.song_id, none, none))
    try_directors_writes(director, [bo, anonymous()])
  })
}

test "a musician can't tell what's being drafted" with scenarios {
  set_time_limit(5m)
  two_worlds.run(play, worlds => {
    band = set_up()
    _ = (band.release(0), band.release(-10))
    coda = phrases.Details { ..sung("Coda", "G4"), instrument_ids: [band.oud.id] }
    _ = worlds.secretly(
      owner: band.director,
      outsiders: [band.oud.client, band.dalia.client, anonymous()],
      () => band.director.post_call(Server.phrases.add(band.layali.id, coda)),
    )
    read_every_part(band)
    try_directors_writes(band.director, [band.oud.client, band.dalia.client, anonymous()])
  })
}

test "a musician can't tell what's in another instrument's part" with scenarios {
  set_time_limit(5m)
  two_worlds.run(play, worlds => {
    band = set_up()
    solo = phrases.Details { label: "Solo", notes: "G4", instrument_ids: [band.nay.id] }
    _ = worlds.secretly_either(
      owner: band.director,
      outsiders: [band.oud.client, band.dalia.client],
      () => band.director.post_call(Server.phrases.add(band.layali.id, solo)),
      () => band.director.post_call(Server.phrases.add(band.layali.id, phrases.Details {
        ..solo,
        notes: "A4",
      })),
    )

    // The second release has marks since the first.
    _ = (band.release(0), band.release(-10))
    read_every_part(band)
    try_directors_writes(band.director, [band.oud.client, band.dalia.client])
  })
}

// Nadia has no part in the song, so she mustn't learn of its concert even once that's published.
test "a musician can't tell what a concert's draft says, or that another's concert is published"
    with scenarios {
  set_time_limit(5m)
  is_published = each(false, true)
  two_worlds.run(play, worlds => {
    band = set_up()
    director = band.director
    for label in ["Intro", "Verse"] { band.layali.set_players(label, [band.oud.id]) }
    _ = band.release(0)
    concert = concert_of(director, "Thursday", band.layali.id, band.dalia.id)
    if is_published { concert.publish() }
    seen = Seen.of(concert.saved())
    outsiders: List<TestClient> = if is_published {
      [band.oud.client, band.nay.client]
    } else {
      [band.nay.client, anonymous()]
    }

    _ = worlds.secretly(owner: director, outsiders: outsiders, () => {
      if is_published {
        director.post_call(Server.concerts.add_item(concert.id, band.layali.id, band.dalia.id))
      } else {
        director.post_call(Server.concerts.publish(seen))
      }
    })

    for outsider in outsiders {
      _ = outsider.post_call(Server.booklets.open(concert.id, none))
      for part_id in [copy band.oud.id, copy band.nay.id] {
        _ = outsider.post_call(Server.booklets.open(concert.id, part_id))
        _ = outsider.post_call(Server.parts.latest_singer(band.layali.id, part_id))
      }
    }

    try_directors_writes(director, outsiders)
  })
}

// The move changes nothing. It's here to give the searches above a call to move_item that works.
fn concert_of(director: TestClient, name: Name, song_id: Text, singer_id: Text) -> TestConcert {
  concert = draft_concert(director, name, [(song_id, singer_id)])
  concert.move_to_top(0)
  concert
}

// Most of these are refused. Either way, the replies have to be the same in both worlds.
fn read_every_part(band: Band) {
  concert = concert_of(band.director, "Thursday", band.layali.id, band.dalia.id)
  concert.publish()
  for outsider in [copy band.oud.client, copy band.dalia.client] {
    for part_id in [copy band.oud.id, copy band.nay.id, copy band.dalia.id] {
      _ = outsider.post_call(Server.parts.sheet(band.layali.id, band.dalia.id, part_id, none))
      _ = outsider.post_call(Server.parts.latest_singer(band.layali.id, part_id))
      _ = outsider.post_call(Server.booklets.open(concert.id, part_id))
      for since in 0..=2 {
        _ = outsider.post_call(
          Server.parts.sheet(band.layali.id, band.dalia.id, part_id, parts.Comparison {
            release: 2,
            since,
          })
        )
      }
    }

    _ = outsider.post_call(Server.booklets.open(concert.id, none))
    _ = outsider.post_call(Server.shifts.options(band.layali.id, band.dalia.id, 0))
  }
}

// two_worlds can't make up arguments for these, so they take the ones that a director would send.
fn try_directors_writes(director: TestClient, outsiders: [TestClient]) {
  instrument = copy director.send(Server.instruments.list())[0]
  singer = copy director.send(Server.singers.list())[0]
  song_id = copy director.send(Server.songs.list())[0].id
  phrase = director.send(Server.phrases.list(song_id)).last() else never
  update = Seen.of(director.send(Server.updates.plan(song_id)))
  for outsider in outsiders {
    replies = [
      outsider.post_call(Server.sample.load()),
      outsider.post_call(Server.instruments.add(instrument.details)),
      outsider.post_call(Server.instruments.remove(Seen.of(instrument))),
      outsider.post_call(Server.singers.add(singer.details)),
      outsider.post_call(Server.singers.remove(Seen.of(singer))),
      outsider.post_call(Server.phrases.add(song_id, phrase.details)),
      outsider.post_call(Server.phrases.remove(song_id, Seen.of(phrase))),
      outsider.post_call(Server.updates.release_all(update, "")),
    ]
    expect replies.all(reply => reply.status() is 401 | 403)
  }
}

// Each musician has an instrument, a released song and a concert of their own, on one server.
fn set_up_users(name: Str) -> Customer {
  ((musician, musician_id), director) = (invited(name), signed_in("director"))
  signed_out = invited("old-{name}").0
  expect signed_out.post("/_calls/sign_out", "").status() == 204
  (leaver, leaver_id) = invited("left-{name}", :director)
  release_song_for(director, name, players: [musician_id, leaver_id])
  entry = copy musician.send(Server.parts.mine())[0]
  musician.send(Server.parts.confirm(entry.song_id, entry.part_id, Seen.of(2)))
  Customer {
    people: [copy musician],
    staff: [copy director],
    staff_only: [
      "/_calls/people/*", "/_calls/instruments/*", "/_calls/singers/*", "/_calls/songs/*",
      "/_calls/phrases/*", "/_calls/shifts/*", "/_calls/releases/*", "/_calls/history/*",
      "/_calls/sample/*", "/_calls/concerts/*", "/_calls/updates/*",
    ],
    refused: [
      (signed_out, "/_calls/account/me /_calls/parts/* /_calls/booklets/*"),
      (musician, not_for_musicians),
    ],
    leavers: [(leaver, director.new_call(Server.people.set_disabled(leaver_id, true)))],
  }
}

// This lists what they may use, so that a route that's added later is refused too.
const not_for_musicians = """
  /_calls/* except /_calls/parts/* /_calls/account/* /_calls/reset/* /_calls/session
  /_calls/sign_out /_calls/booklets/*
  """

fn release_song_for(director: TestClient, name: Str, players: List<Text>) {
  details = instruments.Details { ..oud(), name: "Oud of {name}", player_ids: players }
  oud_id = director.send(Server.instruments.add(details))
  singer_id =
    director.send(Server.singers.add(singers.Details { ..dalia(), name: "Singer of {name}" }))
  label: Name = "Verse of {name}"
  played = phrases.Details { label, notes: "D4", instrument_ids: [oud_id] }
  song = add_song(director, Heading { title: "Song of {name}" }, [played])
  song.edit_phrase(label, phrase => {
    phrase.notes = "C4"
    phrase.is_sung = true
  })

  song.move_phrase(label, before: label)
  _ = song.release(singer_id, 0, message: "Message for {name}")
  song.retype(label, "C4 D")
  _ = song.update_all(message: "Correction for {name}")
  concert_of(director, "Concert of {name}", song.id, singer_id).publish()
}
