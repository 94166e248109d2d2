import server/access_test { Customer }
import server/scenarios { anonymous }
import server/two_worlds
import ./account { joined, signed_in }
import ./instruments { Details, oud }
import ./main { play }
import ./people { invited }
import ./music/song { Heading }
import ./phrases { sung }
import ./singers { dalia }
import ./songs

// This fails if a musician can see or change what's another's, or use what's only for directors.
// It finds each export by itself.
test "each route keeps musicians apart" with scenarios {
  set_time_limit(5m)
  access_test.run(play, set_up_users, [:shared("/_calls/account/join"), :shared("/_calls/reset/*")])
}

// This plays a scene twice, changing only a secret, and fails if any route then sends an outsider
// something different.
test "only a director can tell what a musician's email address is" with scenarios {
  set_time_limit(5m)
  two_worlds.run(play, worlds => {
    (director, (bo, _)) = (signed_in("director"), invited("bo"))
    _ = worlds.secretly_either(
      owner: director,
      outsiders: [bo, anonymous()],
      () => director.post_call(Server.people.invite("Ann", "ann@example.com", :musician)),
      () => director.post_call(Server.people.invite("Ann", "amy@example.com", :musician)),
    )
  })
}

// This is called for each of two musicians, on one server.
fn set_up_users(name: Str) -> Customer {
  (musician, signed_out, director) = (joined(name), joined("old-{name}"), signed_in("director"))
  expect signed_out.post("/_calls/sign_out", "").status() == 204
  (leaver, leaver_id) = invited("left-{name}", :director)
  _ = director.send(Server.instruments.add(Details { ..oud(), name: "Oud of {name}" }))
  _ = director.send(Server.singers.add(dalia()))
  song_id = director.send(Server.songs.add(Heading { title: "Song of {name}" }))
  _ = director.send(Server.phrases.add(song_id, sung("Verse of {name}", "C4")))
  Customer {
    people: [musician],
    staff: [copy director],
    staff_only: [
      "/_calls/people/*", "/_calls/instruments/*", "/_calls/singers/*", "/_calls/songs/*",
      "/_calls/history/*", "/_calls/releases/*", "/_calls/shifts/*", "/_calls/sample/*",
      "/_calls/phrases/*",
    ],
    refused: [(signed_out, "/_calls/account/me")],
    leavers: [(leaver, director.new_call(Server.people.set_disabled(leaver_id, true)))],
  }
}
