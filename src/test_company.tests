// Two players and two singers for the scenes, who can manage any shift that's tried.
import server/scenarios { TestClient }
import ../share/compass { every_tone }
import ./account { signed_in }
import ./instruments
import ./music/ensemble { Name }
import ./music/song { Heading }
import ./phrases
import ./singers
import ./test_calls {
  Performer, TestConcert, TestSong, add_player, add_singer, add_song, draft_concert,
}

// Omar plays the oud, and Nadia the qanun.
pub data Company {
  director: TestClient,
  oud: Performer,
  qanun: Performer,
  dalia: Performer,
  karim: Performer,
  layali: TestSong,
  sabah: TestSong,
}

// Layali's release 1 is for Dalia as written, and 2 for Karim down a tone. Sabah's 1 is for Karim.
pub fn set_up() -> Company {
  company = with_no_releases()
  _ = company.layali.release(company.dalia.id, 0)
  _ = company.layali.release(company.karim.id, -4)
  _ = company.sabah.release(company.karim.id, 0)
  company
}

pub fn with_no_releases() -> Company {
  director = signed_in("director")
  oud = add_player(director, "omar", with_every_note("Oud"))
  qanun = add_player(director, "nadia", with_every_note("Qanun"))
  dalia = add_singer(director, "dalia", singer_called("Dalia"))
  karim = add_singer(director, "karim", singer_called("Karim"))
  sung = phrases.Details { label: "A", notes: "D4 Ed F G", is_sung: true, instrument_ids: [oud.id] }
  played = phrases.Details { label: "B", notes: "G4 A Bb A", instrument_ids: [oud.id, qanun.id] }
  layali = add_song(director, Heading { title: "Layali", tonic: 4 }, [copy sung, played])
  sabah =
    add_song(director, Heading { title: "Sabah" }, [phrases.Details { ..sung, notes: "C4 D Ed" }])
  Company { director, oud, qanun, dalia, karim, layali, sabah }
}

fn with_every_note(name: Name) -> instruments.Details {
  instruments.Details { name, lowest: "C2", highest: "C7", tones: every_tone }
}

pub fn singer_called(name: Name) -> singers.Details {
  singers.Details { name, lowest: "G3", highest: "D5" }
}

// Layali for Dalia, Sabah for Karim, and Layali for Karim.
pub fn Company.draft_thursday(self) -> TestConcert {
  draft_concert(@director, "Thursday", [
    (@layali.id, @dalia.id),
    (@sabah.id, @karim.id),
    (@layali.id, @karim.id),
  ])
}

pub fn Company.publish_thursday(self) -> TestConcert {
  thursday = @draft_thursday()
  thursday.publish()
  thursday
}
