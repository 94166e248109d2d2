// A small ensemble for the scenes, whose nay blocks most shifts. Its parts are easy to work out by
// hand.
import calls { Seen }
import server/scenarios { TestClient }
import ../share/compass { piano_tones }
import ./account { signed_in }
import ./instruments
import ./music/song { Heading, Remark }
import ./phrases
import ./releases { Choice }
import ./singers
import ./test_calls { Performer, TestSong, add_player, add_singer, add_song, sung }

// Omar plays the oud, and Nadia the nay.
pub data Band {
  director: TestClient,
  oud: Performer,
  nay: Performer,
  dalia: Performer,
  layali: TestSong,
}

// The nay has three quarter tones, so the song can only be on D, A or G: shifts 0, -10 and -14.
pub fn set_up() -> Band {
  director = signed_in("director")
  oud = add_player(director, "omar", test_calls.oud())
  nay = add_player(director, "nadia", instruments.Details {
    name: "Nay",
    lowest: "Bb3",
    highest: "G5",
    tones: piano_tones + [7, 17, 21],
  })

  dalia = add_singer(director, "dalia", singers.Details {
    name: "Dalia",
    lowest: "G3",
    highest: "G4",
    lowest_comfortable: "A3",
    highest_comfortable: "F4",
  })

  layali = add_song(director, Heading { title: "Layali", maqam: "Bayati", tonic: 4 }, [
    phrases.Details { label: "Intro", notes: "A4 G F", instrument_ids: [oud.id, nay.id] },
    phrases.Details { ..sung("Verse", "D4 Ed F G"), instrument_ids: [oud.id, nay.id] },
  ])

  Band { director, oud, nay, dalia, layali }
}

// The band has one song and one singer, so these two needn't name them.
pub fn Band.choose(self, shift: Int) -> Seen<Choice> { @layali.choose(@dalia.id, shift) }

pub fn Band.release(self, shift: Int, message: Remark = "") -> Int {
  @layali.release(@dalia.id, shift, message: message)
}
