// A small ensemble for the scenes, whose parts are easy to work out by hand.
import calls { Edit, Seen }
import server/scenarios { TestClient }
import ../share/compass { Clef, piano_tones }
import ./account { signed_in }
import ./instruments
import ./music/song { Heading, Remark }
import ./note_fields { NotesText }
import ./people { invited }
import ./phrases
import ./releases { Choice }
import ./shifts
import ./singers
import ./songs

// Omar plays the oud, Nadia plays the nay, and Dalia sings. The rest are ids.
pub data Band {
  director: TestClient,
  omar: TestClient,
  nadia: TestClient,
  dalia: TestClient,
  oud: Text,
  nay: Text,
  singer: Text,
  song: Text,
}

// The nay has three quarter tones, so the song can only be on D, A or G: shifts 0, -10 and -14.
pub fn set_up() -> Band {
  director = signed_in("director")
  ((omar, omar_id), (nadia, nadia_id), (dalia, dalia_id)) =
    (invited("omar"), invited("nadia"), invited("dalia"))
  oud = director.send(Server.instruments.add(instruments.Details {
    ..instruments.oud(),
    player_ids: [omar_id],
  }))

  nay = director.send(Server.instruments.add(instruments.Details {
    name: "Nay",
    lowest: "Bb3",
    highest: "G5",
    tones: piano_tones + [7, 17, 21],
    player_ids: [nadia_id],
  }))

  singer = director.send(Server.singers.add(singers.Details {
    name: "Dalia",
    lowest: "G3",
    highest: "G4",
    lowest_comfortable: "A3",
    highest_comfortable: "F4",
    account_id: dalia_id,
  }))

  song = director.send(Server.songs.add(Heading { title: "Layali", maqam: "Bayati", tonic: 4 }))
  for details in [
    phrases.Details { label: "Intro", notes: "A4 G F", instrument_ids: [oud, nay] },
    phrases.Details {
      label: "Verse",
      notes: "D4 Ed F G",
      is_sung: true,
      instrument_ids: [oud, nay],
    },
  ] {
    _ = director.send(Server.phrases.add(song, details))
  }

  Band { director, omar, nadia, dalia, oud, nay, singer, song }
}

// What the director sees when they look at this shift.
pub fn Band.choose(self, shift: Int) -> Seen<Choice> {
  options = @director.send(Server.shifts.options(@song, @singer, shift))
  choice = options?.chosen?.choice else panic("no shift works")
  expect choice.shift == shift
  Seen.of(choice)
}

pub fn Band.release(self, shift: Int, message: Remark = "") -> Int {
  @director.send(Server.releases.release(@choose(shift), message))
}

pub fn Band.phrase(self, label: Str) -> phrases.Listed {
  copy (@director.send(Server.phrases.list(@song)).first_where(it => it.details.label == label)
    else never)
}

pub fn Band.rewrite(self, label: Str, notes: NotesText) {
  saved = @phrase(label)
  change = Edit.of(saved.details, phrases.Details { ..saved.details, notes })
  _ = @director.send(Server.phrases.update(@song, saved.id, change))
}

pub fn Band.set_players(self, label: Str, instrument_ids: List<Text>) {
  saved = @phrase(label)
  change = Edit.of(saved.details, phrases.Details { ..saved.details, instrument_ids })
  _ = @director.send(Server.phrases.update(@song, saved.id, change))
}

pub fn Band.set_highest_sung(self, highest: NotesText) {
  saved = copy @director.send(Server.singers.list())[0].details
  change = Edit.of(saved, singers.Details { ..saved, highest })
  _ = @director.send(Server.singers.update(@singer, change))
}

// The edit that gives the oud this clef.
pub fn Band.oud_in(self, clef: Clef) -> Edit<instruments.Details> {
  saved = instruments.instrument(@director, @oud).details
  Edit.of(saved, instruments.Details { ..saved, clef })
}

// The edit that gives the nay these gaps.
pub fn Band.nay_without(self, gaps: NotesText) -> Edit<instruments.Details> {
  saved = instruments.instrument(@director, @nay).details
  Edit.of(saved, instruments.Details { ..saved, gaps })
}
