// What a musician's page marks, over several releases of one short song.
import calls { Seen }
import test_tabs { BrowserTab, css }
import server/scenarios { TestClient }
import ../share/compass { every_tone }
import ./account { signed_in }
import ./instruments
import ./main { play }
import ./music/song { Heading }
import ./parts
import ./people { invited }
import ./phrases
import ./singers
import ./songs
import ./test_band { Band }

with scenarios, test_tabs

// Any shift suits these instruments. Omar and Nadia both play the oud, and a qanun has the nay's
// place in the band. Release 1 is on the stands, as written.
fn set_up() -> Band {
  director = signed_in("director")
  ((omar, omar_id), (nadia, nadia_id), (dalia, dalia_id)) =
    (invited("omar"), invited("nadia"), invited("dalia"))
  details = instruments.Details { name: "Qanun", lowest: "C2", highest: "C7", tones: every_tone }
  oud = director.send(Server.instruments.add(instruments.Details {
    ..details,
    name: "Oud",
    player_ids: [omar_id, nadia_id],
  }))

  qanun = director.send(Server.instruments.add(details))
  singer = director.send(Server.singers.add(singers.Details {
    name: "Dalia",
    lowest: "G3",
    highest: "D5",
    account_id: dalia_id,
  }))

  song = director.send(Server.songs.add(Heading { title: "Layali", tonic: 4 }))
  for phrase in [
    phrases.Details { label: "A", notes: "D4 Ed F G", is_sung: true, instrument_ids: [oud] },
    phrases.Details { label: "B", notes: "G4 A Bb A", instrument_ids: [oud, qanun] },
  ] {
    _ = director.send(Server.phrases.add(song, phrase))
  }

  band = Band { director, omar, nadia, dalia, oud, nay: qanun, singer, song }
  _ = band.release(0)
  band
}

fn confirm(player: TestClient, band: Band, number: Int) {
  player.send(Server.parts.confirm(band.song, band.oud, Seen.of(number)))
}

fn open_part(player: TestClient, band: Band) -> BrowserTab {
  player.open_tab("/parts/{band.song}/{band.oud}")
}

test "going back to the key that a player confirmed is marked, since they may have played another" {
  play(() => {
    band = set_up()
    confirm(band.omar, band, 1)
    _ = (band.release(4), band.release(0))
    tab = open_part(band.omar, band)
    expect tab.texts(css(".change")) == ["Moved down 1 tone", "Moved down 1 tone"]
  })
}

test "a player who never confirms is shown what a release that they missed has changed" {
  play(() => {
    band = set_up()
    band.rewrite("A", "D4 Ed F A")
    confirm(band.nadia, band, band.release(0))
    band.rewrite("B", "G4 A Bb G")
    _ = band.release(0)
    expect open_part(band.nadia, band).texts(css(".changed h2")) == ["B"]
    expect open_part(band.omar, band).texts(css(".changed h2")) == ["A", "B"]
  })
}
