// Releases, and which one of each song's is on the stands. A musician's part is only ever read from
// that one, so they can't be on different releases.
part of state

// A song's releases are numbered from 1. Returns 0 if it has none.
pub fn State.latest_number(self, song_id: Str) -> Int { @releases.count_under(song_id) }

// Replaces whatever was on the stands, for everyone in one change.
pub fn State.put_on_stands(edit self, song_id: Str, take release: Release) -> Int {
  number = @latest_number(song_id) + 1
  @releases.insert((song_id, number), release)
  @on_stands.put(song_id, number)
  number
}

// A claim in main.stet lists who calls this.
pub fn State.take_off_stands(edit self, song_id: Str) { @on_stands.remove(song_id) }

pub fn State.remove_song(edit self, song_id: Str) {
  @songs.remove(song_id)
  @on_stands.remove(song_id)
  _ = @releases.remove_range(:under(song_id))
  _ = @receipts.remove_range(:under(song_id))
}

// Whether the instruments, as they're recorded now, can play every note of a release.
fn State.can_play(self, song_id: Str, number: Int) -> Bool {
  claim result
    == (@releases.row((song_id, number)) is some(saved) and every part in saved.arrangement.parts {
      @instruments.row(part.id) is some(instrument) and every line in part.lines {
        every it in line.notes { instrument.compass.can_play(it.pitch) }
      }
    })

  release = @releases.get((song_id, number)) else return false
  release.arrangement.parts.all(part => {
    @instruments.get(part.id) is some(instrument) and part.is_playable(instrument.compass)
  })
}

// The ids of the songs whose release on the stands can't be played. A change that would leave any
// has to be refused, or to withdraw them.
pub fn State.unplayable_songs(self) -> List<Text> {
  // The store's rule and the mutations both call this, so only these claims would notice a slip.
  claim every song_id in result {
    @on_stands.row(song_id) is some(number) and not @can_play(song_id, number)
  }

  claim every song_id: Text {
    if @on_stands.row(song_id) is some(number) { result.has(song_id) or @can_play(song_id, number) }
  }

  @on_stands.all()
    .to_list()
    .filter(((song_id, number)) => not @can_play(song_id, number))
    .map(it => it.0)
}

// The ids of the songs whose release on the stands is for this singer.
pub fn State.songs_released_for(self, singer_id: Str) -> List<Text> {
  // The store's rule and the mutation both call this, so only this claim would notice a slip here.
  claim every song_id: Text {
    result.has(song_id)
      == (@on_stands.row(song_id) is some(number)
        and @releases.row((song_id, number))?.arrangement.voice.id == singer_id)
  }

  @on_stands.all()
    .to_list()
    .filter(
      ((song_id, number)) => @releases.get((song_id, number))?.arrangement.voice.id == singer_id
    )
    .map(it => it.0)
}

spec fn State.stands_are_playable(self) -> Bool {
  every song_id: Text {
    if @on_stands.row(song_id) is some(number) { @can_play(song_id, number) }
  }
}

pub proof fn empty_stands_are_playable() { claim State {}.stands_are_playable() }
