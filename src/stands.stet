// Releases, and which of a song's is on the stands for each singer. A musician's part is only ever
// read from that one, so they can't be on different releases.
part of state

// The numbers of a song's releases that are on the stands, oldest first. Each names its own singer.
pub data Stands { numbers: List<Int> }

pub Stands is store.Row {
  version = 2

  // A song used to have just one release on the stands.
  fn upgrade(take number: Int) -> Stands { Stands { numbers: [number] } }
}

// A song's releases are numbered from 1. Returns 0 if it has none.
pub fn State.latest_number(self, song_id: Str) -> Int {
  claim result == @release_count(song_id)

  @releases.count_under(song_id)
}

pub spec fn State.release_count(self, song_id: Str) -> Int { @releases.count_in(:under(song_id)) }

// The id of the singer whom a release is for.
pub fn State.singer_of(self, song_id: Str, number: Int) -> Text? {
  claim result == @saved_release(song_id, number)?.arrangement.voice.id

  @releases.read((song_id, number), release => copy release.arrangement.voice.id)
}

pub fn State.numbers_on_stands(self, song_id: Str) -> List<Int> {
  @on_stands.get(song_id)?.numbers else []
}

pub fn State.is_on_stands(self, song_id: Str, number: Int) -> Bool {
  claim result == (@on_stands.row(song_id) is some(stands) and stands.numbers.has(number))

  @numbers_on_stands(song_id).has(number)
}

// The release that the musicians have for this song and singer.
pub fn State.number_on_stands(self, song_id: Str, singer_id: Str) -> Int? {
  claim if result is some(number) {
    @is_on_stands(song_id, number) and @singer_of(song_id, number) == singer_id
  }

  claim every number: Int {
    if @is_on_stands(song_id, number) and @singer_of(song_id, number) == singer_id {
      result is some(newest) and number <= newest
    }
  }

  @numbers_on_stands(song_id).filter(number => @singer_of(song_id, number) == singer_id).max()
}

// The song id and number of every release on the stands.
pub fn State.all_on_stands(self) -> List<(Text, Int)> {
  claim every song_id: Text {
    every number: Int {
      result.has((song_id, number)) == @is_on_stands(song_id, number)
    }
  }

  @on_stands.all()
    .to_list()
    .flat_map(((song_id, stands)) => stands.numbers.map(number => (copy song_id, number)))
}

// Replaces whatever was on the stands for its singer, for everyone in one change.
pub fn State.put_on_stands(edit self, song_id: Str, take release: Release) -> Int {
  claim result == old @release_count(song_id) + 1 and @release_count(song_id) == result
  claim every other: Int {
    @is_on_stands(song_id, other)
      == (other == result
        or (old @is_on_stands(song_id, other)
          and old @singer_of(song_id, other) != (old release).arrangement.voice.id))
  }

  number = @latest_number(song_id) + 1
  others = @numbers_on_stands(song_id)
    .filter(it => @singer_of(song_id, it) != release.arrangement.voice.id)
  @releases.insert((song_id, number), release)
  @on_stands.put(song_id, Stands { numbers: others + [number] })
  number
}

// Gives them the song's next numbers, in order. Each is for a different singer.
pub fn State.put_all_on_stands(edit self, song_id: Str, take releases: List<Release>) {
  proved require every i in 0..releases.size {
    every j in 0..i {
      releases[i].arrangement.voice.id != releases[j].arrangement.voice.id
    }
  }

  spec before = old self
  spec added = old releases
  spec latest = before.release_count(song_id)
  claim @has_added(before, song_id, added, added.size)

  // Each is then the only one on the stands for its singer.
  claim every number: Int {
    if latest < number <= latest + added.size {
      every other in @numbers_on_stands(song_id) {
        other == number or @singer_of(song_id, other) != @singer_of(song_id, number)
      }
    }
  }

  claim every i, it in added {
    @singer_of(song_id, latest + 1 + i) == it.arrangement.voice.id
      and @number_on_stands(song_id, it.arrangement.voice.id) == latest + 1 + i
  }

  // Their numbers are new, and leave no gap.
  claim every number in @numbers_on_stands(song_id) {
    before.is_on_stands(song_id, number)
      or ((number == latest + 1 or (number > latest + 1 and @is_on_stands(song_id, number - 1)))
        and before.releases.row((song_id, number)) is none)
  }

  // The other singers keep theirs, and a release only comes off for a new one of its singer's.
  claim every id: Text {
    every singer_id: Text {
      (id == song_id and any it in added { it.arrangement.voice.id == singer_id })
        or @number_on_stands(id, singer_id) == before.number_on_stands(id, singer_id)
    }
  }

  claim every number in before.numbers_on_stands(song_id) {
    @is_on_stands(song_id, number) or any other in @numbers_on_stands(song_id) {
      other > latest and @singer_of(song_id, other) == before.singer_of(song_id, number)
    }
  }

  claim every id: Text {
    every number: Int {
      if before.can_play(id, number) { @can_play(id, number) }
    }
  }

  for done, release in take releases {
    invariant @has_added(before, song_id, added, done)

    _ = @put_on_stands(song_id, release)
  }

  prove every number: Int {
    if latest < number <= latest + added.size {
      @singer_of(song_id, number) == added[number - latest - 1].arrangement.voice.id
    } else {
      @singer_of(song_id, number) == before.singer_of(song_id, number)
    }
  }
}

// Whether the first `count` of them are now the song's newest releases, each on the stands in place
// of its singer's, and nothing else has changed.
spec fn State.has_added(self, before: State, song_id: Str, added: [Release], count: Int) -> Bool {
  latest = before.release_count(song_id)
  identical(self, State { ..before, releases: @releases, on_stands: @on_stands })
    and @on_stands.differs_only_at(before.on_stands, song_id)
    and @release_count(song_id) == latest + count
    and (every id: Text {
      every number: Int {
        if id == song_id and latest < number <= latest + count {
          before.releases.row((id, number)) is none
            and @releases.row((id, number)) is some(saved)
            and identical(saved, added[number - latest - 1])
        } else {
          identical(@releases.row((id, number)), before.releases.row((id, number)))
        }
      }
    })
    and every number: Int {
      @is_on_stands(song_id, number)
        == (latest < number <= latest + count
          or (before.is_on_stands(song_id, number) and every i in 0..count {
            before.singer_of(song_id, number) != added[i].arrangement.voice.id
          }))
    }
}

// A claim in main.stet lists who calls this.
pub fn State.take_off_stands(edit self, song_id: Str, number: Int) {
  claim every id: Text {
    every other: Int {
      @is_on_stands(id, other)
        == (old @is_on_stands(id, other) and not (id == song_id and other == number))
    }
  }

  @on_stands.put(song_id, Stands {
    numbers: @numbers_on_stands(song_id).filter(it => it != number),
  })
}

// Whether the instruments, as they're recorded now, can play every note of a release.
fn State.can_play(self, song_id: Str, number: Int) -> Bool {
  claim result
    == (@releases.row((song_id, number)) is some(saved) and every part in saved.arrangement.parts {
      @instruments.row(part.id) is some(instrument) and every line in part.lines {
        every it in line.notes { instrument.compass.can_play(it.pitch) }
      }
    })

  release = @releases.get((song_id, number)) else return false
  release.arrangement.parts.all(part => {
    @instruments.get(part.id) is some(instrument) and part.is_playable(instrument.compass)
  })
}

// The song id and number of each release on the stands that can't be played. A change that would
// leave any has to be refused, or to withdraw them.
pub fn State.unplayable_releases(self) -> List<(Text, Int)> {
  // The store's rule and the mutations both call this, so only this claim would notice a slip.
  claim every song_id: Text {
    every number: Int {
      result.has((song_id, number))
        == (@is_on_stands(song_id, number) and not @can_play(song_id, number))
    }
  }

  @all_on_stands().filter(((song_id, number)) => not @can_play(song_id, number))
}

// The ids of the songs that have a release on the stands for this singer.
pub fn State.songs_released_for(self, singer_id: Str) -> List<Text> {
  // The store's rule and the mutation both call this, so only this claim would notice a slip here.
  claim every song_id: Text {
    result.has(song_id) == (@number_on_stands(song_id, singer_id) is not none)
  }

  @on_stands.all().keys().filter(song_id => @number_on_stands(song_id, singer_id) is not none)
}

// Whether every release and confirmation that there was is the same, and so is what's on the stands
// for every song and singer but these.
pub spec fn State.keeps_other_singers(self, before: State, song_id: Str, singer_id: Text?) -> Bool {
  @receipts.contents() == before.receipts.contents() and every id: Text {
    (every number: Int {
      before.saved_release(id, number) is none
        or @saved_release(id, number) == before.saved_release(id, number)
    })
      and every other: Text {
        (id == song_id and other == singer_id)
          or @number_on_stands(id, other) == before.number_on_stands(id, other)
      }
  }
}

pub spec fn State.stands_are_playable(self) -> Bool {
  every song_id: Text {
    every number: Int {
      if @is_on_stands(song_id, number) { @can_play(song_id, number) }
    }
  }
}

pub proof fn empty_stands_are_playable() { claim State {}.stands_are_playable() }
