// Who may see a draft, a release or a part. Exports get those from these functions, and don't test
// the caller themselves. Only a director's call is given a `Staff`. Nothing here saves anything.
part of state

// ## Drafts

// Every draft, of a song or of a concert, is saved as a `Private` row with this owner.
const directors = "directors"

// This is an export's only way to look inside a draft, as a claim in main.stet shows.
pub fn open_draft<T: Copy + Owned>(_director: Staff, stored: Private<T>) -> T {
  copy look_inside(stored)
}

fn look_inside<T>(stored: Private<T>) -> read T {
  from stored

  stored.read(private_rows.read_as(stored.owner)) else never
}

// ## Releases
// State's `releases` is private, so this is how other modules read one.

pub fn State.release(self, _director: Staff, song_id: Str, number: Int) -> Release? {
  @releases.get((song_id, number))
}

// The arrangement that the musicians have for a song and a singer, if any.
pub fn State.released(self, director: Staff, song_id: Str, singer_id: Str) -> Arrangement? {
  claim if @number_on_stands(song_id, singer_id) is some(number) {
    result == @saved_release(song_id, number)?.arrangement
  } else {
    result is none
  }

  (try @release(director, song_id, try @number_on_stands(song_id, singer_id))).arrangement
}

// These two are for claims, which never run, so they need no permission.
pub spec fn State.saved_release(self, song_id: Str, number: Int) -> Release? {
  @releases.row((song_id, number))
}

pub spec fn State.saved_part(self, song_id: Str, number: Int, part_id: Str) -> Part? {
  made = (try @saved_release(song_id, number)).arrangement
  if made.voice.id == part_id { made.voice } else { made.parts.first_where(it => it.id == part_id) }
}

// ## Parts

// Permission to read one singer's or instrument's parts. Only this module can make one.
pub check PartReader { pub readonly user_id: Text, pub readonly part_id: Text }

// All that a musician may see of a release: what it is, and their own part.
pub data Issue {
  number: Int,
  heading: Heading,
  shift: Shift,
  singer_id: Text,
  singer: Text,
  message: Text,
  released_at: Moment,
  part: Part,
}

// The ids of the people who play that instrument, or of the account that's that singer's.
pub fn State.performer_ids(self, part_id: Str) -> List<Text> {
  var ids: List<Text> = @instruments.get(part_id)?.player_ids else []
  if @singers.get(part_id)?.account_id is some(id) { ids.push(id) }
  ids
}

pub spec fn State.is_given(self, user_id: Str, part_id: Str) -> Bool {
  (@instruments.row(part_id) is some(instrument) and instrument.player_ids.has(user_id))
    or (@singers.row(part_id) is some(singer) and singer.account_id == user_id)
}

pub fn State.performs(self, user_id: Str, part_id: Str) -> Bool {
  claim result == @is_given(user_id, part_id)

  @performer_ids(part_id).has(user_id)
}

// The ids of the instruments that they play, and of the singers that they are.
pub fn State.part_ids(self, user: User) -> List<Text> {
  claim every id: Text { result.has(id) == @is_given(user.id, id) }

  (@instruments.all().keys() + @singers.all().keys()).filter(id => @performs(user.id, id))
}

pub fn State.reader(self, user: User, part_id: Str) -> PartReader {
  claim succeeds == (user.role >= 5 or @is_given(user.id, part_id))
  claim if succeeds { result.part_id == part_id and result.user_id == user.id }

  if user.role < Role.director.rank() and not @performs(user.id, part_id) { fail no_such_part() }
  PartReader { user_id: user.id, part_id }
}

// This is the same for someone else's part as for one that doesn't exist.
pub fn no_such_part() -> calls.CallError {
  calls.not_found("There's no such part for you to read.")
}

// The song id and number of each release that has this part, in order.
pub fn State.issued_to(self, reader: PartReader) -> List<(Text, Int)> {
  claim every song_id: Text {
    every number: Int {
      result.has((song_id, number)) == (@saved_part(song_id, number, reader.part_id) is not none)
    }
  }

  claim every i in 0..result.size {
    every j in 0..i { result[j] < result[i] }
  }

  @releases.all_with_key(it => it.part, reader.part_id).keys()
}

// The song id and singer id of each of those releases.
pub fn State.songs_issued_to(self, reader: PartReader) -> List<(Text, Text)> {
  claim every song_id: Text {
    every singer_id: Text {
      result.has((song_id, singer_id)) == @has_had_part(song_id, singer_id, reader.part_id)
    }
  }

  @issued_to(reader)
    .map(((song_id, number)) => (copy song_id, @singer_of(song_id, number) else never))
}

pub spec fn State.has_had_part(self, song_id: Str, singer_id: Str, part_id: Str) -> Bool {
  any number: Int {
    @singer_of(song_id, number) == singer_id and @saved_part(song_id, number, part_id) is not none
  }
}

pub fn State.issue(self, reader: PartReader, song_id: Str, number: Int) -> Issue? {
  claim result?.part == @saved_part(song_id, number, reader.part_id)
  claim if result is some(found) {
    found.number == number
      and found.part.id == reader.part_id
      and @saved_release(song_id, number) is some(release)
      and (found.part == release.arrangement.voice or release.arrangement.parts.has(found.part))
      and found.heading == release.arrangement.heading
      and found.shift == release.arrangement.shift
      and found.singer_id == release.arrangement.voice.id
      and found.singer == release.arrangement.voice.name
      and found.message == release.message
  }

  release = try @releases.get((song_id, number))
  Arrangement { heading, shift, voice, parts } = release.arrangement
  part = if voice.id == reader.part_id {
    voice
  } else {
    try parts.first_where(it => it.id == reader.part_id)
  }

  Issue {
    number,
    heading,
    shift,
    singer_id: voice.id,
    singer: voice.name,
    message: release.message,
    released_at: release.released_at,
    part,
  }
}

pub fn State.is_issued(self, reader: PartReader, song_id: Str, number: Int) -> Bool {
  claim result == (@saved_part(song_id, number, reader.part_id) is not none)

  @releases.read((song_id, number), release => {
    release.arrangement.voice.id == reader.part_id or release.arrangement.has_part(reader.part_id)
  }) else false
}

// The name that a release has for its singer. Returns none unless it has the reader's part.
pub fn State.singer_name(self, reader: PartReader, song_id: Str, number: Int) -> Text? {
  if not @is_issued(reader, song_id, number) { return none }
  @releases.read((song_id, number), release => Text(release.arrangement.voice.name))
}

// The part to play from. Returns none if nothing is on the stands, or that has no such part.
pub fn State.current_issue(self, reader: PartReader, song_id: Str, singer_id: Str) -> Issue? {
  // Which release it's from doesn't depend on who's reading.
  claim if result is some(found) { @number_on_stands(song_id, singer_id) == found.number }

  @issue(reader, song_id, try @number_on_stands(song_id, singer_id))
}

pub fn State.has_read(self, reader: PartReader, song_id: Str, number: Int) -> Bool {
  @receipts.has((song_id, reader.part_id, reader.user_id, number))
}
