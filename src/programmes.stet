// The concerts in the store: how they're saved, and who may see what of them.
part of state

// A concert's draft as it was then, so later edits don't show in a booklet.
pub data Published { concert: Concert, at: Moment }

// ## Saving, publishing and removing

pub fn State.save_concert(edit self, id: Str, take concert: Concert) {
  claim @concerts.row(id) is some(stored) and identical(look_inside(stored), concert)

  @concerts.put(id, Private(directors, concert))
}

// A claim in main.stet lists who calls these two.
pub fn State.publish(edit self, id: Str, take publication: Published) {
  @published.put(id, publication)
}

pub fn State.remove_concert(edit self, id: Str) {
  @concerts.remove(id)
  @published.remove(id)
}

// Whether any concert, as drafted or as published, lists the song or the singer that has this id.
// The rule against removing one asks this.
fn State.is_listed(self, id: Str) -> Bool {
  claim result == any concert_id: Text { @concert_lists(concert_id, id) }

  @concerts.all().values().any(stored => look_inside(stored).lists(id))
    or @published.all().values().any(it => it.concert.lists(id))
}

// ## What a director may see

pub fn State.concert_draft(self, director: Staff, id: Str) -> Concert {
  claim succeeds == @concerts.has(id)
  claim if succeeds {
    @concerts.row(id) is some(stored) and result == look_inside(stored)
  }

  open_draft(
    director,
    @concerts.get(id) else fail calls.not_found("That concert has been removed."),
  )
}

// The ids of the concerts that list the song or the singer that has this id.
pub fn State.concerts_listing(self, director: Staff, id: Str) -> List<Text> {
  claim every concert_id: Text { result.has(concert_id) == @concert_lists(concert_id, id) }

  (@concerts.all().keys() + @published.all().keys()).filter(concert_id => {
    (@concerts.get(concert_id) is some(stored) and open_draft(director, stored).lists(id))
      or (@published.get(concert_id) is some(publication) and publication.concert.lists(id))
  })
}

// State's `published` is private, so this is how a director's call reads it.
pub fn State.publication(self, _director: Staff, id: Str) -> Published? { @published.get(id) }

// ## What a musician may see

// An item as every booklet has it. Its names are from its release, since a song's draft is private.
pub data Billed {
  key id: Text,
  song_id: Text,
  singer_id: Text,
  title: Text,
  singer: Text,
  is_withdrawn: Bool,
}

// All that a musician may see of a concert, apart from their own parts.
pub data Programme { billing: Billing, published_at: Moment, items: List<Billed> }

// The id, name and date of each published concert that has an item on their list.
pub fn State.concerts_for(self, user: User) -> List<(Text, Billing)> {
  claim succeeds and every it in result {
    @saved_publication(it.0) is some(saved)
      and it.1 == saved.concert.billing
      and @takes_part(user.id, saved.concert)
  }

  claim every id: Text {
    if succeeds and @saved_publication(id) is some(saved) and @takes_part(user.id, saved.concert) {
      any it in result { it.0 == id }
    }
  }

  theirs = @songs_of(user)
  @published.all()
    .to_list()
    .filter(it => has_any(it.1.concert, theirs))
    .map(((id, publication)) => (copy id, copy publication.concert.billing))
}

pub fn State.programme(self, user: User, id: Str) -> Programme {
  claim succeeds == @may_open(user, id)
  claim if succeeds {
    @saved_publication(id) is some(saved)
      and result.billing == saved.concert.billing
      and result.published_at == saved.at
      and result.items.size == saved.concert.items.size
      and every i, it in saved.concert.items { @is_billed_as(it, result.items[i]) }
  }

  Published { concert, at } = @published.get(id) else fail no_such_concert()
  if user.role < Role.director.rank() and not has_any(concert, @songs_of(user)) {
    fail no_such_concert()
  }

  Programme {
    billing: concert.billing,
    published_at: at,
    items: concert.items.map(it => @billed(it)),
  }
}

// This is the same for a draft, or for someone else's concert, as for one that doesn't exist.
fn no_such_concert() -> calls.CallError {
  calls.not_found("There's no such concert for you to read.")
}

// The song id and singer id of each entry on their list.
fn State.songs_of(self, user: User) -> Set<(Text, Text)> {
  claim succeeds and every song_id: Text {
    every singer_id: Text {
      result.has((song_id, singer_id)) == @is_on_list(user.id, song_id, singer_id)
    }
  }

  var theirs = List<(Text, Text)>()
  part_ids = @part_ids(user)
  for done, part_id in part_ids {
    invariant every song_id: Text {
      every singer_id: Text {
        theirs.has((song_id, singer_id))
          == any id in part_ids[..done] { @has_had_part(song_id, singer_id, id) }
      }
    }

    theirs.append(@songs_issued_to(@reader(user, part_id)))
  }

  Set.of(theirs)
}

fn has_any(concert: Concert, songs: Set<(Text, Text)>) -> Bool {
  claim result == any it in concert.items { songs.has((it.song_id, it.singer_id)) }

  concert.items.any(it => songs.has((copy it.song_id, copy it.singer_id)))
}

fn State.billed(self, item: Item) -> Billed {
  claim @is_billed_as(item, result)

  Item { id, song_id, singer_id } = item
  current = @number_on_stands(song_id, singer_id)
  number = current
    else @last_number(song_id, singer_id)
    else panic("it was on the stands, and its song stays")
  @releases.read((song_id, number), release => Billed {
    id,
    song_id,
    singer_id,
    title: release.arrangement.heading.title,
    singer: release.arrangement.voice.name,
    is_withdrawn: current is none,
  }) else never
}

// The number of a singer's last release of a song.
fn State.last_number(self, song_id: Str, singer_id: Str) -> Int? {
  claim if result is some(number) { @singer_of(song_id, number) == singer_id }

  for number in reverse 1..=@latest_number(song_id) {
    if @singer_of(song_id, number) == singer_id { return number }
  }

  none
}

// ## What the claims mean

// This is for claims, which never run, so it needs no permission.
pub spec fn State.saved_publication(self, id: Str) -> Published? { @published.row(id) }

spec fn State.concert_lists(self, concert_id: Str, id: Str) -> Bool {
  (@concerts.row(concert_id) is some(stored) and look_inside(stored).lists(id))
    or (@published.row(concert_id) is some(publication) and publication.concert.lists(id))
}

pub spec fn State.may_open(self, user: User, id: Str) -> Bool {
  @saved_publication(id) is some(saved) and (user.role >= 5 or @takes_part(user.id, saved.concert))
}

pub spec fn State.takes_part(self, user_id: Str, concert: Concert) -> Bool {
  any it in concert.items { @is_on_list(user_id, it.song_id, it.singer_id) }
}

// Whether any release of this song for this singer has had one of their parts.
pub spec fn State.is_on_list(self, user_id: Str, song_id: Str, singer_id: Str) -> Bool {
  any part_id: Text {
    @is_given(user_id, part_id) and @has_had_part(song_id, singer_id, part_id)
  }
}

// Whether it's this item, with the names that are on the stands, or else those in a release for it.
pub spec fn State.is_billed_as(self, item: Item, shown: Billed) -> Bool {
  current = @number_on_stands(item.song_id, item.singer_id)
  shown.id == item.id
    and shown.song_id == item.song_id
    and shown.singer_id == item.singer_id
    and shown.is_withdrawn == (current is none)
    and any number: Int {
      (current is none or current == number)
        and @saved_release(item.song_id, number)?.arrangement is some(made)
        and made.voice.id == item.singer_id
        and shown.title == made.heading.title
        and shown.singer == made.voice.name
    }
}
