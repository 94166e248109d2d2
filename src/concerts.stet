// The concerts that directors draft and publish.
import calls { Edit, Seen }
import unicode
import server/backend { Staff, Tx }
import ../share/bidi { isolate }
import ../share/concert_limits { most_items }
import ../share/ordering { move_before }
import ../share/wording { quoted, song_for_singer }
import ./history { OnStands }
import ./music/concert { Billing, Concert, Item }
import ./state { Published, State }

pub data Publication { billing: Billing, items: List<Item>, at: Moment }

// A director who publishes or removes a concert sends this back. It leaves out the releases, since
// a concert follows the stands.
pub data Listed { key id: Text, billing: Billing, items: List<Item>, published: Publication? }

// Someone who has yet to say that they've read one of their parts.
pub data Awaited { name: Text, part_name: Text }

// An item, with its song and singer as they're called now. `on_stands` is none if its release is
// missing.
pub data Slot {
  key id: Text,
  song_id: Text,
  singer_id: Text,
  title: Text,
  singer: Text,
  on_stands: OnStands?,
  awaited: List<Awaited>,
}

// These come in one reply, so that the items on the screen are those that are sent back.
// `published` is empty unless its items differ from the draft's.
pub data Plan { concert: Listed, drafted: List<Slot>, published: List<Slot> }

export query list(director: Staff, db: State) -> List<Listed> {
  db.concerts.all()
    .keys()
    .map(id => listed(director, db, id))
    .sorted_by(it => (it.billing.date, unicode.lower(it.billing.name)))
}

export query plan(director: Staff, db: State, id: Text) -> Plan {
  // The director is shown the very items that they'd publish, in order.
  claim if succeeds {
    result.concert.id == id
      and result.drafted.size == result.concert.items.size
      and every i, it in result.concert.items {
        result.drafted[i].song_id == it.song_id and result.drafted[i].singer_id == it.singer_id
      }
  }

  concert = listed(director, db, id)
  published: List<Item> = if concert.published is some(it) and it.items != concert.items {
    it.items
  } else {
    []
  }

  Plan {
    concert,
    drafted: concert.items.map(it => slot(director, db, it)),
    published: published.map(it => slot(director, db, it)),
  }
}

export mutation add(_: Staff, edit db: State, edit tx: Tx, billing: Billing) -> Text {
  id = tx.new_id()
  db.save_concert(id, Concert { billing })
  id
}

export mutation update(
  director: Staff,
  edit db: State,
  id: Text,
  billing: Edit<Billing>,
) -> Billing {
  draft = db.concert_draft(director, id)
  edited = billing.over(draft.billing)
  db.save_concert(id, Concert { ..draft, billing: edited })
  edited
}

export mutation add_item(
  director: Staff,
  edit db: State,
  edit tx: Tx,
  id: Text,
  song_id: Text,
  singer_id: Text,
) -> Text {
  draft = db.concert_draft(director, id)
  if not db.songs.has(song_id) { fail calls.invalid("That song has been removed.") }
  if not db.singers.has(singer_id) { fail calls.invalid("That singer has been removed.") }
  if draft.items.size >= most_items {
    fail calls.invalid("A concert can have up to {most_items} items.")
  }

  item_id = tx.new_id()
  db.save_concert(id, Concert {
    ..draft,
    items: draft.items + [Item { id: item_id, song_id, singer_id }],
  })

  item_id
}

// Puts an item just before another, or else at the end.
export mutation move_item(director: Staff, edit db: State, id: Text, item_id: Text, before: Text?) {
  draft = db.concert_draft(director, id)
  var items: List<Item> = copy draft.items
  if not move_before(edit items, it => it.id, item_id, before) {
    fail calls.not_found("That item has been removed.")
  }

  db.save_concert(id, Concert { ..draft, items })
}

// An item is never edited, so its id says all that the director saw.
export mutation remove_item(director: Staff, edit db: State, id: Text, item_id: Text) {
  draft = db.concert_draft(director, id)
  db.save_concert(id, Concert { ..draft, items: draft.items.filter(it => it.id != item_id) })
}

export mutation publish(director: Staff, edit db: State, edit tx: Tx, seen: Seen<Listed>) {
  // What's published is what the director was looking at, and no other concert changes.
  claim if succeeds {
    db.saved_publication(seen.value.id) is some(saved)
      and saved.concert.billing == seen.value.billing
      and saved.concert.items == seen.value.items
      and saved.at == tx.now
  }

  claim every id: Text {
    id == seen.value.id or db.saved_publication(id) == (old db).saved_publication(id)
  }

  id = seen.value.id
  seen.check_unchanged(
    listed(director, db, id),
    message: "This concert has changed since you saw it. Check it and try again.",
  )
  draft = db.concert_draft(director, id)
  if draft.items.is_empty() { fail calls.invalid("Add an item before you publish.") }
  missing = draft.items.filter(it => db.number_on_stands(it.song_id, it.singer_id) is none)
  if not missing.is_empty() {
    names =
      missing.map(it => slot(director, db, it)).map(it => song_for_singer(it.title, it.singer))
    fail calls.invalid(
      "There's no release on the stands of {Set.of(names).into_list().join(", ")}."
    )
  }

  db.publish(id, Published { concert: draft, at: tx.now })
}

export mutation remove(director: Staff, edit db: State, seen: Seen<Listed>) {
  // Only the concert that the director saw is removed, as they saw it.
  claim db.concerts.differs_only_at((old db).concerts, seen.value.id)
  claim if succeeds and (old db).concerts.has(seen.value.id) {
    draft = (old db).concert_draft(director, seen.value.id)
    draft.billing == seen.value.billing
      and draft.items == seen.value.items
      and (old db).saved_publication(seen.value.id)?.at == seen.value.published?.at
  }

  id = seen.value.id
  if not db.concerts.has(id) { return }
  seen.check_unchanged(listed(director, db, id))
  db.remove_concert(id)
}

// Refuses to remove the song or the singer that has this id, if any concert lists it.
pub fn check_unlisted(director: Staff, db: State, id: Str) {
  listing = db.concerts_listing(director, id)
  if listing.is_empty() { return }
  name = if db.singers.get(id) is some(singer) {
    isolate(singer.name)
  } else {
    quoted(db.draft(director, id).heading.title)
  }

  concerts = list(director, db).filter(it => listing.has(it.id)).map(name_concert).join(", ")
  fail calls.invalid(
    "{name} is listed in {concerts}. Take those items out, and publish again if need be, or else remove the concert."
  )
}

fn name_concert(concert: Listed) -> Text {
  name = concert.billing.name
  if concert.published?.billing.name is some(earlier) and earlier != name {
    "{quoted(name)} (published as {quoted(earlier)})"
  } else {
    quoted(name)
  }
}

fn listed(director: Staff, db: State, id: Str) -> Listed {
  draft = db.concert_draft(director, id)
  Listed {
    id,
    billing: draft.billing,
    items: draft.items,
    published: db.publication(director, id)
      .map(it => Publication { billing: it.concert.billing, items: it.concert.items, at: it.at }),
  }
}

fn slot(director: Staff, db: State, item: Item) -> Slot {
  Item { id, song_id, singer_id } = item
  on_stands = history.on_stands(director, db, song_id, singer_id)
  desks = on_stands.map(it => history.desks_of(director, db, song_id, it.summary.number)) else []
  Slot {
    id,
    song_id,
    singer_id,
    title: db.draft(director, song_id).heading.title,
    singer: db.singers.get(singer_id)?.name else panic("a singer stays while a concert lists them"),
    on_stands,
    awaited: desks.flat_map(desk => {
      desk.readers
        .filter(it => not it.has_read)
        .map(it => Awaited { name: it.name, part_name: desk.part_name })
    }),
  }
}
