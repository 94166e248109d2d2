// The concerts that directors draft.
import calls { Edit, Seen }
import unicode
import server/backend { Staff, Tx }
import ../share/concert_limits { most_items }
import ./music/concert { Billing, Concert, Item }
import ./state { State }

// A director who removes a concert sends this back.
pub data Listed { key id: Text, billing: Billing, items: List<Item> }

// An item, with its song and singer as they're called now.
pub data Slot { key id: Text, song_id: Text, singer_id: Text, title: Text, singer: Text }

// These come in one reply, so that the items on the screen are those that are sent back.
pub data Plan { concert: Listed, drafted: List<Slot> }

export query list(director: Staff, db: State) -> List<Listed> {
  db.concerts.all()
    .keys()
    .map(id => listed(director, db, id))
    .sorted_by(it => (it.billing.date, unicode.lower(it.billing.name)))
}

export query plan(director: Staff, db: State, id: Text) -> Plan {
  concert = listed(director, db, id)
  Plan { concert, drafted: concert.items.map(it => slot(director, db, it)) }
}

export mutation add(_: Staff, edit db: State, edit tx: Tx, billing: Billing) -> Text {
  id = tx.new_id()
  db.save_concert(id, Concert { billing })
  id
}

export mutation update(
  director: Staff,
  edit db: State,
  id: Text,
  billing: Edit<Billing>,
) -> Billing {
  draft = db.concert_draft(director, id)
  edited = billing.over(draft.billing)
  db.save_concert(id, Concert { ..draft, billing: edited })
  edited
}

export mutation add_item(
  director: Staff,
  edit db: State,
  edit tx: Tx,
  id: Text,
  song_id: Text,
  singer_id: Text,
) -> Text {
  draft = db.concert_draft(director, id)
  if not db.songs.has(song_id) { fail calls.invalid("That song has been removed.") }
  if not db.singers.has(singer_id) { fail calls.invalid("That singer has been removed.") }
  if draft.items.size >= most_items {
    fail calls.invalid("A concert can have up to {most_items} items.")
  }

  item_id = tx.new_id()
  db.save_concert(id, Concert {
    ..draft,
    items: draft.items + [Item { id: item_id, song_id, singer_id }],
  })

  item_id
}

// Puts an item just before another, or else at the end.
export mutation move_item(director: Staff, edit db: State, id: Text, item_id: Text, before: Text?) {
  draft = db.concert_draft(director, id)
  from = position(draft, item_id)
  to = if before is some(next_id) { position(draft, next_id) } else { draft.items.size }
  var items: List<Item> = copy draft.items
  moved = items.remove(from)
  items.insert(if to > from { to - 1 } else { to }, moved)
  db.save_concert(id, Concert { ..draft, items })
}

// An item is never edited, so its id says all that the director saw.
export mutation remove_item(director: Staff, edit db: State, id: Text, item_id: Text) {
  draft = db.concert_draft(director, id)
  db.save_concert(id, Concert { ..draft, items: draft.items.filter(it => it.id != item_id) })
}

export mutation remove(director: Staff, edit db: State, seen: Seen<Listed>) {
  id = seen.value.id
  if not db.concerts.has(id) { return }
  seen.check_unchanged(listed(director, db, id))
  db.concerts.remove(id)
}

// Refuses to remove the song or the singer that has this id, if any concert lists it.
pub fn check_unlisted(director: Staff, db: State, id: Str, name: Str) {
  listing = list(director, db).filter(it => db.concert_draft(director, it.id).lists(id))
  if listing.is_empty() { return }
  names = listing.map(it => "“{it.billing.name}”").join(", ")
  fail calls.invalid("{name} is listed in {names}. Take those items out first.")
}

fn listed(director: Staff, db: State, id: Str) -> Listed {
  draft = db.concert_draft(director, id)
  Listed { id, billing: draft.billing, items: draft.items }
}

fn position(draft: Concert, item_id: Str) -> Size {
  draft.items.find_where(it => it.id == item_id)
    else fail calls.not_found("That item has been removed.")
}

fn slot(director: Staff, db: State, item: Item) -> Slot {
  Item { id, song_id, singer_id } = item
  Slot {
    id,
    song_id,
    singer_id,
    title: db.draft(director, song_id).heading.title,
    singer: db.singers.get(singer_id)?.name else panic("a singer stays while a concert lists them"),
  }
}
