// A concert's running order. It has no notes of its own, since those come from the stands.
import time
import /share/concert_limits { most_items }
import ./ensemble { Name }

pub data Billing { name: Name, date: time.Date }

// An item has an id since the same song and singer may come twice.
pub data Item { key id: Text, song_id: Text, singer_id: Text }

pub data Concert { billing: Billing, items: List<Item> = [] } where items.size <= most_items

// Whether an item has the song or the singer that has this id.
pub fn Concert.lists(self, id: Str) -> Bool {
  claim result == any it in @items { it.song_id == id or it.singer_id == id }

  @items.any(it => it.song_id == id or it.singer_id == id)
}
