// Reorders a song's phrases or a concert's items. The server saves the result, and the page shows
// it while that's on its way.

// Puts the one that has this id just before another, or else at the end. Returns false if either
// has gone, and the server then refuses the move. Until it does, one whose neighbor has gone is
// shown at the end.
pub fn move_before<T>(edit items: List<T>, id_of: fn(T) -> Text, id: Str, before: Text?) -> Bool {
  from = items.find_where(it => id_of(it) == id) else return false
  neighbor = items.find_where(it => id_of(it) == before)
  to = neighbor else items.size
  moved = items.remove(from)
  items.insert(if to > from { to - 1 } else { to }, moved)
  before is none or neighbor is not none
}
