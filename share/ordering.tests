// The order that a, b and c are left in, and whether the move was found.
fn after_moving(id: Str, before: Text?) -> (Text, Bool) {
  var items: List<Text> = ["a", "b", "c"]
  is_found = move_before(edit items, it => it, id, before)
  (items.join(" "), is_found)
}

test after_moving {
  "a", "c"    => ("b a c", true)
  "c", "a"    => ("c a b", true)
  "a", "b"    => ("a b c", true)
  "b", "b"    => ("a b c", true)
  "a", none   => ("b c a", true)
  "c", none   => ("a b c", true)
  "gone", "a" => ("a b c", false)
  "a", "gone" => ("b c a", false)
}
