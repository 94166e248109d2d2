// Says which of a part's phrases are marked as having a new place in the order.
//
// Each list here has an entry for each of the later part's phrases. `was_at` has its position in
// the earlier part, or none if it's new.
part of changes

// A phrase that has kept its place is never marked. Nor is one that's in the longest sequence of
// phrases that are still in their old order.
fn find_reordered(before: [Line], after: [Line]) -> List<Bool> {
  claim result.size == after.size and keeps_order(before, after, result)
  claim every i, is_reordered in result {
    if is_reordered { has_new_place(before, after, i) }
  }

  was_at = after.map(line => before.find_where(it => it.phrase.id == line.phrase.id))
  prove identical(was_at, after.map(line => position(before, line)))
  kept_place = List.filled_by(after.size, i => has_kept_place(was_at, i))
  in_sequence = longest_sequence_in_old_order(before.size, was_at, kept_place)

  // The sequence comes from `diff.items`, which is only tested. So a phrase that it has left out of
  // order is marked too.
  List.filled_by(after.size, i => {
    was_at[i] is not none
      and not kept_place[i]
      and (not in_sequence[i] or has_crossed(was_at, i, in_sequence))
  })
}

// Places are counted among just the phrases that both parts have.
fn has_kept_place(was_at: [Int?], i: Int) -> Bool {
  at = was_at[i] else return false
  was_at[..i].count(it => it is not none) == was_at.count(it => it is some(other) and other < at)
}

// Whether phrase i is now on the other side of any phrase that's in the group.
fn has_crossed(was_at: [Int?], i: Int, in_group: [Bool]) -> Bool {
  at = was_at[i] else return false
  for j, other_at in was_at {
    if in_group[j]
        and j != i
        and other_at is some(other)
        and (if j < i { other >= at } else { other <= at }) {
      return true
    }
  }

  false
}

// It has each phrase that has kept its place, and as many others as are still in order with those.
fn longest_sequence_in_old_order(
  size_before: Int,
  was_at: [Int?],
  kept_place: [Bool],
) -> List<Bool> {
  // A phrase that has crossed one of those can't be in it, so it's treated as if it were new.
  candidate_was_at = List.filled_by(was_at.size, i => {
    if has_crossed(was_at, i, kept_place) { none } else { was_at[i] }
  })

  steps = diff.items(List.filled_by(size_before, at => some(Int(at))), candidate_was_at)
  List.filled_by(was_at.size, i => {
    kept_place[i] or steps.any(it => it is :same(_, now) and now == i)
  })
}
