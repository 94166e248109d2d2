// Says how one phrase's notes differ from those that it had in an earlier part.
part of changes

// A respelled phrase has the same pitches. A rewritten one may have moved as well. `at` has the
// positions of the notes that differ once that's allowed for, and `dropped_at` those of the earlier
// notes that have gone.
pub type Change =
  | unchanged
  | added
  | respelled(at: List<Int>)
  | moved(by: Int)
  | rewritten(by: Int, at: List<Int>, dropped_at: List<Int>)

fn compare_phrases(earlier: Line, line: Line) -> Change {
  claim result.is_true_of(earlier.notes, line.notes)

  by = first_pitch(line.notes) - first_pitch(earlier.notes)
  if not is_moved_by(earlier.notes, line.notes, by) {
    return compare_rewritten_phrases(earlier, line)
  }

  if by != 0 { return :moved(by) }
  at = List.filled_by(line.notes.size, i => Int(i)).filter(i => earlier.notes[i] != line.notes[i])
  if at.is_empty() { :unchanged } else { :respelled(at) }
}

fn is_moved_by(before: [Note], after: [Note], by: Int) -> Bool {
  claim result
    == (before.size == after.size
      and every i in 0..after.size { after[i].pitch == before[i].pitch + by })

  if before.size != after.size { return false }
  for i in 0..after.size {
    if after[i].pitch != before[i].pitch + by { return false }
  }

  true
}

// A new shift changes every note, so this looks past it to the notes that the director retyped. But
// they may have retyped it in another key or octave, so the notes have to bear out the move.
fn compare_rewritten_phrases(earlier: Line, line: Line) -> Change {
  claim result is :rewritten(_, _, _)
  claim if earlier.notes.size == line.notes.size and result is :rewritten(by, _, _) {
    shift = distance_from_written(line) - distance_from_written(earlier)
    with_shift = count_moved(earlier.notes, line.notes, shift)
    is_borne_out =
      with_shift > count_moved(earlier.notes, line.notes, 0) and 2 * with_shift >= line.notes.size
    by == if is_borne_out { shift } else { 0 }
  }

  moved = align_notes(
    earlier.notes,
    line.notes,
    distance_from_written(line) - distance_from_written(earlier),
  )
  unmoved = align_notes(earlier.notes, line.notes, 0)
  has_moved =
    moved.kept > unmoved.kept and 2 * moved.kept >= min(earlier.notes.size, line.notes.size)
  best = if has_moved { moved } else { unmoved }
  :rewritten(best.by, best.at, best.dropped_at)
}

// Two runs of notes side by side, with the earlier moved `by` so much. `kept` counts those that
// match, and `at` and `dropped_at` are as in a Change.
data Alignment { by: Int, kept: Int = 0, at: List<Int> = [], dropped_at: List<Int> = [] }

// If there are as many notes as before, they're compared place by place.
fn align_notes(before: [Note], after: [Note], by: Int) -> Alignment {
  claim result.by == by
  claim if before.size == after.size {
    result.kept == count_moved(before, after, by)
      and result.dropped_at == result.at
      and has_new_pitches(result.at, before, after, by)
  }

  if before.size != after.size { return align_notes_by_diff(before, after, by) }
  at = List.filled_by(after.size, i => Int(i)).filter(i => after[i].pitch != before[i].pitch + by)
  Alignment { by, kept: after.size - at.size, at, dropped_at: at }
}

// Nothing can say for sure which notes were added or dropped, so this keeps as many as it can.
fn align_notes_by_diff(before: [Note], after: [Note], by: Int) -> Alignment {
  var found = Alignment { by }
  for step in diff.items(before.map(it => it.pitch + by), after.map(it => Int(it.pitch))) {
    match step {
      :added(position) => found.at.push(position)
      :removed(position) => found.dropped_at.push(position)
      :same(_, _) => found.kept += 1
    }
  }

  found
}

fn distance_from_written(line: Line) -> Int {
  first_pitch(line.notes) - first_pitch(line.phrase.notes)
}

fn first_pitch(notes: [Note]) -> Int { notes.first()?.pitch else 0 }
