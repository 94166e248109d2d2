// Marks what has changed in a part since an earlier one.
import diff
import /share/note { Note }
import ./arrangement { Line }
import ./shifting { Octaves }

// A rewritten phrase may have moved as well. `at` has the positions of the notes that differ once
// that's allowed for, and `dropped_at` those of the earlier notes that have gone.
pub type Change =
  | unchanged
  | added
  | moved(by: Int)
  | rewritten(by: Int, at: List<Int>, dropped_at: List<Int>)

// `was` has the earlier notes, if there were any.
pub data MarkedLine {
  key phrase_id: Text,
  label: Text,
  words: Text,
  octaves: Octaves,
  notes: List<Note>,
  was: List<Note>,
  change: Change,
  is_reworded: Bool,
  is_reordered: Bool,
}

// `removed` has the labels of the phrases that are no longer in the part.
pub data Marked { lines: List<MarkedLine> = [], removed: List<Text> = [] }

// The same phrases before any shift, for a part that has no earlier one to be compared with.
pub fn as_written(lines: [Line]) -> List<Line> {
  lines.map(line => Line { phrase: line.phrase, octaves: 0, notes: line.phrase.notes })
}

pub fn mark(before: [Line], after: [Line]) -> Marked {
  // Marking leaves the notes as they were released.
  claim result.lines.size == after.size
  claim every i in 0..after.size { result.lines[i].notes == after[i].notes }

  // A phrase is only shown as unchanged if the musician had it before, at the same pitches.
  claim every i in 0..after.size {
    if result.lines[i].change is :unchanged {
      any earlier in before {
        earlier.phrase.id == after[i].phrase.id and is_moved_by(earlier.notes, after[i].notes, 0)
      }
    }
  }

  reordered = reordered_ids(before, after)
  removed = before.filter(earlier => not after.any(line => line.phrase.id == earlier.phrase.id))
  Marked {
    lines: after.map(line => mark_line(before, line, reordered.has(line.phrase.id))),
    removed: removed.map(line => Text(line.phrase.label)),
  }
}

fn mark_line(before: [Line], line: Line, is_reordered: Bool) -> MarkedLine {
  phrase = line.phrase
  found = before.first_where(it => it.phrase.id == phrase.id)
  MarkedLine {
    phrase_id: phrase.id,
    label: phrase.label,
    words: phrase.words,
    octaves: line.octaves,
    notes: line.notes,
    was: found?.notes else [],
    change: if found is some(earlier) { change_between(earlier, line) } else { :added },
    is_reworded: found is some(earlier)
      and (earlier.phrase.label != phrase.label or earlier.phrase.words != phrase.words),
    is_reordered,
  }
}

fn change_between(earlier: Line, line: Line) -> Change {
  claim (result is :unchanged) == is_moved_by(earlier.notes, line.notes, 0)
  claim if result is :moved(by) { is_moved_by(earlier.notes, line.notes, by) }

  by = first_pitch(line.notes) - first_pitch(earlier.notes)
  if not is_moved_by(earlier.notes, line.notes, by) { return rewriting(earlier, line) }
  if by == 0 { :unchanged } else { :moved(by) }
}

fn is_moved_by(before: [Note], after: [Note], by: Int) -> Bool {
  claim result
    == (before.size == after.size
      and every i in 0..after.size { after[i].pitch == before[i].pitch + by })

  if before.size != after.size { return false }
  for i in 0..after.size {
    if after[i].pitch != before[i].pitch + by { return false }
  }

  true
}

// A new shift changes every note, so this looks past it to the notes that the director retyped.
fn rewriting(earlier: Line, line: Line) -> Change {
  claim result is :rewritten(_, _, _)

  by = distance_from_written(line) - distance_from_written(earlier)
  var at = List<Int>(), dropped_at = List<Int>()
  for step in diff.items(
    earlier.notes.map(it => it.pitch + by),
    line.notes.map(it => Int(it.pitch)),
  ) {
    match step {
      :added(position) => at.push(position)
      :removed(position) => dropped_at.push(position)
      :same(_, _) => {}
    }
  }

  :rewritten(by, at, dropped_at)
}

fn distance_from_written(line: Line) -> Int {
  first_pitch(line.notes) - first_pitch(line.phrase.notes)
}

fn first_pitch(notes: [Note]) -> Int { notes.first()?.pitch else 0 }

// The fewest phrases that would have to be moved to give the new order.
fn reordered_ids(before: [Line], after: [Line]) -> List<Text> {
  (old_ids, new_ids) =
    (before.map(line => copy line.phrase.id), after.map(line => copy line.phrase.id))
  diff.items(old_ids, new_ids).filter_map(step => {
    :added(position) = step else return none
    if old_ids.has(new_ids[position]) { some(copy new_ids[position]) } else { none }
  })
}
