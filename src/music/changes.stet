// Marks what has changed in a part since an earlier one.
import diff
import /share/note { Note }
import ./arrangement { Line, Part }
import ./shifting { Octaves }

// A rewritten phrase may have moved as well. `at` has the positions of the notes that differ once
// that's allowed for, and `dropped_at` those of the earlier notes that have gone.
pub type Change =
  | unchanged
  | added
  | moved(by: Int)
  | rewritten(by: Int, at: List<Int>, dropped_at: List<Int>)

// `was` has the earlier notes, if there were any.
pub data MarkedLine {
  key phrase_id: Text,
  label: Text,
  words: Text,
  octaves: Octaves,
  notes: List<Note>,
  was: List<Note>,
  change: Change,
  is_reworded: Bool,
  is_reordered: Bool,
}

// `removed` has the labels of the phrases that are no longer in the part.
pub data Marked { lines: List<MarkedLine> = [], removed: List<Text> = [] }

// The same phrases before any shift, for a part that has no earlier one to be compared with.
pub fn as_written(lines: [Line]) -> List<Line> {
  claim result.size == lines.size and every i in 0..lines.size {
    result[i].phrase == lines[i].phrase and result[i].notes == lines[i].phrase.notes
  }

  lines.map(line => Line { phrase: line.phrase, octaves: 0, notes: line.phrase.notes })
}

pub fn mark(before: [Line], after: [Line]) -> Marked {
  claim result.shows(after)
  claim result.marks_changes(before, after)

  is_reordered = find_reordered(before, after)
  removed = before.filter(earlier => not after.any(line => line.phrase.id == earlier.phrase.id))
  Marked {
    lines: List.filled_by(after.size, i => mark_line(before, after[i], is_reordered[i])),
    removed: removed.map(line => Text(line.phrase.label)),
  }
}

// ## What the marks have to be

// Whether these are the lines that it shows, with their names, words and notes, in order.
pub spec fn Marked.shows(self, lines: [Line]) -> Bool {
  @lines.size == lines.size and every i in 0..lines.size { @lines[i].shows(lines[i]) }
}

spec fn MarkedLine.shows(self, line: Line) -> Bool {
  @phrase_id == line.phrase.id
    and @label == line.phrase.label
    and @words == line.phrase.words
    and @octaves == line.octaves
    and @notes == line.notes
}

// Whether someone who knows that part can play each phrase that has no mark just as they know it.
pub spec fn Marked.hides_nothing_from(self, known: Part) -> Bool {
  every line in @lines {
    if line.change is :unchanged and not line.is_reworded and not line.is_reordered {
      any it in known.lines {
        it.phrase.label == line.label
          and it.phrase.words == line.words
          and is_moved_by(it.notes, line.notes, 0)
      }
    }
  }
}

// Whether every change of pitch, name, words or order is marked, and every phrase that has come or
// gone.
pub spec fn Marked.marks_changes(self, before: [Line], after: [Line]) -> Bool {
  (every i in 0..after.size { @lines[i].marks_changes(before, after[i]) })
    and keeps_order(before, after, @lines.map(line => line.is_reordered))
    and @removed == before
      .filter(earlier => position(after, earlier) is none)
      .map(earlier => Text(earlier.phrase.label))
}

spec fn MarkedLine.marks_changes(self, before: [Line], line: Line) -> Bool {
  at = position(before, line) else return @change is :added
  earlier = before[at]
  @change is not :added
    and (@change is :unchanged) == is_moved_by(earlier.notes, line.notes, 0)
    and (if @change is :moved(by) { is_moved_by(earlier.notes, line.notes, by) })
    and @was == earlier.notes
    and @is_reworded
      == not (earlier.phrase.label == line.phrase.label
        and earlier.phrase.words == line.phrase.words)
}

// If two phrases have changed places, at least one of them is marked.
spec fn keeps_order(before: [Line], after: [Line], is_reordered: [Bool]) -> Bool {
  every later in 0..is_reordered.size {
    every sooner in 0..later {
      if position(before, after[sooner]) is some(first)
          and position(before, after[later]) is some(second) {
        first < second or is_reordered[sooner] or is_reordered[later]
      }
    }
  }
}

spec fn position(lines: [Line], line: Line) -> Int? {
  lines.find_where(it => it.phrase.id == line.phrase.id)
}

// ## Finding them

fn mark_line(before: [Line], line: Line, is_reordered: Bool) -> MarkedLine {
  claim result.shows(line) and result.marks_changes(before, line)
  claim result.is_reordered == is_reordered

  phrase = line.phrase
  found = before.first_where(it => it.phrase.id == phrase.id)
  MarkedLine {
    phrase_id: phrase.id,
    label: phrase.label,
    words: phrase.words,
    octaves: line.octaves,
    notes: line.notes,
    was: found?.notes else [],
    change: if found is some(earlier) { change_between(earlier, line) } else { :added },
    is_reworded: found is some(earlier)
      and (earlier.phrase.label != phrase.label or earlier.phrase.words != phrase.words),
    is_reordered,
  }
}

fn change_between(earlier: Line, line: Line) -> Change {
  claim (result is :unchanged) == is_moved_by(earlier.notes, line.notes, 0)
  claim if result is :moved(by) { is_moved_by(earlier.notes, line.notes, by) }
  claim result is not :added

  by = first_pitch(line.notes) - first_pitch(earlier.notes)
  if not is_moved_by(earlier.notes, line.notes, by) { return rewriting(earlier, line) }
  if by == 0 { :unchanged } else { :moved(by) }
}

fn is_moved_by(before: [Note], after: [Note], by: Int) -> Bool {
  claim result
    == (before.size == after.size
      and every i in 0..after.size { after[i].pitch == before[i].pitch + by })

  if before.size != after.size { return false }
  for i in 0..after.size {
    if after[i].pitch != before[i].pitch + by { return false }
  }

  true
}

// A new shift changes every note, so this looks past it to the notes that the director retyped. But
// they may have retyped it in another key or octave, so the notes have to bear out the move.
fn rewriting(earlier: Line, line: Line) -> Change {
  claim result is :rewritten(_, _, _)

  moved =
    compare(earlier.notes, line.notes, distance_from_written(line) - distance_from_written(earlier))
  in_place = compare(earlier.notes, line.notes, 0)
  has_moved =
    moved.kept > in_place.kept and 2 * moved.kept >= min(earlier.notes.size, line.notes.size)
  best = if has_moved { moved } else { in_place }
  :rewritten(best.by, best.at, best.dropped_at)
}

data Difference { by: Int, kept: Int = 0, at: List<Int> = [], dropped_at: List<Int> = [] }

fn compare(before: [Note], after: [Note], by: Int) -> Difference {
  var found = Difference { by }
  for step in diff.items(before.map(it => it.pitch + by), after.map(it => Int(it.pitch))) {
    match step {
      :added(position) => found.at.push(position)
      :removed(position) => found.dropped_at.push(position)
      :same(_, _) => found.kept += 1
    }
  }

  found
}

fn distance_from_written(line: Line) -> Int {
  first_pitch(line.notes) - first_pitch(line.phrase.notes)
}

fn first_pitch(notes: [Note]) -> Int { notes.first()?.pitch else 0 }

// Says of each line whether it has a new place. `diff.items` is only tested, so this also marks any
// phrase that it has left out of order.
fn find_reordered(before: [Line], after: [Line]) -> List<Bool> {
  claim result.size == after.size and keeps_order(before, after, result)

  proposed = reordered_ids(before, after)
  var flags = List<Bool>(), last_kept = -1
  for done, line in after {
    invariant flags.size == done and keeps_order(before, after, flags)
    invariant every i in 0..done {
      if position(before, after[i]) is some(at) { flags[i] or at <= last_kept }
    }

    at = before.find_where(it => it.phrase.id == line.phrase.id) else {
      flags.push(false)
      continue
    }

    is_moved = proposed.has(line.phrase.id) or at <= last_kept
    if not is_moved { last_kept = at }
    flags.push(is_moved)
  }

  flags
}

// The fewest phrases that would have to be moved to give the new order.
fn reordered_ids(before: [Line], after: [Line]) -> List<Text> {
  (old_ids, new_ids) =
    (before.map(line => copy line.phrase.id), after.map(line => copy line.phrase.id))
  diff.items(old_ids, new_ids).filter_map(step => {
    :added(position) = step else return none
    if old_ids.has(new_ids[position]) { some(copy new_ids[position]) } else { none }
  })
}
