// Marks what has changed in a part since any of several earlier ones.
import diff
import /share/compass { Clef }
import /share/note { Note }
import ./arrangement { Line, Part }
import ./shifting { Octaves }

// A part to compare with. `number` is its release's, or 0 for the song as written.
pub data Earlier { number: Int, part: Part }

// A respelled phrase has the same pitches. A rewritten one may have moved as well. `at` has the
// positions of the notes that differ once that's allowed for, and `dropped_at` those of the earlier
// notes that have gone.
pub type Change =
  | unchanged
  | added
  | respelled(at: List<Int>)
  | moved(by: Int)
  | rewritten(by: Int, at: List<Int>, dropped_at: List<Int>)

// How a phrase differs from one earlier part. `was` has the earlier notes, if there were any.
pub data Difference { change: Change, was: List<Note>, is_reworded: Bool, is_reordered: Bool }

fn Difference.is_blank(self) -> Bool {
  @change is :unchanged and not @is_reworded and not @is_reordered
}

// A phrase that's no longer in the part.
pub data Gone { phrase_id: Text, label: Text }

// `since` is the number of the newest of the earlier parts that give this mark.
pub data Mark<T> { since: Int, what: T }

pub data MarkedLine {
  key phrase_id: Text,
  label: Text,
  words: Text,
  octaves: Octaves,
  notes: List<Note>,
  marks: List<Mark<Difference>>,
}

// `since` has the numbers of all the earlier parts, and `old_clefs` their clefs that aren't this
// one's. Those, and the marks, go newest first.
pub data Marked {
  since: List<Int> = [],
  old_clefs: List<Mark<Clef>> = [],
  lines: List<MarkedLine> = [],
  removed: List<Mark<Gone>> = [],
}

// The same phrases before any shift, for a part that has no earlier one to be compared with.
pub fn as_written(part: Part) -> Part {
  claim result.clef == part.clef
  claim result.lines.size == part.lines.size and every i in 0..part.lines.size {
    result.lines[i].phrase == part.lines[i].phrase
      and result.lines[i].notes == part.lines[i].phrase.notes
  }

  Part {
    ..part,
    lines: part.lines.map(line => Line {
      phrase: line.phrase,
      octaves: 0,
      notes: line.phrase.notes,
    }),
  }
}

pub fn mark(earlier: [Earlier], part: Part) -> Marked {
  proved require is_newest_first(earlier)
  claim result.shows(part.lines) and result.since == earlier.map(it => it.number)
  claim result.is_tidy()
  claim every it in earlier { result.marks_changes(it.number, it.part, part) }
  claim every it in earlier { result.hides_nothing_from(it.part) }
  claim if every it in earlier { is_the_same(it.part, part) } { result.is_blank() }
  claim every it in earlier {
    if result.is_blank() and has_distinct_ids(it.part.lines) { is_the_same(it.part, part) }
  }

  // A phrase that's removed and typed again has a new id, which no musician can see.
  differing = earlier.filter(it => not read_alike(it.part.lines, part.lines))
  marked = Marked {
    since: earlier.map(it => it.number),
    old_clefs: old_clefs(earlier, part.clef),
    lines: mark_lines(differing, part.lines),
    removed: removed(differing, part.lines),
  }

  prove every it in earlier {
    if marked.is_blank() and has_distinct_ids(it.part.lines) {
      have_same_phrases(it.part.lines, part.lines)
    }
  } by {
    no_marks_mean_no_change(marked, it.number, it.part, part)
  }

  marked
}

// ## What the marks have to be

pub spec fn is_newest_first(earlier: [Earlier]) -> Bool {
  every i in 0..earlier.size {
    every j in 0..i { earlier[j].number > earlier[i].number }
  }
}

// Whether these are the lines that it shows, with their names, words and notes, in order.
pub spec fn Marked.shows(self, lines: [Line]) -> Bool {
  @lines.size == lines.size and every i in 0..lines.size { @lines[i].shows(lines[i]) }
}

spec fn MarkedLine.shows(self, line: Line) -> Bool {
  @phrase_id == line.phrase.id
    and @label == line.phrase.label
    and @words == line.phrase.words
    and @octaves == line.octaves
    and @notes == line.notes
}

// Whether someone who knows that part can play each phrase that has no mark just as they know it.
pub spec fn Marked.hides_nothing_from(self, known: Part) -> Bool {
  every line in @lines {
    if line.marks.is_empty() {
      any it in known.lines {
        it.phrase.label == line.label and it.phrase.words == line.words and it.notes == line.notes
      }
    }
  }
}

// Whether the page says "Nothing has changed".
pub spec fn Marked.is_blank(self) -> Bool {
  @old_clefs.is_empty() and @removed.is_empty() and every line in @lines { line.marks.is_empty() }
}

// Whether they have the same clef, and the same names, words, pitches and spelling in each place.
pub spec fn is_the_same(before: Part, after: Part) -> Bool {
  before.clef == after.clef and have_same_phrases(before.lines, after.lines)
}

spec fn have_same_phrases(before: [Line], after: [Line]) -> Bool {
  before.size == after.size and every i in 0..after.size { is_same_phrase(before[i], after[i]) }
}

spec fn is_same_phrase(earlier: Line, line: Line) -> Bool {
  earlier.phrase.label == line.phrase.label
    and earlier.phrase.words == line.phrase.words
    and earlier.notes == line.notes
}

// The store gives each phrase a new id, but no claim says so.
pub spec fn has_distinct_ids(lines: [Line]) -> Bool {
  every i in 0..lines.size {
    every j in 0..i { lines[j].phrase.id != lines[i].phrase.id }
  }
}

// Whether each mark says something new, and names one of the earlier parts, newest first.
pub spec fn Marked.is_tidy(self) -> Bool {
  (every line in @lines {
    line.is_tidy() and every it in line.marks { @since.has(it.since) }
  })
    and (every i, it in @old_clefs {
      @since.has(it.since) and every j in 0..i { @old_clefs[j].what != it.what }
    })
    and every i, it in @removed {
      @since.has(it.since) and every j in 0..i { @removed[j].what.phrase_id != it.what.phrase_id }
    }
}

spec fn MarkedLine.is_tidy(self) -> Bool {
  every i, it in @marks {
    not it.what.is_blank()
      and every j in 0..i { @marks[j].since > it.since and @marks[j].what != it.what }
  }
}

// Whether every change of clef, pitch, spelling, name, words or order since one earlier part is
// marked, and every phrase that has come or gone. The marks that name that part have to be true of
// it.
pub spec fn Marked.marks_changes(self, since: Int, before: Part, after: Part) -> Bool {
  opaque

  (before.clef == after.clef
      or any it in @old_clefs { it.since >= since and it.what == before.clef })
    and (have_same_phrases(before.lines, after.lines)
      or (marks_lines(@lines, since, before.lines, after.lines)
        and names_gone(@removed, since, before.lines, after.lines)))
    and @is_true_of(since, before, after)
}

spec fn marks_lines(shown: [MarkedLine], since: Int, before: [Line], after: [Line]) -> Bool {
  (every i, line in after {
    is_as_it_was(before, line)
      or any it in shown[i].marks { it.since >= since and it.what.is_true_of(before, line) }
  }) and keeps_order(before, after, shown.map(line => line.marks.any(it => it.what.is_reordered)))
}

spec fn names_gone(named: [Mark<Gone>], since: Int, before: [Line], after: [Line]) -> Bool {
  every line in before {
    position(after, line) is not none
      or any it in named { it.since >= since and it.what.phrase_id == line.phrase.id }
  }
}

spec fn Marked.is_true_of(self, since: Int, before: Part, after: Part) -> Bool {
  (every it in @old_clefs {
    it.what != after.clef and if it.since == since { it.what == before.clef }
  })
    and (every i, line in after.lines {
      every it in @lines[i].marks {
        if it.since == since { it.what.is_true_of(before.lines, line) }
      }
    })
    and every it in @removed {
      if it.since == since { it.what.has_gone(before.lines, after.lines) }
    }
}

spec fn is_as_it_was(before: [Line], line: Line) -> Bool {
  position(before, line) is some(at) and is_same_phrase(before[at], line)
}

spec fn Difference.is_true_of(self, before: [Line], line: Line) -> Bool {
  at = position(before, line) else return @change is :added and @was.is_empty()
  earlier = before[at]
  @change.is_true_of(earlier.notes, line.notes)
    and @was == earlier.notes
    and @is_reworded
      == not (earlier.phrase.label == line.phrase.label
        and earlier.phrase.words == line.phrase.words)
}

// A new spelling is never called a change of pitch, nor the other way round.
spec fn Change.is_true_of(self, before: [Note], after: [Note]) -> Bool {
  has_same_pitches = is_moved_by(before, after, 0)
  match self {
    :unchanged => before == after
    :added => false
    :respelled(at) => has_same_pitches
      and before != after
      and every i: Int { at.has(i) == (0 <= i < after.size and before[i] != after[i]) }
    :moved(by) => not has_same_pitches and is_moved_by(before, after, by)
    :rewritten(_, _, _) => not has_same_pitches
  }
}

spec fn Gone.has_gone(self, before: [Line], after: [Line]) -> Bool {
  (any line in before { line.phrase.id == @phrase_id and line.phrase.label == @label })
    and every line in after { line.phrase.id != @phrase_id }
}

// If two phrases have changed places, at least one of them is marked.
spec fn keeps_order(before: [Line], after: [Line], is_reordered: [Bool]) -> Bool {
  every later in 0..is_reordered.size {
    every sooner in 0..later {
      if position(before, after[sooner]) is some(first)
          and position(before, after[later]) is some(second) {
        first < second or is_reordered[sooner] or is_reordered[later]
      }
    }
  }
}

spec fn position(lines: [Line], line: Line) -> Int? {
  lines.find_where(it => it.phrase.id == line.phrase.id)
}

// With no marks, every phrase was there before, none has gone, and they're in the same order. So
// each is in the place that it had.
proof fn no_marks_mean_no_change(marked: Marked, since: Int, before: Part, after: Part) {
  require marked.shows(after.lines) and marked.marks_changes(since, before, after)
  claim if marked.is_blank() and has_distinct_ids(before.lines) {
    have_same_phrases(before.lines, after.lines)
  }

  if marked.is_blank()
      and has_distinct_ids(before.lines)
      and not have_same_phrases(before.lines, after.lines) {
    places = after.lines.map(line => position(before.lines, line) else -1)
    prove every at in 0..before.lines.size {
      position(after.lines, before.lines[at]) is some(i) and places[i] == at
    }

    rising_places_stay(places, before.lines.size, places.size)
  }
}

proof fn rising_places_stay(places: [Int], size: Int, done: Int) {
  require 0 <= done <= places.size
  require every i in 0..places.size {
    0 <= places[i] < size and every j in 0..i { places[j] < places[i] }
  }

  require every at in 0..size { places.has(at) }
  claim every i in 0..done { places[i] == i }

  if done > 0 {
    rising_places_stay(places, size, done - 1)
    prove places.has(done - 1)
  }
}

// ## Putting the marks from several parts together

fn old_clefs(earlier: [Earlier], clef: Clef) -> List<Mark<Clef>> {
  proved require is_newest_first(earlier)
  claim every it in earlier {
    it.part.clef == clef
      or any found in result { found.since >= it.number and found.what == it.part.clef }
  }

  claim every found in result {
    found.what != clef
      and any it in earlier { found.since == it.number and found.what == it.part.clef }
  }

  claim every i in 0..result.size {
    every j in 0..i { result[j].what != result[i].what }
  }

  clefs = earlier.map(it => Mark { since: it.number, what: it.part.clef })
  newest_of_each(clefs.filter(it => it.what != clef), (a, b) => a == b)
}

fn removed(earlier: [Earlier], after: [Line]) -> List<Mark<Gone>> {
  proved require is_newest_first(earlier)
  claim every it in earlier { names_gone(result, it.number, it.part.lines, after) }
  claim every found in result {
    any it in earlier {
      found.since == it.number and found.what.has_gone(it.part.lines, after)
    }
  }

  claim every i in 0..result.size {
    every j in 0..i { result[j].what.phrase_id != result[i].what.phrase_id }
  }

  var gone = List<Mark<Gone>>()
  for it in earlier { gone.append(gone_since(it, after)) }
  newest_of_each(gone, (a, b) => a.phrase_id == b.phrase_id)
}

fn mark_lines(earlier: [Earlier], after: [Line]) -> List<MarkedLine> {
  proved require is_newest_first(earlier)
  claim result.size == after.size
    and every i, line in result { line.shows(after[i]) and line.is_tidy() }
  claim every it in earlier { marks_lines(result, it.number, it.part.lines, after) }
  claim every i, line in result {
    every found in line.marks {
      any it in earlier {
        found.since == it.number and found.what.is_true_of(it.part.lines, after[i])
      }
    }
  }

  compared = earlier.map(it => Mark { since: it.number, what: differences(it.part.lines, after) })
  List.filled_by(after.size, i => {
    mark_line(after[i], compared.map(it => Mark { since: it.since, what: copy it.what[i] }))
  })
}

fn mark_line(line: Line, found: [Mark<Difference>]) -> MarkedLine {
  proved require every i in 0..found.size {
    every j in 0..i { found[j].since > found[i].since }
  }

  claim result.shows(line) and result.is_tidy()
  claim every it in result.marks { found.has(it) }
  claim every it in found {
    it.what.is_blank()
      or any kept in result.marks { kept.since >= it.since and kept.what == it.what }
  }

  MarkedLine {
    phrase_id: line.phrase.id,
    label: line.phrase.label,
    words: line.phrase.words,
    octaves: line.octaves,
    notes: line.notes,
    marks: newest_of_each(found.filter(it => not it.what.is_blank()), (a, b) => a == b),
  }
}

// Keeps the first of the marks that are alike.
fn newest_of_each<T: Copy + Equal>(
  marks: [Mark<T>],
  are_alike: pure fn(T, T) -> Bool,
) -> List<Mark<T>> {
  proved require every i in 0..marks.size {
    every j in 0..i { marks[j].since >= marks[i].since }
  }

  claim every it in result { marks.has(it) }
  claim every it in marks {
    any first in result {
      first == it or (first.since >= it.since and are_alike(first.what, it.what))
    }
  }

  claim every i in 0..result.size {
    every j in 0..i {
      result[j].since >= result[i].since and not are_alike(result[j].what, result[i].what)
    }
  }

  var kept = List<Mark<T>>()
  for it in marks {
    if not kept.any(newer => are_alike(newer.what, it.what)) { kept.push(it) }
  }

  kept
}

// ## Comparing with one part

fn read_alike(before: [Line], after: [Line]) -> Bool {
  claim result == have_same_phrases(before, after)

  if before.size != after.size { return false }
  for i, line in after {
    (was, now) = (before[i].phrase, line.phrase)
    if was.label != now.label or was.words != now.words or before[i].notes != line.notes {
      return false
    }
  }

  true
}

fn gone_since(earlier: Earlier, after: [Line]) -> List<Mark<Gone>> {
  earlier.part.lines.filter(it => not after.any(line => line.phrase.id == it.phrase.id)).map(it => {
    Mark { since: earlier.number, what: Gone { phrase_id: it.phrase.id, label: it.phrase.label } }
  })
}

fn differences(before: [Line], after: [Line]) -> List<Difference> {
  claim result.size == after.size and every i, it in result { it.is_true_of(before, after[i]) }
  claim keeps_order(before, after, result.map(it => it.is_reordered))

  is_reordered = find_reordered(before, after)
  List.filled_by(after.size, i => difference(before, after[i], is_reordered[i]))
}

fn difference(before: [Line], line: Line, is_reordered: Bool) -> Difference {
  claim result.is_true_of(before, line) and result.is_reordered == is_reordered

  phrase = line.phrase
  found = before.first_where(it => it.phrase.id == phrase.id)
  Difference {
    change: if found is some(earlier) { change_between(earlier, line) } else { :added },
    was: found?.notes else [],
    is_reworded: found is some(earlier)
      and (earlier.phrase.label != phrase.label or earlier.phrase.words != phrase.words),
    is_reordered,
  }
}

fn change_between(earlier: Line, line: Line) -> Change {
  claim result.is_true_of(earlier.notes, line.notes)

  by = first_pitch(line.notes) - first_pitch(earlier.notes)
  if not is_moved_by(earlier.notes, line.notes, by) { return rewriting(earlier, line) }
  if by != 0 { return :moved(by) }
  at = List.filled_by(line.notes.size, i => Int(i)).filter(i => earlier.notes[i] != line.notes[i])
  if at.is_empty() { :unchanged } else { :respelled(at) }
}

fn is_moved_by(before: [Note], after: [Note], by: Int) -> Bool {
  claim result
    == (before.size == after.size
      and every i in 0..after.size { after[i].pitch == before[i].pitch + by })

  if before.size != after.size { return false }
  for i in 0..after.size {
    if after[i].pitch != before[i].pitch + by { return false }
  }

  true
}

// A new shift changes every note, so this looks past it to the notes that the director retyped. But
// they may have retyped it in another key or octave, so the notes have to bear out the move.
fn rewriting(earlier: Line, line: Line) -> Change {
  claim result is :rewritten(_, _, _)

  moved =
    compare(earlier.notes, line.notes, distance_from_written(line) - distance_from_written(earlier))
  in_place = compare(earlier.notes, line.notes, 0)
  has_moved =
    moved.kept > in_place.kept and 2 * moved.kept >= min(earlier.notes.size, line.notes.size)
  best = if has_moved { moved } else { in_place }
  :rewritten(best.by, best.at, best.dropped_at)
}

data Alignment { by: Int, kept: Int = 0, at: List<Int> = [], dropped_at: List<Int> = [] }

fn compare(before: [Note], after: [Note], by: Int) -> Alignment {
  var found = Alignment { by }
  for step in diff.items(before.map(it => it.pitch + by), after.map(it => Int(it.pitch))) {
    match step {
      :added(position) => found.at.push(position)
      :removed(position) => found.dropped_at.push(position)
      :same(_, _) => found.kept += 1
    }
  }

  found
}

fn distance_from_written(line: Line) -> Int {
  first_pitch(line.notes) - first_pitch(line.phrase.notes)
}

fn first_pitch(notes: [Note]) -> Int { notes.first()?.pitch else 0 }

// Says of each line whether it has a new place. `diff.items` is only tested, so this also marks any
// phrase that it has left out of order.
fn find_reordered(before: [Line], after: [Line]) -> List<Bool> {
  claim result.size == after.size and keeps_order(before, after, result)

  proposed = reordered_ids(before, after)
  var flags = List<Bool>(), last_kept = -1
  for done, line in after {
    invariant flags.size == done and keeps_order(before, after, flags)
    invariant every i in 0..done {
      if position(before, after[i]) is some(at) { flags[i] or at <= last_kept }
    }

    at = before.find_where(it => it.phrase.id == line.phrase.id) else {
      flags.push(false)
      continue
    }

    is_moved = proposed.has(line.phrase.id) or at <= last_kept
    if not is_moved { last_kept = at }
    flags.push(is_moved)
  }

  flags
}

// The fewest phrases that would have to be moved to give the new order.
fn reordered_ids(before: [Line], after: [Line]) -> List<Text> {
  (old_ids, new_ids) =
    (before.map(line => copy line.phrase.id), after.map(line => copy line.phrase.id))
  diff.items(old_ids, new_ids).filter_map(step => {
    :added(position) = step else return none
    if old_ids.has(new_ids[position]) { some(copy new_ids[position]) } else { none }
  })
}
