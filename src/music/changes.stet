// Marks what has changed in a part since any of several earlier ones. This file compares it with
// each, and merges their marks. It leaves one phrase's notes to note_changes.stet, and the phrases'
// order to new_order.stet.
part mark_rules
part new_order
part note_changes

import diff
import /share/compass { Clef }
import /share/note { Note }
import ./arrangement { Line, Part }
import ./shifting { Octaves }

// A part to compare with. `number` is its release's, or 0 for the song as written.
pub data Earlier { number: Int, part: Part }

// How a phrase differs from one earlier part. `was` has the earlier notes, if there were any.
pub data Difference { change: Change, was: List<Note>, is_reworded: Bool, is_reordered: Bool }

fn Difference.is_blank(self) -> Bool {
  @change is :unchanged and not @is_reworded and not @is_reordered
}

// A phrase that's no longer in the part.
pub data Gone { phrase_id: Text, label: Text }

// `since` is the number of the newest of the earlier parts that give this mark.
pub data Mark<T> { since: Int, what: T }

pub data MarkedLine {
  key phrase_id: Text,
  label: Text,
  words: Text,
  octaves: Octaves,
  notes: List<Note>,
  marks: List<Mark<Difference>>,
}

// `since` has the numbers of all the earlier parts, and `old_clefs` their clefs that aren't this
// one's. Those, and the marks, go newest first.
pub data Marked {
  since: List<Int> = [],
  old_clefs: List<Mark<Clef>> = [],
  lines: List<MarkedLine> = [],
  removed: List<Mark<Gone>> = [],
}

// The same phrases before any shift, for a part that has no earlier one to be compared with.
pub fn as_written(part: Part) -> Part {
  claim result.clef == part.clef
  claim result.lines.size == part.lines.size and every i in 0..part.lines.size {
    result.lines[i].phrase == part.lines[i].phrase
      and result.lines[i].notes == part.lines[i].phrase.notes
  }

  Part {
    ..part,
    lines: part.lines.map(line => Line {
      phrase: line.phrase,
      octaves: 0,
      notes: line.phrase.notes,
    }),
  }
}

pub fn mark(earlier: [Earlier], part: Part) -> Marked {
  proved require is_newest_first(earlier)
  claim result.shows(part.lines) and result.since == earlier.map(it => it.number)
  claim result.is_tidy()
  claim every it in earlier { result.marks_changes(it.number, it.part, part) }
  claim every it in earlier { result.hides_nothing_from(it.part) }
  claim if every it in earlier { is_the_same(it.part, part) } { result.is_blank() }
  claim every it in earlier {
    if result.is_blank() and has_distinct_ids(it.part.lines) { is_the_same(it.part, part) }
  }

  // A phrase that's removed and typed again has a new id, which no musician can see.
  differing = earlier.filter(it => not parts_read_alike(it.part.lines, part.lines))
  marked = Marked {
    since: earlier.map(it => it.number),
    old_clefs: old_clefs(earlier, part.clef),
    lines: mark_lines(differing, part.lines),
    removed: removed(differing, part.lines),
  }

  prove every it in earlier {
    if marked.is_blank() and has_distinct_ids(it.part.lines) {
      have_same_phrases(it.part.lines, part.lines)
    }
  } by {
    no_marks_mean_no_change(marked, it.number, it.part, part)
  }

  marked
}

// ## Putting the marks from several parts together

fn old_clefs(earlier: [Earlier], clef: Clef) -> List<Mark<Clef>> {
  proved require is_newest_first(earlier)
  claim every it in earlier {
    it.part.clef == clef
      or any found in result { found.since >= it.number and found.what == it.part.clef }
  }

  claim every found in result {
    found.what != clef
      and any it in earlier { found.since == it.number and found.what == it.part.clef }
  }

  claim every i in 0..result.size {
    every j in 0..i { result[j].what != result[i].what }
  }

  clefs = earlier.map(it => Mark { since: it.number, what: it.part.clef })
  newest_of_each(clefs.filter(it => it.what != clef), (a, b) => a == b)
}

fn removed(earlier: [Earlier], after: [Line]) -> List<Mark<Gone>> {
  proved require is_newest_first(earlier)
  claim every it in earlier { names_gone(result, it.number, it.part.lines, after) }
  claim every found in result {
    any it in earlier {
      found.since == it.number and found.what.has_gone(it.part.lines, after)
    }
  }

  claim every i in 0..result.size {
    every j in 0..i { result[j].what.phrase_id != result[i].what.phrase_id }
  }

  var gone = List<Mark<Gone>>()
  for it in earlier { gone.append(gone_since(it, after)) }
  newest_of_each(gone, (a, b) => a.phrase_id == b.phrase_id)
}

fn mark_lines(earlier: [Earlier], after: [Line]) -> List<MarkedLine> {
  proved require is_newest_first(earlier)
  claim result.size == after.size
    and every i, line in result { line.shows(after[i]) and line.is_tidy() }
  claim every it in earlier { marks_lines(result, it.number, it.part.lines, after) }
  claim every i, line in result {
    every found in line.marks {
      any it in earlier {
        found.since == it.number
          and found.what.is_true_of(it.part.lines, after[i])
          and if found.what.is_reordered { has_new_place(it.part.lines, after, i) }
      }
    }
  }

  compared = earlier.map(it => Mark { since: it.number, what: compare_parts(it.part.lines, after) })
  lines = List.filled_by(after.size, i => {
    mark_line(after[i], compared.map(it => Mark { since: it.since, what: copy it.what[i] }))
  })

  // Each difference is kept, and nothing else is.
  prove every it in compared {
    every i, line in lines {
      it.what[i].is_blank()
        or any kept in line.marks { kept.since >= it.since and kept.what == it.what[i] }
    }
  }

  prove every i, line in lines {
    every kept in line.marks {
      any it in compared { kept.since == it.since and kept.what == it.what[i] }
    }
  }

  lines
}

fn mark_line(line: Line, found: [Mark<Difference>]) -> MarkedLine {
  proved require every i in 0..found.size {
    every j in 0..i { found[j].since > found[i].since }
  }

  claim result.shows(line) and result.is_tidy()
  claim every it in result.marks { found.has(it) }
  claim every it in found {
    it.what.is_blank()
      or any kept in result.marks { kept.since >= it.since and kept.what == it.what }
  }

  MarkedLine {
    phrase_id: line.phrase.id,
    label: line.phrase.label,
    words: line.phrase.words,
    octaves: line.octaves,
    notes: line.notes,
    marks: newest_of_each(found.filter(it => not it.what.is_blank()), (a, b) => a == b),
  }
}

// Keeps the first of the marks that are alike.
fn newest_of_each<T: Copy + Equal>(
  marks: [Mark<T>],
  are_alike: pure fn(T, T) -> Bool,
) -> List<Mark<T>> {
  proved require every i in 0..marks.size {
    every j in 0..i { marks[j].since >= marks[i].since }
  }

  claim every it in result { marks.has(it) }
  claim every it in marks {
    any first in result {
      first == it or (first.since >= it.since and are_alike(first.what, it.what))
    }
  }

  claim every i in 0..result.size {
    every j in 0..i {
      result[j].since >= result[i].since and not are_alike(result[j].what, result[i].what)
    }
  }

  var kept = List<Mark<T>>()
  for it in marks {
    if not kept.any(newer => are_alike(newer.what, it.what)) { kept.push(it) }
  }

  kept
}

// ## Comparing with one part
// In these, `before` and `after` are the two parts' phrases.

fn parts_read_alike(before: [Line], after: [Line]) -> Bool {
  claim result == have_same_phrases(before, after)

  if before.size != after.size { return false }
  for i, line in after {
    (was, now) = (before[i].phrase, line.phrase)
    if was.label != now.label or was.words != now.words or before[i].notes != line.notes {
      return false
    }
  }

  true
}

fn gone_since(earlier: Earlier, after: [Line]) -> List<Mark<Gone>> {
  earlier.part.lines.filter(it => not after.any(line => line.phrase.id == it.phrase.id)).map(it => {
    Mark { since: earlier.number, what: Gone { phrase_id: it.phrase.id, label: it.phrase.label } }
  })
}

// Says how each of the later part's phrases differs.
fn compare_parts(before: [Line], after: [Line]) -> List<Difference> {
  claim result.size == after.size and every i, it in result { it.is_true_of(before, after[i]) }
  claim keeps_order(before, after, result.map(it => it.is_reordered))
  claim every i, it in result {
    if it.is_reordered { has_new_place(before, after, i) }
  }

  is_reordered = find_reordered(before, after)
  List.filled_by(after.size, i => compare_phrase_with_part(before, after[i], is_reordered[i]))
}

fn compare_phrase_with_part(before: [Line], line: Line, is_reordered: Bool) -> Difference {
  claim result.is_true_of(before, line) and result.is_reordered == is_reordered

  phrase = line.phrase
  found = before.first_where(it => it.phrase.id == phrase.id)
  Difference {
    change: if found is some(earlier) { compare_phrases(earlier, line) } else { :added },
    was: found?.notes else [],
    is_reworded: found is some(earlier)
      and (earlier.phrase.label != phrase.label or earlier.phrase.words != phrase.words),
    is_reordered,
  }
}
