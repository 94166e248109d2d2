// What the marks have to be. This is for the claims, and none of it runs.
part of changes

pub spec fn is_newest_first(earlier: [Earlier]) -> Bool {
  every i in 0..earlier.size {
    every j in 0..i { earlier[j].number > earlier[i].number }
  }
}

// Whether these are the lines that it shows, with their names, words and notes, in order.
pub spec fn Marked.shows(self, lines: [Line]) -> Bool {
  @lines.size == lines.size and every i in 0..lines.size { @lines[i].shows(lines[i]) }
}

spec fn MarkedLine.shows(self, line: Line) -> Bool {
  @phrase_id == line.phrase.id
    and @label == line.phrase.label
    and @words == line.phrase.words
    and @octaves == line.octaves
    and @notes == line.notes
}

// Whether someone who knows that part can play each phrase that has no mark just as they know it.
pub spec fn Marked.hides_nothing_from(self, known: Part) -> Bool {
  every line in @lines {
    if line.marks.is_empty() {
      any it in known.lines {
        it.phrase.label == line.label and it.phrase.words == line.words and it.notes == line.notes
      }
    }
  }
}

// Whether the page says "Nothing has changed".
pub spec fn Marked.is_blank(self) -> Bool {
  @old_clefs.is_empty() and @removed.is_empty() and every line in @lines { line.marks.is_empty() }
}

// Whether they have the same clef, and the same names, words, pitches and spelling in each place.
pub spec fn is_the_same(before: Part, after: Part) -> Bool {
  before.clef == after.clef and have_same_phrases(before.lines, after.lines)
}

spec fn have_same_phrases(before: [Line], after: [Line]) -> Bool {
  before.size == after.size and every i in 0..after.size { is_same_phrase(before[i], after[i]) }
}

spec fn is_same_phrase(earlier: Line, line: Line) -> Bool {
  earlier.phrase.label == line.phrase.label
    and earlier.phrase.words == line.phrase.words
    and earlier.notes == line.notes
}

// The store gives each phrase a new id, but no claim says so.
pub spec fn has_distinct_ids(lines: [Line]) -> Bool {
  every i in 0..lines.size {
    every j in 0..i { lines[j].phrase.id != lines[i].phrase.id }
  }
}

// Whether each mark says something new, and names one of the earlier parts, newest first.
pub spec fn Marked.is_tidy(self) -> Bool {
  (every line in @lines {
    line.is_tidy() and every it in line.marks { @since.has(it.since) }
  })
    and (every i, it in @old_clefs {
      @since.has(it.since) and every j in 0..i { @old_clefs[j].what != it.what }
    })
    and every i, it in @removed {
      @since.has(it.since) and every j in 0..i { @removed[j].what.phrase_id != it.what.phrase_id }
    }
}

spec fn MarkedLine.is_tidy(self) -> Bool {
  every i, it in @marks {
    not it.what.is_blank()
      and every j in 0..i { @marks[j].since > it.since and @marks[j].what != it.what }
  }
}

// Whether every change of clef, pitch, spelling, name, words or order since one earlier part is
// marked, and every phrase that has come or gone. The marks that name that part have to be true of
// it.
pub spec fn Marked.marks_changes(self, since: Int, before: Part, after: Part) -> Bool {
  opaque

  (before.clef == after.clef
      or any it in @old_clefs { it.since >= since and it.what == before.clef })
    and (have_same_phrases(before.lines, after.lines)
      or (marks_lines(@lines, since, before.lines, after.lines)
        and names_gone(@removed, since, before.lines, after.lines)))
    and @is_true_of(since, before, after)
}

spec fn marks_lines(shown: [MarkedLine], since: Int, before: [Line], after: [Line]) -> Bool {
  (every i, line in after {
    is_as_it_was(before, line)
      or any it in shown[i].marks { it.since >= since and it.what.is_true_of(before, line) }
  }) and keeps_order(before, after, shown.map(line => line.marks.any(it => it.what.is_reordered)))
}

spec fn names_gone(named: [Mark<Gone>], since: Int, before: [Line], after: [Line]) -> Bool {
  every line in before {
    position(after, line) is not none
      or any it in named { it.since >= since and it.what.phrase_id == line.phrase.id }
  }
}

spec fn Marked.is_true_of(self, since: Int, before: Part, after: Part) -> Bool {
  (every it in @old_clefs {
    it.what != after.clef and if it.since == since { it.what == before.clef }
  })
    and (every i, line in after.lines {
      every it in @lines[i].marks {
        if it.since == since {
          it.what.is_true_of(before.lines, line)
            and if it.what.is_reordered { has_new_place(before.lines, after.lines, i) }
        }
      }
    })
    and every it in @removed {
      if it.since == since { it.what.has_gone(before.lines, after.lines) }
    }
}

spec fn is_as_it_was(before: [Line], line: Line) -> Bool {
  position(before, line) is some(at) and is_same_phrase(before[at], line)
}

spec fn Difference.is_true_of(self, before: [Line], line: Line) -> Bool {
  at = position(before, line) else return @change is :added and @was.is_empty()
  earlier = before[at]
  @change.is_true_of(earlier.notes, line.notes)
    and @was == earlier.notes
    and @is_reworded
      == not (earlier.phrase.label == line.phrase.label
        and earlier.phrase.words == line.phrase.words)
}

// A new spelling is never called a change of pitch, nor the other way round.
spec fn Change.is_true_of(self, before: [Note], after: [Note]) -> Bool {
  has_same_pitches = is_moved_by(before, after, 0)
  match self {
    :unchanged => before == after
    :added => false
    :respelled(at) => has_same_pitches
      and before != after
      and every i: Int { at.has(i) == (0 <= i < after.size and before[i] != after[i]) }
    :moved(by) => not has_same_pitches and is_moved_by(before, after, by)
    :rewritten(by, at, dropped_at) => not has_same_pitches
      and if before.size == after.size {
        dropped_at == at and has_new_pitches(at, before, after, by)
      }
  }
}

// Whether `at` has just the places whose note isn't the earlier one there, moved this far.
spec fn has_new_pitches(at: [Int], before: [Note], after: [Note], by: Int) -> Bool {
  every i: Int {
    at.has(i) == (0 <= i < after.size and after[i].pitch != before[i].pitch + by)
  }
}

// How many notes are this far from the one that was in their place.
spec fn count_moved(before: [Note], after: [Note], by: Int) -> Int {
  range_list(0, after.size).count(i => after[i].pitch == before[i].pitch + by)
}

spec fn Gone.has_gone(self, before: [Line], after: [Line]) -> Bool {
  (any line in before { line.phrase.id == @phrase_id and line.phrase.label == @label })
    and every line in after { line.phrase.id != @phrase_id }
}

// If two phrases have changed places, at least one of them is marked.
spec fn keeps_order(before: [Line], after: [Line], is_reordered: [Bool]) -> Bool {
  every later in 0..is_reordered.size {
    every sooner in 0..later {
      if position(before, after[sooner]) is some(first)
          and position(before, after[later]) is some(second) {
        first < second or is_reordered[sooner] or is_reordered[later]
      }
    }
  }
}

// Places are counted among just the phrases that both parts have. So a phrase has a new one if the
// number of those that come before it has changed.
spec fn has_new_place(before: [Line], after: [Line], i: Int) -> Bool {
  was_at = after.map(line => position(before, line))
  was_at[i] is some(at)
    and was_at[..i].count(it => it is not none)
      != was_at.count(it => it is some(other) and other < at)
}

spec fn position(lines: [Line], line: Line) -> Int? {
  lines.find_where(it => it.phrase.id == line.phrase.id)
}

// With no marks, every phrase was there before, none has gone, and they're in the same order. So
// each is in the place that it had.
proof fn no_marks_mean_no_change(marked: Marked, since: Int, before: Part, after: Part) {
  require marked.shows(after.lines) and marked.marks_changes(since, before, after)
  claim if marked.is_blank() and has_distinct_ids(before.lines) {
    have_same_phrases(before.lines, after.lines)
  }

  if marked.is_blank()
      and has_distinct_ids(before.lines)
      and not have_same_phrases(before.lines, after.lines) {
    places = after.lines.map(line => position(before.lines, line) else -1)
    prove every at in 0..before.lines.size {
      position(after.lines, before.lines[at]) is some(i) and places[i] == at
    }

    rising_places_stay(places, before.lines.size, places.size)
  }
}

proof fn rising_places_stay(places: [Int], size: Int, done: Int) {
  require 0 <= done <= places.size
  require every i in 0..places.size {
    0 <= places[i] < size and every j in 0..i { places[j] < places[i] }
  }

  require every at in 0..size { places.has(at) }
  claim every i in 0..done { places[i] == i }

  if done > 0 {
    rising_places_stay(places, size, done - 1)
    prove places.has(done - 1)
  }
}
