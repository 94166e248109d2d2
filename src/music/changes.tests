import /share/note { Pitch }
import /share/typing { read_notes, write_notes }
import ./arrangement { phrase }
import ./shifting { Shift }
import ./song { Phrase }

fn line(label: Str, typed: Str, shift: Shift = 0, octaves: Octaves = 0) -> Line {
  written = phrase(label, typed, "oud")
  Line {
    phrase: written,
    octaves,
    notes: shifting.shifted(written.notes, note.plain(0), shift, octaves),
  }
}

fn change(earlier: Line, later: Line) -> Change { copy mark([earlier], [later]).lines[0].change }

test "a phrase is unchanged if its pitches are, however it got there" {
  expect change(line("a", "D4 Ed F"), line("a", "D4 Ed F", shift: -24, octaves: 1)) is :unchanged
  expect change(line("a", "D4 Eb"), line("a", "D4 D#")) is :unchanged
}

test "a phrase that has moved as a whole says how far, with any octave included" {
  expect change(line("a", "D4 Ed F"), line("a", "D4 Ed F", shift: -10, octaves: 1)) == :moved(14)
  expect change(line("a", "D4 Ed F"), line("a", "C4 Dd Eb")) == :moved(-4)
}

test "only the retyped notes are marked, even a quarter tone under a new shift" {
  expect change(line("a", "D4 Ed F"), line("a", "D4 Eb F")) == :rewritten(0, [1], [1])
  expect change(line("a", "D4 Ed F"), line("a", "D4 Eb F", shift: -10)) == :rewritten(-10, [1], [1])
  expect change(line("a", "D4 Ed F"), line("a", "C4 D Ed F")) == :rewritten(0, [0], [])
  expect change(line("a", "D4 Ed F"), line("a", "D4 Ed")) == :rewritten(0, [], [2])
}

test "a phrase that's retyped in the octave where it was played isn't said to have moved" {
  expect change(line("a", "A3 G F D", octaves: 1), line("a", "A4 G F E")) == :rewritten(0, [3], [3])
}

test "phrases that are added, removed, reordered or reworded are each marked" {
  before = ["a", "b", "c", "d"].map(label => line(label, "C4"))
  reworded = Line { ..before[1], phrase: Phrase { ..before[1].phrase, words: "Softly" } }
  marked = mark(before, [line("d", "C4"), line("a", "C4"), line("e", "C4"), reworded])
  expect marked.removed == ["c"]
  expect marked.lines.map(it => it.change is :added) == [false, false, true, false]
  expect marked.lines.map(it => it.is_reordered) == [true, false, false, false]
  expect marked.lines.map(it => it.is_reworded) == [false, false, false, true]
}

// The claims allow marking too many, which would hide the one that has really moved.
test "as few phrases as possible are marked as reordered" (places: [u8; 6]) {
  order = [0, 1, 2, 3, 4, 5].sorted_by(i => places[i])
  before = List.filled_by(6, i => line("{i}", "C4"))
  marked = mark(before, order.map(i => copy before[i]))

  // The longest run of phrases that are still in order, for each phrase that it could end at.
  var longest = List<Int>()
  for i, it in order {
    kept_before = List.filled_by(i, j => if order[j] < it { longest[j] } else { 0 }).max() else 0
    longest.push(kept_before + 1)
  }

  expect marked.lines.count(it => not it.is_reordered) == longest.max()
}

test "a first part is compared with the song as written" {
  lines = [line("a", "D4 Ed", shift: 4)]
  marked = mark(as_written(lines), lines)
  expect marked.lines[0].change == :moved(4) and marked.lines[0].was == read_notes("D4 Ed")
}

type Degree = Int where 0 <= it <= 3

test "the unmarked notes of a rewritten phrase are the earlier ones, moved" (
  first: List<Degree>,
  second: List<Degree>,
) {
  (earlier, later) = (line("a", tune(first)), line("a", tune(second), shift: 6))
  :rewritten(by, at, dropped_at) = change(earlier, later) else return
  (moved, in_place) = (most_kept(earlier, later, 6), most_kept(earlier, later, 0))
  has_moved = moved > in_place and 2 * moved >= min(earlier.notes.size, later.notes.size)
  expect by == (if has_moved { 6 } else { 0 })
  expect unmarked(later.notes, at) == unmarked(earlier.notes, dropped_at).map(it => it + by)
}

// The most notes that the two have in common and in order, once the earlier ones are moved.
fn most_kept(earlier: Line, later: Line, by: Int) -> Int {
  var row = List.filled(later.notes.size + 1, 0)
  for was in earlier.notes {
    var next: List<Int> = [0]
    for i, it in later.notes {
      next.push(if it.pitch == was.pitch + by { row[i] + 1 } else { max(row[i + 1], next[i]) })
    }

    row = next
  }

  row[later.notes.size]
}

type Nearby = Int where -24 <= it <= 24

// A line that's played as `played`, though it was typed elsewhere and then shifted there.
fn shifted_to(played: Str, shift: Nearby) -> Line {
  line(
    "a",
    write_notes(read_notes(played).map(it => note.plain(Pitch(it.pitch - shift)))),
    shift: shift,
  )
}

// A musician never sees how a phrase was typed, so the marks have to fit the notes that they play.
test "one new note is all that's marked, however the phrase was typed and shifted" (
  degrees: [Degree; 6],
  earlier_shift: Nearby,
  later_shift: Nearby,
) {
  at = each(0..7)
  var notes = read_notes(tune(degrees))
  earlier = shifted_to(write_notes(notes), earlier_shift)
  notes[at] = typing.read_note("A4")
  expect change(earlier, shifted_to(write_notes(notes), later_shift)) is :rewritten(0, marked, _)
    and marked == [at]
}

test "a phrase is only said to have moved if at least half of it has" (
  first: [Degree; 5],
  second: [Degree; 5],
  earlier_shift: Nearby,
  later_shift: Nearby,
) {
  (earlier, later) = (shifted_to(tune(first), earlier_shift), shifted_to(tune(second), later_shift))
  :rewritten(by, at, dropped_at) = change(earlier, later) else return
  kept = unmarked(later.notes, at)
  expect kept == unmarked(earlier.notes, dropped_at).map(it => it + by)
  expect by == 0 or kept.size >= 3
}

fn tune(degrees: [Degree]) -> Text {
  "D4 {degrees[..min(degrees.size, 63)].map(it => ["D4", "Ed4", "F4", "G4"][it]).join(" ")}"
}

fn unmarked(notes: [Note], at: [Int]) -> List<Int> {
  var pitches = List<Int>()
  for i, it in notes {
    if not at.has(i) { pitches.push(it.pitch) }
  }

  pitches
}
