import /share/note { Pitch }
import /share/typing { read_notes, write_notes }
import ./arrangement { phrase }
import ./shifting { Shift }
import ./song { Phrase }

fn line(label: Str, typed: Str, shift: Shift = 0, octaves: Octaves = 0) -> Line {
  written = phrase(label, typed, "oud")
  Line {
    phrase: written,
    octaves,
    notes: shifting.shifted(written.notes, note.plain(0), shift, octaves),
  }
}

fn part_of(lines: [Line]) -> Part { Part { id: "oud", name: "Oud", clef: :treble, lines } }

fn mark_since(before: [Line], after: [Line]) -> Marked {
  mark([Earlier { number: 1, part: part_of(before) }], part_of(after))
}

fn change(earlier: Line, later: Line) -> Change {
  mark_since([earlier], [later]).lines[0].marks.first()?.what.change else :unchanged
}

test "a phrase is unchanged if its notes are, however it got there" {
  expect change(line("a", "D4 Ed F"), line("a", "D4 Ed F", shift: -24, octaves: 1)) is :unchanged
}

test "the same pitches in another spelling are marked as that, and not as a change of pitch" {
  expect change(line("a", "D4 Eb"), line("a", "D4 D#")) == :respelled([1])
  expect change(line("a", "C4 Ed F"), line("a", "B#3 Ed4 E#")) == :respelled([0, 2])
  expect change(line("a", "D4 Eb"), line("a", "D4 D#", shift: 4)) == :moved(4)
}

test "a phrase that has moved as a whole says how far, with any octave included" {
  expect change(line("a", "D4 Ed F"), line("a", "D4 Ed F", shift: -10, octaves: 1)) == :moved(14)
  expect change(line("a", "D4 Ed F"), line("a", "C4 Dd Eb")) == :moved(-4)
}

test "only the retyped notes are marked, even a quarter tone under a new shift" {
  expect change(line("a", "D4 Ed F"), line("a", "D4 Eb F")) == :rewritten(0, [1], [1])
  expect change(line("a", "D4 Ed F"), line("a", "D4 Eb F", shift: -10)) == :rewritten(-10, [1], [1])
  expect change(line("a", "D4 Ed F"), line("a", "C4 D Ed F")) == :rewritten(0, [0], [])
  expect change(line("a", "D4 Ed F"), line("a", "D4 Ed")) == :rewritten(0, [], [2])
}

test "a phrase that's retyped in the octave where it was played isn't said to have moved" {
  expect change(line("a", "A3 G F D", octaves: 1), line("a", "A4 G F E")) == :rewritten(0, [3], [3])
}

test "phrases that are added, removed, reordered or reworded are each marked" {
  before = ["a", "b", "c", "d"].map(label => line(label, "C4"))
  reworded = Line { ..before[1], phrase: Phrase { ..before[1].phrase, words: "Softly" } }
  marked = mark_since(before, [line("d", "C4"), line("a", "C4"), line("e", "C4"), reworded])
  expect marked.removed.map(it => copy it.what.label) == ["c"]
  found = marked.lines.map(it => it.marks.first()?.what)
  expect found.map(it => it?.change == :added) == [false, false, true, false]
  expect found.map(it => it?.is_reordered == true) == [true, false, false, false]
  expect found.map(it => it?.is_reworded == true) == [false, false, false, true]
}

// The claims allow marking too many, which would hide the one that has really moved. Phrase 6 is
// new, and one phrase may have gone.
test "a phrase that keeps its place isn't marked, and as few of the rest as possible are" (
  places: [u8; 7],
) {
  gone = each(0..=7)
  order = [0, 1, 2, 3, 4, 5, 6].sorted_by(i => places[i]).filter(it => it != gone)
  lines = List.filled_by(7, i => line("{i}", "C4"))
  marked = mark_since(lines[..6], order.map(i => copy lines[i]))
  unmarked_ones =
    marked.lines.filter(it => it.marks.is_empty()).map(it => it.label.to_int() else never)

  // Every choice of phrases to leave unmarked is tried.
  shared = order.filter(it => it != 6)
  in_place = shared.filter(it => shared.find(it) == shared.sorted().find(it))
  allowed = List
    .filled_by(64, choice => shared.filter(it => (choice >> it) & 1 == 1))
    .filter(left => left == left.sorted() and in_place.all(it => left.has(it)))
  expect allowed.has(unmarked_ones) and allowed.all(it => it.size <= unmarked_ones.size)
}

test "a first part is compared with the song as written" {
  lines = [line("a", "D4 Ed", shift: 4)]
  [only] = mark_since(as_written(part_of(lines)).lines, lines).lines[0].marks else panic("not one")
  expect only.what.change == :moved(4) and only.what.was == read_notes("D4 Ed")
}

// The last of `history` is the part, and the others are releases 1 and up.
fn mark_last(history: [List<Line>]) -> Marked {
  last = history.size - 1
  earlier =
    List.filled_by(last, i => Earlier { number: last - i, part: part_of(history[last - i - 1]) })
  mark(earlier, part_of(history[last]))
}

test "releases share a mark only if it and their notes are the same, and it names the newest" {
  history: List<List<Line>> = ["G4", "F4", "G4", "A4", "E4", "E4"].map(it => [line("a", "D4 {it}")])
  marks = mark_last(history).lines[0].marks
  expect marks.map(it => "{it.since}: {write_notes(it.what.was)}")
    == ["4: D4 A4", "3: D4 G4", "2: D4 F4"]
}

test "a phrase is new, or has a new place, if it is against any one release" {
  (a, b, c) = (line("a", "C4"), line("b", "D4"), line("c", "E4"))
  marked = mark_last([[a, b], [b, c, a], [a, b, c], [a, b, c]])
  expect marked.lines.map(it => it.marks.map(found => found.since)) == [[2], [], [1]]
  expect marked.lines[0].marks[0].what.is_reordered
    and marked.lines[2].marks[0].what.change is :added
}

test "a phrase that has gone is named once, as it was last called" {
  (a, b) = (line("a", "C4"), line("b", "D4"))
  renamed = Line { ..b, phrase: Phrase { ..b.phrase, label: "Coda" } }
  expect mark_last([[a, b], [a, renamed], [a], [a]]).removed
    == [Mark { since: 2, what: Gone { phrase_id: "b", label: "Coda" } }]
}

// A director's edits between releases. Each toggles, so that later parts often match earlier ones.
type Revision = clef | swap | drop | words | pitch | spelling | key | retype

fn revised(revisions: [Revision]) -> Part {
  toggled = Revision.all.filter(kind => revisions.count(it => it == kind) % 2 == 1)
  shift: Shift = if toggled.has(:key) { 4 } else { 0 }
  typed = "D4 {if toggled.has(:spelling) { "D#" } else { "Eb" }} {if toggled.has(:pitch) { "G" } else { "F" }}"
  var lines: List<Line> = [line("a", typed, shift: shift), line("b", "G4", shift: shift)]
  if toggled.has(:words) { lines[0].phrase.words = "Softly" }
  if toggled.has(:retype) { lines[1].phrase.id = "b again" }
  if toggled.has(:swap) { lines.reverse() }
  if not toggled.has(:drop) { lines.push(line("c", "A4", shift: shift)) }
  Part { ..part_of(lines), clef: if toggled.has(:clef) { :bass } else { :treble } }
}

fn as_read(part: Part) -> Text {
  phrases = part.lines.map(it => "{it.phrase.label} {it.phrase.words} {write_notes(it.notes)}")
  "{part.clef.name}: {phrases.join(" | ")}"
}

test "the marks since several releases are those since each, and none just if all read the same" {
  revisions = [each(Revision.all), each(Revision.all), each(Revision.all)]
  oldest = each(1..=3)
  part = revised(revisions)
  earlier = [3, 2, 1]
    .filter(it => it >= oldest)
    .map(number => Earlier { number, part: revised(revisions[..number - 1]) })
  marked = mark(earlier, part)
  is_unmarked = marked.old_clefs.is_empty()
    and marked.removed.is_empty()
    and marked.lines.all(it => it.marks.is_empty())
  expect is_unmarked == earlier.all(it => as_read(it.part) == as_read(part))
  for i, shown in marked.lines {
    singly = earlier.flat_map(it => copy mark([it], part).lines[i].marks)
    expect shown.marks == singly.filter(
      it => not singly.any(other => other.what == it.what and other.since > it.since)
    )
  }
}

type Degree = Int where 0 <= it <= 3

test "the unmarked notes of a rewritten phrase are the earlier ones, moved" (
  first: List<Degree>,
  second: List<Degree>,
) {
  (earlier, later) = (line("a", tune(first)), line("a", tune(second), shift: 6))
  :rewritten(by, at, dropped_at) = change(earlier, later) else return
  (moved, in_place) = (most_kept(earlier, later, 6), most_kept(earlier, later, 0))
  has_moved = moved > in_place and 2 * moved >= min(earlier.notes.size, later.notes.size)
  expect by == (if has_moved { 6 } else { 0 })
  expect unmarked(later.notes, at) == unmarked(earlier.notes, dropped_at).map(it => it + by)
}

// The most notes that the two have in common and in order, once the earlier ones are moved. If they
// have as many notes, each has to be in the same place.
fn most_kept(earlier: Line, later: Line, by: Int) -> Int {
  if earlier.notes.size == later.notes.size {
    return List
      .filled_by(later.notes.size, i => later.notes[i].pitch - earlier.notes[i].pitch)
      .count(it => it == by)
  }

  var row = List.filled(later.notes.size + 1, 0)
  for was in earlier.notes {
    var next: List<Int> = [0]
    for i, it in later.notes {
      next.push(if it.pitch == was.pitch + by { row[i] + 1 } else { max(row[i + 1], next[i]) })
    }

    row = next
  }

  row[later.notes.size]
}

type Nearby = Int where -24 <= it <= 24

// A line that's played as `played`, though it was typed elsewhere and then shifted there.
fn shifted_to(played: Str, shift: Nearby) -> Line {
  line(
    "a",
    write_notes(read_notes(played).map(it => note.plain(Pitch(it.pitch - shift)))),
    shift: shift,
  )
}

// A musician never sees how a phrase was typed, so the marks have to fit the notes that they play.
test "one new note is all that's marked, however the phrase was typed and shifted" (
  degrees: [Degree; 6],
  earlier_shift: Nearby,
  later_shift: Nearby,
) {
  at = each(0..7)
  var notes = read_notes(tune(degrees))
  earlier = shifted_to(write_notes(notes), earlier_shift)
  for corrected in read_notes("D4 Ed F G A").filter(it => it.pitch != earlier.notes[at].pitch) {
    notes[at] = corrected
    expect change(earlier, shifted_to(write_notes(notes), later_shift)) == :rewritten(0, [at], [at])
  }
}

test "a phrase is only said to have moved if at least half of it has" (
  first: [Degree; 5],
  second: [Degree; 5],
  earlier_shift: Nearby,
  later_shift: Nearby,
) {
  (earlier, later) = (shifted_to(tune(first), earlier_shift), shifted_to(tune(second), later_shift))
  :rewritten(by, at, dropped_at) = change(earlier, later) else return
  kept = unmarked(later.notes, at)
  expect kept == unmarked(earlier.notes, dropped_at).map(it => it + by)
  expect by == 0 or kept.size >= 3
}

fn tune(degrees: [Degree]) -> Text {
  "D4 {degrees[..min(degrees.size, 63)].map(it => ["D4", "Ed4", "F4", "G4"][it]).join(" ")}"
}

fn unmarked(notes: [Note], at: [Int]) -> List<Int> {
  var pitches = List<Int>()
  for i, it in notes {
    if not at.has(i) { pitches.push(it.pitch) }
  }

  pitches
}
