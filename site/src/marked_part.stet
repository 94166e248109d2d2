// A part's phrases, with what has changed marked on each.
import ../../share/bidi { isolate }
import ../../share/compass { Clef }
import ../../share/note
import ../../share/wording { in_a_list }
import ../../src/music/changes { Difference, Mark, Marked, MarkedLine }
import ../../src/parts { OtherSinger }
import ./naming
import ./stave { Stave }

// `others` names the singer of each earlier release that was for someone else.
pub view MarkedPart(
  marked: Marked,
  clef: Clef,
  others: List<OtherSinger> = [],
  heading_level: Int = 2,
) {
  <div>
    if not marked.old_clefs.is_empty() {
      was = marked.old_clefs.map(
        it => "{name_clef(it.what)} in {name_releases([it.since], others)}"
      )
      <p class="alert warning new-clef">
        "The clef is now {name_clef(clef)}. It was {in_a_list(was)}."
      </p>
    }
    for line in marked.lines {
      <Line line={line} clef={clef} others={others} heading_level={heading_level}/>
    }
    if not marked.removed.is_empty() {
      gone = marked.removed.map(
        it => "{isolate(it.what.label)} (was in {name_releases([it.since], others)})"
      )
      <p class="alert warning removed">"No longer in this part: {gone.join(", ")}"</p>
    }
  </div>
}

table name_clef(clef: Clef) -> Str {
  :treble => "treble"
  :tenor  => "treble (sounding an octave lower)"
  :bass   => "bass"
}

// The line at the top of a part, as in "2 of 5 phrases have changed since releases 1 and 2."
pub fn headline(marked: Marked, others: [OtherSinger]) -> Text {
  "{summarize(marked)} since {name_releases(marked.since, others)}."
}

fn summarize(marked: Marked) -> Text {
  claim (result == "Nothing has changed")
    == (marked.old_clefs.is_empty()
      and marked.removed.is_empty()
      and every line in marked.lines { line.marks.is_empty() })

  changed = marked.lines.count(line => not line.marks.is_empty()) + marked.removed.size
  total = marked.lines.size + marked.removed.size
  if changed == 0 {
    return if marked.old_clefs.is_empty() {
      "Nothing has changed"
    } else {
      "Only the clef has changed"
    }
  }

  "{changed} of {total.with_noun("phrase", "phrases")} {if changed == 1 { "has" } else { "have" }} changed"
}

// As in "release 2", or "Dalia's releases 1 and 3 and Nour's release 2".
pub fn name_releases(numbers: [Int], others: [OtherSinger]) -> Text {
  if numbers == [0] { return "the song as written" }
  var by_owner = Map<Text, List<Int>>()
  for number in numbers.sorted() {
    owner = if others.first_where(it => it.number == number) is some(other) {
      "{isolate(other.name)}'s "
    } else {
      ""
    }

    by_owner.get_or_insert(owner, []).push(number)
  }

  in_a_list(by_owner.map((owner, owned) => "{owner}{name_numbers(owned)}"))
}

// As in "releases 1 to 4, 6 and 7".
fn name_numbers(sorted: [Int]) -> Text {
  var names = List<Text>(), run_start = 0
  for i, number in sorted {
    if sorted.get(i + 1) == number + 1 { continue }
    run = sorted[run_start..i + 1]
    names.append(if run.size > 2 { ["{run[0]} to {number}"] } else { run.map(it => "{it}") })
    run_start = i + 1
  }

  "{if sorted.size == 1 { "release" } else { "releases" }} {in_a_list(names)}"
}

view Line(line: MarkedLine, clef: Clef, others: List<OtherSinger>, heading_level: Int) {
  live marked_at = line.marks.flat_map(it => highlighted(it.what))

  <div class="phrase" class.changed={not line.marks.is_empty()}>
    <header>
      <h2 aria-level={heading_level}><bdi>{line.label}</bdi></h2>
      <div class="row marks">
        for mark in line.marks key mark.since {
          <span class="row mark">
            for badge in badges_for(mark.what) { <span class="badge change">{badge}</span> }
            <small>"since {name_releases([mark.since], others)}"</small>
          </span>
        }
        if line.octaves != 0 {
          <span class="badge octave">
            "An octave {if line.octaves > 0 { "above" } else { "below" }} the shift"
          </span>
        }
      </div>
    </header>
    if not line.words.is_blank() { <p class="words"><bdi>{line.words}</bdi></p> }
    <Stave label={line.label} notes={line.notes} clef={clef} marked_at={@marked_at}/>
    for mark in line.marks key mark.since {
      if mark.what.change is :respelled(_) | :moved(_) | :rewritten(_, _, _) {
        <EarlierNotes mark={mark} others={others} is_one_of_several={line.marks.size > 1}/>
      }
    }
  </div>
}

fn highlighted(difference: Difference) -> List<Int> {
  match difference.change {
    :respelled(at) | :rewritten(_, at, _) => at
    else => []
  }
}

fn badges_for(difference: Difference) -> List<Text> {
  claim result.is_empty()
    == (difference.change is :unchanged
      and not difference.is_reworded
      and not difference.is_reordered)

  var badges: List<Text> = match difference.change {
    :unchanged => []
    :added => ["New phrase"]
    :respelled(_) => ["Written differently"]
    :moved(by) => ["Moved {note.describe_move(by)}"]
    :rewritten(0, _, _) => ["Notes changed"]
    :rewritten(by, _, _) => ["Moved {note.describe_move(by)}", "Notes changed"]
  }

  if difference.is_reworded { badges.push("New name or words") }
  if difference.is_reordered { badges.push("New place in the order") }
  badges
}

view EarlierNotes(mark: Mark<Difference>, others: List<OtherSinger>, is_one_of_several: Bool) {
  <p class="was">
    "Was"
    for at, earlier in mark.what.was key at {
      " "
      if mark.what.change is :respelled(dropped_at) | :rewritten(_, _, dropped_at)
          and dropped_at.has(at) {
        <del>{earlier.name(naming.chosen)}</del>
      } else {
        <span>{earlier.name(naming.chosen)}</span>
      }
    }
    if is_one_of_several {
      " " <small>"in {name_releases([mark.since], others)}"</small>
    }
  </p>
}
