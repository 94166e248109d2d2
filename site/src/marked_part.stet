// A part's phrases, with what has changed marked on each.
import ../../share/compass { Clef }
import ../../share/note
import ../../src/music/changes { Marked, MarkedLine }
import ./naming
import ./stave { Stave }

pub view MarkedPart(marked: Marked, clef: Clef) {
  <div>
    for line in marked.lines { <Line line={line} clef={clef}/> }
    if not marked.removed.is_empty() {
      <p class="alert warning removed">"No longer in this part: {marked.removed.join(", ")}"</p>
    }
  </div>
}

// Says how much is marked, as in "2 of 5 phrases have changed".
pub fn summarize(marked: Marked) -> Text {
  claim (result == "Nothing has changed")
    == (marked.removed.is_empty() and every line in marked.lines { is_unmarked(line) })

  changed = marked.lines.count(has_changed) + marked.removed.size
  total = marked.lines.size + marked.removed.size
  if changed == 0 { return "Nothing has changed" }
  "{changed} of {total.with_noun("phrase", "phrases")} {if changed == 1 { "has" } else { "have" }} changed"
}

fn has_changed(line: MarkedLine) -> Bool {
  claim result == not is_unmarked(line)

  line.change is not :unchanged or line.is_reworded or line.is_reordered
}

spec fn is_unmarked(line: MarkedLine) -> Bool {
  line.change is :unchanged and not line.is_reworded and not line.is_reordered
}

view Line(line: MarkedLine, clef: Clef) {
  live marked_at = match line.change {
    :rewritten(_, at, _) => at
    else => []
  }

  <div class="phrase" class.changed={has_changed(line)}>
    <header>
      <h2><bdi>{line.label}</bdi></h2>
      <div class="row marks">
        for mark in marks_for(line) { <span class="badge change">{mark}</span> }
        if line.octaves != 0 {
          <span class="badge octave">
            "An octave {if line.octaves > 0 { "above" } else { "below" }} the shift"
          </span>
        }
      </div>
    </header>
    if not line.words.is_blank() { <p class="words"><bdi>{line.words}</bdi></p> }
    <Stave label={line.label} notes={line.notes} clef={clef} marked_at={@marked_at}/>
    if line.change is :moved(_) | :rewritten(_, _, _) { <EarlierNotes line={line}/> }
  </div>
}

fn marks_for(line: MarkedLine) -> List<Text> {
  claim result.is_empty() == is_unmarked(line)

  var marks: List<Text> = match line.change {
    :unchanged => []
    :added => ["New phrase"]
    :moved(by) => ["Moved {note.describe_move(by)}"]
    :rewritten(0, _, _) => ["Notes changed"]
    :rewritten(by, _, _) => ["Moved {note.describe_move(by)}", "Notes changed"]
  }

  if line.is_reworded { marks.push("New name or words") }
  if line.is_reordered { marks.push("New place in the order") }
  marks
}

view EarlierNotes(line: MarkedLine) {
  <p class="was">
    "Was"
    for at, earlier in line.was key at {
      " "
      if line.change is :rewritten(_, _, dropped_at) and dropped_at.has(at) {
        <del>{earlier.name(naming.chosen)}</del>
      } else {
        <span>{earlier.name(naming.chosen)}</span>
      }
    }
  </p>
}
