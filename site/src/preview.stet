// Everyone's part for the shift that the director has chosen.
import widgets/tabs
import ../../share/bidi { isolate }
import ../../share/note
import ../../share/wording { in_a_list }
import ../../src/shifts { Chosen }
import ./marked_part { MarkedPart }

pub view Preview(chosen: Chosen, children: view()) {
  var wanted_id = ""

  voice = chosen.parts.first() else return
  part = chosen.parts.first_where(it => it.id == @wanted_id) else voice

  <section class="card stack sheet" aria-label="Parts">
    <header class="row">
      <h2>"Parts for {isolate(voice.name)}, {note.describe_move(chosen.choice.shift)}"</h2>
      <div class="end">children()</div>
    </header>
    <LeftOut names={chosen.left_out}/>
    <tabs.Tabs
      id="parts"
      aria-label="Part"
      items={chosen.parts}
      selected={part}
      on.select={@wanted_id = value.id}
    >
      view label(it) { <bdi>{it.name}</bdi> }
    </tabs.Tabs>
    <tabs.Panel id="parts" class="stack">
      <p class="muted">{marked_part.headline(part.marked, [])}</p>
      <MarkedPart marked={part.marked} clef={part.clef}/>
    </tabs.Panel>
  </section>
}

// An instrument that has no part has no tab either, which is easy to miss.
pub view LeftOut(names: List<Text>) {
  if names.is_empty() { return }

  parts = if names.size == 1 { "its whole part" } else { "their whole parts" }

  <p class="alert warning left-out">
    "{in_a_list(names.map(it => isolate(it)))} would lose {parts}."
  </p>
}
