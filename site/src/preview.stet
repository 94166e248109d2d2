// Everyone's part for the shift that the director has chosen.
import widgets/tabs
import ../../share/note
import ../../src/music/arrangement { Arrangement, Part }
import ./song_header { describe_key }
import ./stave { Stave }

pub view Preview(chosen: Arrangement, children: view()) {
  var wanted_id = ""
  live parts = [chosen.voice] + chosen.parts
  live part = @parts.first_where(it => it.id == @wanted_id) else chosen.voice

  <section class="card stack preview" aria-label="Parts">
    <header class="row">
      <h2>"Parts for {chosen.voice.name}, {note.describe_move(chosen.shift)}"</h2>
      <div class="end">children()</div>
    </header>
    <tabs.Tabs
      id="parts"
      aria-label="Part"
      items={@parts}
      selected={@part}
      on.select={@wanted_id = value.id}
    >
      view label(it) { {it.name} }
    </tabs.Tabs>
    <tabs.Panel id="parts"><Lines part={@part}/></tabs.Panel>
  </section>
}

view Lines(part: Part) {
  for line in part.lines key line.phrase.id {
    <div class="phrase">
      <header>
        <h3><bdi>{line.phrase.label}</bdi></h3>
        if line.octaves != 0 {
          <span class="badge hue-4">
            if line.octaves > 0 { "Octave up" } else { "Octave down" }
          </span>
        }
      </header>
      <Stave notes={line.notes} clef={part.clef}/>
    </div>
  }
}
