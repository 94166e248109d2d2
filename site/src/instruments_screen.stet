// The director's list of instruments, each with a drawing of the notes that it can play.
import calls
import icons { Icon }
import widgets/dialog
import ../../share/bidi { isolate }
import ../../share/compass { Compass }
import ../../src/instruments { Listed }
import ./form_parts { RowButtons }
import ./instrument_form { InstrumentEditor, NewInstrumentForm }
import ./layout { Shell }
import ./naming
import ./ruler { Bar, Ruler, Scale }
import ../../src/people

view InstrumentsScreen() at "/instruments" in Shell {
  live all = await Server.instruments.list()
  live people = await Server.people.list()
  live scale = ruler.scale_for(@all.map(it => it.compass.range))
  var is_adding = false
  var editing_id: Text? = none

  <title>"Instruments"</title>
  <main class="flow">
    <header>
      <hgroup>
        <h1>"Instruments"</h1>
        <p>"No part is released with a note that isn't drawn here. Quarter tones are in gold."</p>
      </hgroup>
      <button class="primary" on.click={@is_adding = true}>
        <Icon name={icons.plus}/>"Add instrument"
      </button>
    </header>
    if @all.is_empty() {
      <p class="empty">"Add each instrument, with the notes that it can play."</p>
    }
    <ul class="roster">
      for instrument in @all {
        <InstrumentRow
          instrument={instrument}
          scale={@scale}
          on.change={@editing_id = instrument.id}
        />
      }
    </ul>
  </main>
  if @is_adding {
    <NewInstrumentForm people={@people} on.close={@is_adding = false}/>
  }
  if @all.first_where(it => it.id == @editing_id) is some(instrument) {
    <InstrumentEditor instrument={instrument} people={@people} on.close={@editing_id = none}/>
  }
}

view InstrumentRow(instrument: Listed, scale: Scale, on.change) {
  live decision = calls.deciding_on(instrument)
  live name = instrument.details.name

  fn remove() {
    if await dialog.confirm("Remove {isolate(@name)}?", accept: "Remove", is_destructive: true) {
      await Server.instruments.remove(@decision.seen)
    }
  }

  <li>
    <div>
      <h2><bdi>{@name}</bdi></h2>
      <small class="players">
        if instrument.players.is_empty() {
          "No player yet"
        } else {
          {instrument.players.map(it => isolate(it)).join(", ")}
        }
      </small>
    </div>
    <Playable compass={instrument.compass} scale={scale}/>
    <RowButtons name={@name} on.change={on.change()} on.remove={await remove()}/>
  </li>
}

view Playable(compass: Compass, scale: Scale) {
  <div>
    <p class="summary">
      "{compass.range.name(naming.chosen)} · {compass.describe_tones(naming.chosen)}"
      if not compass.gaps.is_empty() {
        " · No {compass.gaps.map(it => it.name(naming.chosen)).join(" ")}"
      }
    </p>
    <Ruler scale={scale} label="The notes that it can play">
      for pitch in scale.low..=scale.high if compass.can_play(pitch) {
        <Bar
          scale={scale}
          low={pitch}
          high={pitch}
          kind={if pitch % 2 == 0 { "key" } else { "quarter" }}
        />
      }
    </Ruler>
  </div>
}
