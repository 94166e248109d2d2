// The dialogs that add an instrument and edit one.
import editing { Draft }
import text_search
import widgets/combobox
import widgets/dialog
import ../../share/bidi { isolate }
import ../../share/compass { Clef, every_tone, piano_tones }
import ../../share/note { Tone }
import ../../share/wording { song_for_singer }
import ../../src/instruments { Clash, Details, Listed }
import ../../src/people { Person }
import ./form_parts { ClefField, FormButtons, FormDialog, NoteField, TypingHint }
import ./layout { Field }
import ./naming

pub view NewInstrumentForm(people: List<Person>, on.close) {
  var draft = Draft<Details>.blank().preset((edit new) => new.tones.set(every_tone))

  <FormDialog class="editor" aria-label="New instrument" on.close={on.close()}>
    <form
      edits={edit @draft}
      key={1}
      on.submit={
        _ = await Server.instruments.add(form)
        form.reset()
        on.close()
      }
    >
      <h2>"New instrument"</h2>
      <InstrumentFields details={edit @draft} people={people}/>
      <FormButtons on.close={on.close()}/>
    </form>
  </FormDialog>
}

pub view InstrumentEditor(instrument: Listed, people: List<Person>, on.close) {
  var draft = Draft.of(instrument.details)

  <FormDialog class="editor" aria-label="Edit instrument" on.close={on.close()}>
    <form
      edits={edit @draft}
      key={instrument.id}
      on.submit={
        // allow(unchecked-edit): this is a query, which saves nothing.
        clashes = await Server.instruments.clashes(instrument.id, form)
        if not clashes.is_empty() and not await agrees_to_withdraw(clashes) { return }
        await Server.instruments.update(instrument.id, clashes, form)
        on.close()
      }
    >
      <h2>"Edit instrument"</h2>
      <InstrumentFields details={edit @draft} people={people}/>
      <FormButtons on.close={on.close()}/>
    </form>
  </FormDialog>
}

fn agrees_to_withdraw(clashes: [Clash]) -> Bool {
  titles = clashes.map(it => song_for_singer(it.title, it.singer)).join(", ")
  await dialog.confirm(
    "Withdraw {clashes.size.with_noun("release", "releases")}?",
    detail: "This takes away a note that's needed in {titles}. Nobody will have a part there until you release again.",
    accept: "Withdraw and save",
    is_destructive: true,
  )
}

view InstrumentFields(edit details: Draft<Details>, people: List<Person>) {
  <div class="fields">
    <Field label="Name" value={edit @details.name} required dir="auto" autofocus/>
    <ClefField clef={edit @details.clef}/>
    <NoteField label="Lowest note" placeholder="G3" value={edit @details.lowest} required/>
    <NoteField label="Highest note" placeholder="D6" value={edit @details.highest} required/>
  </div>
  <TypingHint/>
  <TonePicker details={edit @details}/>
  <NoteField label="Single notes it can't play" placeholder="None" value={edit @details.gaps}/>
  <PlayerPicker details={edit @details} people={people}/>
}

// The usual retuning of an Egyptian accordion or keyboard adds E, A and B half-flat.
const oriental_tones: List<Tone> = (piano_tones + [7, 17, 21]).sorted()

view TonePicker(edit details: Draft<Details>) {
  <fieldset name="tones">
    <legend>"Notes it can play in every octave"</legend>
    <div class="tones">
      for tone in every_tone {
        <label class.quarter={tone % 2 == 1}>
          <input type="checkbox" value={tone} checked={edit @details.tones}/>
          {note.plain(tone).tone_name(naming.chosen)}
        </label>
      }
    </div>
    <div class="row">
      <button type="button" class="small" on.click={@details.tones.set(every_tone)}>
        "All 24"
      </button>
      <button type="button" class="small" on.click={@details.tones.set(piano_tones)}>
        "Piano keys"
      </button>
      <button type="button" class="small" on.click={@details.tones.set(oriental_tones)}>
        "Oriental keyboard"
      </button>
    </div>
  </fieldset>
}

view PlayerPicker(edit details: Draft<Details>, people: List<Person>) {
  var search = ""
  live chosen_ids = @details.player_ids.value() else []

  // The address is shown because anyone can change their name to another's.
  live options =
    people.map(it => combobox.Option { value: it.id, label: "{isolate(it.name)} ({it.email})" })

  <div class="stack players">
    <label for="players">"Played by"</label>
    <combobox.MultiSelect
      id="players"
      chosen={@options.filter(it => @chosen_ids.has(it.value))}
      options={@options.filter(it => text_search.contains(it.label, @search))}
      no_options="Nobody else has that name. Invite them under People."
      on.search={@search = value}
      on.change={@details.player_ids.set(value.map(it => it.value))}
    />
  </div>
}
