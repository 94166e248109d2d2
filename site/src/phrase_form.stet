// The dialogs that add a phrase and edit one, which draw the notes as they're typed.
import editing { Draft }
import ../../share/note { Note }
import ../../share/typing
import ../../src/instruments
import ../../src/phrases { Details, Listed }
import ./engraving
import ./form_parts { FormButtons, FormDialog, TypingHint }
import ./layout { Field }
import ./stave { Stave }

pub view NewPhraseForm(song_id: Text, band: List<instruments.Listed>, on.close) {
  var draft =
    Draft<Details>.blank().preset((edit new) => new.instrument_ids.set(band.map(it => it.id)))

  <FormDialog class="editor" aria-label="New phrase" on.close={on.close()}>
    <form
      edits={edit @draft}
      key={song_id}
      on.submit={
        _ = await Server.phrases.add(song_id, form)
        form.reset()
        on.close()
      }
    >
      <h2>"New phrase"</h2>
      <PhraseFields details={edit @draft} band={band}/>
      <FormButtons on.close={on.close()}/>
    </form>
  </FormDialog>
}

pub view PhraseEditor(song_id: Text, phrase: Listed, band: List<instruments.Listed>, on.close) {
  var draft = Draft.of(phrase.details)

  <FormDialog class="editor" aria-label="Edit phrase" on.close={on.close()}>
    <form
      edits={edit @draft}
      key={phrase.id}
      on.submit={
        await Server.phrases.update(song_id, phrase.id, form)
        on.close()
      }
    >
      <h2>"Edit phrase"</h2>
      <PhraseFields details={edit @draft} band={band}/>
      <FormButtons on.close={on.close()}/>
    </form>
  </FormDialog>
}

view PhraseFields(edit details: Draft<Details>, band: List<instruments.Listed>) {
  <div class="fields">
    <Field
      label="Name"
      value={edit @details.label}
      placeholder="Verse 1"
      required
      dir="auto"
      autofocus
    />
    <Field label="Words or cue" value={edit @details.words} placeholder="Optional" dir="auto"/>
  </div>
  <div>
    <label>
      "Notes"
      <textarea
        class="notes"
        dir="ltr"
        autocapitalize="off"
        spellcheck="false"
        placeholder="D4 Ed F G F Ed D"
        value={edit @details.notes}
        required
      ></textarea>
    </label>
  </div>
  <Preview typed={@details.notes.text()}/>
  <TypingHint/>
  <fieldset name="instrument_ids">
    <legend>"Who has this phrase"</legend>
    <div class="row">
      <label><input type="checkbox" checked={edit @details.is_sung}/>"The singer"</label>
      for instrument in band {
        <label>
          <input type="checkbox" value={instrument.id} checked={edit @details.instrument_ids}/>
          <bdi>{instrument.details.name}</bdi>
        </label>
      }
    </div>
  </fieldset>
}

type Reading = notes(List<Note>) | mistake(Text)

fn read(typed: Str) -> Reading {
  :notes(typing.read_notes(typed) catch mistake { return :mistake(mistake.message) })
}

view Preview(typed: Text) {
  <div class="preview">
    match read(typed) {
      :notes(notes) if notes.is_empty() => {
        <p class="muted">
          "After the first note you can leave out the octave, and get the nearest."
        </p>
      }
      :notes(notes) => <Stave label="these notes" notes={notes} clef={engraving.clef_for(notes)}/>
      :mistake(message) => <p class="muted">{message}</p>
    }
  </div>
}
