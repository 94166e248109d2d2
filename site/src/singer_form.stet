// The dialogs that add a singer and edit one.
import editing { Draft }
import ../../share/bidi { isolate }
import ../../src/people { Person }
import ../../src/singers { Details, Listed }
import ./form_parts { ClefField, FormButtons, FormDialog, NoteField, TypingHint }
import ./layout { Field }

pub view NewSingerForm(people: List<Person>, on.close) {
  var draft = Draft<Details>.blank()

  <FormDialog class="editor" aria-label="New singer" on.close={on.close()}>
    <form
      edits={edit @draft}
      key={1}
      on.submit={
        _ = await Server.singers.add(form)
        form.reset()
        on.close()
      }
    >
      <h2>"New singer"</h2>
      <SingerFields details={edit @draft} people={people}/>
      <FormButtons on.close={on.close()}/>
    </form>
  </FormDialog>
}

pub view SingerEditor(singer: Listed, people: List<Person>, on.close) {
  var draft = Draft.of(singer.details)

  <FormDialog class="editor" aria-label="Edit singer" on.close={on.close()}>
    <form
      edits={edit @draft}
      key={singer.id}
      on.submit={
        await Server.singers.update(singer.id, form)
        on.close()
      }
    >
      <h2>"Edit singer"</h2>
      <SingerFields details={edit @draft} people={people}/>
      <FormButtons on.close={on.close()}/>
    </form>
  </FormDialog>
}

view SingerFields(edit details: Draft<Details>, people: List<Person>) {
  <div class="fields">
    <Field label="Name" value={edit @details.name} required dir="auto" autofocus/>
    <ClefField clef={edit @details.clef}/>
    <NoteField label="Lowest note" placeholder="G3" value={edit @details.lowest} required/>
    <NoteField label="Highest note" placeholder="D5" value={edit @details.highest} required/>
    <NoteField
      label="Lowest comfortable note"
      placeholder="Optional"
      value={edit @details.lowest_comfortable}
    />
    <NoteField
      label="Highest comfortable note"
      placeholder="Optional"
      value={edit @details.highest_comfortable}
    />
  </div>
  <TypingHint/>
  <label>
    "Account that reads their part"
    <select value={edit @details.account_id}>
      <option value="">"None"</option>
      for person in people {
        <option value={person.id}>"{isolate(person.name)} ({person.email})"</option>
      }
    </select>
  </label>
}
