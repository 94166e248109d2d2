// The dialog, fields and buttons that several forms have.
import editing { Draft }
import icons { Icon }
import widgets/dialog { AlertDialog }
import ../../share/compass { Clef }

// A plain Dialog closes at a stray click outside it, which would lose what's been typed.
pub view FormDialog(on.close, children: view(), ...dialog) {
  <AlertDialog role="dialog" on.close={on.close()} ...>children()</AlertDialog>
}

// A phone's keyboard mustn't correct "Ed4".
pub view NoteField(label: Str, ...input) {
  <div>
    <label>
      {label}
      <input
        class="notes"
        dir="ltr"
        autocomplete="off"
        autocapitalize="off"
        spellcheck="false"
        ...
      />
    </label>
  </div>
}

pub view TypingHint() {
  <p class="hint">
    "Type "
    <kbd>"C4"</kbd>
    " or "
    <kbd>"do4"</kbd>
    " for middle C, "
    <kbd>"Bb3"</kbd>
    " for a flat, "
    <kbd>"F#4"</kbd> " for a sharp, " <kbd>"Ed4"</kbd> " for a half-flat and " <kbd>"F+4"</kbd>
    " for a half-sharp."
  </p>
}

pub view ClefField(edit clef: Draft<Clef>) {
  <label>
    "Clef"
    <select value={edit @clef}>
      <option value={Clef.treble}>"Treble"</option>
      <option value={Clef.tenor}>"Treble, sounding an octave lower"</option>
      <option value={Clef.bass}>"Bass"</option>
    </select>
  </label>
}

pub view MessageField() {
  <div>
    <label>
      "Message for the musicians"
      <textarea name="message" dir="auto" placeholder="Optional"></textarea>
    </label>
  </div>
}

pub view FormButtons(on.close) {
  <footer>
    <button type="button" on.click={on.close()}>"Cancel"</button>
    <button class="primary">"Save"</button>
  </footer>
}

pub view RowButtons(name: Str, on.change, on.remove) {
  <div class="row row-buttons">
    <button class="ghost icon" aria-label="Edit {name}" title="Edit" on.click={on.change()}>
      <Icon name={icons.pencil}/>
    </button>
    <button
      class="ghost icon"
      aria-label="Remove {name}"
      title="Remove"
      on.click={await on.remove()}
    >
      <Icon name={icons.trash_2}/>
    </button>
  </div>
}
