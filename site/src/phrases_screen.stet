// A song's draft: its phrases in order, and who sings or plays each.
import calls
import icons { Icon }
import extra/sortable { Sortable }
import widgets/dialog
import ../../share/bidi { isolate }
import ../../share/ordering { move_before }
import ../../src/instruments
import ../../src/phrases { Listed }
import ../../src/songs
import ./engraving
import ./form_parts { RowButtons }
import ./layout { Shell }
import ./phrase_form { NewPhraseForm, PhraseEditor }
import ./song_header { SongHeader }
import ./stave { Stave }

view PhrasesScreen(id: Text) at "/songs/{id}" in Shell {
  live song = await Server.songs.one(id)
  live saved = await Server.phrases.list(id)
  live band = await Server.instruments.list()
  var is_adding = false
  var editing_id: Text? = none

  // A phrase that has been dropped stays in its new place while the move is being saved.
  live shown = {
    var order = copy @saved
    for call in Server.phrases.move.pending {
      _ = move_before(edit order, it => it.id, call.args.id, call.args.before)
    }

    order
  }

  <main class="flow">
    <SongHeader song={@song}/>
    <p class="muted">"This is your draft. The musicians see nothing of it until you release it."</p>
    if @saved.is_empty() { <p class="empty">"Type the song a phrase at a time."</p> }
    <Sortable
      class="phrases"
      label="Phrases"
      items={@shown}
      id={phrase => phrase.id}
      name={phrase => phrase.details.label}
      by_handle_only={true}
      on.move={Server.phrases.move(id, value.id, value.before)}
    >
      view row(phrase) {
        <PhraseRow song_id={id} phrase={phrase} band={@band} on.change={@editing_id = phrase.id}/>
      }
    </Sortable>
    <p>
      <button class="primary" on.click={@is_adding = true}>
        <Icon name={icons.plus}/>"Add phrase"
      </button>
    </p>
  </main>
  if @is_adding {
    <NewPhraseForm song_id={id} band={@band} on.close={@is_adding = false}/>
  }
  if @saved.first_where(it => it.id == @editing_id) is some(phrase) {
    <PhraseEditor song_id={id} phrase={phrase} band={@band} on.close={@editing_id = none}/>
  }
}

view PhraseRow(song_id: Text, phrase: Listed, band: List<instruments.Listed>, on.change) {
  live decision = calls.deciding_on(phrase)
  live details = phrase.details

  fn remove() {
    if await dialog.confirm(
      "Remove {isolate(@details.label)}?",
      accept: "Remove",
      is_destructive: true,
    ) {
      await Server.phrases.remove(song_id, @decision.seen)
    }
  }

  <div class="phrase">
    <header>
      <h2><bdi>{@details.label}</bdi></h2>
      <div class="row performers">
        if @details.is_sung { <span class="badge primary">"Sung"</span> }
        for instrument in band if @details.instrument_ids.has(instrument.id) {
          <span class="badge"><bdi>{instrument.details.name}</bdi></span>
        }
      </div>
      <RowButtons name={@details.label} on.change={on.change()} on.remove={await remove()}/>
    </header>
    if not @details.words.is_blank() { <p class="words"><bdi>{@details.words}</bdi></p> }
    <Stave label={@details.label} notes={phrase.notes} clef={engraving.clef_for(phrase.notes)}/>
  </div>
}
