// The top of each of a song's screens, and the dialogs for its title and key.
import calls
import editing { Draft }
import router
import widgets/dialog
import ../../share/compass { every_tone }
import ../../share/note
import ../../share/wording { quoted }
import ../../src/music/song { Heading }
import ../../src/songs { Listed }
import ./form_parts { FormButtons, FormDialog, RowButtons }
import ./layout { Field }
import ./naming { describe_key }

pub view SongHeader(song: Listed) {
  live decision = calls.deciding_on(song)
  live title = song.heading.title
  var is_editing = false

  fn remove() {
    question = "Remove {quoted(@title)}?"
    detail = "Its phrases and releases go too, and so do the musicians' parts."
    if await dialog.confirm(question, detail: detail, accept: "Remove", is_destructive: true) {
      await Server.songs.remove(@decision.seen)
      router.push("/songs")
    }
  }

  <title>{@title}</title>
  <header>
    <hgroup>
      <h1><bdi>{@title}</bdi></h1>
      <p>{describe_key(song.heading.maqam, song.heading.tonic)} ", as written"</p>
    </hgroup>
    <RowButtons name="this song" on.change={@is_editing = true} on.remove={await remove()}/>
  </header>
  <nav class="steps" aria-label="Song">
    <a href="/songs/{song.id}" aria-current={current_if("")}>"Phrases"</a>
    <a href="/songs/{song.id}/shifts" aria-current={current_if("shifts")}>"Shifts"</a>
    <a href="/songs/{song.id}/releases" aria-current={current_if("releases")}>"Releases"</a>
  </nav>
  if @is_editing { <SongEditor song={song} on.close={@is_editing = false}/> }
}

fn current_if(screen: Str) -> Str? {
  if (router.segments().get(2) else "") == screen { "page" } else { none }
}

pub view NewSongForm(on.close) {
  var draft = Draft<Heading>.blank()

  <FormDialog aria-label="New song" on.close={on.close()}>
    <form
      edits={edit @draft}
      key={1}
      on.submit={
        id = await Server.songs.add(form)
        form.reset()
        router.push("/songs/{id}")
      }
    >
      <h2>"New song"</h2>
      <HeadingFields heading={edit @draft}/>
      <FormButtons on.close={on.close()}/>
    </form>
  </FormDialog>
}

view SongEditor(song: Listed, on.close) {
  var draft = Draft.of(song.heading)

  <FormDialog aria-label="Edit song" on.close={on.close()}>
    <form
      edits={edit @draft}
      key={song.id}
      on.submit={
        await Server.songs.update(song.id, form)
        on.close()
      }
    >
      <h2>"Edit song"</h2>
      <HeadingFields heading={edit @draft}/>
      <FormButtons on.close={on.close()}/>
    </form>
  </FormDialog>
}

const common_maqamat: List<Text> = [
  "Rast", "Bayati", "Hijaz", "Saba", "Sikah", "Huzam", "Nahawand", "Kurd", "Ajam", "Nikriz",
]

view HeadingFields(edit heading: Draft<Heading>) {
  <Field label="Title" value={edit @heading.title} required dir="auto" autofocus/>
  <Field
    label="Maqam"
    value={edit @heading.maqam}
    list="maqamat"
    dir="auto"
    placeholder="Optional"
  />
  <datalist id="maqamat">
    for maqam in common_maqamat { <option value={maqam}></option> }
  </datalist>
  <label>
    "Tonic, as written"
    <select value={edit @heading.tonic}>
      for tone in every_tone {
        <option value={tone}>{note.plain(tone).tone_name(naming.chosen)}</option>
      }
    </select>
  </label>
}
