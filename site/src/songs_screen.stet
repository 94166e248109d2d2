// The director's list of songs.
import icons { Icon }
import text_search
import ../../share/bidi { isolate }
import ../../src/sample
import ../../src/songs { Listed }
import ./layout { Shell }
import ./naming { describe_key }
import ./song_header { NewSongForm }

view SongsScreen(edit search: Text = "") at "/songs" in Shell {
  live all = await Server.songs.list()
  live may_load_sample = await Server.sample.may_load()
  live shown =
    @all.filter(it => text_search.contains("{it.heading.title} {it.heading.maqam}", @search))
  var is_adding = false

  <title>"Songs"</title>
  <main class="flow">
    <header>
      <h1>"Songs"</h1>
      <button class="primary" on.click={@is_adding = true}>
        <Icon name={icons.plus}/>"Add song"
      </button>
    </header>
    if @all.is_empty() {
      <div class="empty">
        <p>"Add your singers and instruments, and then your first song."</p>
        if @may_load_sample {
          <button on.click={await Server.sample.load()}>"Load a sample ensemble"</button>
        }
      </div>
    } else {
      <input
        type="search"
        aria-label="Search"
        placeholder="Search by title or maqam"
        value={edit @search}
      />
      if @shown.is_empty() { <p class="empty">"No song matches that."</p> }
    }
    <ul class="tiles">
      for song in @shown { <SongTile song={song}/> }
    </ul>
  </main>
  if @is_adding { <NewSongForm on.close={@is_adding = false}/> }
}

view SongTile(song: Listed) {
  live heading = song.heading

  <li>
    <a class="card" href="/songs/{song.id}" aria-label={@heading.title}>
      <h2><bdi>{@heading.title}</bdi></h2>
      <p class="muted">
        "{describe_key(@heading.maqam, @heading.tonic)} · {song.phrase_count.with_noun("phrase", "phrases")}"
      </p>
      <p class="row tile-status">
        for current in song.on_stands key current.summary.number {
          <span class="row tile-release">
            <span class="badge success">
              "Release {current.summary.number} for {isolate(current.summary.singer)}"
            </span>
            if current.is_out_of_date { <span class="badge warning">"Edited since"</span> }
          </span>
        }
        if song.on_stands.is_empty() {
          <span class="badge">"Draft"</span>
        }
      </p>
    </a>
  </li>
}
