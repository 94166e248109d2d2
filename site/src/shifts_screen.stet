// Where a director picks a singer, compares the shifts that fit them, and reads the parts for one.
import ../../share/bidi { isolate }
import ../../share/compass { Range }
import ../../share/note
import ../../src/shifts { Options }
import ../../src/singers
import ../../src/songs
import ./layout { Shell }
import ./preview { Preview }
import ./ranked_list { RankedList }
import ./release_button { ReleaseButton }
import ./song_header { SongHeader }

view ShiftsScreen(
  id: Text,
  singer: Text? = none,
  shift: Int? = none,
) at "/songs/{id}/shifts" in Shell {
  live song = await Server.songs.one(id)
  live everyone = await Server.singers.list()
  live options = await Server.shifts.options(id, singer, shift)

  <main class="flow">
    <SongHeader song={@song}/>
    if @options is some(options) {
      <nav class="row singers" aria-label="Singer">
        <span class="muted">"Sung by"</span>
        for it in @everyone {
          <a
            class="button"
            href="/songs/{id}/shifts?singer={it.id}"
            aria-current={if it.id == options.singer.id { "true" }}
          >
            <bdi>{it.details.name}</bdi>
          </a>
        }
      </nav>
      if options.ranked.is_empty() {
        <p class="empty">{explain_no_shift(options)}</p>
      } else {
        <div class="choosing">
          <RankedList song={@song} options={options}/>
          if options.chosen is some(chosen) {
            // Choosing another shift starts a new decision, and isn't taken for someone else's
            // change.
            <Preview chosen={chosen}>
              <ReleaseButton
                chosen={chosen}
                singer={options.singer.details.name}
                key={(singer, shift)}
              />
            </Preview>
          } else {
            <p class="empty">
              "Every shift that fits this voice has a phrase that someone can't play."
            </p>
          }
        </div>
      }
    } else {
      <p class="empty"><a href="/singers">"Add a singer to see which shifts fit them."</a></p>
    }
  </main>
}

fn explain_no_shift(options: Options) -> Text {
  written = options.written else return "Mark a phrase as sung, to see which shifts fit."
  name = isolate(options.singer.details.name)
  "The sung line spans {span(written)}, and {name}'s range only {span(options.singer.range)}. No shift can fit."
}

fn span(range: Range) -> Text { note.describe_distance(range.high.pitch - range.low.pitch) }
