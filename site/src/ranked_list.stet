// The shifts that fit a singer, best first. Those that someone can't play are folded away.
import ../../share/bidi { isolate }
import ../../share/note
import ../../src/music/ranking { Obstacle, Ranked }
import ../../src/shifts { Options }
import ../../src/songs
import ./naming { describe_key }
import ./ruler { Bar, Ruler, VoiceBars }

pub view RankedList(song: songs.Listed, options: Options) {
  live playable = options.ranked.filter(it => it.obstacles.is_empty())
  live blocked = options.ranked.filter(it => not it.obstacles.is_empty())

  <section class="stack" aria-label="Shifts">
    if not @playable.is_empty() {
      <p class="legend">"Best first. The thin line is what's sung, over the singer's range."</p>
    }
    <ol class="stack ranked">
      for place, it in @playable {
        <li>
          <a
            class="card"
            href="/songs/{song.id}/shifts?singer={options.singer.id}&shift={it.shift}"
            aria-label="Shift {note.describe_move(it.shift)}"
            aria-current={if it.shift == options.chosen?.choice.shift { "true" }}
          >
            <Playable place={place + 1} ranked={it} maqam={song.heading.maqam} options={options}/>
          </a>
        </li>
      }
    </ol>
    if not @blocked.is_empty() {
      <details open={@playable.is_empty()}>
        <summary>
          "{@blocked.size.with_noun("shift fits", "shifts fit")} the voice, but not the instruments"
        </summary>
        <ul class="blocked">
          for it in @blocked {
            <li>
              <Title ranked={it} maqam={song.heading.maqam}/>
              for i, obstacle in it.obstacles key i { <small>{explain(obstacle)}</small> }
            </li>
          }
        </ul>
      </details>
    }
  </section>
}

view Title(ranked: Ranked, maqam: Text) {
  <p class="title">
    <strong>{describe_key(maqam, ranked.tonic)}</strong> " "
    <span class="muted">{note.describe_move(ranked.shift)}</span>
  </p>
}

view Playable(place: Int, ranked: Ranked, maqam: Text, options: Options) {
  live singer = options.singer
  live scale = ruler.scale_around(@singer.range)

  <span class="place">{place}</span>
  <Title ranked={ranked} maqam={maqam}/>
  <Ruler scale={@scale} label="Sung from {ranked.sung.name(naming.chosen)}">
    <VoiceBars scale={@scale} range={@singer.range} comfortable={@singer.comfortable}/>
    <Bar scale={@scale} low={ranked.sung.low.pitch} high={ranked.sung.high.pitch} kind="sung"/>
  </Ruler>
  <p class="facts">
    "{ranked.sung.name(naming.chosen)} · "
    if ranked.strained == 0 {
      <span class="success">"All comfortable"</span>
    } else {
      <span class="warning">{ranked.strained.with_noun("strained note", "strained notes")}</span>
    }
    " · "
    if ranked.octave_moves == 0 {
      "No octave moves"
    } else {
      {ranked.octave_moves.with_noun("octave move", "octave moves")}
    }
  </p>
}

fn explain(obstacle: Obstacle) -> Text {
  (instrument, phrase) = (isolate(obstacle.instrument), isolate(obstacle.phrase))
  match obstacle.lacks {
    some(lacking) => "{instrument} has no {lacking.name(naming.chosen)}, for {phrase}."
    none => "{instrument} can't reach {phrase}, even an octave away."
  }
}
