// One musician's part of a song, from the release that's on the stands.
import locale
import ../../share/compass { Clef }
import ../../share/note
import ../../src/parts { Cover, SheetLine }
import ./layout { Shell }
import ./song_header { describe_key }
import ./stave { Stave }

view PartScreen(song_id: Text, part_id: Text) at "/parts/{song_id}/{part_id}" in Shell {
  live sheet = await Server.parts.sheet(song_id, part_id)
  live entry = @sheet.entry

  <title>"{@entry.title}, {@entry.part_name}"</title>
  <main class="flow">
    <header>
      <hgroup>
        <h1>
          <bdi>{@entry.title}</bdi> <span class="muted">" · " <bdi>{@entry.part_name}</bdi></span>
        </h1>
        if @entry.standing is :current(cover) {
          <p class="key">
            "{describe_key(cover.maqam, cover.tonic)} for {cover.singer}, {note.describe_move(cover.shift)}"
          </p>
        }
      </hgroup>
      if @entry.standing is :current(cover) { <ReleaseStamp cover={cover}/> }
    </header>
    match @entry.standing {
      :current(cover) => {
        if not cover.message.is_blank() { <blockquote dir="auto">{cover.message}</blockquote> }
        <div class="card">
          for line in @sheet.lines { <Line line={line} clef={@sheet.clef}/> }
        </div>
      }
      :left_out(number) => <p class="empty">
        "Release {number} has no part for you, so put away any that you have."
      </p>
      :withdrawn => <p class="empty">
        "The director has withdrawn this song. Your part will be here when it's released again."
      </p>
    }
  </main>
}

// Musicians can check by this that they're all on the same release, even on paper.
view ReleaseStamp(cover: Cover) {
  <p class="stamp">
    <strong>"Release {cover.number}"</strong> <small>{locale.date_time(cover.released_at)}</small>
  </p>
}

view Line(line: SheetLine, clef: Clef) {
  <div class="phrase">
    <header>
      <h2><bdi>{line.label}</bdi></h2>
      if line.octaves != 0 {
        <span class="badge hue-4">
          if line.octaves > 0 { "Octave up" } else { "Octave down" }
        </span>
      }
    </header>
    if not line.words.is_blank() { <p class="words"><bdi>{line.words}</bdi></p> }
    <Stave notes={line.notes} clef={clef}/>
  </div>
}
