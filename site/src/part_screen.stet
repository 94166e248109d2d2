// One musician's part of a song, from the release that's on the stands for one singer.
import router
import ../../share/bidi { isolate }
import ../../share/note
import ../../src/parts { Comparison, Sheet }
import ./layout { Shell }
import ./marked_part { MarkedPart }
import ./naming { describe_key }
import ./part_views { Message, PrintButton, Receipt, ReleaseStamp }

view PartScreen(
  song_id: Text,
  singer_id: Text,
  part_id: Text,
  release: Int? = none,
  since: Int? = none,
) at "/parts/{song_id}/{singer_id}/{part_id}" in Shell {
  live sheet = await Server.parts.sheet(song_id, singer_id, part_id, comparison(release, since))
  live entry = @sheet.entry

  <title>"{isolate(@entry.title)} for {isolate(@entry.singer)}, {isolate(@entry.part_name)}"</title>
  <main class="flow">
    <header>
      <hgroup>
        <h1>
          <bdi>{@entry.title}</bdi> <span class="muted">" · " <bdi>{@entry.part_name}</bdi></span>
        </h1>
        if @entry.standing is :current(cover) {
          <p class="key">
            "{describe_key(cover.maqam, cover.tonic)} for {isolate(@entry.singer)}, {note.describe_move(cover.shift)}"
          </p>
        } else {
          <p class="key">"For {isolate(@entry.singer)}"</p>
        }
      </hgroup>
      if @entry.standing is :current(cover) { <ReleaseStamp cover={cover}/> }
    </header>
    match @entry.standing {
      :current(cover) => {
        <Message cover={cover}/>
        <div class="card stack sheet">
          <SincePicker sheet={@sheet} release={cover.number}/>
          <MarkedPart marked={@sheet.marked} clef={@sheet.clef} others={@sheet.other_singers}/>
        </div>
        <div class="row receipt"><Receipt entry={@entry} number={cover.number}/><PrintButton/></div>
      }
      :left_out(number) => <p class="empty">
        "Release {number} has no part for you, so put away any that you have."
      </p>
      :withdrawn => <p class="empty">
        "The director has withdrawn this song for {isolate(@entry.singer)}. Your part will be here when it's released again."
      </p>
    }
  </main>
}

// Musicians may have kept a part's address from before it named a singer.
view OldAddress(song_id: Text, part_id: Text) at "/parts/{song_id}/{part_id}" in Shell {
  live singer_id = await Server.parts.latest_singer(song_id, part_id)

  task go_on { router.replace("/parts/{song_id}/{@singer_id}/{part_id}") }

  <main></main>
}

fn comparison(release: Int?, since: Int?) -> Comparison? {
  Comparison { release: try release, since: try since }
}

view SincePicker(sheet: Sheet, release: Int) {
  fn choose(option: Text) {
    entry = sheet.entry
    if option.to_int() is some(since) {
      router.replace(
        "/parts/{entry.song_id}/{entry.singer_id}/{entry.part_id}?release={release}&since={since}"
      )
    } else {
      router.replace("/parts/{entry.song_id}/{entry.singer_id}/{entry.part_id}")
    }
  }

  <div class="since">
    <p>{marked_part.headline(sheet.marked, sheet.other_singers)}</p>
    <label>
      "Compare with"
      <select
        value={if sheet.chosen is some(since) { "{since}" } else { "usual" }}
        on.change={choose(value)}
      >
        <option value="usual">"all that you may know"</option>
        for number in sheet.earlier.reversed() + [0] {
          <option value="{number}">
            {marked_part.name_releases([number], sheet.other_singers)}
          </option>
        }
      </select>
    </label>
  </div>
}
