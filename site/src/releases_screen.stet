// The releases of a song that are on the stands, and those before them.
import fields
import icons { Icon }
import locale
import extra/data_table
import widgets/dialog
import ../../share/bidi { isolate }
import ../../share/note
import ../../src/history { Desk, OnStands, Summary }
import ../../src/releases
import ../../src/songs
import ../../src/updates
import ./layout { Shell }
import ./naming { describe_key }
import ./song_header { SongHeader }
import ./update_button { UpdateButton }

view ReleasesScreen(id: Text) at "/songs/{id}/releases" in Shell {
  live song = await Server.songs.one(id)
  live all = await Server.history.list(id)
  live desks = await Server.history.desks(id)
  live plan = await Server.updates.plan(id)

  <main class="flow">
    <SongHeader song={@song}/>
    if not @plan.out_of_date.is_empty() { <UpdateButton plan={@plan}/> }
    for current in @song.on_stands key current.summary.number {
      <CurrentRelease
        song_id={id}
        current={current}
        desks={@desks.filter(it => it.number == current.summary.number)}
      />
    }
    if @song.on_stands.is_empty() {
      <div class="empty">
        <p>"The musicians have no parts for this song."</p>
        <a href="/songs/{id}/shifts">"Choose a shift to release"</a>
      </div>
    }
    if not @all.is_empty() {
      <h2>"Every release"</h2>
      <HistoryTable song_id={id} all={@all}/>
    }
  </main>
}

fn shift_link(song_id: Str, summary: Summary) -> Href {
  "/songs/{song_id}/shifts?singer={summary.singer_id}&shift={summary.shift}"
}

view CurrentRelease(song_id: Text, current: OnStands, desks: List<Desk>) {
  live summary = current.summary

  fn withdraw(number: Int) {
    detail = "The musicians will have no parts for this song with {isolate(@summary.singer)} until you release it for them again."
    if await dialog.confirm(
      "Withdraw release {number}?",
      detail: detail,
      accept: "Withdraw it",
      is_destructive: true,
    ) {
      await Server.releases.withdraw(song_id, number)
    }
  }

  <section class="card stack" aria-label="On the stands for {@summary.singer}">
    <header class="row">
      <hgroup>
        <h2>"Release {@summary.number} is on the stands"</h2>
        <p>
          "{describe_key(@summary.maqam, @summary.tonic)} for {isolate(@summary.singer)}, {note.describe_move(@summary.shift)}"
        </p>
      </hgroup>
      <button
        class="end"
        aria-label="Withdraw release {@summary.number}"
        on.click={await withdraw(@summary.number)}
      >
        "Withdraw"
      </button>
    </header>
    if current.is_out_of_date {
      <p class="alert warning">
        <span>
          "The song, its singer or an instrument has been edited since. The musicians keep this release until you "
          <a href={shift_link(song_id, @summary)}>"release another"</a> "."
        </span>
      </p>
    }
    <ul class="desks">
      for desk in desks {
        <DeskRow song_id={song_id} singer_id={@summary.singer_id} desk={desk}/>
      }
    </ul>
  </section>
}

view DeskRow(song_id: Text, singer_id: Text, desk: Desk) {
  <li>
    <a href="/parts/{song_id}/{singer_id}/{desk.part_id}"><bdi>{desk.part_name}</bdi></a>
    if desk.readers.is_empty() { <small class="muted">"Nobody signs in for this part"</small> }
    for reader in desk.readers {
      if reader.has_read {
        <small class="success">
          <Icon name={icons.check}/>"{isolate(reader.name)} has read it"
        </small>
      } else {
        <small class="warning">
          <Icon name={icons.clock}/>"Waiting for {isolate(reader.name)}"
        </small>
      }
    }
  </li>
}

data Row {
  number: Int,
  singer: Text,
  key_name: Text,
  move: Text,
  at: Moment,
  by: Text,
  message: Text,
}

Row is fields.Fields

fn row_for(summary: Summary) -> Row {
  Row {
    number: summary.number,
    singer: summary.singer,
    key_name: describe_key(summary.maqam, summary.tonic),
    move: note.describe_move(summary.shift),
    at: summary.released_at,
    by: summary.released_by,
    message: summary.message,
  }
}

view HistoryTable(song_id: Text, all: List<Summary>) {
  live columns = [
    data_table.column("number", "Release", width: 96),
    data_table.column("singer", "Singer"),
    data_table.column("key_name", "Key"),
    data_table.column("move", "Shift", sortable: false),
    data_table.column("at", "When"),
    data_table.column("by", "By"),
    data_table.column("message", "Message", sortable: false, cell_class: "wrapping"),
  ]
  live table = data_table.table(all.map(row_for), row => "{row.number}", @columns)

  <data_table.Table table={@table} label="Every release">
    view cell(row, field) {
      if field == "move" and all.first_where(it => it.number == row.number) is some(summary) {
        <a href={shift_link(song_id, summary)}>{row.move}</a>
      } else if field == "at" {
        {locale.date_time(row.at)}
      } else {
        <bdi>{@table.cell_text(row, field)}</bdi>
      }
    }
  </data_table.Table>
  if all.size > 10 { <data_table.Footer table={@table}/> }
}
