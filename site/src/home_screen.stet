// The first screen has a musician's concerts and parts. A director who has none goes on to the
// songs.
import locale
import router
import ../../share/bidi { isolate }
import ../../src/account
import ../../src/booklets { Notice }
import ../../src/parts { Entry }
import ./layout { Shell }
import ./naming { describe_key }

view HomeScreen() at "/" in Shell {
  live me = await Server.account.me()
  live entries = await Server.parts.mine()
  live concerts = await Server.booklets.mine()

  task go_to_songs {
    run while @me.is_director and not @me.is_performer

    router.replace("/songs")
  }

  <title>"My parts"</title>
  <main class="flow">
    <h1>"My parts"</h1>
    if not @concerts.is_empty() {
      <h2>"Concerts"</h2>
      <ul class="tiles concerts">
        for concert in @concerts { <ConcertTile concert={concert}/> }
      </ul>
      <h2>"Songs"</h2>
    }
    if not @me.is_performer {
      <p class="empty">
        "Ask the director to put you down for your instrument, and your parts will appear here."
      </p>
    } else if @entries.is_empty() {
      <p class="empty">"Nothing has been released for you yet."</p>
    }
    <ul class="tiles">
      for entry in @entries key (entry.song_id, entry.singer_id, entry.part_id) {
        <PartTile entry={entry}/>
      }
    </ul>
  </main>
}

view ConcertTile(concert: Notice) {
  <li>
    <a class="card" href="/booklets/{concert.id}" aria-label={concert.billing.name}>
      <h2><bdi>{concert.billing.name}</bdi></h2>
      <p class="muted">{locale.date(concert.billing.date, style: :full)}</p>
    </a>
  </li>
}

view PartTile(entry: Entry) {
  <li>
    <a
      class="card"
      href="/parts/{entry.song_id}/{entry.singer_id}/{entry.part_id}"
      aria-label="{entry.title} for {entry.singer}, {entry.part_name}"
    >
      <h2><bdi>{entry.title}</bdi></h2>
      if entry.standing is :current(cover) {
        <p class="muted">"{describe_key(cover.maqam, cover.tonic)} for {isolate(entry.singer)}"</p>
      } else {
        <p class="muted">"For {isolate(entry.singer)}"</p>
      }
      <p class="row tile-status">
        <span class="badge"><bdi>{entry.part_name}</bdi></span>
        match entry.standing {
          :current(cover) => <span class="badge success">"Release {cover.number}"</span>
          :left_out(number) => <span class="badge warning">"Not in release {number}"</span>
          :withdrawn => <span class="badge warning">"Withdrawn"</span>
        }
        if entry.receipt is :unread { <span class="badge danger">"New"</span> }
      </p>
    </a>
  </li>
}
