// The director's list of concerts.
import icons { Icon }
import locale
import ../../src/concerts { Listed }
import ./concert_forms { NewConcertForm }
import ./layout { Shell }
import ./published_badge { PublishedBadge }

view ConcertsScreen() at "/concerts" in Shell {
  live all = await Server.concerts.list()
  var is_adding = false

  <title>"Concerts"</title>
  <main class="flow">
    <header>
      <h1>"Concerts"</h1>
      <button class="primary" on.click={@is_adding = true}>
        <Icon name={icons.plus}/>"Add concert"
      </button>
    </header>
    if @all.is_empty() {
      <p class="empty">"Put a concert's songs in order, and each musician gets one booklet."</p>
    }
    <ul class="tiles">
      for concert in @all { <ConcertTile concert={concert}/> }
    </ul>
  </main>
  if @is_adding { <NewConcertForm on.close={@is_adding = false}/> }
}

view ConcertTile(concert: Listed) {
  live billing = concert.billing

  <li>
    <a class="card" href="/concerts/{concert.id}" aria-label={@billing.name}>
      <h2><bdi>{@billing.name}</bdi></h2>
      <p class="muted">
        "{locale.date(@billing.date)} · {concert.items.size.with_noun("item", "items")}"
      </p>
      <p class="row tile-status"><PublishedBadge concert={concert}/></p>
    </a>
  </li>
}
