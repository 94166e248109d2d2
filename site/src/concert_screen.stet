// Where a director puts a concert's items in order, publishes it, and sees who's ready for it.
import calls
import icons { Icon }
import locale
import router
import extra/sortable { Sortable }
import widgets/dialog
import ../../share/bidi { isolate }
import ../../share/concert_limits { most_items }
import ../../share/note
import ../../share/ordering { move_before }
import ../../share/wording { in_a_list, quoted }
import ../../src/concerts { Listed, Slot }
import ../../src/instruments
import ../../src/singers
import ../../src/songs
import ./concert_forms { ConcertEditor, NewItemForm }
import ./form_parts { RowButtons }
import ./layout { Shell }
import ./naming { describe_key }
import ./published_badge { PublishedBadge, has_edits }

view ConcertScreen(id: Text) at "/concerts/{id}" in Shell {
  live plan = await Server.concerts.plan(id)
  live all_songs = await Server.songs.list()
  live all_singers = await Server.singers.list()
  live band = await Server.instruments.list()
  var is_adding = false

  // An item that has been dropped stays in its new place while the move is being saved.
  live shown = {
    var order = copy @plan.drafted
    for call in Server.concerts.move_item.pending {
      _ = move_before(edit order, it => it.id, call.args.item_id, call.args.before)
    }

    order
  }

  <main class="flow">
    <ConcertHeader concert={@plan.concert}/>
    if @shown.is_empty() { <p class="empty">"Add each song, with its singer."</p> }
    <Sortable
      class="slots drafted"
      label="Items"
      items={@shown}
      id={slot => slot.id}
      name={slot => "{slot.title} for {slot.singer}"}
      by_handle_only={true}
      on.move={Server.concerts.move_item(id, value.id, value.before)}
    >
      view row(slot) {
        number = (@shown.find_where(it => it.id == slot.id) else return) + 1
        <SlotRow number={number} slot={slot}/>
        <button
          class="ghost icon"
          aria-label="Take out item {number}"
          title="Take out"
          on.click={await Server.concerts.remove_item(id, slot.id)}
        >
          <Icon name={icons.x}/>
        </button>
      }
    </Sortable>
    <p class="row">
      <button disabled={@shown.size >= most_items} on.click={@is_adding = true}>
        <Icon name={icons.plus}/>"Add item"
      </button>
      if @shown.size >= most_items {
        <small class="muted">"A concert can have up to {most_items} items."</small>
      }
    </p>
    if not @plan.published.is_empty() {
      <section aria-label="As published">
        <h2>"As published"</h2>
        <ol class="list published">
          for at, slot in @plan.published { <li><SlotRow number={at + 1} slot={slot}/></li> }
        </ol>
      </section>
    }
    if @plan.concert.published is not none {
      <section aria-label="Booklets">
        <h2>"Booklets, as published"</h2>
        <p class="row">
          for it in @band {
            <BookletLink concert_id={id} part_id={it.id} name={it.details.name}/>
          }
          for it in @all_singers {
            <BookletLink concert_id={id} part_id={it.id} name={it.details.name}/>
          }
        </p>
      </section>
    }
  </main>
  if @is_adding {
    <NewItemForm
      concert_id={id}
      all_songs={@all_songs}
      all_singers={@all_singers}
      on.close={@is_adding = false}
    />
  }
}

view ConcertHeader(concert: Listed) {
  live decision = calls.deciding_on(concert)
  live billing = concert.billing
  var is_editing = false

  fn remove() {
    question = "Remove {quoted(@billing.name)}?"
    detail = "Its booklets go too. Every release stays as it is."
    if await dialog.confirm(question, detail: detail, accept: "Remove", is_destructive: true) {
      await Server.concerts.remove(@decision.seen)
      router.push("/concerts")
    }
  }

  <title>{@billing.name}</title>
  <header>
    <hgroup>
      <h1><bdi>{@billing.name}</bdi></h1>
      <p>{locale.date(@billing.date, style: :full)}</p>
    </hgroup>
    <RowButtons name="this concert" on.change={@is_editing = true} on.remove={await remove()}/>
  </header>
  <div class="row publishing">
    <PublishedBadge concert={concert}/>
    <span class="muted">
      if concert.published is some(published) {
        "The musicians have {quoted(published.billing.name)} as it was published on {locale.date_time(published.at)}."
      } else {
        "The musicians see nothing of it until you publish it."
      }
    </span>
    if concert.published is none or has_edits(concert) {
      // Until a move is saved, the order on the screen isn't the one that would be published.
      <button
        class="primary end"
        disabled={not Server.concerts.move_item.pending.is_empty()}
        on.click={await Server.concerts.publish(@decision.seen)}
      >
        <Icon name={icons.send}/>"Publish"
      </button>
    }
  </div>
  if @is_editing {
    <ConcertEditor concert={concert} on.close={@is_editing = false}/>
  }
}

view BookletLink(concert_id: Text, part_id: Text, name: Text) {
  <a class="button" href="/booklets/{concert_id}?part={part_id}" aria-label="Booklet for {name}">
    <Icon name={icons.book_open}/><bdi>{name}</bdi>
  </a>
}

view SlotRow(number: Int, slot: Slot) {
  <div class="slot">
    <h3>
      "{number}. " <a href="/songs/{slot.song_id}/releases"><bdi>{slot.title}</bdi></a>
      <span class="muted">" for " <bdi>{slot.singer}</bdi></span>
    </h3>
    if slot.on_stands is some(current) {
      summary = current.summary
      <p class="row">
        <span class="badge success">"Release {summary.number}"</span>
        if current.is_out_of_date { <span class="badge warning">"Out of date"</span> }
        <span class="key">
          "{describe_key(summary.maqam, summary.tonic)}, {note.describe_move(summary.shift)}"
        </span>
      </p>
      <p class="awaited muted">
        if slot.awaited.is_empty() {
          "Everyone who signs in for a part has read it."
        } else {
          awaited = slot.awaited.map(it => "{isolate(it.name)} ({isolate(it.part_name)})")
          "Waiting for {in_a_list(awaited)}"
        }
      </p>
    } else {
      <p class="row">
        <span class="badge danger">"No release on the stands"</span>
        <a href="/songs/{slot.song_id}/shifts?singer={slot.singer_id}">"Choose a shift"</a>
      </p>
    }
  </div>
}
