// A published concert, with the reader's parts under each of its items.
import locale
import ../../share/bidi { isolate }
import ../../share/note
import ../../share/wording { in_a_list }
import ../../src/booklets { Page }
import ../../src/parts { Sheet }
import ./layout { Shell }
import ./marked_part { MarkedPart }
import ./naming { describe_key }
import ./part_views { Message, PrintButton, Receipt, ReleaseStamp }

// A director gives the `part` whose booklet they want.
view BookletScreen(id: Text, part: Text? = none) at "/booklets/{id}" in Shell {
  live booklet = await Server.booklets.open(id, part)
  live billing = @booklet.billing
  live owners = @booklet.part_names.map(it => isolate(it))

  <title>{([isolate(@billing.name)] + @owners).join(", ")}</title>
  <main class="flow booklet">
    <header>
      <hgroup>
        <h1><bdi>{@billing.name}</bdi></h1>
        <p class="date">{locale.date(@billing.date, style: :full)}</p>
        if not @owners.is_empty() { <p class="owner">"For {in_a_list(@owners)}"</p> }
        <p class="published">"Published {locale.date_time(@booklet.published_at)}"</p>
      </hgroup>
      <PrintButton/>
    </header>
    for at, page in @booklet.pages key page.item.id { <ItemPage number={at + 1} page={page}/> }
  </main>
}

view ItemPage(number: Int, page: Page) {
  <section class="item" aria-label="Item {number}">
    <h2 class="title">
      "{number}. " <bdi>{page.item.title}</bdi>
      <span class="muted">" for " <bdi>{page.item.singer}</bdi></span>
    </h2>
    if page.item.is_withdrawn {
      <p class="alert warning tacet">"Withdrawn. The director has taken it off the stands."</p>
    } else if page.sheets.is_empty() {
      <p class="tacet">"You rest"</p>
    }
    for sheet in page.sheets key sheet.entry.part_id { <ItemPart sheet={sheet}/> }
  </section>
}

view ItemPart(sheet: Sheet) {
  :current(cover) = sheet.entry.standing else return

  <div class="card stack sheet">
    <div class="stack lead">
      <header>
        <hgroup>
          <h3><bdi>{sheet.entry.part_name}</bdi></h3>
          <p class="key">
            "{describe_key(cover.maqam, cover.tonic)}, {note.describe_move(cover.shift)}"
          </p>
        </hgroup>
        <ReleaseStamp cover={cover}/>
      </header>
      <Message cover={cover}/>
      <p class="headline">{marked_part.headline(sheet.marked, sheet.other_singers)}</p>
    </div>
    <MarkedPart
      marked={sheet.marked}
      clef={sheet.clef}
      others={sheet.other_singers}
      heading_level={4}
    />
    if sheet.entry.receipt is not :not_asked {
      <div class="row receipt"><Receipt entry={sheet.entry} number={cover.number}/></div>
    }
  </div>
}
