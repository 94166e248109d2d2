// What a change to the store has to keep true, whoever makes it. `State.rules` calls these. Each
// rule is proved of every call, and is also checked at each save.
part of state

fn guard_stands(before: State, after: State, edit tx: saved_state.Tx) {
  State { songs, releases, on_stands, .. } = after

  is_fixed = releases.all_changes(before.releases, ((song_id, _), old_release, new_release) => {
    old_release is none or (new_release is none and not songs.has(song_id))
  })

  kept_fixed = tx.keeps_rule("a release is never edited, and only goes with its song", is_fixed)
  proved require kept_fixed

  is_for_everyone = releases.all_changes(before.releases, ((song_id, number), _, release) => {
    singer_id = release?.arrangement.voice.id else return true
    after.is_on_stands(song_id, number)
      and after.numbers_on_stands(song_id)
        .all(it => it == number or after.singer_of(song_id, it) != singer_id)
  })

  kept_together =
    tx.keeps_rule("a new release replaces its singer's on the stands", is_for_everyone)
  proved require kept_together

  // Numbers aren't used again, so a musician's "I've read release 2" can't come to mean another.
  // One change may take several, with no gap between them.
  is_next = on_stands.all_changes(before.on_stands, (song_id, _, _) => {
    next = before.releases.count_under(song_id) + 1
    after.numbers_on_stands(song_id).all(number => {
      before.is_on_stands(song_id, number)
        or ((number == next or (number > next and after.is_on_stands(song_id, number - 1)))
          and not before.releases.has((song_id, number)))
    })
  })

  kept_next = tx.keeps_rule("only a song's next releases go on the stands", is_next)
  proved require kept_next

  // A withdrawal is a change of its own, so one can't be the side effect of another edit.
  is_only_withdrawal = changes_only(before, after, [:on_stands])
  has_reason = on_stands.all_changes(before.on_stands, (song_id, _, _) => {
    if is_only_withdrawal or not songs.has(song_id) { return true }
    added = after.numbers_on_stands(song_id).filter(it => it > before.latest_number(song_id))
    before.numbers_on_stands(song_id).all(number => {
      after.is_on_stands(song_id, number)
        or added.any(it => after.singer_of(song_id, it) == before.singer_of(song_id, number))
        or not after.can_play(song_id, number)
    })
  })

  kept_reason = tx.keeps_rule(
    "a release stays on the stands until it's withdrawn, replaced or can't be played",
    has_reason,
  )
  proved require kept_reason
}

fn guard_new_releases(before: State, after: State, edit tx: saved_state.Tx) {
  State { instruments, singers, releases, .. } = after

  // This is only for new releases, since a singer's range can be edited later.
  fits_singer = releases.all_new_values(
    before.releases,
    release => release.arrangement.voice,
    voice => singers.get(voice.id) is some(singer) and voice.is_within(singer.range),
  )
  kept_range = tx.keeps_rule("a release is within its singer's range", fits_singer)
  proved require kept_range

  // "A release keeps every interval" compares the notes with the release's own copy of each
  // phrase. This compares that copy with what the director typed.
  matches_draft = releases.all_changes(before.releases, ((song_id, _), _, new_release) => {
    made = new_release?.arrangement else return true
    stored = before.songs.get(song_id) else return false
    draft = look_inside(stored)
    made.is_copied_from(draft) and after.has_every_part(made, draft)
  })

  kept_draft = tx.keeps_rule("a release has all of the draft, and nothing else", matches_draft)
  proved require kept_draft

  // This is only for new releases too, since an instrument can gain notes later.
  has_no_needless_move = releases.all_new_values(
    before.releases,
    release => release.arrangement,
    made => made.parts.all(part => {
      instrument = instruments.get(part.id) else return true  // Another rule refuses this.
      part.moves_only_as_needed(instrument.compass, made.shift)
    }),
  )

  kept_octaves =
    tx.keeps_rule("a phrase only moves by an octave if it has to", has_no_needless_move)
  proved require kept_octaves
}

// Whether each instrument that plays in the draft has a part.
fn State.has_every_part(self, made: Arrangement, draft: Song) -> Bool {
  claim result == every id: Text {
    if @instruments.has(id) and draft.has_phrase_for(id) { made.has_part(id) }
  }

  @instruments.all().keys().all(id => made.has_part(id) or not draft.has_phrase_for(id))
}

fn guard_drafts(before: State, after: State, edit tx: saved_state.Tx) {
  State { instruments, songs, releases, on_stands, receipts, .. } = after

  are_parts_unchanged = changes_no_part(before, after)
  is_only_drafting =
    songs.all_changes(before.songs, (_, _, draft) => draft is none or are_parts_unchanged)
  kept_drafting = tx.keeps_rule("drafting changes nobody's part", is_only_drafting)
  proved require kept_drafting

  leaves_nothing = songs.all_changes(before.songs, (song_id, _, draft) => {
    draft is not none
      or (releases.count_under(song_id) == 0
        and receipts.count_under(song_id) == 0
        and not on_stands.has(song_id))
  })

  kept_removal = tx.keeps_rule("a song's releases are removed with it", leaves_nothing)
  proved require kept_removal

  // A release would have no part for an instrument that had gone, and nobody would be told.
  names_instruments = songs.all_changes(before.songs, (_, old_song, new_song) => {
    stored = new_song else return true
    look_inside(stored).phrases.all(phrase => phrase.instrument_ids.all(id => {
      instruments.has(id) or (old_song is some(earlier) and look_inside(earlier).has_phrase_for(id))
    }))
  })

  kept_existing =
    tx.keeps_rule("a phrase is only given to an instrument that exists", names_instruments)
  proved require kept_existing

  is_unused = instruments.all_changes(before.instruments, (id, _, instrument) => {
    instrument is not none or songs.all().values().all(it => not look_inside(it).has_phrase_for(id))
  })

  kept_used = tx.keeps_rule("an instrument stays while a song uses it", is_unused)
  proved require kept_used
}

fn guard_concerts(before: State, after: State, edit tx: saved_state.Tx) {
  State { singers, songs, concerts, published, .. } = after

  are_concerts_unchanged =
    is_unchanged(concerts, before.concerts) and is_unchanged(published, before.published)
  kept_parts = tx.keeps_rule(
    "a change to a concert changes nobody's part",
    are_concerts_unchanged or changes_no_part(before, after),
  )
  proved require kept_parts

  names_songs = concerts.all_changes(before.concerts, (_, old_concert, new_concert) => {
    stored = new_concert else return true
    look_inside(stored).items.all(it => {
      (songs.has(it.song_id) and singers.has(it.singer_id))
        or (old_concert is some(earlier) and look_inside(earlier).items.has(it))
    })
  })

  kept_items = tx.keeps_rule("a new item has a song and a singer that exist", names_songs)
  proved require kept_items

  are_unlisted = songs.all_changes(
    before.songs,
    (id, _, song) => song is not none or not after.is_listed(id),
  )
    and singers.all_changes(
      before.singers,
      (id, _, singer) => singer is not none or not after.is_listed(id),
    )
  kept_listed = tx.keeps_rule("a song or a singer stays while a concert lists it", are_unlisted)
  proved require kept_listed

  // Nothing else is edited along with it, so drafting can't change a booklet.
  is_draft = published.all_changes(before.published, (id, _, new_publication) => {
    publication = new_publication else return not concerts.has(id)
    stored = before.concerts.get(id) else return false
    publication.concert == look_inside(stored)
      and is_unchanged(concerts, before.concerts)
      and is_unchanged(songs, before.songs)
  })

  kept_published =
    tx.keeps_rule("a published concert only changes to its draft, or goes with it", is_draft)
  proved require kept_published

  leaves_no_booklet = concerts.all_changes(
    before.concerts,
    (id, _, draft) => draft is not none or not published.has(id),
  )
  kept_booklets = tx.keeps_rule("a concert's booklets are removed with it", leaves_no_booklet)
  proved require kept_booklets

  is_ready = published.all_changes(before.published, (_, _, publication) => {
    items = publication?.concert.items else return true
    not items.is_empty()
      and items.all(it => before.number_on_stands(it.song_id, it.singer_id) is not none)
  })

  kept_ready =
    tx.keeps_rule("a concert is only published with items that are all on the stands", is_ready)
  proved require kept_ready
}

fn guard_receipts(before: State, after: State, edit tx: saved_state.Tx) {
  State { songs, receipts, .. } = after

  only_own_receipts = receipts.all_changes(
    before.receipts,
    ((song_id, _, user_id, _), _, read_at) => {
      user_id == tx.user_id or (read_at is none and not songs.has(song_id))
    },
  )

  kept_receipts =
    tx.keeps_rule("nobody can say that someone else has read a part", only_own_receipts)
  proved require kept_receipts
}

// ## Which tables a change leaves alone

type TableName =
  | names
  | instruments
  | singers
  | songs
  | releases
  | on_stands
  | receipts
  | concerts
  | published

// Whether every table but these is unchanged.
fn changes_only(before: State, after: State, allowed: [TableName]) -> Bool {
  // A new table won't compile until it's listed here.
  State { names, instruments, singers, songs, releases, on_stands, receipts, concerts, published } =
    after

  (allowed.has(:names) or is_unchanged(names, before.names))
    and (allowed.has(:instruments) or is_unchanged(instruments, before.instruments))
    and (allowed.has(:singers) or is_unchanged(singers, before.singers))
    and (allowed.has(:songs) or is_unchanged(songs, before.songs))
    and (allowed.has(:releases) or is_unchanged(releases, before.releases))
    and (allowed.has(:on_stands) or is_unchanged(on_stands, before.on_stands))
    and (allowed.has(:receipts) or is_unchanged(receipts, before.receipts))
    and (allowed.has(:concerts) or is_unchanged(concerts, before.concerts))
    and (allowed.has(:published) or is_unchanged(published, before.published))
}

// Instruments and singers say whose each part is, so none may be edited or removed. But a new one
// has no part yet, and the sample adds its own in the same change as its songs and its concert.
fn changes_no_part(before: State, after: State) -> Bool {
  is_unchanged(after.releases, before.releases)
    and is_unchanged(after.on_stands, before.on_stands)
    and is_unchanged(after.receipts, before.receipts)
    and has_only_gained_rows(after.instruments, before.instruments)
    and has_only_gained_rows(after.singers, before.singers)
}

fn is_unchanged<K: store.SavedKey, V: Copy + Owned + Equal, By: store.Indexes<K, V>>(
  table: store.Table<K, V, store.InMemory, By>,
  before: store.Table<K, V, store.InMemory, By>,
) -> Bool {
  table.all_changes(before, (_, _, _) => false)
}

fn has_only_gained_rows<V: Copy + Owned + Equal>(
  table: store.Table<Text, V>,
  before: store.Table<Text, V>,
) -> Bool {
  table.all_old_rows(before, _ => false)
}
