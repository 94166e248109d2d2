// What the server saves, and the rules that it follows. Rows are held in memory, and each change is
// synced to a log on disk before the reply is sent.
part access
part programmes
part stands

import calls
import server/backend { Staff, User }
import server/members
import server/private_rows { Private }
import server/saved_state
import server/store
import ./music/arrangement { Arrangement, Part }
import ./music/concert { Billing, Concert, Item }
import ./music/ensemble { Instrument, Singer }
import ./music/shifting { Shift }
import ./music/song { Heading, Remark, Song }
import ./roles { Role }

// A form shows the message that follows each `where`.
pub type UserName = Text
  where not it.is_blank() and it.char_count() <= 100, "Enter a name of up to 100 characters."

// A release has its own copy of everything that it shows, so drafting can't change it.
pub data Release {
  arrangement: Arrangement,
  message: Remark,
  released_by: Text,
  released_at: Moment,
}

pub data ReleaseIndexes { part: store.Index<Text> }

pub ReleaseIndexes is store.Indexes<(Text, Int), Release> {
  fn add_keys(edit self, _key: (Text, Int), release: Release) {
    claim every id: Text {
      @part.has(id)
        == ((old self).part.has(id)
          or release.arrangement.voice.id == id
          or release.arrangement.has_part(id))
    }

    @part.add(release.arrangement.voice.id)
    for it in release.arrangement.parts { @part.add(it.id) }
  }
}

// A concert's draft as it was then, so later edits don't show in a booklet.
pub data Published { concert: Concert, at: Moment }

pub type State {
  // By user id. Show these to others, and not email addresses.
  pub names: store.Table<Text, UserName> = store.Table(),
  pub instruments: store.Table<Text, Instrument> = store.Table(),  // by id
  pub singers: store.Table<Text, Singer> = store.Table(),          // by id
  pub songs: store.Table<Text, Private<Song>> = store.Table(),     // the drafts, by id

  // By song id and number.
  releases: store.Table<(Text, Int), Release, store.InMemory, ReleaseIndexes> = store.Table(),

  // By song id. Only the functions in stands.stet change this.
  pub readonly on_stands: store.Table<Text, Stands> = store.Table(),

  // When someone said that they'd read a part. By song id, part id, user id and release number.
  pub receipts: store.Table<(Text, Text, Text, Int), Moment> = store.Table(),

  pub concerts: store.Table<Text, Private<Concert>> = store.Table(),  // the drafts, by id
  published: store.Table<Text, Published> = store.Table(),            // by concert id
}

pub State is store.Tables

pub const database = saved_state.Database<State>.new()

// Users sign in with an email address that they've shown is theirs. Their session is in a cookie.
pub const store_options: saved_state.Options = saved_state.Options {
  members: members.Options {
    token_transport: :cookie,
    names: :confirmed_emails,
    top_role: Role.director.rank(),  // so that a director who leaves can be removed by another
  },
}

pub State is saved_state.Stored {
  keeps_members = true
  keeps_jobs = true
  staff_role = Role.director.rank()  // The lowest rank for an export that takes `Staff`.

  // This runs after every change, whichever mutation, job or sign-up made it. If a rule is broken,
  // nothing is saved.
  fn rules(before: State, after: State, edit tx: saved_state.Tx) {
    State {
      names,
      instruments,
      singers,
      songs,
      releases,
      on_stands,
      receipts,
      concerts,
      published,
    } = after

    is_director = tx.role >= Role.director.rank()

    // ## Who may change what

    only_own_name = names.all_changes(before.names, (member_id, _, _) => member_id == tx.user_id)
    kept_name =
      tx.keeps_rule("only a director can set someone else's name", only_own_name or is_director)
    proved require kept_name

    are_concerts_unchanged =
      is_unchanged(concerts, before.concerts) and is_unchanged(published, before.published)
    is_book_unchanged = is_unchanged(instruments, before.instruments)
      and is_unchanged(singers, before.singers)
      and is_unchanged(songs, before.songs)
      and is_unchanged(releases, before.releases)
      and is_unchanged(on_stands, before.on_stands)
      and are_concerts_unchanged
    kept_book =
      tx.keeps_rule("only a director can change the book", is_director or is_book_unchanged)
    proved require kept_book

    // ## The stands

    is_fixed = releases.all_changes(before.releases, ((song_id, _), old_release, new_release) => {
      old_release is none or (new_release is none and not songs.has(song_id))
    })

    kept_fixed = tx.keeps_rule("a release is never edited, and only goes with its song", is_fixed)
    proved require kept_fixed

    is_for_everyone = releases.all_changes(before.releases, ((song_id, number), _, release) => {
      singer_id = release?.arrangement.voice.id else return true
      after.is_on_stands(song_id, number)
        and after.numbers_on_stands(song_id)
          .all(it => it == number or after.singer_of(song_id, it) != singer_id)
    })

    kept_together =
      tx.keeps_rule("a new release replaces its singer's on the stands", is_for_everyone)
    proved require kept_together

    // Numbers aren't used again, so a musician's "I've read release 2" can't come to mean another.
    // One change may take several, with no gap between them.
    is_next = on_stands.all_changes(before.on_stands, (song_id, _, _) => {
      next = before.releases.count_under(song_id) + 1
      after.numbers_on_stands(song_id).all(number => {
        before.is_on_stands(song_id, number)
          or ((number == next or (number > next and after.is_on_stands(song_id, number - 1)))
            and not before.releases.has((song_id, number)))
      })
    })

    kept_next = tx.keeps_rule("only a song's next releases go on the stands", is_next)
    proved require kept_next

    // A withdrawal is a change of its own, so one can't be the side effect of another edit.
    is_only_withdrawal = is_unchanged(names, before.names)
      and is_unchanged(instruments, before.instruments)
      and is_unchanged(singers, before.singers)
      and is_unchanged(songs, before.songs)
      and is_unchanged(releases, before.releases)
      and is_unchanged(receipts, before.receipts)
      and are_concerts_unchanged
    has_reason = on_stands.all_changes(before.on_stands, (song_id, _, _) => {
      if is_only_withdrawal or not songs.has(song_id) { return true }
      added = after.numbers_on_stands(song_id).filter(it => it > before.latest_number(song_id))
      before.numbers_on_stands(song_id).all(number => {
        after.is_on_stands(song_id, number)
          or added.any(it => after.singer_of(song_id, it) == before.singer_of(song_id, number))
          or not after.can_play(song_id, number)
      })
    })

    kept_reason = tx.keeps_rule(
      "a release stays on the stands until it's withdrawn, replaced or can't be played",
      has_reason,
    )
    proved require kept_reason

    are_parts_unchanged = is_unchanged(releases, before.releases)
      and is_unchanged(on_stands, before.on_stands)
      and is_unchanged(receipts, before.receipts)
      and instruments.all_old_rows(before.instruments, _ => false)
      and singers.all_old_rows(before.singers, _ => false)
    is_only_drafting =
      songs.all_changes(before.songs, (_, _, draft) => draft is none or are_parts_unchanged)
    kept_drafting = tx.keeps_rule("drafting changes nobody's part", is_only_drafting)
    proved require kept_drafting

    leaves_nothing = songs.all_changes(before.songs, (song_id, _, draft) => {
      draft is not none
        or (releases.count_under(song_id) == 0
          and receipts.count_under(song_id) == 0
          and not on_stands.has(song_id))
    })

    kept_removal = tx.keeps_rule("a song's releases are removed with it", leaves_nothing)
    proved require kept_removal

    // ## What a new release has

    // This is only for new releases, since a singer's range can be edited later.
    fits_singer = releases.all_new_values(
      before.releases,
      release => release.arrangement.voice,
      voice => singers.get(voice.id) is some(singer) and voice.is_within(singer.range),
    )
    kept_range = tx.keeps_rule("a release is within its singer's range", fits_singer)
    proved require kept_range

    // "A release keeps every interval" compares the notes with the release's own copy of each
    // phrase. This compares that copy with what the director typed.
    matches_draft = releases.all_changes(before.releases, ((song_id, _), _, new_release) => {
      made = new_release?.arrangement else return true
      stored = before.songs.get(song_id) else return false
      draft = look_inside(stored)
      made.is_copied_from(draft)
        and instruments.all().keys().all(id => made.has_part(id) or not draft.has_phrase_for(id))
    })

    kept_draft = tx.keeps_rule("a release has all of the draft, and nothing else", matches_draft)
    proved require kept_draft

    // This is only for new releases too, since an instrument can gain notes later.
    has_no_needless_move = releases.all_new_values(
      before.releases,
      release => release.arrangement,
      made => made.parts.all(part => {
        instrument = instruments.get(part.id) else return true  // Another rule refuses this.
        part.moves_only_as_needed(instrument.compass, made.shift)
      }),
    )

    kept_octaves =
      tx.keeps_rule("a phrase only moves by an octave if it has to", has_no_needless_move)
    proved require kept_octaves

    // ## Drafts

    // A release would have no part for an instrument that had gone, and nobody would be told.
    names_instruments = songs.all_changes(before.songs, (_, old_song, new_song) => {
      stored = new_song else return true
      look_inside(stored).phrases.all(phrase => phrase.instrument_ids.all(id => {
        instruments.has(id)
          or (old_song is some(earlier) and look_inside(earlier).has_phrase_for(id))
      }))
    })

    kept_existing =
      tx.keeps_rule("a phrase is only given to an instrument that exists", names_instruments)
    proved require kept_existing

    is_unused = instruments.all_changes(before.instruments, (id, _, instrument) => {
      instrument is not none
        or songs.all().values().all(it => not look_inside(it).has_phrase_for(id))
    })

    kept_used = tx.keeps_rule("an instrument stays while a song uses it", is_unused)
    proved require kept_used

    // ## Concerts

    kept_parts = tx.keeps_rule(
      "a change to a concert changes nobody's part",
      are_parts_unchanged or are_concerts_unchanged,
    )
    proved require kept_parts

    names_songs = concerts.all_changes(before.concerts, (_, old_concert, new_concert) => {
      stored = new_concert else return true
      look_inside(stored).items.all(it => {
        (songs.has(it.song_id) and singers.has(it.singer_id))
          or (old_concert is some(earlier) and look_inside(earlier).items.has(it))
      })
    })

    kept_items = tx.keeps_rule("a new item has a song and a singer that exist", names_songs)
    proved require kept_items

    are_unlisted = songs.all_changes(
      before.songs,
      (id, _, song) => song is not none or not after.is_listed(id),
    )
      and singers.all_changes(
        before.singers,
        (id, _, singer) => singer is not none or not after.is_listed(id),
      )
    kept_listed = tx.keeps_rule("a song or a singer stays while a concert lists it", are_unlisted)
    proved require kept_listed

    // Nothing else is edited along with it, so drafting can't change a booklet.
    is_draft = published.all_changes(before.published, (id, _, new_publication) => {
      publication = new_publication else return not concerts.has(id)
      stored = before.concerts.get(id) else return false
      publication.concert == look_inside(stored)
        and is_unchanged(concerts, before.concerts)
        and is_unchanged(songs, before.songs)
    })

    kept_published =
      tx.keeps_rule("a published concert only changes to its draft, or goes with it", is_draft)
    proved require kept_published

    leaves_no_booklet = concerts.all_changes(
      before.concerts,
      (id, _, draft) => draft is not none or not published.has(id),
    )
    kept_booklets = tx.keeps_rule("a concert's booklets are removed with it", leaves_no_booklet)
    proved require kept_booklets

    is_ready = published.all_changes(before.published, (_, _, publication) => {
      items = publication?.concert.items else return true
      not items.is_empty()
        and items.all(it => before.number_on_stands(it.song_id, it.singer_id) is not none)
    })

    kept_ready =
      tx.keeps_rule("a concert is only published with items that are all on the stands", is_ready)
    proved require kept_ready

    // ## Receipts

    only_own_receipts = receipts.all_changes(
      before.receipts,
      ((song_id, _, user_id, _), _, read_at) => {
        user_id == tx.user_id or (read_at is none and not songs.has(song_id))
      },
    )

    kept_receipts =
      tx.keeps_rule("nobody can say that someone else has read a part", only_own_receipts)
    proved require kept_receipts
  }

  // These are rules too, and a new version of the server also tests them on the rows it starts
  // with.
  fn invariants(before: State, after: State, edit checks: saved_state.Checks) {
    State { instruments, singers, releases, on_stands, .. } = after

    is_exact = releases.all_new_values(
      before.releases,
      release => release.arrangement,
      made => made.keeps_intervals(),
    )
    kept_intervals = checks.keeps_rule("a release keeps every interval", is_exact)
    proved require kept_intervals

    // A part could become unplayable from either side: by a release, or by an instrument's edit.
    is_playable = on_stands.all_changes(before.on_stands, (song_id, old_stands, new_stands) => {
      stands = new_stands else return true
      stands.numbers.all(number => {
        (old_stands is some(earlier) and earlier.numbers.has(number))
          or after.can_play(song_id, number)
      })
    })

    kept_playable = checks.keeps_rule("only parts that can be played go on the stands", is_playable)
    proved require kept_playable

    stays_playable =
      instruments.all_old_rows(before.instruments, _ => after.unplayable_releases().is_empty())
    kept_notes =
      checks.keeps_rule("an instrument keeps the notes that the stands need", stays_playable)
    proved require kept_notes

    // Without its singer, a release would be on the musicians' stands but not in the director's
    // list. The rule on a singer's range sees that they're there when it's released.
    is_unneeded = singers.all_changes(before.singers, (id, _, singer) => {
      singer is not none or after.songs_released_for(id).is_empty()
    })

    kept_singers =
      checks.keeps_rule("a singer stays while a release for them is on the stands", is_unneeded)
    proved require kept_singers

    // Each rule looks only at the rows that changed. This shows that together they miss none.
    proved require if before.stands_are_playable() and checks.have_passed() {
      after.stands_are_playable()
    }
  }
}

fn is_unchanged<K: store.SavedKey, V: Copy + Owned + Equal, By: store.Indexes<K, V>>(
  table: store.Table<K, V, store.InMemory, By>,
  before: store.Table<K, V, store.InMemory, By>,
) -> Bool {
  table.all_changes(before, (_, _, _) => false)
}
