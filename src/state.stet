// What the server saves, and the rules that it follows. Rows are held in memory, and each change is
// synced to a log on disk before the reply is sent.
part access
part drafts
part programmes
part rules
part stands

import calls
import server/backend { Staff, User }
import server/members
import server/private_rows { Private }
import server/saved_state
import server/store
import ./music/arrangement { Arrangement, Part }
import ./music/concert { Billing, Concert, Item }
import ./music/ensemble { Instrument, Singer }
import ./music/shifting { Shift }
import ./music/song { Heading, Remark, Song }
import ./roles { Role }

// A form shows the message that follows each `where`.
pub type UserName = Text
  where not it.is_blank() and it.char_count() <= 100, "Enter a name of up to 100 characters."

// A release has its own copy of everything that it shows, so drafting can't change it.
pub data Release {
  arrangement: Arrangement,
  message: Remark,
  released_by: Text,
  released_at: Moment,
}

pub data ReleaseIndexes { part: store.Index<Text> }

pub ReleaseIndexes is store.Indexes<(Text, Int), Release> {
  fn add_keys(edit self, _key: (Text, Int), release: Release) {
    claim every id: Text {
      @part.has(id)
        == ((old self).part.has(id)
          or release.arrangement.voice.id == id
          or release.arrangement.has_part(id))
    }

    @part.add(release.arrangement.voice.id)
    for it in release.arrangement.parts { @part.add(it.id) }
  }
}

pub type State {
  // By user id. Show these to others, and not email addresses.
  pub names: store.Table<Text, UserName> = store.Table(),
  pub instruments: store.Table<Text, Instrument> = store.Table(),  // by id
  pub singers: store.Table<Text, Singer> = store.Table(),          // by id
  pub songs: store.Table<Text, Private<Song>> = store.Table(),     // the drafts, by id

  // By song id and number.
  releases: store.Table<(Text, Int), Release, store.InMemory, ReleaseIndexes> = store.Table(),

  // By song id. Only the functions in stands.stet change this.
  pub readonly on_stands: store.Table<Text, Stands> = store.Table(),

  // When someone said that they'd read a part. By song id, part id, user id and release number.
  pub receipts: store.Table<(Text, Text, Text, Int), Moment> = store.Table(),

  pub concerts: store.Table<Text, Private<Concert>> = store.Table(),  // the drafts, by id
  published: store.Table<Text, Published> = store.Table(),            // by concert id
}

pub State is store.Tables

pub const database = saved_state.Database<State>.new()

// Users sign in with an email address that they've shown is theirs. Their session is in a cookie.
pub const store_options: saved_state.Options = saved_state.Options {
  members: members.Options {
    token_transport: :cookie,
    names: :confirmed_emails,
    top_role: Role.director.rank(),  // so that a director who leaves can be removed by another
  },
}

pub State is saved_state.Stored {
  keeps_members = true
  keeps_jobs = true
  staff_role = Role.director.rank()  // The lowest rank for an export that takes `Staff`.

  // This runs after every change, whichever mutation, job or sign-up made it. If a rule is broken,
  // nothing is saved.
  fn rules(before: State, after: State, edit tx: saved_state.Tx) {
    is_director = tx.role >= Role.director.rank()

    only_own_name =
      after.names.all_changes(before.names, (member_id, _, _) => member_id == tx.user_id)
    kept_name =
      tx.keeps_rule("only a director can set someone else's name", only_own_name or is_director)
    proved require kept_name

    is_book_unchanged = changes_only(before, after, [:names, :receipts])
    kept_book =
      tx.keeps_rule("only a director can change the book", is_director or is_book_unchanged)
    proved require kept_book

    // The other rules are in rules.stet. Their proofs are only left to each call because this
    // function has a `proved require` of its own, so keep one here.
    guard_stands(before, after, edit tx)
    guard_new_releases(before, after, edit tx)
    guard_drafts(before, after, edit tx)
    guard_concerts(before, after, edit tx)
    guard_receipts(before, after, edit tx)
  }

  // These are rules too, and a new version of the server also tests them on the rows it starts
  // with.
  fn invariants(before: State, after: State, edit checks: saved_state.Checks) {
    State { instruments, singers, releases, on_stands, .. } = after

    is_exact = releases.all_new_values(
      before.releases,
      release => release.arrangement,
      made => made.keeps_intervals(),
    )
    kept_intervals = checks.keeps_rule("a release keeps every interval", is_exact)
    proved require kept_intervals

    // A part could become unplayable from either side: by a release, or by an instrument's edit.
    is_playable = on_stands.all_changes(before.on_stands, (song_id, old_stands, new_stands) => {
      stands = new_stands else return true
      stands.numbers.all(number => {
        (old_stands is some(earlier) and earlier.numbers.has(number))
          or after.can_play(song_id, number)
      })
    })

    kept_playable = checks.keeps_rule("only parts that can be played go on the stands", is_playable)
    proved require kept_playable

    stays_playable =
      instruments.all_old_rows(before.instruments, _ => after.unplayable_releases().is_empty())
    kept_notes =
      checks.keeps_rule("an instrument keeps the notes that the stands need", stays_playable)
    proved require kept_notes

    // Without its singer, a release would be on the musicians' stands but not in the director's
    // list. The rule on a singer's range sees that they're there when it's released.
    is_unneeded = singers.all_changes(before.singers, (id, _, singer) => {
      singer is not none or after.songs_released_for(id).is_empty()
    })

    kept_singers =
      checks.keeps_rule("a singer stays while a release for them is on the stands", is_unneeded)
    proved require kept_singers

    // Each rule looks only at the rows that changed. This shows that together they miss none.
    proved require if before.stands_are_playable() and checks.have_passed() {
      after.stands_are_playable()
    }
  }
}
