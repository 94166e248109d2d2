// What the server saves, and the rules that it follows. Rows are held in memory, and each change is
// synced to a log on disk before the reply is sent.
part access

import calls
import server/backend { Staff }
import server/members
import server/private_rows { Private }
import server/saved_state
import server/store
import ./music/ensemble { Instrument, Singer }
import ./music/song { Song }
import ./roles { Role }

// A form shows the message that follows each `where`.
pub type UserName = Text
  where not it.is_blank() and it.char_count() <= 100, "Enter a name of up to 100 characters."

pub type State {
  // By user id. Show these to others, and not email addresses.
  pub names: store.Table<Text, UserName> = store.Table(),
  pub instruments: store.Table<Text, Instrument> = store.Table(),  // by id
  pub singers: store.Table<Text, Singer> = store.Table(),          // by id
  pub songs: store.Table<Text, Private<Song>> = store.Table(),     // the drafts, by id
}

pub State is store.Tables

pub const database = saved_state.Database<State>.new()

// Users sign in with an email address that they've shown is theirs. Their session is in a cookie.
pub const store_options: saved_state.Options = saved_state.Options {
  members: members.Options {
    token_transport: :cookie,
    names: :confirmed_emails,
    top_role: Role.director.rank(),  // so that a director who leaves can be removed by another
  },
}

pub State is saved_state.Stored {
  keeps_members = true
  keeps_jobs = true
  staff_role = Role.director.rank()  // The lowest rank for an export that takes `Staff`.

  // This runs after every change, whichever mutation, job or sign-up made it. If a rule is broken,
  // nothing is saved.
  fn rules(before: State, after: State, edit tx: saved_state.Tx) {
    State { names, instruments, singers, songs } = after
    is_director = tx.role >= Role.director.rank()

    only_own_name = names.all_changes(before.names, (member_id, _, _) => member_id == tx.user_id)
    tx.guard_rule("only a director can set someone else's name", only_own_name or is_director)

    is_book_unchanged = is_unchanged(instruments, before.instruments)
      and is_unchanged(singers, before.singers)
      and is_unchanged(songs, before.songs)
    kept_book =
      tx.keeps_rule("only a director can change the book", is_director or is_book_unchanged)
    proved require kept_book
  }
}

fn is_unchanged<K: store.SavedKey, V: Copy + Owned + Equal>(
  table: store.Table<K, V>,
  before: store.Table<K, V>,
) -> Bool {
  table.all_changes(before, (_, _, _) => false)
}
