// Proves that nothing a musician asks for depends on a draft. Nothing calls this code.
import server/backend { User }
import ./account { Me }
import ./booklets { Booklet, Notice }
import ./music/concert { Concert }
import ./music/song { Song }
import ./parts { Comparison, Entry, Sheet }
import ./state { State }

// Every query that a musician may call. Add a case for each new one.
pub type Question =
  | me
  | my_parts
  | sheet(song_id: Text, singer_id: Text, part_id: Text, wanted: Comparison?)
  | latest_singer(song_id: Text, part_id: Text)
  | my_concerts
  | booklet(id: Text, only_part: Text?)

type Answer =
  | me(Me)
  | my_parts(List<Entry>)
  | sheet(Sheet)
  | latest_singer(Text)
  | my_concerts(List<Notice>)
  | booklet(Booklet)

type Outcome<E> = answered(Answer) | refused(E)

fn answer(user: User, db: State, question: Question) -> Answer {
  match question {
    :me => :me(account.me(user, db))
    :my_parts => :my_parts(parts.mine(user, db))
    :sheet(song_id, singer_id, part_id, wanted) =>
      :sheet(parts.sheet(user, db, song_id, singer_id, part_id, wanted))
    :latest_singer(song_id, part_id) =>
      :latest_singer(parts.latest_singer(user, db, song_id, part_id))
    :my_concerts => :my_concerts(booklets.mine(user, db))
    :booklet(id, only_part) => :booklet(booklets.open(user, db, id, only_part))
  }
}

fn outcome<E>(ask: fn() -> Answer fails E) -> Outcome<E> {
  :answered(ask() catch refusal { return :refused(refusal) })
}

// Adding a song, or making any edit to one, changes no answer and no refusal.
pub fn drafting_changes_no_answer(
  edit db: State,
  user: User,
  question: Question,
  song_id: Str,
  draft: Song,
) -> ProofOnly<Bool> fails nothing {
  claim result

  before = outcome(() => answer(user, db, question))
  db.save_draft(song_id, draft)
  after = outcome(() => answer(user, db, question))
  proof_only(identical(before, after))
}

// Nor does adding a concert, or making any edit to one.
pub fn drafting_a_concert_changes_no_answer(
  edit db: State,
  user: User,
  question: Question,
  concert_id: Str,
  draft: Concert,
) -> ProofOnly<Bool> fails nothing {
  claim result

  before = outcome(() => answer(user, db, question))
  db.save_concert(concert_id, draft)
  after = outcome(() => answer(user, db, question))
  proof_only(identical(before, after))
}
