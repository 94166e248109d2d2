// These tests break each of the store's rules on purpose. The mutations never do, so nothing else
// would notice if a rule were weakened or removed.
import time
import ../share/note
import ../share/typing { read_note }
import ./music/arrangement { arrange, band_of, instrument, phrase, song_of, voice }
import ./music/concert { Billing, Item }
import ./music/shifting { Shift }
import ./music/song { Phrase }

const layali = song_of([phrase("Verse", "D4 Ed F", "voice oud"), phrase("Lazma", "D4", "oud")])
const dalia = voice("C4", "G4")
const oud = instrument("oud", "C3", "F#4")

// Arranges for a singer and an oud that can manage anything, so it may not suit the saved ones.
fn release_of(shift: Shift, song: Song = layali) -> Release {
  made = arrange(song, "dalia", voice("C0", "C8"), band_of([instrument("oud", "C0", "C8")]), shift)
  Release {
    arrangement: made else never,
    message: "",
    released_by: "bo",
    released_at: Moment.epoch(),
  }
}

// Layali is on the stands as written.
fn book() -> State {
  var db = State {}
  db.instruments.put("oud", oud)
  db.singers.put("dalia", dalia)
  db.save_draft("layali", layali)
  _ = db.put_on_stands("layali", release_of(0))
  db
}

// Returns the first rule that this edit breaks, or "" if it's allowed.
fn broken_rule(role: Role, make_edit: fn(edit State)) -> Text {
  broken_rule_from(book(), role, make_edit)
}

fn broken_rule_from(before: State, role: Role, make_edit: fn(edit State)) -> Text {
  var after = copy before, tx = saved_state.fake_tx("bo", Moment.epoch(), role.rank())
  make_edit(edit after)
  saved_state.run_rules(before, after, edit tx)
  if tx.broken_rule is some(rule) { "{rule.text()}" } else { "" }
}

fn rule_against(release: Release) -> Text {
  broken_rule(:director, db => { _ = db.put_on_stands("layali", release) })
}

test "only a director can set someone else's name" {
  expect broken_rule(:musician, db => db.names.put("bo", "Bo")) == ""
  expect broken_rule(:director, db => db.names.put("ann", "Ann")) == ""
  expect broken_rule(:musician, db => db.names.put("ann", "Ann")).contains("someone else's name")
}

test "only a director can change the book" {
  expect broken_rule(:director, db => db.instruments.put("nay", oud)) == ""
  expect broken_rule(:musician, db => db.instruments.put("nay", oud)).contains("the book")
  expect broken_rule(:musician, db => db.singers.put("nour", dalia)).contains("the book")
  expect broken_rule(:musician, db => db.save_draft("another", layali)).contains("the book")
  expect broken_rule(:musician, db => db.on_stands.remove("layali")).contains("the book")
  expect broken_rule(:musician, db => db.save_concert("thursday", thursday())).contains("the book")
}

test "a release is never edited, and only goes with its song" {
  expect broken_rule(:director, db => db.remove_song("layali")) == ""
  expect broken_rule(:director, db => db.releases.put(("layali", 1), release_of(2)))
    .contains("never edited")
  expect broken_rule(:director, db => db.releases.remove(("layali", 1))).contains("never edited")
}

test "a new release replaces its singer's on the stands" {
  expect rule_against(release_of(2)) == ""
  expect broken_rule(:director, db => db.releases.put(("layali", 2), release_of(2)))
    .contains("replaces")
  expect broken_rule(:director, db => {
    db.releases.put(("layali", 2), release_of(2))
    db.on_stands.put("layali", Stands { numbers: [1, 2] })
  }).contains("replaces")
}

test "a release for one singer leaves another's on the stands" {
  var before = book(), for_nour = release_of(2)
  before.singers.put("nour", dalia)
  for_nour.arrangement.voice.id = "nour"
  expect broken_rule_from(before, :director, db => { _ = db.put_on_stands("layali", for_nour) })
    == ""
  expect broken_rule_from(before, :director, db => {
    _ = db.put_on_stands("layali", for_nour)
    db.take_off_stands("layali", 1)
  }).contains("stays on the stands")
}

test "only a song's next releases go on the stands" {
  expect broken_rule(:director, db => {
    db.releases.put(("layali", 3), release_of(2))
    db.on_stands.put("layali", Stands { numbers: [3] })
  }).contains("next release")
}

fn release_for(singer_id: Str) -> Release {
  var release = release_of(2)
  release.arrangement.voice.id = singer_id
  release
}

test "one change can replace several singers' releases, but can't skip a number or drop another" {
  var before = book()
  for singer_id in ["nour", "karim"] {
    before.singers.put(singer_id, dalia)
    _ = before.put_on_stands("layali", release_for(singer_id))
  }

  expect after_two_releases(before, _ => {}) == ""
  expect after_two_releases(before, db => db.take_off_stands("layali", 3))
    .contains("stays on the stands")
  expect after_two_releases(before, db => { _ = db.put_on_stands("layali", release_for("nour")) })
    .contains("replaces")
  expect after_two_releases(before, db => {
    db.releases.put(("layali", 7), release_for("karim"))
    db.on_stands.put("layali", Stands { numbers: [4, 5, 7] })
  }).contains("next release")
}

fn after_two_releases(before: State, other_edit: fn(edit State)) -> Text {
  broken_rule_from(before, :director, db => {
    for singer_id in ["dalia", "nour"] { _ = db.put_on_stands("layali", release_for(singer_id)) }
    other_edit(edit db)
  })
}

test "a release that was replaced or withdrawn is never put back" {
  var before = book()
  match each("replaced", "withdrawn") {
    "replaced" => _ = before.put_on_stands("layali", release_of(2))
    else => before.take_off_stands("layali", 1)
  }

  expect broken_rule_from(before, :director, db => db.on_stands.put("layali", Stands {
    numbers: [1],
  })).contains("next release")
}

test "a release stays on the stands until it's withdrawn, replaced or can't be played" {
  expect withdrawal_with(_ => {}) == ""
  expect withdrawal_with(db => db.instruments.put("oud", instrument("oud", "D+4", "F4"))) == ""
  expect withdrawal_with(db => match each("draft", "instrument", "singer", "name", "receipt") {
    "draft" => db.save_draft("layali", song_of([]))
    "instrument" => db.instruments.put("oud", instrument("oud", "D4", "F4"))
    "singer" => db.singers.put("dalia", voice("C2", "C3"))
    "name" => db.names.put("bo", "Bo")
    else => db.receipts.put(("layali", "oud", "bo", 1), Moment.epoch())
  }).contains("stays on the stands")
}

fn withdrawal_with(other_edit: fn(edit State)) -> Text {
  broken_rule(:director, db => {
    other_edit(edit db)
    db.take_off_stands("layali", 1)
  })
}

test "drafting changes nobody's part" {
  expect broken_rule(:director, db => db.save_draft("layali", song_of([]))) == ""
  expect broken_rule(:director, db => {
    db.save_draft(each("layali", "another"), song_of([]))
    match each("release", "player", "singer", "receipt") {
      "release" => _ = db.put_on_stands("layali", release_of(2))
      "player" => db.instruments.put("oud", Instrument { ..oud, player_ids: ["ann"] })
      "singer" => db.singers.put("dalia", Singer { ..dalia, account_id: "ann" })
      else => db.receipts.put(("layali", "oud", "bo", 1), Moment.epoch())
    }
  }).contains("drafting changes nobody's part")
}

test "a song's releases are removed with it" {
  var before = book()
  before.receipts.put(("layali", "oud", "ann", 1), Moment.epoch())
  expect broken_rule_from(before, :director, db => db.remove_song("layali")) == ""
  expect broken_rule_from(before, :director, db => {
    db.remove_song("layali")
    match each("release", "number", "receipt") {
      "release" => db.releases.put(("layali", 1), release_of(0))
      "number" => db.on_stands.put("layali", Stands { numbers: [1] })
      else => db.receipts.put(("layali", "oud", "ann", 1), Moment.epoch())
    }
  }).contains("removed with it")
}

test "a release is within its singer's range" {
  expect rule_against(release_of(-4)) == ""
    and rule_against(release_of(-5)).contains("singer's range")
}

test "a release keeps every interval" {
  var rounded = release_of(0)
  rounded.arrangement.parts[0].lines[0].notes[1] = read_note(each("E4", "Eb4", "Ed3"))
  expect rule_against(rounded).contains("every interval")

  var cut_short = release_of(0)
  _ = cut_short.arrangement.voice.lines[0].notes.pop()
  expect rule_against(cut_short).contains("every interval")
}

test "a release has all of the draft, and nothing else" {
  (verse, lazma) = (layali.phrases[0], layali.phrases[1])
  other_song = each(
    song_of([phrase("Verse", "D4 Eb F", "voice oud"), lazma]),
    song_of([verse, phrase("Lazma", "D+4", "oud")]),
    song_of([Phrase { ..verse, words: "Ya leil" }, lazma]),
    song_of([verse, lazma, phrase("Coda", "D4", "oud")]),
    Song { ..layali, heading: Heading { ..layali.heading, title: "Another" } },
  )

  expect rule_against(release_of(2, song: other_song)).contains("all of the draft")
}

test "a release can't lack a phrase or a part, or change their order" {
  var release = release_of(2)
  edit made = release.arrangement
  match each("sung phrase", "played phrase", "part", "order") {
    "sung phrase" => made.voice.lines.clear()
    "played phrase" => _ = made.parts[0].lines.pop()
    "part" => made.parts.clear()
    else => made.parts[0].lines.reverse()
  }

  expect rule_against(release).contains("all of the draft")
}

test "a phrase only moves by an octave if it has to" {
  expect rule_against(lowered_for_oud(3)) == ""
  expect rule_against(lowered_for_oud(2)).contains("only moves by an octave")
}

// The verse rises to F4, so the oud can play it shifted by up to two quarter tones.
fn lowered_for_oud(shift: Shift) -> Release {
  var release = release_of(shift)
  edit line = release.arrangement.parts[0].lines[0]
  line.octaves = -1
  line.notes = shifting.shifted(line.phrase.notes, note.plain(4), shift, -1)
  release
}

test "nobody can say that someone else has read a part" {
  read_at = Moment.epoch()
  expect broken_rule(:musician, db => db.receipts.put(("layali", "oud", "bo", 1), read_at)) == ""
  expect broken_rule(
    each(:musician, :director),
    db => db.receipts.put(("layali", "oud", "ann", 1), read_at),
  ).contains("someone else has read")
}

test "only parts that can be played go on the stands" {
  expect rule_against(release_of(3)).contains("can be played")
  expect broken_rule(:director, db => db.on_stands.put("layali", Stands { numbers: [2] }))
    .contains("can be played")
}

test "an instrument keeps the notes that the stands need" {
  expect broken_rule(:director, db => db.instruments.put("oud", instrument("oud", "D4", "F4")))
    == ""
  expect broken_rule(:director, db => db.instruments.put("oud", instrument("oud", "D+4", "F4")))
    .contains("keeps the notes")

  // Only the release needs the oud here, since the rule about drafts would refuse this first.
  var before = book()
  before.save_draft("layali", song_of([]))
  expect broken_rule_from(before, :director, db => db.instruments.remove("oud"))
    .contains("keeps the notes")
}

test "a phrase is only given to an instrument that exists" {
  coda = song_of([phrase("Coda", "D4", "oud nay")])
  expect broken_rule(:director, db => db.save_draft(each("layali", "another"), coda))
    .contains("an instrument that exists")
}

test "an instrument stays while a song uses it" {
  var before = book()
  before.take_off_stands("layali", 1)
  expect broken_rule_from(before, :director, db => db.instruments.remove("oud"))
    .contains("while a song uses it")
  before.save_draft("layali", song_of([phrase("Verse", "D4", "voice")]))
  expect broken_rule_from(before, :director, db => db.instruments.remove("oud")) == ""
}

test "a release only goes on the stands with its singer" {
  var release = release_of(2)
  release.arrangement.voice.id = "nobody"
  expect rule_against(release).contains("singer's range")
}

test "a singer stays while a release for them is on the stands" {
  expect broken_rule(:director, db => db.singers.remove("dalia")).contains("a singer stays")

  var before = book()
  before.singers.put("nour", dalia)
  expect broken_rule_from(before, :director, db => db.singers.remove("nour")) == ""
  before.take_off_stands("layali", 1)
  expect broken_rule_from(before, :director, db => db.singers.remove("dalia")) == ""
}

// ## Concerts

fn thursday(song_id: Str = "layali", singer_id: Str = "dalia") -> Concert {
  Concert {
    billing: Billing { name: "Thursday", date: time.date(Moment.epoch()) },
    items: [Item { id: "first", song_id, singer_id }],
  }
}

test "a change to a concert changes nobody's part" {
  expect broken_rule(:director, db => db.save_concert("thursday", thursday())) == ""
  expect broken_rule(:director, db => {
    db.save_concert("thursday", thursday())
    _ = db.put_on_stands("layali", release_of(2))
  }).contains("a change to a concert")

  expect withdrawal_with(db => db.save_concert("thursday", thursday()))
    .contains("stays on the stands")
}

test "a new item has a song and a singer that exist" {
  draft = each(thursday(song_id: "sabah"), thursday(singer_id: "karim"))
  expect broken_rule(:director, db => db.save_concert("thursday", draft)).contains("that exist")
}

test "a song or a singer stays while a concert lists it" {
  var before = book()
  before.take_off_stands("layali", 1)
  before.save_concert("thursday", thursday())
  expect broken_rule_from(before, :director, db => db.remove_song("layali")).contains("lists it")
  expect broken_rule_from(before, :director, db => db.singers.remove("dalia")).contains("lists it")
}

fn publication_of(concert: Concert) -> Published { Published { concert, at: Moment.epoch() } }

fn book_with(draft: Concert) -> State {
  var db = book()
  db.save_concert("thursday", draft)
  db
}

test "a published concert only changes to its draft, or goes with it" {
  var before = book_with(thursday())
  (same, renamed) = (
    publication_of(thursday()),
    Concert { ..thursday(), billing: Billing { ..thursday().billing, name: "Friday" } },
  )
  expect broken_rule_from(before, :director, db => db.publish("thursday", same)) == ""
  expect broken_rule_from(before, :musician, db => db.publish("thursday", same))
    .contains("the book")
  before.publish("thursday", same)
  expect broken_rule_from(before, :director, db => db.remove_concert("thursday")) == ""
  expect broken_rule_from(before, :director, db => db.concerts.remove("thursday"))
    .contains("removed with it")
  expect broken_rule_from(before, :director, db => match each("other", "unpublished", "edit") {
    "other" => db.publish("thursday", publication_of(renamed))
    "unpublished" => db.published.remove("thursday")
    else => {
      db.save_concert("thursday", renamed)
      db.publish("thursday", publication_of(renamed))
    }
  }).contains("only changes to its draft")
}

test "a concert is only published with items that are all on the stands" {
  draft = each(Concert { ..thursday(), items: [] }, thursday(singer_id: "nour"))
  expect broken_rule_from(
    book_with(draft),
    :director,
    db => db.publish("thursday", publication_of(draft)),
  ).contains("all on the stands")
}

test "a song or a singer stays while only a published concert lists it" {
  var before = book_with(Concert { ..thursday(), items: [] })
  before.take_off_stands("layali", 1)
  before.publish("thursday", publication_of(thursday()))
  expect broken_rule_from(before, :director, db => db.remove_song("layali")).contains("lists it")
  expect broken_rule_from(before, :director, db => db.singers.remove("dalia")).contains("lists it")
}
