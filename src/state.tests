// These tests break each rule in state.stet on purpose. The mutations never do, so nothing else
// would notice if a rule were weakened or removed.
import ../share/compass { Compass, range_of }
import ./music/song { Heading }

// Returns the rule that this edit breaks, or "" if it's allowed.
fn broken_rule(user_id: Str, role: Role, make_edit: fn(edit State)) -> Text {
  before = State {}
  var after = copy before, tx = saved_state.fake_tx(user_id, Moment.epoch(), role.rank())
  make_edit(edit after)
  saved_state.run_rules(before, after, edit tx)
  if tx.broken_rule is some(rule) { "{rule.text()}" } else { "" }
}

test "only a director can set someone else's name" {
  expect broken_rule("ann", :musician, db => db.names.put("ann", "Ann")) == ""
  expect broken_rule("bo", :director, db => db.names.put("ann", "Ann")) == ""
  expect broken_rule("bo", :musician, db => db.names.put("ann", "Ann"))
    .contains("someone else's name")
}

test "only a director can change the book" {
  oud = Instrument {
    name: "Oud",
    clef: :tenor,
    compass: Compass { range: range_of("C2", "C5"), tones: [0] },
  }

  expect broken_rule("bo", :director, db => db.instruments.put("oud", oud)) == ""
  expect broken_rule("bo", :musician, db => db.instruments.put("oud", oud)).contains("the book")

  range = range_of("G3", "C5")
  dalia = Singer { name: "Dalia", clef: :treble, range, comfortable: range }
  expect broken_rule("bo", :musician, db => db.singers.put("dalia", dalia)).contains("the book")

  layali = Song { heading: Heading { title: "Layali" } }
  expect broken_rule("bo", :musician, db => db.save_draft("layali", layali)).contains("the book")
}
