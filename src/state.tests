// These tests break each rule in `State.rules` on purpose. The mutations never do, so nothing else
// would notice if a rule were weakened or removed.
import ../share/figure { tadpole }

fn challenge_by(author_id: Str) -> Challenge {
  Challenge { author_id, title: "Tadpole", notes: "", figure: tadpole(), posted_at: Moment.epoch() }
}

// Ann has posted a challenge.
fn club() -> State {
  var db = State {}
  db.challenges.insert("open", challenge_by("ann"))
  db
}

fn is_allowed(user_id: Str, role: Int = 0, make_edit: fn(edit State)) -> Bool {
  before = club()
  var after = copy before, tx = saved_state.fake_tx(user_id, Moment.epoch(), role)
  make_edit(edit after)
  saved_state.run_rules(before, after, edit tx)
  tx.broken_rule is none  // It's an Error, whose text() is the rule's message, or else its name.
}

test "only staff can set someone else's name" {
  expect is_allowed("ann", current => current.names.put("ann", "Ann"))
  expect not is_allowed("bo", current => current.names.put("ann", "Ann"))
  expect is_allowed("bo", Role.staff.rank(), current => current.names.put("ann", "Ann"))
}

test "nobody posts a challenge in another's name" {
  expect is_allowed("ann", db => db.challenges.put("new", challenge_by("ann")))
  expect not is_allowed("bo", db => db.challenges.put("new", challenge_by("ann")))
}

test "only its author changes a challenge, though staff may delete it" {
  (renamed, staff) = (Challenge { ..challenge_by("ann"), title: "Frog" }, Role.staff.rank())
  expect is_allowed("ann", db => db.challenges.put("open", renamed))
  expect not is_allowed("bo", each(0, staff), db => db.challenges.put("open", renamed))
  expect not is_allowed("bo", db => db.challenges.put("open", challenge_by("bo")))
  expect not is_allowed("bo", db => db.challenges.remove("open"))
  expect is_allowed("bo", staff, db => db.challenges.remove("open"))
}
