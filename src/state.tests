// These tests break each rule in `State.rules` on purpose. The mutations never do, so nothing else
// would notice if a rule were weakened or removed.
import ../share/figure { tadpole }
import ../share/paper { points }

fn challenge_by(author_id: Str) -> Challenge {
  Challenge { author_id, title: "Tadpole", notes: "", figure: tadpole(), posted_at: Moment.epoch() }
}

// The head is a side away from each arm, over a path of 2.5, but the tail is a side away over 4.
pub fn plate_by(maker_id: Str) -> Plate {
  Plate {
    maker_id,
    positions: points([(0, 0), (0, 100), (100, 0), (100, 100)]),
    score: Score { gap_squared: 60_000 * 60_000, path: 400 },
    entered_at: Moment.epoch(),
  }
}

fn fold_by(folder_id: Str) -> Fold {
  Fold { folder_id, sheet: 24, note: "", recorded_at: Moment.epoch() }
}

// Ann has posted two challenges. Bo has entered a plate in one, and Cy has folded it.
fn club() -> State {
  var db = State {}
  db.challenges.insert("open", challenge_by("ann"))
  db.challenges.insert("locked", challenge_by("ann"))
  db.plates.insert(("locked", 1), plate_by("bo"))
  db.folds.insert(("locked", 1, "cy"), fold_by("cy"))
  db
}

fn is_allowed(user_id: Str, role: Int = 0, make_edit: fn(edit State)) -> Bool {
  before = club()
  var after = copy before, tx = saved_state.fake_tx(user_id, Moment.epoch(), role)
  make_edit(edit after)
  saved_state.run_rules(before, after, edit tx)
  tx.broken_rule is none  // It's an Error, whose text() is the rule's message, or else its name.
}

test "only staff can set someone else's name" {
  expect is_allowed("ann", current => current.names.put("ann", "Ann"))
  expect not is_allowed("bo", current => current.names.put("ann", "Ann"))
  expect is_allowed("bo", Role.staff.rank(), current => current.names.put("ann", "Ann"))
}

test "nobody posts a challenge in another's name" {
  expect is_allowed("ann", db => db.challenges.put("new", challenge_by("ann")))
  expect not is_allowed("bo", db => db.challenges.put("new", challenge_by("ann")))
}

test "only its author changes a challenge, though staff may delete it" {
  (renamed, staff) = (Challenge { ..challenge_by("ann"), title: "Frog" }, Role.staff.rank())
  expect is_allowed("ann", db => db.challenges.put("open", renamed))
  expect not is_allowed("bo", each(0, staff), db => db.challenges.put("open", renamed))
  expect not is_allowed("bo", db => db.challenges.put("open", challenge_by("bo")))
  expect not is_allowed("bo", db => db.challenges.remove("open"))
  expect is_allowed("bo", staff, db => db.challenges.remove("open"))
}

test "a challenge that has a plate keeps its figure, and isn't deleted" {
  var changed = challenge_by("ann")
  changed.notes = "Try the diagonal."
  expect is_allowed("ann", db => db.challenges.put("locked", changed))
  changed.figure.sticks[0].length = 2
  expect is_allowed("ann", db => db.challenges.put("open", changed))
  expect not is_allowed("ann", db => db.challenges.put("locked", changed))
  expect not is_allowed("ann", db => db.challenges.remove("locked"))
}

test "nobody enters or alters someone else's plate" {
  rank = each(0, Role.admin.rank())
  withdrawn = Plate { ..plate_by("bo"), is_withdrawn: true, caption: "Too small" }
  expect is_allowed("bo", db => db.plates.put(("locked", 1), withdrawn))
  expect not is_allowed("ann", rank, db => db.plates.put(("locked", 1), withdrawn))
  expect is_allowed("bo", db => db.plates.put(("open", 1), plate_by("bo")))
  expect not is_allowed("ann", rank, db => db.plates.put(("open", 1), plate_by("bo")))
}

test "even its maker can't move a plate's tips, or delete it" {
  turned = Plate { ..plate_by("bo"), positions: plate_by("bo").positions.reversed() }
  expect not is_allowed("bo", db => db.plates.put(("locked", 1), turned))
  expect not is_allowed("bo", db => db.plates.remove(("locked", 1)))
}

test "plates are numbered and dated as they arrive" {
  expect not is_allowed("bo", db => db.plates.put(("open", each(0, 2)), plate_by("bo")))
  backdated = Plate { ..plate_by("bo"), entered_at: Moment.epoch() - 1h }
  expect not is_allowed("bo", db => db.plates.put(("open", 1), backdated))
}

test "a plate's score is worked out from its positions" {
  var inflated = plate_by("bo"), short = plate_by("bo")
  inflated.score.path = 250
  short.positions.truncate(3)
  expect not is_allowed("bo", db => db.plates.put(("open", 1), inflated))
  expect not is_allowed("bo", db => db.plates.put(("open", 1), short))
  expect not is_allowed("bo", db => db.plates.put(("missing", 1), plate_by("bo")))
}

test "a new plate credits the earlier ones that it's like, and none that don't exist" {
  credited = Plate { ..plate_by("cy"), matches: [1] }
  expect is_allowed("cy", db => db.plates.put(("locked", 2), credited))
  expect not is_allowed("cy", db => db.plates.put(("locked", 2), plate_by("cy")))
  expect not is_allowed("cy", db => db.plates.put(("locked", 2), Plate {
    ..credited,
    started_from: 2,
  }))
}

test "a test fold is of a plate that exists, and only its folder records or removes it" {
  expect is_allowed("ann", db => db.folds.put(("locked", 1, "ann"), fold_by("ann")))
  expect not is_allowed("ann", db => db.folds.put(("locked", 2, "ann"), fold_by("ann")))
  expect not is_allowed("bo", db => db.folds.put(("locked", 1, each("ann", "bo")), fold_by("ann")))
  expect is_allowed("cy", db => db.folds.remove(("locked", 1, "cy")))
  expect not is_allowed("bo", db => db.folds.remove(("locked", 1, "cy")))
}
