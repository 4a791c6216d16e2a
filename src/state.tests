// These tests break each rule in `State.rules` on purpose. The mutations never do, so nothing else
// would notice if a rule were weakened or removed. Each test names its rule, or it could pass
// because another had refused the change.
import calls { Edit, Seen }
import server/backend { fake_user }
import ../share/figure { tadpole }
import ../share/layouts { corners, good_lizard }
import ../share/starters { Starter }
import ./account
import ./plates
import ./standings

pub fn challenge_by(author_id: Str) -> Challenge {
  Challenge { author_id, title: "Tadpole", notes: "", figure: tadpole(), posted_at: Moment.epoch() }
}

// The head is a side away from each arm, over a path of 2.5, but the tail is a side away over 4.
pub fn plate_by(maker_id: Str) -> Plate {
  Plate {
    maker_id,
    positions: corners,
    score: Score { gap_squared: 60_000 * 60_000, path: 400 },
    entered_at: Moment.epoch(),
  }
}

fn fold_by(folder_id: Str) -> Fold {
  Fold { folder_id, sheet: 24, note: "", recorded_at: Moment.epoch() }
}

fn borrowed() -> Plate { Plate { ..plate_by("cy"), started_from: 1, matches: [1] } }

// Ann has posted three challenges. Bo has a plate in two, and Cy has folded one and borrowed one.
// An earlier release let Cy have a namesake, and others an invisible name and a backward one.
fn club() -> State {
  var db = State {}
  for (id, name) in [
    ("cy", "Cy"),
    ("other cy", "Cy"),
    ("ghost", "\u{3164}"),
    ("di", "\u{202E}iD"),
  ] {
    db.names.insert(id, name)
  }

  db.challenges.insert("open", challenge_by("ann"))
  db.challenges.insert("locked", challenge_by("ann"))
  db.plates.insert(("locked", 1), plate_by("bo"))
  db.folds.insert(("locked", 1, "cy"), fold_by("cy"))
  db.challenges.insert("busy", challenge_by("ann"))
  db.plates.insert(("busy", 1), plate_by("bo"))
  db.plates.insert(("busy", 2), borrowed())
  db
}

fn broken_rule(user_id: Str, role: Int = 0, make_edit: fn(edit State)) -> Text? {
  before = club()
  var after = copy before, tx = saved_state.fake_tx(user_id, Moment.epoch(), role)
  make_edit(edit after)
  saved_state.run_rules(before, after, edit tx)
  tx.broken_rule.map(rule => Text("{rule}"))
}

test "only staff can set someone else's name" {
  rule = "only staff can set someone else's name"
  expect broken_rule("ann", current => current.names.put("ann", "Ann")) is none
  expect broken_rule("bo", current => current.names.put("ann", "Ann")) == rule
  expect broken_rule("bo", Role.staff.rank(), current => current.names.put("ann", "Ann")) is none
}

test "nobody takes a name that's invisible or another member's" {
  rule = "nobody takes a name that's invisible or another member's"
  expect broken_rule("bo", db => db.names.put("bo", each("Cy", " c\u{200B}Y", "\u{2800}"))) == rule
  expect broken_rule("cy", db => db.names.put("cy", "CY")) == rule
  expect broken_rule("cy", db => db.names.put("cy", each("Cy", "Cy B"))) is none
  expect broken_rule("ann", Role.staff.rank(), db => {
    db.names.put("bo", "Bo")
    db.names.put("di", "bo")
  }) == rule
}

test "nobody takes a name with a mark that sets the direction of text" {
  rule = "nobody takes a name with a mark that sets the direction of text"
  expect broken_rule("bo", db => db.names.put("bo", each("\u{202E}nnA", "Bo\u{2067}"))) == rule
  expect broken_rule("di", db => db.names.put("di", each("\u{202E}iD", "Di"))) is none
}

test "a name that was saved with such a mark can stay" {
  var db = club(), tx = saved_state.fake_tx("di", Moment.epoch())
  expect account.rename(edit db, edit tx, Edit.of("\u{202E}iD", "\u{202E}iD")) == "\u{202E}iD"
}

test "nobody posts a challenge in another's name" {
  rule = "nobody posts a challenge in another's name"
  expect broken_rule("ann", db => db.challenges.put("new", challenge_by("ann"))) is none
  expect broken_rule("bo", db => db.challenges.put("new", challenge_by("ann"))) == rule
}

test "only its author changes a challenge, though staff may delete it" {
  rule = "only its author changes a challenge, though staff may delete it"
  (renamed, staff) = (Challenge { ..challenge_by("ann"), title: "Frog" }, Role.staff.rank())
  expect broken_rule("ann", db => db.challenges.put("open", renamed)) is none
  expect broken_rule("bo", each(0, staff), db => db.challenges.put("open", renamed)) == rule
  expect broken_rule("bo", db => db.challenges.put("open", challenge_by("bo"))) == rule
  expect broken_rule("bo", db => db.challenges.remove("open")) == rule
  expect broken_rule("bo", staff, db => db.challenges.remove("open")) is none
}

test "a challenge that has a plate keeps its figure, and isn't deleted" {
  rule = "a challenge that has a plate keeps its figure, and isn't deleted"
  var changed = challenge_by("ann")
  changed.notes = "Try the diagonal."
  expect broken_rule("ann", db => db.challenges.put("locked", changed)) is none
  changed.figure.sticks[0].length = 2
  expect broken_rule("ann", db => db.challenges.put("open", changed)) is none
  expect broken_rule("ann", db => db.challenges.put("locked", changed)) == rule
  expect broken_rule("ann", db => db.challenges.remove("locked")) == rule
}

test "nobody enters or alters someone else's plate" {
  rule = "nobody enters or alters someone else's plate"
  rank = each(0, Role.admin.rank())
  withdrawn = Plate { ..plate_by("bo"), is_withdrawn: true, caption: "Too small" }
  expect broken_rule("bo", db => db.plates.put(("locked", 1), withdrawn)) is none
  expect broken_rule("ann", rank, db => db.plates.put(("locked", 1), withdrawn)) == rule
  expect broken_rule("bo", db => db.plates.put(("open", 1), plate_by("bo"))) is none
  expect broken_rule("ann", rank, db => db.plates.put(("open", 1), plate_by("bo"))) == rule
}

test "even its maker can't change a plate's tips, score, date or credits, or delete it" {
  rule = "a plate stays as it was entered, apart from its caption and its withdrawal"
  entered = plate_by("bo")
  for altered in [
    Plate { ..entered, positions: entered.positions.reversed() },
    Plate { ..entered, score: Score { ..entered.score, path: 250 } },
    Plate { ..entered, entered_at: Moment.epoch() - 1h },
    Plate { ..entered, started_from: 1 },
    Plate { ..entered, tried_from: ("busy", 1) },
    Plate { ..entered, matches: [1] },
  ] {
    expect broken_rule("bo", db => db.plates.put(("locked", 1), altered)) == rule
  }

  expect broken_rule("bo", db => db.plates.remove(("locked", 1))) == rule
  for uncredited in [
    Plate { ..borrowed(), started_from: none },
    Plate { ..borrowed(), matches: [] },
  ] {
    expect broken_rule("cy", db => db.plates.put(("busy", 2), uncredited)) == rule
  }
}

test "plates are numbered and dated as they arrive" {
  rule = "plates are numbered and dated as they arrive"
  expect broken_rule("bo", db => db.plates.put(("open", each(0, 2)), plate_by("bo"))) == rule
  backdated = Plate { ..plate_by("bo"), entered_at: Moment.epoch() - 1h }
  expect broken_rule("bo", db => db.plates.put(("open", 1), backdated)) == rule
}

test "a plate's score is worked out from its positions" {
  rule = "a plate's score is worked out from its positions"
  var inflated = plate_by("bo"), short = plate_by("bo")
  inflated.score.path = 250
  short.positions.truncate(3)
  expect broken_rule("bo", db => db.plates.put(("open", 1), inflated)) == rule
  expect broken_rule("bo", db => db.plates.put(("open", 1), short)) == rule
  expect broken_rule("bo", db => db.plates.put(("missing", 1), plate_by("bo"))) == rule
}

test "a new plate credits the earlier ones that it's like, and no others" {
  rule = "a new plate credits the earlier ones that it's like"
  credited = Plate { ..plate_by("cy"), matches: [1] }
  expect broken_rule("cy", db => db.plates.put(("locked", 2), credited)) is none
  expect broken_rule("cy", db => db.plates.put(("locked", 2), plate_by("cy"))) == rule
  expect broken_rule("cy", db => db.plates.put(("open", 1), credited)) == rule
}

test "a new plate can't start from itself, a later one, or another challenge's" {
  rule = "a new plate can only credit earlier ones"
  early = Plate { ..plate_by("cy"), matches: [1], started_from: each(2, 3) }
  expect broken_rule("cy", db => db.plates.put(("locked", 2), early)) == rule
  stray = Plate { ..plate_by("cy"), started_from: 1 }
  expect broken_rule("cy", db => db.plates.put(("open", 1), stray)) == rule
}

test "a new plate can only be tried from an earlier one of another challenge" {
  rule = "a new plate can only be tried from an earlier one of another challenge"
  tried = Plate { ..plate_by("cy"), tried_from: ("locked", 1) }
  expect broken_rule("cy", db => db.plates.put(("open", 1), tried)) is none
  expect broken_rule("cy", db => db.plates.put(("locked", 2), Plate { ..tried, matches: [1] }))
    == rule
  stray = Plate { ..tried, tried_from: ("locked", 2) }
  expect broken_rule("cy", db => db.plates.put(("open", 1), stray)) == rule
}

test "a test fold is of a plate that exists, and only its folder records or removes it" {
  rule = "a test fold is of a plate that exists, and only its folder records or removes it"
  expect broken_rule("ann", db => db.folds.put(("locked", 1, "ann"), fold_by("ann"))) is none
  expect broken_rule("ann", db => db.folds.put(("locked", 2, "ann"), fold_by("ann"))) == rule
  expect broken_rule("bo", db => db.folds.put(("locked", 1, each("ann", "bo")), fold_by("ann")))
    == rule
  expect broken_rule("cy", db => db.folds.remove(("locked", 1, "cy"))) is none
  expect broken_rule("bo", db => db.folds.remove(("locked", 1, "cy"))) == rule
}

test "names and credits that an earlier release saved stay, and namesakes go on entering plates" {
  lizard = Starter.lizard.figure()
  var before = State {}
  before.challenges.insert("lizard", Challenge { ..challenge_by("ann"), figure: lizard })
  for (id, name) in [("ann", "Ann"), ("other ann", "Ann"), ("cy", "Cy")] {
    before.names.insert(id, name)
  }

  // Cy swapped the head with a hind leg, which used to be a match.
  var swapped = good_lizard
  swapped.swap(0, 3)
  for earlier, (id, positions) in [("ann", good_lizard), ("cy", swapped)] {
    score = scoring.score_of(lizard, positions)
    matches: List<Int> = if earlier == 0 { [] } else { [1] }
    before.plates.insert(("lizard", earlier + 1), Plate {
      ..plate_by(id),
      positions,
      score,
      matches,
    })
  }

  user = fake_user(each("ann", "other ann"))
  var db = copy before, tx = saved_state.fake_tx(user.id, Moment.epoch())
  expect account.rename(edit db, edit tx, Edit.of("Ann", "Ann")) == "Ann"
  entry = plates.Entry { positions: good_lizard }
  expect plates.enter(user, edit db, edit tx, "lizard", Seen.of(lizard), entry) == 3
  saved_state.run_rules(before, db, edit tx)
  expect tx.broken_rule is none
  expect standings.plate(user, db, "lizard", 2).credits.map(it => it.number) == [1]
}
