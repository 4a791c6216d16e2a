import server/backend { fake_user }
import ./state { challenge_by, plate_by }

// Each plate is its maker, the one that it started from, and those that it matches.
fn credits_of_last(plates: [(Str, Int?, List<Int>)]) -> List<(Int, Text, CreditKind)> {
  var db = State {}
  for i, (maker, started_from, matches) in plates {
    db.names.put(maker, maker.upper_ascii())
    db.plates.insert(("frog", i + 1), Plate { ..plate_by(maker), started_from, matches })
  }

  last = db.plates.get(("frog", plates.size)) else panic("there are no plates")
  of(db, fake_user("reader"), "frog", last).map(it => (it.number, it.maker, it.kind))
}

test "a source is credited once, however many ways lead to it" {
  expect credits_of_last([("ann", none, []), ("bo", 1, [1])]) == [(1, "ANN", :started_from)]
  expect credits_of_last([("ann", none, []), ("bo", 1, []), ("bo", none, [1]), ("bo", 2, [3])])
    == [(2, "BO", :started_from), (3, "BO", :matches), (1, "ANN", :inherited)]
}

test "a plate that was both tried and borrowed credits those two first, and then its matches" {
  var db = State {}
  db.challenges.insert("toad", challenge_by("ann"))
  for key in [("toad", 2), ("frog", 1), ("frog", 2), ("frog", 3)] {
    db.plates.insert((key.0, key.1), plate_by("ann"))
  }

  plate = Plate { ..plate_by("bo"), tried_from: ("toad", 2), started_from: 3, matches: [2, 3, 1] }
  shown = of(db, fake_user("reader"), "frog", plate)
  expect shown.map(it => (it.number, it.kind))
    == [(2, :started_from), (3, :started_from), (2, :matches), (1, :matches)]
  expect shown.map(it => it.elsewhere is not none) == [true, false, false, false]
}

test "a plate doesn't inherit the credits of someone else's" {
  expect credits_of_last([("ann", none, []), ("bo", 1, []), ("cy", 2, []), ("cy", 3, [])])
    == [(3, "CY", :started_from), (2, "BO", :inherited)]
}

test "a credit is found in good time at the end of a very long run of reworkings" {
  count = 200_000
  plates = List.filled_by(count, i => if i == 0 {
    ("ann", none, [])
  } else {
    ("bo", some(i), List<Int>())
  })

  expect credits_of_last(plates) == [(count - 1, "BO", :started_from), (1, "ANN", :inherited)]
}
