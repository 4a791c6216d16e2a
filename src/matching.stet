// Finds the saved plates that a new entry matches. likeness.stet compares the arrangements, and
// this carries what's proved there over to the store's rows, for `State.rules` to rely on.
import ../share/figure { Figure }
import ../share/paper { Point }
import ../share/scoring { Score }
import ./likeness
import ./state { State }

// The numbers of the plates in its challenge that an entry has to credit.
pub fn plates_like(db: State, challenge_id: Str, positions: [Point], score: Score) -> List<Int> {
  claim are_matches(db, result, challenge_id, positions)
  claim loses_no_credit(db, result, challenge_id, positions, score)

  challenge = db.challenges.get(challenge_id) else return []
  var earlier = List<likeness.Earlier>()
  entered = db.plates_of(challenge_id)
  for done, it in entered {
    invariant earlier.size == done
    invariant every i in 0..done {
      earlier[i].number == entered[i].number
        and earlier[i].positions == entered[i].plate.positions
        and earlier[i].score == entered[i].plate.score
    }

    earlier.push(likeness.Earlier {
      number: it.number,
      positions: it.plate.positions,
      score: it.plate.score,
    })
  }

  numbers = likeness.matches(challenge.figure, earlier, positions, score)
  proof matches_hold_for_rows(
    db, challenge_id, challenge.figure, earlier, positions, score, numbers,
  )
  numbers
}

// `likeness.matches` speaks of places in a list. This says the same of the saved plates.
proof fn matches_hold_for_rows(
  db: State,
  id: Str,
  figure: Figure,
  earlier: [likeness.Earlier],
  positions: [Point],
  score: Score,
  numbers: [Int],
) {
  require db.challenges.row(id)?.figure == figure and is_each_plate(db, id, earlier)
  require likeness.are_all_like(numbers, figure, earlier, positions)
  require every i in 0..earlier.size {
    likeness.stand_for(numbers, i, figure, earlier, positions, score)
  }

  claim are_matches(db, numbers, id, positions)
  claim loses_no_credit(db, numbers, id, positions, score)

  prove every it in earlier {
    every limit: likeness.Stray {
      is_within(db, limit, id, it.number, positions)
        == likeness.is_within(limit, figure, it.positions, positions)
    }
  }

  prove every it in earlier {
    is_repeated(db, id, it.number, positions, score)
      == likeness.repeats(figure, it, positions, score)
  }

  prove every it in earlier {
    if is_repeated(db, id, it.number, positions, score) {
      any number in numbers {
        number <= it.number and is_repeated(db, id, number, positions, score)
      }
    }
  }
}

// ## What the claims mean

// These are all of a challenge's plates, as they're saved and in the order of entry.
spec fn is_each_plate(db: State, id: Str, listed: [likeness.Earlier]) -> Bool {
  (every it in listed {
    db.plates.row((id, it.number)) is some(plate)
      and plate.positions == it.positions
      and plate.score == it.score
  })
    and (every number: Int {
      if db.plates.row((id, number)) is not none {
        any it in listed { it.number == number }
      }
    })
    and every b in 0..listed.size {
      every a in 0..b { listed[a].number < listed[b].number }
    }
}

// Each of these is a plate that the arrangement is like. And whichever plate it's like, even a
// withdrawn one, they include one that came no later, and one that's at least as close.
pub spec fn are_matches(db: State, numbers: [Int], id: Str, positions: [Point]) -> Bool {
  opaque

  (every number in numbers {
    is_within(db, likeness.furthest_allowed, id, number, positions)
  })
    and every number: Int {
      every limit: likeness.Stray {
        if is_within(db, limit, id, number, positions) {
          numbers.size > 0
            and numbers[0] <= number
            and any closest in numbers { is_within(db, limit, id, closest, positions) }
        }
      }
    }
}

// The harm is that a copy is credited to a mere look-alike, in place of the plate that it took.
// So whichever plate it's like, it credits one that outranks that, or that plate itself. And if it
// repeats a plate's spots and score exactly, it credits the first that had them.
pub spec fn loses_no_credit(
  db: State,
  numbers: [Int],
  id: Str,
  positions: [Point],
  score: Score,
) -> Bool {
  opaque

  every source: Int {
    (if is_within(db, likeness.furthest_allowed, id, source, positions) {
      any number in numbers { is_not_behind(db, id, number, source) }
    })
      and if is_repeated(db, id, source, positions, score) {
        any number in numbers {
          number <= source and is_repeated(db, id, number, positions, score)
        }
      }
  }
}

spec fn is_not_behind(db: State, id: Str, number: Int, other: Int) -> Bool {
  db.plates.row((id, number)) is some(a)
    and db.plates.row((id, other)) is some(b)
    and (b.score.is_below(a.score) or (a.score.ties(b.score) and number <= other))
}

spec fn is_repeated(db: State, id: Str, number: Int, positions: [Point], score: Score) -> Bool {
  is_within(db, 0, id, number, positions)
    and db.plates.row((id, number)) is some(plate)
    and plate.score.ties(score)
}

spec fn is_within(
  db: State,
  limit: likeness.Stray,
  id: Str,
  number: Int,
  positions: [Point],
) -> Bool {
  db.challenges.row(id) is some(challenge)
    and db.plates.row((id, number)) is some(plate)
    and likeness.is_within(limit, challenge.figure, plate.positions, positions)
}
