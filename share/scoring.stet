// How an arrangement of a figure's tips is scored. The server's answer is the one that counts, and
// the page runs the same code to show it while a tip is being dragged.
import ./figure { Figure, longest_path }
import ./paper { gap_squared, Point }

// A distance on the paper divided by one along the figure. It's kept as a fraction, with its top
// squared, so that rounding can neither make a tie nor break one.
pub data Score {
  gap_squared: Int where 0 <= it <= 2 * paper.side * paper.side,
  path: Int where 0 < it <= longest_path,
}

pub fn Score.is_below(self, other: Score) -> Bool {
  i128(@gap_squared) * other.path * other.path < i128(other.gap_squared) * @path * @path
}

pub fn Score.ties(self, other: Score) -> Bool { not @is_below(other) and not other.is_below(self) }

// In sides of the sheet.
pub fn Score.on_paper(self) -> F64 { F64(@gap_squared).sqrt() / F64(paper.side) }

pub fn Score.along_figure(self) -> F64 { F64(@path) / 100.0 }

// This is for showing and drawing. Compare scores with `is_below`.
pub fn Score.value(self) -> F64 { @on_paper() / @along_figure() }

// Two tips, by their places in an arrangement, and the best score that they allow.
pub data Pair { first: Int, second: Int, score: Score }

pub fn fits(figure: Figure, positions: [Point]) -> Bool { positions.size == figure.tips().size }

// An arrangement's score, which is the smallest of its pairs' quotients.
pub fn score_of(figure: Figure, positions: [Point]) -> Score {
  require fits(figure, positions)
  claim any pair: Pair {
    is_measured(pair, figure, positions) and pair.score == result
  }

  claim all_have_room(result, figure, positions)

  limiting_pair(figure, positions).score
}

// The pair with the lowest score, which is the arrangement's.
pub fn limiting_pair(figure: Figure, positions: [Point]) -> Pair {
  require fits(figure, positions)
  claim is_measured(result, figure, positions)
  claim all_have_room(result.score, figure, positions)
  claim terminates
  claim never panics except ["deep recursion"]

  tips = figure.tips()
  var lowest = measure(figure, tips, positions, 0, 1)
  for second in 0..positions.size {
    // Every pair so far has room at the lowest score so far.
    invariant every b in 0..second {
      every a in 0..b { has_room(lowest.score, figure, positions, a, b) }
    }

    for first in 0..second {
      invariant every b in 0..second {
        every a in 0..b { has_room(lowest.score, figure, positions, a, b) }
      }

      invariant every a in 0..first { has_room(lowest.score, figure, positions, a, second) }

      pair = measure(figure, tips, positions, first, second)
      if pair.score.is_below(lowest.score) {
        proof lower_still_fits(pair.score, lowest.score, figure, positions)
        lowest = pair
      }
    }
  }

  lowest
}

// The limiting pair, and any that tie with it. They all have to part for the score to rise.
pub fn limiting_pairs(figure: Figure, positions: [Point]) -> List<Pair> {
  require fits(figure, positions)
  claim not result.is_empty()
  claim every pair in result {
    is_measured(pair, figure, positions) and all_have_room(pair.score, figure, positions)
  }

  // None is left out, and none is counted twice.
  claim every pair: Pair {
    if is_measured(pair, figure, positions) and all_have_room(pair.score, figure, positions) {
      result.has(pair)
    }
  }

  claim is_in_order(result)

  lowest = limiting_pair(figure, positions)
  prove every pair: Pair {
    if is_measured(pair, figure, positions) {
      pair.score.ties(lowest.score) == all_have_room(pair.score, figure, positions)
    }
  } by {
    only_ties_are_lowest(pair, lowest, figure, positions)
  }

  pairs(figure, positions).filter(pair => pair.score.ties(lowest.score))
}

// The pairs that nearly limit the score, tightest first, with ties in the order of the tips.
pub fn tight_pairs(figure: Figure, positions: [Point]) -> List<Pair> {
  require fits(figure, positions)
  claim every pair: Pair {
    result.has(pair)
      == (is_measured(pair, figure, positions)
        and is_just_above(pair.score, score_of(figure, positions)))
  }

  claim every b in 0..result.size {
    every a in 0..b { is_listed_before(result[a], result[b]) }
  }

  lowest = score_of(figure, positions)
  var tight = pairs(figure, positions).filter(pair => pair.score.is_tight_at(lowest))
  proof can_be_sorted(tight)
  tight.sort_with(is_tighter)
  tight
}

fn is_tighter(a: Pair, b: Pair) -> Bool {
  if b.score.is_below(a.score) { return false }
  a.score.is_below(b.score) or (a.first, a.second) < (b.first, b.second)
}

// Half a percent more is 201 for 200.
fn Score.is_tight_at(self, lowest: Score) -> Bool {
  lowest.is_below(self)
    and i128(@gap_squared) * lowest.path * lowest.path * (200 * 200)
      <= i128(lowest.gap_squared) * @path * @path * (201 * 201)
}

pub fn pairs(figure: Figure, positions: [Point]) -> List<Pair> {
  require fits(figure, positions)
  claim every pair: Pair { result.has(pair) == is_measured(pair, figure, positions) }
  claim is_in_order(result)

  tips = figure.tips()
  var found = List<Pair>()
  for first in 0..tips.size {
    invariant every pair: Pair {
      found.has(pair) == (is_measured(pair, figure, positions) and pair.first < first)
    }

    for second in first + 1..tips.size {
      invariant every pair: Pair {
        found.has(pair)
          == (is_measured(pair, figure, positions) and (pair.first, pair.second) < (first, second))
      }

      found.push(measure(figure, tips, positions, first, second))
    }
  }

  found
}

fn measure(figure: Figure, tips: [Int], positions: [Point], first: Int, second: Int) -> Pair {
  proved require tips == figure.tips() and fits(figure, positions) and first < second
  claim result.first == first and result.second == second
  claim is_measured(result, figure, positions)

  score = Score {
    gap_squared: gap_squared(positions[first], positions[second]),
    path: figure.distance(tips[first], tips[second]),
  }

  Pair { first, second, score }
}

// ## What the claims mean

pub spec fn apart_squared(a: Point, b: Point) -> Int {
  (a.x - b.x) * (a.x - b.x) + (a.y - b.y) * (a.y - b.y)
}

pub spec fn are_all_apart(positions: [Point]) -> Bool {
  every b in 0..positions.size {
    every a in 0..b { positions[a] != positions[b] }
  }
}

spec fn is_ratio_of(score: Score, figure: Figure, positions: [Point], a: Int, b: Int) -> Bool {
  score.gap_squared == apart_squared(positions[a], positions[b])
    and score.path == figure.length_between(figure.tips()[a], figure.tips()[b])
}

// It's two different tips, with their own quotient.
spec fn is_measured(pair: Pair, figure: Figure, positions: [Point]) -> Bool {
  0 <= pair.first < pair.second < positions.size
    and is_ratio_of(pair.score, figure, positions, pair.first, pair.second)
}

spec fn is_in_order(listed: [Pair]) -> Bool {
  every b in 0..listed.size {
    every a in 0..b {
      (listed[a].first, listed[a].second) < (listed[b].first, listed[b].second)
    }
  }
}

// The quotient is over the score, and at most 1.005 times it. Both sides are squared.
spec fn is_just_above(quotient: Score, score: Score) -> Bool {
  own = quotient.gap_squared * score.path * score.path
  least = score.gap_squared * quotient.path * quotient.path
  least < own and own * 1_000 * 1_000 <= least * 1_005 * 1_005
}

spec fn is_listed_before(a: Pair, b: Pair) -> Bool {
  a.score.is_below(b.score) or (a.score.ties(b.score) and (a.first, a.second) < (b.first, b.second))
}

// At this score, no two tips need more paper than lies between them.
spec fn all_have_room(score: Score, figure: Figure, positions: [Point]) -> Bool {
  every b in 0..positions.size {
    every a in 0..b { has_room(score, figure, positions, a, b) }
  }
}

spec fn has_room(score: Score, figure: Figure, positions: [Point], a: Int, b: Int) -> Bool {
  path = figure.length_between(figure.tips()[a], figure.tips()[b])
  is_within(score, path, apart_squared(positions[a], positions[b]))
}

// The score times the path is at most the gap. Both sides are squared.
spec fn is_within(score: Score, path: Int, squared_gap: Int) -> Bool {
  score.gap_squared * path * path <= squared_gap * score.path * score.path
}

proof fn only_ties_are_lowest(pair: Pair, lowest: Pair, figure: Figure, positions: [Point]) {
  require fits(figure, positions) and is_measured(pair, figure, positions)
  require is_measured(lowest, figure, positions) and all_have_room(lowest.score, figure, positions)
  claim pair.score.ties(lowest.score) == all_have_room(pair.score, figure, positions)

  prove has_room(lowest.score, figure, positions, pair.first, pair.second)
  prove not pair.score.is_below(lowest.score)

  if lowest.score.is_below(pair.score) {
    prove not has_room(pair.score, figure, positions, lowest.first, lowest.second)
  } else {
    lower_still_fits(pair.score, lowest.score, figure, positions)
  }
}

proof fn lower_still_fits(lower: Score, higher: Score, figure: Figure, positions: [Point]) {
  require fits(figure, positions) and not higher.is_below(lower)
  claim every b in 0..positions.size {
    every a in 0..b {
      if has_room(higher, figure, positions, a, b) { has_room(lower, figure, positions, a, b) }
    }
  } by {
    path = figure.length_between(figure.tips()[a], figure.tips()[b])
    gap = apart_squared(positions[a], positions[b])
    fractions_chain(squared(lower), squared(higher), (gap, path * path))
  }
}

// A score is nothing just when two tips are on the same spot.
pub proof fn only_a_shared_spot_scores_nothing(lowest: Pair, figure: Figure, positions: [Point]) {
  require fits(figure, positions)
  require is_measured(lowest, figure, positions) and all_have_room(lowest.score, figure, positions)
  claim (lowest.score.gap_squared > 0) == are_all_apart(positions)

  if lowest.score.gap_squared == 0 {
    prove positions[lowest.first] == positions[lowest.second]
  } else {
    prove every b in 0..positions.size {
      every a in 0..b { positions[a] != positions[b] }
    } by {
      prove figure.distance(figure.tips()[a], figure.tips()[b]) > 0
      prove has_room(lowest.score, figure, positions, a, b)
      prove apart_squared(positions[a], positions[b]) > 0
    }
  }
}

proof fn can_be_sorted(listed: [Pair]) {
  claim is_strict_weak_order(listed, is_tighter)

  scores_are_in_one_order()
}

// Sorting by score relies on this.
pub proof fn scores_are_in_one_order() {
  claim every a: Score {
    every b: Score {
      every c: Score {
        if a.is_below(c) { a.is_below(b) or b.is_below(c) }
      }
    }
  }

  prove every a: Score {
    every b: Score {
      every c: Score {
        if a.is_below(c) { a.is_below(b) or b.is_below(c) }
      }
    }
  } by {
    fractions_chain(squared(c), squared(b), squared(a))
  }
}

spec fn squared(score: Score) -> (Int, Int) { (score.gap_squared, score.path * score.path) }

// Each fraction is its top and its bottom. If a ≤ b and b ≤ c, then a ≤ c.
proof fn fractions_chain(a: (Int, Int), b: (Int, Int), c: (Int, Int)) {
  require a.1 >= 0 and b.1 > 0 and c.1 >= 0
  claim if a.0 * b.1 <= b.0 * a.1 and b.0 * c.1 <= c.0 * b.1 { a.0 * c.1 <= c.0 * a.1 }
}
