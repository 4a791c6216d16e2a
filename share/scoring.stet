// How an arrangement of a figure's tips is scored. The server's answer is the one that counts, and
// the page runs the same code to show it while a tip is being dragged.
import ./figure { Figure, longest_path }
import ./paper { gap_squared, Point }

// A distance on the paper divided by one along the figure. It's kept as a fraction, with its top
// squared, so that rounding can neither make a tie nor break one.
pub data Score {
  gap_squared: Int where 0 <= it <= 2 * paper.side * paper.side,
  path: Int where 0 < it <= longest_path,
}

pub fn Score.is_below(self, other: Score) -> Bool {
  i128(@gap_squared) * other.path * other.path < i128(other.gap_squared) * @path * @path
}

pub fn Score.ties(self, other: Score) -> Bool { not @is_below(other) and not other.is_below(self) }

// In sides of the sheet.
pub fn Score.on_paper(self) -> F64 { F64(@gap_squared).sqrt() / F64(paper.side) }

pub fn Score.along_figure(self) -> F64 { F64(@path) / 100.0 }

// This is for showing and drawing. Compare scores with `is_below`.
pub fn Score.value(self) -> F64 { @on_paper() / @along_figure() }

// Two tips, by their places in an arrangement, and the best score that they allow.
pub data Pair { first: Int, second: Int, score: Score }

pub fn fits(figure: Figure, positions: [Point]) -> Bool { positions.size == figure.tips().size }

// The pair with the lowest score, which is the arrangement's.
pub fn limiting_pair(figure: Figure, positions: [Point]) -> Pair {
  require fits(figure, positions)
  claim 0 <= result.first < result.second < positions.size
  claim is_ratio_of(result.score, figure, positions, result.first, result.second)

  // At that score, no two tips need more paper than lies between them.
  claim every b in 0..positions.size {
    every a in 0..b { has_room(result.score, figure, positions, a, b) }
  }

  tips = figure.tips()
  var lowest = measure(figure, tips, positions, 0, 1)
  for second in 0..positions.size {
    // Every pair so far has room at the lowest score so far.
    invariant every b in 0..second {
      every a in 0..b { has_room(lowest.score, figure, positions, a, b) }
    }

    for first in 0..second {
      invariant every b in 0..second {
        every a in 0..b { has_room(lowest.score, figure, positions, a, b) }
      }

      invariant every a in 0..first { has_room(lowest.score, figure, positions, a, second) }

      pair = measure(figure, tips, positions, first, second)
      if pair.score.is_below(lowest.score) {
        proof lower_still_fits(pair.score, lowest.score)
        lowest = pair
      }
    }
  }

  lowest
}

// The limiting pair, and any that tie with it. They all have to part for the score to rise.
pub fn limiting_pairs(figure: Figure, positions: [Point]) -> List<Pair> {
  lowest = limiting_pair(figure, positions).score
  pairs(figure, positions).filter(pair => pair.score.ties(lowest))
}

pub fn pairs(figure: Figure, positions: [Point]) -> List<Pair> {
  tips = figure.tips()
  var found = List<Pair>()
  for first in 0..tips.size {
    for second in first + 1..tips.size {
      found.push(measure(figure, tips, positions, first, second))
    }
  }

  found
}

fn measure(figure: Figure, tips: [Int], positions: [Point], first: Int, second: Int) -> Pair {
  score = Score {
    gap_squared: gap_squared(positions[first], positions[second]),
    path: figure.distance(tips[first], tips[second]),
  }

  Pair { first, second, score }
}

// ## What the claims mean

spec fn apart_squared(a: Point, b: Point) -> Int {
  (a.x - b.x) * (a.x - b.x) + (a.y - b.y) * (a.y - b.y)
}

spec fn is_ratio_of(score: Score, figure: Figure, positions: [Point], a: Int, b: Int) -> Bool {
  score.gap_squared == apart_squared(positions[a], positions[b])
    and score.path == figure.distance(figure.tips()[a], figure.tips()[b])
}

spec fn has_room(score: Score, figure: Figure, positions: [Point], a: Int, b: Int) -> Bool {
  path = figure.distance(figure.tips()[a], figure.tips()[b])
  is_within(score, path, apart_squared(positions[a], positions[b]))
}

// The score times the path is at most the gap. Both sides are squared.
spec fn is_within(score: Score, path: Int, squared_gap: Int) -> Bool {
  score.gap_squared * path * path <= squared_gap * score.path * score.path
}

proof fn lower_still_fits(lower: Score, higher: Score) {
  require lower.is_below(higher)
  claim every path: Int {
    every gap: Int {
      if is_within(higher, path, gap) { is_within(lower, path, gap) }
    }
  }

  prove every path: Int {
    every gap: Int {
      if is_within(higher, path, gap) { is_within(lower, path, gap) }
    }
  } by {
    fractions_chain(squared(lower), squared(higher), (gap, path * path))
  }
}

// Sorting by score relies on this.
pub proof fn scores_are_in_one_order() {
  claim every a: Score {
    every b: Score {
      every c: Score {
        if a.is_below(c) { a.is_below(b) or b.is_below(c) }
      }
    }
  }

  prove every a: Score {
    every b: Score {
      every c: Score {
        if a.is_below(c) { a.is_below(b) or b.is_below(c) }
      }
    }
  } by {
    fractions_chain(squared(c), squared(b), squared(a))
  }
}

spec fn squared(score: Score) -> (Int, Int) { (score.gap_squared, score.path * score.path) }

// Each fraction is its top and its bottom. If a ≤ b and b ≤ c, then a ≤ c.
proof fn fractions_chain(a: (Int, Int), b: (Int, Int), c: (Int, Int)) {
  require a.1 >= 0 and b.1 > 0 and c.1 >= 0
  claim if a.0 * b.1 <= b.0 * a.1 and b.0 * c.1 <= c.0 * b.1 { a.0 * c.1 <= c.0 * a.1 }
}
