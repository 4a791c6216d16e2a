import ./figure { center, figure_of, grown, Length, tadpole }
import ./paper { points }

test "the limiting pair isn't always the closest one" {
  // The head is 0.5 from an arm, over a path of 2.5. The tail is 0.6 from the head, over 3.5.
  pair = limiting_pair(tadpole(), points([(50, 0), (0, 0), (100, 0), (50, 60)]))
  expect (pair.first, pair.second) == (0, 3)
  expect pair.score.value().to_fixed(6) == "0.171429"
}

test "every pair that ties for the lowest is limiting" {
  tied = limiting_pairs(tadpole(), points([(0, 0), (0, 100), (100, 0), (100, 100)]))
  expect tied.map(pair => (pair.first, pair.second)) == [(1, 3), (2, 3)]
}

test "two tips on one spot score nothing" {
  expect score_of(tadpole(), points([(0, 0), (9, 9), (9, 9), (100, 0)])).value() == 0.0
}

test "equal fractions tie, and the least difference counts" {
  (third, same) = (Score { gap_squared: 2, path: 100 }, Score { gap_squared: 18, path: 300 })
  expect not third.is_below(same) and not same.is_below(third)

  longest = Score { gap_squared: 7_200_000_000, path: 200_000 }
  expect Score { ..longest, gap_squared: 7_199_999_999 }.is_below(longest)
}

test "the score is the smallest quotient" (growths: List<(u8, Length)>, spots: [Point; 40]) {
  shape = grown(growths)
  tips = shape.tips()
  var smallest = F64.infinity()
  for a, from in tips {
    for b, to in tips {
      if a == b { continue }
      on_paper = F64(spots[a].x - spots[b].x).hypot(F64(spots[a].y - spots[b].y)) / 60_000.0
      smallest = min(smallest, on_paper / (F64(shape.distance(from, to)) / 100.0))
    }
  }

  expect score_of(shape, spots[..tips.size]).value().is_near(smallest, 1e-12)
}

type Quarter = Int where 0 <= it <= 4

// Tips that are anywhere seldom tie, so these have sticks of one length, and are on a coarse grid.
test "the limiting pairs are those with the smallest quotient" (
  bases: List<u8>,
  spots: [(Quarter, Quarter); 8],
) {
  shape = grown(bases[..min(bases.size, 6)].map(base => (base, Length(1))))
  tips = shape.tips()
  var quotients = List<(Int, Int, F64)>()
  for a in 0..tips.size {
    for b in a + 1..tips.size {
      on_paper = F64(spots[a].0 - spots[b].0).hypot(F64(spots[a].1 - spots[b].1))
      quotients.push((a, b, on_paper / F64(shape.distance(tips[a], tips[b]))))
    }
  }

  smallest = quotients.filter(it => quotients.all(other => it.2 <= other.2 + 1e-12))
  positions = points(spots[..tips.size].map(((x, y)) => (x * 25, y * 25)))
  expect limiting_pairs(shape, positions).map(pair => (pair.first, pair.second))
    == smallest.map(it => (it.0, it.1))
}

// Each of these rows has two tips, which are that many steps apart.
fn tight_rows(gaps: [Int]) -> List<(Int, Int)> {
  star = figure_of(List.filled(gaps.size * 2, (center, Length(1))))
  positions =
    List.filled_by(gaps.size * 2, i => Point { x: i % 2 * gaps[i / 2], y: i / 2 * 15_000 })
  tight_pairs(star, positions).map(pair => (pair.first, pair.second))
}

test "a tight pair is above the score, by half a percent at most" {
  expect tight_rows([10_000, 10_050]) == [(2, 3)] and tight_rows([10_001, 10_000]) == [(0, 1)]
  expect tight_rows([10_000, each(10_000, 10_051)]).is_empty()
  expect tight_rows([0, 1]).is_empty()
}

test "tight pairs are listed tightest first, with ties in the order of the tips" {
  expect tight_rows([10_040, 10_020, 10_000, 10_040, 10_020]) == [(2, 3), (8, 9), (0, 1), (6, 7)]
}
