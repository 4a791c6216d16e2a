import random
import ../share/figure { figure_of, grown, Joint, Length, tadpole }
import ../share/paper { points }

// It has no symmetry, so each turn or flip of it is different.
const lopsided: [(Int, Int)] = [(10, 0), (0, 70), (90, 20), (60, 100)]

fn matches_of(figure: Figure, earlier: [List<Point>], entered: [Point]) -> List<Int> {
  plates = List.filled_by(earlier.size, i => Earlier {
    number: i + 1,
    positions: earlier[i],
    score: scoring.score_of(figure, earlier[i]),
  })

  matches(figure, plates, entered, scoring.score_of(figure, entered))
}

fn credits(earlier: [[(Int, Int)]], entered: [(Int, Int)]) -> List<Int> {
  matches_of(tadpole(), earlier.map(plate => points(plate)), points(entered))
}

test "the first plate has nothing to credit" { expect credits([], lopsided).is_empty() }

test "a copy is recognized however the sheet is turned or flipped" (
  growths: List<(u8, Length)>,
  spots: [Point; 40],
  swaps: Bool,
  flips_x: Bool,
  flips_y: Bool,
) {
  shape = grown(growths)
  original = spots[..shape.tips().size]
  disguised = original.map(point => {
    (x, y) = if swaps { (point.y, point.x) } else { (point.x, point.y) }
    Point { x: if flips_x { side - x } else { x }, y: if flips_y { side - y } else { y } }
  })

  expect matches_of(shape, [original], disguised) == [1]
}

test "swapping equal flaps is still a copy, but swapping unequal ones isn't" {
  expect credits([lopsided], [(10, 0), (90, 20), (0, 70), (60, 100)]) == [1]
  expect credits([lopsided], [(60, 100), (0, 70), (90, 20), (10, 0)]).is_empty()
}

test "a tip has to move by more than 2% of the side" {
  expect credits([lopsided], [(12, 0), (0, 70), (90, 20), (60, 100)]) == [1]
  expect credits([lopsided], [(12, 1), (0, 70), (90, 20), (60, 100)]).is_empty()
}

test "two arms that are side by side don't match two that are apart" {
  together: [(Int, Int)] = [(10, 0), (0, 70), (0, 71), (60, 100)]
  expect credits([lopsided], together).is_empty() and credits([together], lopsided).is_empty()
}

test "the first plate and the closest are credited, and not their later copies" {
  refined: [(Int, Int)] = [(11, 0), (0, 70), (90, 20), (60, 100)]
  expect credits([lopsided, lopsided, refined, refined], refined) == [1, 3]
  expect credits([lopsided, lopsided, refined], lopsided) == [1]
}

test "the best look-alike is credited too, but not a better plate that's unlike it" {
  // The further down its tail is, the higher a plate scores.
  plates = [95, 100, 98, 98, 96].map(down => points([(0, 0), (0, 100), (100, 0), (100, down)]))
  expect matches_of(tadpole(), plates, plates[4]) == [1, 5, 3]
}

test "plates that are unlike it are passed over, wherever they come" {
  unlike: [(Int, Int)] = [(50, 0), (0, 0), (100, 0), (50, 100)]
  refined: [(Int, Int)] = [(11, 0), (0, 70), (90, 20), (60, 100)]
  expect credits([unlike, lopsided, unlike, refined, unlike], refined) == [2, 4]
}

test "equal flaps that are bunched together each need a partner" {
  three_legs = grown([(0, 1), (0, 1)])
  original = points([(0, 0), (50, 90), (1, 0), (100, 20)])
  expect matches_of(three_legs, [original], points([(0, 0), (50, 90), (99, 20), (100, 20)]))
    .is_empty()
}

test "the closest is the one whose furthest tip has moved least, under its best pairing" {
  // The arms are side by side, so plate 2 also pairs off in their order, though less closely.
  plates = [(1_000, 2_000), (1_601, 1_000), (1_002, 1_600), (500, 2_100), (1_000, 1_600)].map(
    ((left, right)) => points([(50, 50)])
      + [Point { x: left, y: 0 }, Point { x: right, y: 0 }]
      + points([(0, 100)])
  )

  expect matches_of(tadpole(), plates[..4], plates[4]) == [1, 2, 4]
}

// ## Against trying every pairing

// In each, a tip's partner is at that tip's index.
fn every_pairing(figure: Figure) -> List<List<Int>> {
  tips = figure.tips()
  var pairings: List<List<Int>> = [[]]
  for tip in tips {
    pairings = pairings.flat_map(so_far => {
      List.filled_by(tips.size, next => so_far + [next]).filter(longer => {
        next = longer[so_far.size]
        not so_far.has(next) and so_far.size.all_below(i => {
          figure.distance(tips[i], tip) == figure.distance(tips[so_far[i]], tips[next])
        })
      })
    })
  }

  pairings
}

fn turned_over(point: Point, way: Int) -> Point {
  (x, y) = if way >= 4 { (point.y, point.x) } else { (point.x, point.y) }
  Point { x: if way % 2 == 1 { side - x } else { x }, y: if way % 4 >= 2 { side - y } else { y } }
}

// The square of how far the furthest tip has moved, under the best pairing.
fn least_move(pairings: [List<Int>], original: [Point], entered: [Point]) -> Int {
  var least = Int.max_value()
  for way in 0..8 {
    for partners in pairings {
      var furthest = 0
      for tip, partner in partners {
        was = turned_over(original[partner], way)
        furthest = max(furthest, (was.x - entered[tip].x).pow(2) + (was.y - entered[tip].y).pow(2))
      }

      least = min(least, furthest)
    }
  }

  least
}

fn plain_matches(figure: Figure, earlier: [List<Point>], entered: [Point]) -> List<Int> {
  (pairings, own_score) = (every_pairing(figure), scoring.score_of(figure, entered))
  alike = List
    .filled_by(
      earlier.size,
      i => (i + 1, least_move(pairings, earlier[i], entered), scoring.score_of(figure, earlier[i])),
    )
    .filter(((_, moved, _)) => moved <= 1_200 * 1_200)

  var numbers = Set<Int>()
  for plate in [
    alike.min_by(((number, _, _)) => number),
    alike.min_by(((_, moved, score)) => (moved, not score.ties(own_score))),
    alike.min_by(((_, _, score)) => alike.count(other => score.is_below(other.2))),
  ] {
    if plate is some((number, _, _)) { numbers.add(number) }
  }

  numbers.map(number => number)
}

// With only two lengths, many figures have like branches. A few bunches of tips give each tip
// several partners to choose from, and nudges in steps of 1% often land right on the limit.
test "the matches are those that trying every pairing finds" (seed: u32) {
  var rng = random.new(seed)
  for _ in 0..10 {
    figure = figure_of(List.filled_by(2 + rng.below(7), i => {
      base: Joint = if i < 2 { -1 } else { rng.below(i + 1) - 1 }
      length: Length = if rng.below(4) == 0 { 2 } else { 1 }
      (base, length)
    }))

    bunches = points([(50, 50), (51, 52), (10, 20), (11, 20), (90, 20)])[..1 + rng.below(5)]
    spots = figure.tips().map(_ => copy bunches[rng.below(bunches.size)])
    step = [600, 300, 1][rng.below(3)]
    plates = List.filled_by(7, _ => {
      var disguised = copy spots
      for _ in 0..rng.below(4) { disguised.swap(rng.below(spots.size), rng.below(spots.size)) }
      way = rng.below(8)
      disguised.map(spot => {
        (right, down) = (rng.below(1_200 / step + 1) * step, rng.below(600 / step + 1) * step)
        turned_over(Point { x: spot.x + right, y: spot.y + down }, way)
      })
    })

    expect matches_of(figure, plates[1..], plates[0])
      == plain_matches(figure, plates[1..], plates[0])
  }
}
