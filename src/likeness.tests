import ../share/figure { grown, tadpole }
import ../share/paper { points }

// It has no symmetry, so each turn or flip of it is different.
const lopsided: [(Int, Int)] = [(10, 0), (0, 70), (90, 20), (60, 100)]

fn matches_of(figure: Figure, earlier: [List<Point>], entered: [Point]) -> List<Int> {
  plates = List.filled_by(earlier.size, i => Earlier {
    number: i + 1,
    positions: earlier[i],
    score: scoring.limiting_pair(figure, earlier[i]).score,
  })

  matches(figure, plates, entered, scoring.limiting_pair(figure, entered).score)
}

fn credits(earlier: [[(Int, Int)]], entered: [(Int, Int)]) -> List<Int> {
  matches_of(tadpole(), earlier.map(plate => points(plate)), points(entered))
}

test "the first plate has nothing to credit" { expect credits([], lopsided).is_empty() }

test "a copy is recognized however the sheet is turned or flipped" (
  growths: List<(u8, Length)>,
  spots: [Point; 40],
  swaps: Bool,
  flips_x: Bool,
  flips_y: Bool,
) {
  shape = grown(growths)
  original = spots[..shape.tips().size]
  disguised = original.map(point => {
    (x, y) = if swaps { (point.y, point.x) } else { (point.x, point.y) }
    Point { x: if flips_x { side - x } else { x }, y: if flips_y { side - y } else { y } }
  })

  expect matches_of(shape, [original], disguised) == [1]
}

test "swapping equal flaps is still a copy, but swapping unequal ones isn't" {
  expect credits([lopsided], [(10, 0), (90, 20), (0, 70), (60, 100)]) == [1]
  expect credits([lopsided], [(60, 100), (0, 70), (90, 20), (10, 0)]).is_empty()
}

test "a tip has to move by more than 2% of the side" {
  expect credits([lopsided], [(12, 0), (0, 70), (90, 20), (60, 100)]) == [1]
  expect credits([lopsided], [(12, 1), (0, 70), (90, 20), (60, 100)]).is_empty()
}

test "two arms that are side by side don't match two that are apart" {
  together: [(Int, Int)] = [(10, 0), (0, 70), (0, 71), (60, 100)]
  expect credits([lopsided], together).is_empty() and credits([together], lopsided).is_empty()
}

test "the first plate and the closest are credited, and not their later copies" {
  refined: [(Int, Int)] = [(11, 0), (0, 70), (90, 20), (60, 100)]
  expect credits([lopsided, lopsided, refined, refined], refined) == [1, 3]
  expect credits([lopsided, lopsided, refined], lopsided) == [1]
}

test "the best look-alike is credited too, but not a better plate that's unlike it" {
  // The further down its tail is, the higher a plate scores.
  plates = [95, 100, 98, 98, 96].map(down => points([(0, 0), (0, 100), (100, 0), (100, down)]))
  expect matches_of(tadpole(), plates, plates[4]) == [1, 5, 3]
}

test "plates that are unlike it are passed over, wherever they come" {
  unlike: [(Int, Int)] = [(50, 0), (0, 0), (100, 0), (50, 100)]
  refined: [(Int, Int)] = [(11, 0), (0, 70), (90, 20), (60, 100)]
  expect credits([unlike, lopsided, unlike, refined, unlike], refined) == [2, 4]
}

test "equal flaps that are bunched together count as one" {
  three_legs = grown([(0, 1), (0, 1)])
  original = points([(0, 0), (50, 90), (1, 0), (100, 20)])
  expect matches_of(three_legs, [original], points([(0, 0), (50, 90), (99, 20), (100, 20)])) == [1]
}
