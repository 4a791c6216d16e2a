import ../../share/figure { grown, Length, tadpole }
import ../../share/paper { points }

test "a radius is the score times the length, and a river goes round its flaps" {
  positions = points([(0, 0), (0, 100), (100, 0), (100, 100)])
  drawn = circles(tadpole(), positions, scoring.score_of(tadpole(), positions))
  expect drawn.map(it => it.radius) == [25.0, 37.5, 37.5, 62.5, 12.5]
  expect drawn.filter(it => it.is_river).map(it => it.middle) == [Spot { x: 100.0, y: 100.0 }]
}

test "no two flaps are given the same paper" (growths: List<(u8, Length)>, spots: [Point; 40]) {
  shape = grown(growths)
  positions = spots[..shape.tips().size]
  score = scoring.score_of(shape, positions)
  flaps = circles(shape, positions, score).filter(it => not it.is_river)
  expect flaps.size == positions.size
  for i, a in flaps {
    for b in flaps[..i] {
      expect a.radius + b.radius <= (a.middle.x - b.middle.x).hypot(a.middle.y - b.middle.y) + 1e-9
    }
  }
}
