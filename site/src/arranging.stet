// How tips are placed and moved on the square.
import ../../share/figure { Figure }
import ../../share/paper { Coordinate, Point, side }
import ../../share/scoring
import ./packing
import ./sketch { Spot }

// A new arrangement begins as the stick figure laid on the paper.
pub fn opening(figure: Figure) -> List<Point> {
  frame = sketch.fit(figure, 80.0)
  figure.tips().map(tip => nearest_point(frame.spot(figure, tip)))
}

// A spot that's off the paper goes to its edge, which is where tips do best.
pub fn nearest_point(spot: Spot) -> Point { Point { x: coordinate(spot.x), y: coordinate(spot.y) } }

fn coordinate(percent: F64) -> Coordinate {
  (percent * F64(side) / 100.0).round().to_int_clamped(0, side)
}

// Even the smallest circle can be picked up from this far away, as a finger needs.
const least_reach = 7.0

// The place of the nearest tip whose circle is under a spot.
pub fn tip_at(figure: Figure, positions: [Point], spot: Spot) -> Int? {
  score = scoring.score_of(figure, positions)
  var found: Int? = none, nearest = F64.infinity()
  for place, flap in packing.circles(figure, positions, score).filter(it => not it.is_river) {
    away = flap.middle.distance_to(spot)
    if away <= max(flap.radius, least_reach) and away <= nearest {
      (found, nearest) = (place, away)
    }
  }

  found
}
