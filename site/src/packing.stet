// The circles that show how much paper each stick takes, on a square that's 100 units wide.
import ../../share/figure { center, Figure }
import ../../share/paper { Point }
import ../../share/scoring { Score }
import ./sketch { Spot }
import ./square

pub data Circle { middle: Spot, radius: F64, tone: Int, is_river: Bool }

// A flap is one circle round its tip. A river is a wider circle round each tip beyond it. Those
// come earlier in the list, so the flaps are painted over them and leave a band of the right width.
pub fn circles(figure: Figure, positions: [Point], score: Score) -> List<Circle> {
  tips = figure.tips()
  ways_in = tips.map(tip => figure.path(center, tip))
  var found = List<Circle>()
  for i, stick in figure.sticks {
    tone = sketch.tone(figure, i)
    for place, tip in tips {
      if not ways_in[place].has(i) { continue }
      radius = score.value() * F64(figure.distance(stick.base, tip))
      found.push(Circle { middle: square.spot(positions[place]), radius, tone, is_river: i != tip })
    }
  }

  found
}

// Even the smallest circle can be picked up from this far away, as a finger needs.
const least_reach = 7.0

// The place of the nearest tip whose circle is under a spot.
pub fn tip_at(figure: Figure, positions: [Point], spot: Spot) -> Int? {
  score = scoring.score_of(figure, positions)
  var found: Int? = none, nearest = F64.infinity()
  for place, flap in circles(figure, positions, score).filter(it => not it.is_river) {
    away = flap.middle.distance_to(spot)
    if away <= max(flap.radius, least_reach) and away <= nearest {
      (found, nearest) = (place, away)
    }
  }

  found
}
