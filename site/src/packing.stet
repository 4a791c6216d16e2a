// The circles that show how much paper each stick takes, on a square that's 100 units wide.
import ../../share/figure { center, Figure }
import ../../share/paper { Point }
import ../../share/scoring { Score }
import ./sketch { Spot }

pub data Circle { middle: Spot, radius: F64, tone: Int, is_river: Bool }

pub fn spot(point: Point) -> Spot {
  Spot { x: F64(point.x) * 100.0 / F64(paper.side), y: F64(point.y) * 100.0 / F64(paper.side) }
}

// A flap is one circle round its tip. A river is a wider circle round each tip beyond it. Those
// come earlier in the list, so the flaps are painted over them and leave a band of the right width.
pub fn circles(figure: Figure, positions: [Point], score: Score) -> List<Circle> {
  tips = figure.tips()
  ways_in = tips.map(tip => figure.path(center, tip))
  var found = List<Circle>()
  for i, stick in figure.sticks {
    tone = sketch.tone(figure, i)
    for place, tip in tips {
      if not ways_in[place].has(i) { continue }
      radius = score.value() * F64(figure.distance(stick.base, tip))
      found.push(Circle { middle: spot(positions[place]), radius, tone, is_river: i != tip })
    }
  }

  found
}
