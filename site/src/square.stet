// Where things are on the square. A Point is in the whole steps that are scored and saved, and a
// Spot is in percent of the side, as it's drawn and typed.
import ../../share/figure { Figure }
import ../../share/paper { Coordinate, Point, side }
import ./sketch { Spot }

pub fn spot(point: Point) -> Spot { Spot { x: in_percent(point.x), y: in_percent(point.y) } }

// A spot that's off the paper goes to its edge, which is where tips do best.
pub fn nearest_point(spot: Spot) -> Point { Point { x: coordinate(spot.x), y: coordinate(spot.y) } }

fn in_percent(steps: Coordinate) -> F64 { F64(steps) * 100.0 / F64(side) }

fn coordinate(percent: F64) -> Coordinate {
  (percent * F64(side) / 100.0).round().to_int_clamped(0, side)
}

// A new arrangement begins as the stick figure laid on the paper.
pub fn opening(figure: Figure) -> List<Point> {
  frame = sketch.fit(figure, 80.0)
  figure.tips().map(tip => nearest_point(frame.spot(figure, tip)))
}
