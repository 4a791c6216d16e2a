// A grid and a mirror line, which help a member to place tips exactly.
import ../../share/figure { Figure }
import ../../share/paper { Coordinate, Point, side }
import ./sketch { Spot }
import ./twins

pub table Mirror | label: Str {
  off            | "No mirror"
  book           | "Book mirror"
  diagonal       | "Diagonal mirror"
}

// Each of these divides the side evenly.
pub const grid_sizes = [8, 12, 16, 24, 32]

pub data Guides { grid: Int? = none, mirror: Mirror = :off }

// Whether a tip has to stay where it is. `pins` has the places of the tips that are pinned.
pub fn Guides.holds(self, figure: Figure, pins: [Int], place: Int) -> Bool {
  pins.has(place)
    or (@mirror is not :off and twin_of(figure, place) is some(twin) and pins.has(twin))
}

// Moves a free tip as near to `target` as the guides allow. With a mirror its twin follows it, and
// if it has none it stays on the mirror line.
pub fn Guides.move(
  self,
  figure: Figure,
  pins: [Int],
  edit positions: [Point],
  place: Int,
  target: Point,
) {
  claim every tip in 0..positions.size {
    if @holds(figure, pins, tip) { positions[tip] == old positions[tip] }
  }

  if @holds(figure, pins, place) { return }
  if @mirror is :off {
    positions[place] = @snap(target)
  } else if twin_of(figure, place) is some(twin) {
    positions[place] = @snap(target)
    positions[twin] = @mirror.reflect(positions[place])
  } else {
    image = @mirror.reflect(target)
    positions[place] = @snap(Point { x: (target.x + image.x) / 2, y: (target.y + image.y) / 2 })
  }
}

// How far an arrow key takes a tip. One that's held on the diagonal has to go both ways at once, or
// it would get halfway to the grid's next crossing and snap back.
pub fn Guides.step(self, figure: Figure, place: Int, arrow: Spot, is_fine: Bool) -> Spot {
  size = if @grid is some(count) { 100.0 / F64(count) } else if is_fine { 0.05 } else { 0.5 }
  if @mirror is :diagonal and twin_of(figure, place) is none {
    return Spot { x: (arrow.x + arrow.y) * size, y: (arrow.x + arrow.y) * size }
  }

  Spot { x: arrow.x * size, y: arrow.y * size }
}

fn Guides.snap(self, point: Point) -> Point {
  step = side / (@grid else return point)
  Point { x: nearest_multiple(point.x, step), y: nearest_multiple(point.y, step) }
}

fn nearest_multiple(value: Coordinate, step: Int) -> Coordinate {
  (value + step / 2).round_down(step)
}

fn Mirror.reflect(self, point: Point) -> Point {
  match self {
    :off => point
    :book => Point { x: side - point.x, y: point.y }
    :diagonal => Point { x: point.y, y: point.x }
  }
}

// The place in an arrangement of a tip's twin.
fn twin_of(figure: Figure, place: Int) -> Int? {
  tips = figure.tips()
  tips.find(try twins.twin_of(figure, tips[place]))
}

pub fn has_twins(figure: Figure) -> Bool {
  figure.tips().size.any_below(place => twin_of(figure, place) is not none)
}
