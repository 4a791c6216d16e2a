// A grid and a mirror line, which help a member to place tips exactly.
import ../../share/figure { Figure }
import ../../share/paper { Coordinate, Point, side }
import ./twins { twin_place }

pub table Mirror | label: Str {
  off            | "No mirror"
  book           | "Book mirror"
  diagonal       | "Diagonal mirror"
}

// Each of these divides the side evenly.
pub const grid_sizes = [8, 12, 16, 24, 32]

pub data Guides { grid: Int? = none, mirror: Mirror = :off }

// Whether a tip has to stay where it is. `pins` has the places of the tips that are pinned.
pub fn Guides.holds(self, figure: Figure, pins: [Int], place: Int) -> Bool {
  pins.has(place)
    or (@mirror is not :off and twin_place(figure, place) is some(twin) and pins.has(twin))
}

// Moves a free tip as near to `target` as the guides allow. With a mirror its twin follows it, and
// if it has none it stays on the mirror line.
pub fn Guides.move(
  self,
  figure: Figure,
  pins: [Int],
  edit positions: [Point],
  place: Int,
  target: Point,
) {
  claim every tip in 0..positions.size {
    if @is_held(figure, pins, tip) { positions[tip] == old positions[tip] }
  }

  if @holds(figure, pins, place) { return }
  @put(@mover(figure, place), edit positions, target)
}

// A free tip. With a mirror, it takes its twin along, or else has to stay on the line.
pub data Mover { place: Int, twin: Int? }

pub fn Mover.places(self) -> List<Int> {
  if @twin is some(twin) { [@place, twin] } else { [@place] }
}

fn Guides.mover(self, figure: Figure, place: Int) -> Mover {
  Mover { place, twin: if @mirror is :off { none } else { twin_place(figure, place) } }
}

// Of two twins that move together, this lists only the first.
pub fn Guides.movers(self, figure: Figure, pins: [Int]) -> List<Mover> {
  List
    .filled_by(figure.tips().size, place => @mover(figure, place))
    .filter(it => not @holds(figure, pins, it.place) and it.place <= (it.twin else it.place))
}

pub fn Guides.put(self, mover: Mover, edit positions: [Point], target: Point) {
  if mover.twin is some(twin) {
    positions[mover.place] = @snap(target)
    positions[twin] = @mirror.reflect(positions[mover.place])
  } else {
    positions[mover.place] = @snap(halfway(target, @mirror.reflect(target)))
  }
}

pub fn halfway(a: Point, b: Point) -> Point { Point { x: (a.x + b.x) / 2, y: (a.y + b.y) / 2 } }

pub fn Guides.is_obeyed(self, figure: Figure, positions: [Point], place: Int) -> Bool {
  require positions.size == figure.tips().size
  claim if result {
    @is_on_grid(positions[place]) and @is_mirrored(figure, positions, place)
  }

  (tip, partner) = (positions[place], @mover(figure, place).twin else place)
  @snap(tip) == tip and positions[partner] == @mirror.reflect(tip)
}

// The crossings that are up to `reach` lines from a point's own, nearest first. With no grid, every
// whole step is a crossing.
pub fn Guides.crossings_near(self, point: Point, reach: Int) -> List<Point> {
  (middle, step) = (@snap(point), side / (@grid else side))
  var found = List<Point>()
  for across in -reach..=reach {
    x = Coordinate.of(middle.x + across * step) else continue
    for down in -reach..=reach {
      found.push(Point { x, y: Coordinate.of(middle.y + down * step) else continue })
    }
  }

  found.sorted_by(it => paper.gap_squared(it, point))
}

fn Guides.snap(self, point: Point) -> Point {
  step = side / (@grid else return point)
  Point { x: nearest_multiple(point.x, step), y: nearest_multiple(point.y, step) }
}

fn nearest_multiple(value: Coordinate, step: Int) -> Coordinate {
  (value + step / 2).round_down(step)
}

pub fn Mirror.reflect(self, point: Point) -> Point {
  match self {
    :off => point
    :book => Point { x: side - point.x, y: point.y }
    :diagonal => Point { x: point.y, y: point.x }
  }
}

// ## What the claims mean

pub spec fn Guides.is_held(self, figure: Figure, pins: [Int], place: Int) -> Bool {
  any pin in pins {
    pin == place or (@mirror != :off and twin_place(figure, place) == pin)
  }
}

pub spec fn Guides.is_on_grid(self, tip: Point) -> Bool {
  every size in grid_sizes {
    if @grid == size { tip.x * size % side == 0 and tip.y * size % side == 0 }
  }
}

// A tip that has no twin is its own mirror image, and so is on the line.
pub spec fn Guides.is_mirrored(self, figure: Figure, positions: [Point], place: Int) -> Bool {
  (tip, image) = (positions[place], positions[twin_place(figure, place) else place])
  match @mirror {
    :off => true
    :book => tip.x + image.x == side and tip.y == image.y
    :diagonal => tip.x == image.y and tip.y == image.x
  }
}
