// Slides the free tips, all together, to where no small move would raise the score. It knows
// nothing of the grid.
//
// This is a barrier method. The unknowns are a scale for the figure, and the free tips' coordinates
// in sides of the sheet. A pair's slack is the paper that it has to spare at that scale. Newton's
// method raises the scale while each pair and each edge pushes back, the harder the less slack it
// has. The pushes are then weakened in stages, until the tips all but touch.
import ../../share/figure { Figure }
import ../../share/paper { Coordinate, Point, side }
import ../../share/scoring
import ./equations { Equations }
import ./guides { Mirror, Mover }

// The scale's place among the unknowns.
const scale = 0

// Each pair keeps this to spare, which is the most that rounding to whole steps can take from it.
const margin = 1.5 / F64(side)

// Roughly how much of the scale is given up at first. With much more, tips would change places.
const looseness = 0.001

// A coordinate is `offset + factor * unknown`. So a twin shares its unknowns with the other.
data Formula { offset: F64 = 0.0, factor: F64 = 1.0, unknown: Int }

fn Formula.at(self, unknowns: [F64]) -> F64 { @offset + @factor * unknowns[@unknown] }

data Tip { x: Formula, y: Formula }

// `path` is a share of the figure's span, so that every figure has much the same scale.
data Link { first: Tip, second: Tip, path: F64 }

fn Link.gap(self, unknowns: [F64]) -> (F64, F64) {
  (@first.x.at(unknowns) - @second.x.at(unknowns), @first.y.at(unknowns) - @second.y.at(unknowns))
}

fn Link.slack(self, unknowns: [F64]) -> F64 {
  (across, down) = @gap(unknowns)
  (across * across + down * down).sqrt() - margin - unknowns[scale] * @path
}

pub fn spread(figure: Figure, positions: [Point], mirror: Mirror, movers: [Mover]) -> List<Point> {
  var unknowns: List<F64> = [0.0]
  var tips = positions.map(it => Tip { x: fixed(it.x), y: fixed(it.y) })
  for mover in movers {
    set_free(edit tips, edit unknowns, mover, mirror, positions[mover.place])
  }

  span = F64(figure.span())
  links = scoring.pairs(figure, positions).map(pair => Link {
    first: tips[pair.first],
    second: tips[pair.second],
    path: F64(pair.score.path) / span,
  })

  var push = looseness / F64(links.size + unknowns.size * 2)
  room = links.map(link => link.slack(unknowns) / link.path).min() else panic("a figure has tips")
  unknowns[scale] = room - looseness
  while push > 1e-9 {
    for _ in 0..100 { unknowns = newton_step(links, unknowns, push) else break }
    push /= 5.0
  }

  tips.map(tip => Point { x: rounded(tip.x.at(unknowns)), y: rounded(tip.y.at(unknowns)) })
}

fn fixed(at: Coordinate) -> Formula {
  Formula { offset: F64(at) / F64(side), factor: 0.0, unknown: scale }
}

fn rounded(sides: F64) -> Coordinate { (sides * F64(side)).round().to_int_clamped(0, side) }

fn set_free(edit tips: [Tip], edit unknowns: List<F64>, mover: Mover, mirror: Mirror, at: Point) {
  y = add_unknown(edit unknowns, at.y)
  x = match (mirror, mover.twin) {
    (:book, none) => fixed(side / 2)
    (:diagonal, none) => y
    else => add_unknown(edit unknowns, at.x)
  }

  tips[mover.place] = Tip { x, y }
  twin = mover.twin else return
  tips[twin] = if mirror is :book {
    Tip { x: Formula { ..x, offset: 1.0, factor: -1.0 }, y }
  } else {
    Tip { x: y, y: x }
  }
}

// It starts just inside the edges. It's also put a step or so off, and each one differently, since
// tips that are exactly in line would push straight at each other and never slip past.
fn add_unknown(edit unknowns: List<F64>, at: Coordinate) -> Formula {
  wobble = F64(unknowns.size * unknowns.size * 37 % 101) / 101.0
  unknowns.push((F64(at) + 1.0 + wobble) / F64(side + 3))
  Formula { unknown: unknowns.size - 1 }
}

// What Newton's method lowers. It's infinite if a pair has no slack, or a tip is off the square.
fn strain(links: [Link], unknowns: [F64], push: F64) -> F64 {
  var total = -unknowns[scale] / push
  for link in links { total -= max(link.slack(unknowns), 0.0).ln() }
  for at in unknowns[scale + 1..] { total -= max(at * (1.0 - at), 0.0).ln() }
  total
}

// Returns none once the tips have settled.
fn newton_step(links: [Link], unknowns: [F64], push: F64) -> List<F64>? {
  direction = try balance(links, unknowns, push).solve()
  before = strain(links, unknowns, push)

  // No tip goes far at once, or it could jump over another.
  var share = 0.05 / max(direction.map(it => it.abs()).max() else 0.0, 0.05)
  for _ in 0..30 {
    next = List.filled_by(unknowns.size, i => unknowns[i] + share * direction[i])
    relief = before - strain(links, next, push)
    if relief > 0.0 {
      return if relief > 0.001 { next } else { none }
    }

    share /= 2.0
  }

  none
}

// The equations for Newton's direction. They treat each gap as changing only along its own line,
// which can only understate it, and so the direction always lowers the strain.
fn balance(links: [Link], unknowns: [F64], push: F64) -> Equations {
  var system = Equations(unknowns.size)
  system.add_to_total(scale, 1.0 / push)
  for i in scale + 1..unknowns.size {
    (near, far) = (1.0 / unknowns[i], 1.0 / (1.0 - unknowns[i]))
    system.add_to_total(i, near - far)
    system.add_entry(i, i, near * near + far * far)
  }

  for link in links {
    (across, down) = link.gap(unknowns)
    (apart, slack) = ((across * across + down * down).sqrt(), link.slack(unknowns))
    (x, y) = (across / apart / slack, down / apart / slack)

    // How fast the logarithm of the slack grows with each unknown.
    slopes = [
      (scale, -link.path / slack),
      (link.first.x.unknown, link.first.x.factor * x),
      (link.first.y.unknown, link.first.y.factor * y),
      (link.second.x.unknown, -link.second.x.factor * x),
      (link.second.y.unknown, -link.second.y.factor * y),
    ]
    for (row, slope) in slopes {
      system.add_to_total(row, slope)
      for (column, other) in slopes { system.add_entry(row, column, slope * other) }
    }
  }

  system
}
