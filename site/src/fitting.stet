// Fits the free tips to the guides, in whole steps.
import ../../share/figure { Figure, max_sticks }
import ../../share/paper { gap_squared, Point }
import ../../share/scoring
import ./guides { Guides, halfway, Mover }

// Gives each free tip the nearest spot that obeys the guides and that no other tip has. Returns
// none if there aren't enough, as on the mirror line of a coarse grid.
pub fn onto_guides(positions: [Point], guides: Guides, movers: [Mover]) -> List<Point>? {
  var fitted: List<Point> = positions
  for done, mover in movers {
    image = guides.mirror.reflect(positions[mover.twin else mover.place])
    wanted = halfway(positions[mover.place], image)
    settled = List
      .filled_by(positions.size, place => place)
      .filter(place => not movers[done + 1..].any(later => later.places().has(place)))
    if not find_spot(edit fitted, guides, mover, wanted, settled) { return none }
  }

  fitted
}

// The last reach covers the whole of any grid. With no grid, it has more spots than there are tips.
fn find_spot(
  edit fitted: [Point],
  guides: Guides,
  mover: Mover,
  wanted: Point,
  settled: [Int],
) -> Bool {
  for reach in [1, max_sticks] {
    for spot in guides.crossings_near(wanted, reach) {
      guides.put(mover, edit fitted, spot)
      is_alone = mover.places()
        .all(own => settled.all(other => other == own or fitted[other] != fitted[own]))
      if is_alone { return true }
    }
  }

  false
}

// How many sweeps in a row `hop` makes with no gain, before it gives up.
const patience = 150

// Rounding to a grid loses much of a score. This hops tips between the crossings near them, to win
// it back. Each sweep moves the tips that are too close to another. A pair that stays so counts for
// more each time, until its tips push their neighbors aside.
pub fn hop(figure: Figure, start: [Point], guides: Guides, movers: [Mover]) -> List<Point> {
  choices = movers.map(mover => guides.crossings_near(start[mover.place], 2))
  var best: List<Point> = start, positions: List<Point> = start
  var needs = Needs(figure, best), sweeps = 0
  while sweeps < patience {
    for i, mover in movers { needs.hop(guides, mover, edit positions, choices[i]) }
    sweeps += 1
    if not needs.stress_unmet(positions) {
      (best, needs, sweeps) = (positions, Needs(figure, positions), 0)
    }
  }

  best
}

// Puts back each tip that had room to spare where it was, since it needn't have moved.
pub fn put_back(
  figure: Figure,
  edit positions: [Point],
  before: [Point],
  guides: Guides,
  movers: [Mover],
) {
  needs = Needs(figure, positions)
  for mover in movers {
    moved_to = positions[mover.place]
    guides.put(mover, edit positions, before[mover.place])
    if needs.crowding(mover, positions) > 0 { guides.put(mover, edit positions, moved_to) }
  }
}

// Two tips have to be further apart than this to beat a score. `weight` is how much that counts.
data Need { gap_squared: Int, weight: Int = 1 }

// By the places of the two tips, either way round.
type Needs { rows: List<List<Need>> }

fn Needs.new(figure: Figure, to_beat: [Point]) -> Needs {
  score = scoring.score_of(figure, to_beat)
  var rows = List.filled(to_beat.size, List.filled(to_beat.size, Need { gap_squared: -1 }))
  for pair in scoring.pairs(figure, to_beat) {
    path = pair.score.path
    gap = Int(i128(score.gap_squared) * path * path / (score.path * score.path))
    rows[pair.first][pair.second].gap_squared = gap
    rows[pair.second][pair.first].gap_squared = gap
  }

  Needs { rows }
}

// The weight of the pairs that a mover is too close in.
fn Needs.crowding(self, mover: Mover, positions: [Point]) -> Int {
  var total = 0
  for own in mover.places() {
    for other, need in @rows[own] {
      if gap_squared(positions[own], positions[other]) <= need.gap_squared { total += need.weight }
    }
  }

  total
}

fn Needs.hop(self, guides: Guides, mover: Mover, edit positions: [Point], choices: [Point]) {
  var least = @crowding(mover, positions), chosen = positions[mover.place]
  for spot in choices {
    if least == 0 { break }
    guides.put(mover, edit positions, spot)
    crowding = @crowding(mover, positions)
    if crowding < least { (least, chosen) = (crowding, spot) }
  }

  guides.put(mover, edit positions, chosen)
}

// Adds weight to each pair that's too close, and returns false if there are none.
fn Needs.stress_unmet(edit self, positions: [Point]) -> Bool {
  var is_any = false
  for own, edit row in @rows {
    for other, edit need in row {
      if gap_squared(positions[own], positions[other]) <= need.gap_squared {
        need.weight += 1
        is_any = true
      }
    }
  }

  is_any
}
