// Fits the free tips to the guides, in whole steps.
import ../../share/figure { Figure, max_sticks }
import ../../share/paper { gap_squared, Point }
import ../../share/scoring
import ./guides { Guides, Mover }

// Gives each free tip the nearest spot that obeys the guides and that no other tip has. Returns
// none if there aren't enough, as on the mirror line of a coarse grid.
pub fn onto_guides(positions: [Point], aids: Guides, movers: [Mover]) -> List<Point>? {
  var fitted: List<Point> = positions
  for done, mover in movers {
    image = aids.mirror.reflect(positions[mover.twin else mover.place])
    wanted = guides.halfway(positions[mover.place], image)
    settled = List.filled_by(positions.size, place => place)
      .filter(place => not movers[done + 1..].any(later => later.places().has(place)))
    if not find_spot(edit fitted, aids, mover, wanted, settled) { return none }
  }

  fitted
}

// The last reach covers the whole of any grid. With no grid, it has more spots than there are tips.
fn find_spot(edit fitted: [Point], aids: Guides, mover: Mover, wanted: Point, settled: [Int]) -> Bool {
  for reach in [1, max_sticks] {
    for spot in aids.crossings_near(wanted, reach) {
      aids.put(mover, edit fitted, spot)
      is_alone = mover.places().all(own => settled.all(other => other == own or fitted[other] != fitted[own]))
      if is_alone { return true }
    }
  }

  false
}

// Puts back each tip that had room to spare where it was, since it needn't have moved.
pub fn put_back(figure: Figure, edit positions: [Point], before: [Point], aids: Guides, movers: [Mover]) {
  needs = Needs(figure, positions)
  for mover in movers {
    moved_to = positions[mover.place]
    aids.put(mover, edit positions, before[mover.place])
    if needs.crowding(mover, positions) > 0 { aids.put(mover, edit positions, moved_to) }
  }
}

// For each two tips, the squared gap that they have to exceed to beat a score.
type Needs { gaps: List<List<Int>> }

fn Needs.new(figure: Figure, to_beat: [Point]) -> Needs {
  score = scoring.limiting_pair(figure, to_beat).score
  var gaps = List.filled(to_beat.size, List.filled(to_beat.size, -1))
  for pair in scoring.pairs(figure, to_beat) {
    path = pair.score.path
    gap = Int(i128(score.gap_squared) * path * path / (score.path * score.path))
    gaps[pair.first][pair.second] = gap
    gaps[pair.second][pair.first] = gap
  }

  Needs { gaps }
}

// How many tips are too close to a mover.
fn Needs.crowding(self, mover: Mover, positions: [Point]) -> Int {
  var total = 0
  for own in mover.places() {
    for other, gap in @gaps[own] {
      if gap_squared(positions[own], positions[other]) <= gap { total += 1 }
    }
  }

  total
}
