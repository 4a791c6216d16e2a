// Recognizes an arrangement that has been entered before. The page says which plate a member
// started from, but anyone can copy one by eye or call the server directly, so the server looks
// too.
import ../share/figure { Figure }
import ../share/paper { Point, side }
import ../share/scoring { apart_squared, Score }
import ./branches { Tree }
import ./pairing { are_near, Comparison, is_pairing }

// A tip may be 2% of the side from its partner. Such distances are kept squared.
pub const furthest_allowed = (side / 50) * (side / 50)
pub type Stray = Int where 0 <= it <= furthest_allowed

pub data Earlier { number: Int, positions: List<Point>, score: Score }

// The numbers of the plates to credit, among those that look like this arrangement: the first,
// which had the idea, the closest, which may have refined it, and the best, which was the one most
// worth copying. `earlier` is in the order of entry.
pub fn matches(figure: Figure, earlier: [Earlier], positions: [Point], score: Score) -> List<Int> {
  claim are_due(result, figure, earlier, positions, score)
  claim are_all_like(result, figure, earlier, positions)
  claim every i in 0..earlier.size { stand_for(result, i, figure, earlier, positions, score) }

  tree = Tree.of(figure)
  alike = earlier.map(plate => is_close(furthest_allowed, plate.positions, positions, tree))
  prove every i, plate in earlier { alike[i] == is_like(figure, plate.positions, positions) }

  first = alike.find(true) else return []
  closest = find_closest(earlier, alike, positions, score, tree)
  best = find_best(earlier, alike, first)
  prove is_first(first, figure, earlier, positions)
  prove is_closest(closest, figure, earlier, positions, score)
  prove is_best(best, figure, earlier, positions)

  var numbers: List<Int> = [earlier[first].number]
  if closest != first { numbers.push(earlier[closest].number) }
  if best != first and best != closest { numbers.push(earlier[best].number) }
  prove numbers == numbers_of(earlier, first, closest, best)
  numbers
}

// Of plates that are equally close, one with the same score is the likelier source.
fn find_closest(
  earlier: [Earlier],
  alike: [Bool],
  positions: [Point],
  score: Score,
  tree: Tree,
) -> Int {
  proved require alike.size == earlier.size and alike.has(true)
  proved require every i, plate in earlier {
    alike[i] == is_like(tree.figure, plate.positions, positions)
  }

  claim 0 <= result < earlier.size and is_closest(result, tree.figure, earlier, positions, score)

  // One limit comes down for all the plates, in long steps and then shorter ones. That's three
  // comparisons for each plate and a few hundred more, in whatever order they were entered.
  var stray: Stray = furthest_allowed
  for step in [16_384, 128, 1] {
    stray = lowered(stray, step, earlier, alike, positions, tree)
  }

  closest = List.filled_by(
    earlier.size,
    i => alike[i] and is_close(stray, earlier[i].positions, positions, tree),
  )
  keys = List.filled_by(earlier.size, i => (not closest[i], not earlier[i].score.ties(score)))
  index = keys.find_min_by(key => key) else panic("there's a first")
  prove is_within(stray, tree.figure, earlier[index].positions, positions)
  index
}

// Brings the limit down by steps, for as long as some plate is within it.
fn lowered(
  from: Stray,
  step: Int,
  earlier: [Earlier],
  alike: [Bool],
  positions: [Point],
  tree: Tree,
) -> Stray {
  proved require alike.size == earlier.size and step > 0
  proved require every i, plate in earlier {
    alike[i] == is_like(tree.figure, plate.positions, positions)
  }

  proved require any plate in earlier { is_within(from, tree.figure, plate.positions, positions) }
  claim any plate in earlier { is_within(result, tree.figure, plate.positions, positions) }
  claim every plate in earlier {
    is_beyond(result - step, tree.figure, plate.positions, positions)
  }

  var stray = from
  for done, plate in earlier {
    invariant any it in earlier { is_within(stray, tree.figure, it.positions, positions) }
    invariant every i in 0..done {
      is_beyond(stray - step, tree.figure, earlier[i].positions, positions)
    }

    while alike[done]
        and stray >= step
        and is_close(stray - step, plate.positions, positions, tree) {
      invariant any it in earlier { is_within(stray, tree.figure, it.positions, positions) }
      invariant every i in 0..done {
        is_beyond(stray - step, tree.figure, earlier[i].positions, positions)
      }

      stray -= step
    }
  }

  stray
}

// A tie goes to the earlier plate, as it does in the standings.
fn find_best(earlier: [Earlier], alike: [Bool], first: Int) -> Int {
  proved require alike.size == earlier.size and 0 <= first < earlier.size
  proved require alike[first] and every i in 0..first { not alike[i] }
  claim 0 <= result < earlier.size and alike[result]
  claim every i in 0..earlier.size { not alike[i] or is_not_behind(earlier, result, i) }

  proof scoring.scores_are_in_one_order()
  var best = first
  for next in first..earlier.size {
    invariant first <= best <= next and best < earlier.size and alike[best]
    invariant every i in 0..next { not alike[i] or is_not_behind(earlier, best, i) }

    if alike[next] and earlier[best].score.is_below(earlier[next].score) { best = next }
  }

  best
}

fn is_close(limit: Stray, original: [Point], positions: [Point], tree: Tree) -> Bool {
  claim result == is_within(limit, tree.figure, original, positions)

  each_way_round(original)
    .any(turned => pairing.exists(tree, Comparison { limit, original: turned, positions }))
}

// The eight ways to lay a square sheet on the table.
fn each_way_round(positions: [Point]) -> List<List<Point>> {
  claim every turned in result {
    any way: Way { turned == laid(positions, way) }
  }

  claim every way: Way { result.has(laid(positions, way)) }

  var ways = List<List<Point>>()
  for turns in 0..4 {
    invariant ways.size == 2 * turns
    invariant every i in 0..ways.size { ways[i] == laid(positions, way_number(i)) }

    turned = (ways.last() else positions).map(point => Point { x: side - point.y, y: point.x })
    ways.push(turned.map(point => Point { x: side - point.x, y: point.y }))
    ways.push(turned)
  }

  ways
}

// `State.plates_like` relies on this.
pub proof fn what_is_close_is_like(
  limit: Stray,
  figure: Figure,
  original: [Point],
  positions: [Point],
) {
  about is_within(limit, figure, original, positions)
  claim every wider: Stray {
    if limit <= wider and is_within(limit, figure, original, positions) {
      is_within(wider, figure, original, positions)
    }
  }
}

// This is a copy in any disguise: the sheet is laid down some way, each tip i takes the place of
// `taken_from[i]`, and each is then nudged. `State.loses_no_credit` goes on from here to the
// credit.
pub proof fn no_disguise_hides_a_copy(
  figure: Figure,
  original: [Point],
  disguised: [Point],
  way: Way,
  taken_from: List<Int>,
) {
  require disguised.size == original.size == taken_from.size and is_pairing(taken_from, figure)
  require every i, place in taken_from {
    apart_squared(disguised[i], reflected(original[place], way)) * 50 * 50 <= side * side
  }

  claim is_like(figure, original, disguised)

  prove are_near(taken_from, furthest_allowed, laid(original, way), disguised)
}

// ## What the claims mean

// They're the first plate that the arrangement is like, the closest and the best. It's only if it's
// like no plate at all that there are none.
pub spec fn are_due(
  numbers: [Int],
  figure: Figure,
  earlier: [Earlier],
  positions: [Point],
  score: Score,
) -> Bool {
  opaque

  if numbers.is_empty() {
    return every plate in earlier { not is_like(figure, plate.positions, positions) }
  }

  any first in 0..earlier.size {
    any closest in 0..earlier.size {
      any best in 0..earlier.size {
        is_first(first, figure, earlier, positions)
          and is_closest(closest, figure, earlier, positions, score)
          and is_best(best, figure, earlier, positions)
          and numbers == numbers_of(earlier, first, closest, best)
      }
    }
  }
}

// A plate that's two or three of those is only listed once.
spec fn numbers_of(earlier: [Earlier], first: Int, closest: Int, best: Int) -> [Int] {
  (a, b, c) = (earlier[first].number, earlier[closest].number, earlier[best].number)
  if closest == first {
    return if best == first { [a] } else { [a, c] }
  }

  if best == first or best == closest { [a, b] } else { [a, b, c] }
}

spec fn is_first(index: Int, figure: Figure, earlier: [Earlier], positions: [Point]) -> Bool {
  is_like(figure, earlier[index].positions, positions)
    and every i in 0..index { not is_like(figure, earlier[i].positions, positions) }
}

// None is closer. Of those that are as close, it's the first with this score, or else the first.
spec fn is_closest(
  index: Int,
  figure: Figure,
  earlier: [Earlier],
  positions: [Point],
  score: Score,
) -> Bool {
  any stray: Stray {
    is_within(stray, figure, earlier[index].positions, positions) and every i, plate in earlier {
      every limit: Stray {
        if is_within(limit, figure, plate.positions, positions) {
          (stray, not earlier[index].score.ties(score), index)
            <= (limit, not plate.score.ties(score), i)
        }
      }
    }
  }
}

spec fn is_best(index: Int, figure: Figure, earlier: [Earlier], positions: [Point]) -> Bool {
  is_like(figure, earlier[index].positions, positions) and every i, plate in earlier {
    if is_like(figure, plate.positions, positions) { is_not_behind(earlier, index, i) }
  }
}

spec fn is_not_behind(earlier: [Earlier], index: Int, other: Int) -> Bool {
  earlier[other].score.is_below(earlier[index].score)
    or (earlier[index].score.ties(earlier[other].score) and index <= other)
}

pub spec fn are_all_like(
  numbers: [Int],
  figure: Figure,
  earlier: [Earlier],
  positions: [Point],
) -> Bool {
  every number in numbers {
    any plate in earlier {
      plate.number == number and is_like(figure, plate.positions, positions)
    }
  }
}

// If the arrangement is like plate i, these include one that came no later, one that's at least as
// close, and one that isn't behind it. If it repeats plate i, it repeats one of these that came
// no later.
pub spec fn stand_for(
  numbers: [Int],
  i: Int,
  figure: Figure,
  earlier: [Earlier],
  positions: [Point],
  score: Score,
) -> Bool {
  (if is_like(figure, earlier[i].positions, positions) {
    (any j in 0..=i { numbers.first() == earlier[j].number })
      and any j, other in earlier { numbers.has(other.number) and is_not_behind(earlier, j, i) }
  })
    and (every limit: Stray {
      if is_within(limit, figure, earlier[i].positions, positions) {
        any other in earlier {
          numbers.has(other.number) and is_within(limit, figure, other.positions, positions)
        }
      }
    })
    and if repeats(figure, earlier[i], positions, score) {
      any j in 0..=i {
        numbers.has(earlier[j].number) and repeats(figure, earlier[j], positions, score)
      }
    }
}

pub spec fn repeats(figure: Figure, plate: Earlier, positions: [Point], score: Score) -> Bool {
  is_within(0, figure, plate.positions, positions) and plate.score.ties(score)
}

pub spec fn is_like(figure: Figure, original: [Point], positions: [Point]) -> Bool {
  is_within(furthest_allowed, figure, original, positions)
}

// The original can be laid down so that the tips pair off, each within the limit of its partner.
pub spec fn is_within(limit: Stray, figure: Figure, original: [Point], positions: [Point]) -> Bool {
  opaque

  any way: Way {
    pairing.pair_off(limit, figure, laid(original, way), positions)
  }
}

spec fn is_beyond(bound: Int, figure: Figure, original: [Point], positions: [Point]) -> Bool {
  every limit: Stray {
    if is_within(limit, figure, original, positions) { limit > bound }
  }
}

// Every turn and flip of a square is made up of these three reflections.
data Way { on_diagonal: Bool, across: Bool, down: Bool }

spec fn laid(positions: [Point], way: Way) -> [Point] {
  positions.map(point => reflected(point, way))
}

spec fn reflected(point: Point, way: Way) -> Point {
  (x, y) = if way.on_diagonal { (point.y, point.x) } else { (point.x, point.y) }
  Point { x: if way.across { side - x } else { x }, y: if way.down { side - y } else { y } }
}

// The order in which `each_way_round` comes to them.
spec fn way_number(i: Int) -> Way {
  Way { on_diagonal: i is 0 | 1 | 4 | 5, across: i is 1 | 3 | 4 | 6, down: i is 2..=5 }
}
