// Recognizes an arrangement that has been entered before. The page says which plate a member
// started from, but anyone can copy one by eye or call the server directly, so the server looks
// too.
import ../share/figure { Figure, Length }
import ../share/paper { gap_squared, Point, side }
import ../share/scoring { apart_squared, Score }

// How far a tip can be moved and still count as being in the same place.
const tolerance = side * 2 / 100

pub data Earlier { number: Int, positions: List<Point>, score: Score }

// The numbers of the plates to credit, among those that look like this arrangement: the first,
// which had the idea, the closest, which may have refined it, and the best, which was the one most
// worth copying. `earlier` is in the order of entry.
pub fn matches(figure: Figure, earlier: [Earlier], positions: [Point], score: Score) -> List<Int> {
  claim are_due(result, figure, earlier, positions, score)
  claim are_all_like(result, figure, earlier, positions)
  claim every i in 0..earlier.size { stand_for(result, i, figure, earlier, positions, score) }

  lengths = figure.tips().map(tip => figure.sticks[tip].length)
  prove lengths == flap_lengths(figure)
  differences = earlier.map(plate => difference(lengths, plate.positions, positions))
  prove every i, plate in earlier {
    is_difference(differences[i], lengths, plate.positions, positions)
  }

  prove every i, plate in earlier {
    (differences[i] is not none) == is_like(figure, plate.positions, positions)
  }

  first = differences.find_where(it => it is not none) else return []
  closest = find_closest(earlier, differences, score)
  best = find_best(earlier, differences, first)
  prove is_first(first, figure, earlier, positions)
  prove differences[closest] is some(stray)
    and is_within(stray, lengths, earlier[closest].positions, positions)
  prove is_closest(closest, figure, earlier, positions, score)
  prove is_best(best, figure, earlier, positions)

  var numbers: List<Int> = [earlier[first].number]
  if closest != first { numbers.push(earlier[closest].number) }
  if best != first and best != closest { numbers.push(earlier[best].number) }
  prove numbers == numbers_of(earlier, first, closest, best)
  numbers
}

// Equal flaps on different joints can trade spots and change the score. So of plates that are
// equally close, one with the same score is the likelier source.
fn find_closest(earlier: [Earlier], differences: [Int?], score: Score) -> Int {
  keys = List.filled_by(earlier.size, i => {
    (differences[i] else Int.max_value(), not earlier[i].score.ties(score))
  })

  keys.find_min_by(key => key) else panic("there's a first")
}

// A tie goes to the earlier plate, as it does in the standings.
fn find_best(earlier: [Earlier], differences: [Int?], first: Int) -> Int {
  proved require differences.size == earlier.size and 0 <= first < earlier.size
  proved require differences[first] is not none and every i in 0..first { differences[i] is none }
  claim 0 <= result < earlier.size and differences[result] is not none
  claim every i in 0..earlier.size { differences[i] is none or is_not_behind(earlier, result, i) }

  proof scoring.scores_are_in_one_order()
  var best = first
  for next in first..earlier.size {
    invariant first <= best <= next and best < earlier.size and differences[best] is not none
    invariant every i in 0..next { differences[i] is none or is_not_behind(earlier, best, i) }

    if differences[next] is not none and earlier[best].score.is_below(earlier[next].score) {
      best = next
    }
  }

  best
}

// How far the furthest tip has moved, squared, with the sheet turned or flipped to fit best. It's
// none if that's beyond the tolerance.
fn difference(lengths: [Length], original: [Point], positions: [Point]) -> Int? {
  claim is_difference(result, lengths, original, positions)

  each_way_round(original)
    .filter_map(turned => {
      there = try furthest_stray(lengths, turned, positions)
      back = try furthest_stray(lengths, positions, turned)
      some(max(there, back))
    })
    .min()
}

// The eight ways to lay a square sheet on the table.
fn each_way_round(positions: [Point]) -> List<List<Point>> {
  claim every turned in result {
    any way: Way { turned == laid(positions, way) }
  }

  claim every way: Way { result.has(laid(positions, way)) }

  var ways = List<List<Point>>()
  for turns in 0..4 {
    invariant ways.size == 2 * turns
    invariant every i in 0..ways.size { ways[i] == laid(positions, way_number(i)) }

    turned = (ways.last() else positions).map(point => Point { x: side - point.y, y: point.x })
    ways.push(turned.map(point => Point { x: side - point.x, y: point.y }))
    ways.push(turned)
  }

  ways
}

// Each tip is compared with the nearest one of its length, since swapping two legs doesn't make an
// arrangement new.
fn furthest_stray(lengths: [Length], tips: [Point], others: [Point]) -> Int? {
  claim if result is some(stray) { 0 <= stray <= furthest_allowed }
  claim every limit: Stray {
    (result is some(stray) and stray <= limit) == all_are_near(limit, lengths, tips, others)
  }

  var furthest = 0
  for i, tip in tips {
    invariant every limit: Stray {
      (furthest <= limit) == every k in 0..i { is_near(limit, lengths, k, tips[k], others) }
    }

    var nearest = Int.max_value()
    for j, other in others {
      invariant every limit: Stray {
        (nearest <= limit) == is_near(limit, lengths, i, tip, others[..j])
      }

      if lengths[j] == lengths[i] { nearest = min(nearest, gap_squared(tip, other)) }
    }

    if nearest > tolerance * tolerance { return none }
    furthest = max(furthest, nearest)
  }

  furthest
}

// `State.plates_like` relies on this.
pub proof fn what_is_close_is_like(
  limit: Stray,
  lengths: [Length],
  original: [Point],
  positions: [Point],
) {
  about is_within(limit, lengths, original, positions)
  claim if is_within(limit, lengths, original, positions) {
    is_within(furthest_allowed, lengths, original, positions)
  }
}

// This is a copy in any disguise: the sheet is laid down some way, each tip i takes the place of an
// equal flap's, `taken_from[i]`, and each is then nudged. `State.loses_no_credit` goes on from here
// to the credit.
pub proof fn no_disguise_hides_a_copy(
  figure: Figure,
  original: [Point],
  disguised: [Point],
  way: Way,
  taken_from: [Int],
) {
  require disguised.size == original.size == taken_from.size == figure.tips().size
  require every place in 0..original.size { taken_from.has(place) }
  require every i, place in taken_from {
    0 <= place < original.size
      and flap_lengths(figure)[i] == flap_lengths(figure)[place]
      and apart_squared(disguised[i], reflected(original[place], way)) * 50 * 50 <= side * side
  }

  claim is_like(figure, original, disguised)

  lengths = flap_lengths(figure)
  prove every i, place in taken_from {
    apart_squared(disguised[i], laid(original, way)[place]) <= furthest_allowed
      and apart_squared(laid(original, way)[place], disguised[i]) <= furthest_allowed
  }

  prove all_are_near(furthest_allowed, lengths, disguised, laid(original, way))
  prove all_are_near(furthest_allowed, lengths, laid(original, way), disguised)
}

// ## What the claims mean

// The square of a distance that's at most a fiftieth of the side.
pub const furthest_allowed = (side / 50) * (side / 50)
pub type Stray = Int where 0 <= it <= furthest_allowed

// They're the first plate that the arrangement is like, the closest and the best. It's only if it's
// like no plate at all that there are none.
pub spec fn are_due(
  numbers: [Int],
  figure: Figure,
  earlier: [Earlier],
  positions: [Point],
  score: Score,
) -> Bool {
  opaque

  if numbers.is_empty() {
    return every plate in earlier { not is_like(figure, plate.positions, positions) }
  }

  any first in 0..earlier.size {
    any closest in 0..earlier.size {
      any best in 0..earlier.size {
        is_first(first, figure, earlier, positions)
          and is_closest(closest, figure, earlier, positions, score)
          and is_best(best, figure, earlier, positions)
          and numbers == numbers_of(earlier, first, closest, best)
      }
    }
  }
}

// A plate that's two or three of those is only listed once.
spec fn numbers_of(earlier: [Earlier], first: Int, closest: Int, best: Int) -> [Int] {
  (a, b, c) = (earlier[first].number, earlier[closest].number, earlier[best].number)
  if closest == first {
    return if best == first { [a] } else { [a, c] }
  }

  if best == first or best == closest { [a, b] } else { [a, b, c] }
}

spec fn is_first(index: Int, figure: Figure, earlier: [Earlier], positions: [Point]) -> Bool {
  is_like(figure, earlier[index].positions, positions)
    and every i in 0..index { not is_like(figure, earlier[i].positions, positions) }
}

// None is closer. Of those that are as close, it's the first with this score, or else the first.
spec fn is_closest(
  index: Int,
  figure: Figure,
  earlier: [Earlier],
  positions: [Point],
  score: Score,
) -> Bool {
  any stray: Stray {
    is_within(stray, flap_lengths(figure), earlier[index].positions, positions)
      and every i, plate in earlier {
        every limit: Stray {
          if is_within(limit, flap_lengths(figure), plate.positions, positions) {
            (stray, not earlier[index].score.ties(score), index)
              <= (limit, not plate.score.ties(score), i)
          }
        }
      }
  }
}

spec fn is_best(index: Int, figure: Figure, earlier: [Earlier], positions: [Point]) -> Bool {
  is_like(figure, earlier[index].positions, positions) and every i, plate in earlier {
    if is_like(figure, plate.positions, positions) { is_not_behind(earlier, index, i) }
  }
}

spec fn is_not_behind(earlier: [Earlier], index: Int, other: Int) -> Bool {
  earlier[other].score.is_below(earlier[index].score)
    or (earlier[index].score.ties(earlier[other].score) and index <= other)
}

pub spec fn are_all_like(
  numbers: [Int],
  figure: Figure,
  earlier: [Earlier],
  positions: [Point],
) -> Bool {
  every number in numbers {
    any plate in earlier {
      plate.number == number and is_like(figure, plate.positions, positions)
    }
  }
}

// If the arrangement is like plate i, these include one that came no later, one that's at least as
// close, and one that isn't behind it. If it repeats plate i, it repeats one of these that came
// no later.
pub spec fn stand_for(
  numbers: [Int],
  i: Int,
  figure: Figure,
  earlier: [Earlier],
  positions: [Point],
  score: Score,
) -> Bool {
  (if is_like(figure, earlier[i].positions, positions) {
    (any j in 0..=i { numbers.first() == earlier[j].number })
      and any j, other in earlier { numbers.has(other.number) and is_not_behind(earlier, j, i) }
  })
    and (every limit: Stray {
      if is_within(limit, flap_lengths(figure), earlier[i].positions, positions) {
        any other in earlier {
          numbers.has(other.number)
            and is_within(limit, flap_lengths(figure), other.positions, positions)
        }
      }
    })
    and if repeats(figure, earlier[i], positions, score) {
      any j in 0..=i {
        numbers.has(earlier[j].number) and repeats(figure, earlier[j], positions, score)
      }
    }
}

pub spec fn repeats(figure: Figure, plate: Earlier, positions: [Point], score: Score) -> Bool {
  is_within(0, flap_lengths(figure), plate.positions, positions) and plate.score.ties(score)
}

spec fn is_difference(
  stray: Int?,
  lengths: [Length],
  original: [Point],
  positions: [Point],
) -> Bool {
  (if stray is some(it) { 0 <= it <= furthest_allowed }) and every limit: Stray {
    (stray is some(it) and it <= limit) == is_within(limit, lengths, original, positions)
  }
}

pub spec fn is_like(figure: Figure, original: [Point], positions: [Point]) -> Bool {
  is_within(furthest_allowed, flap_lengths(figure), original, positions)
}

pub spec fn flap_lengths(figure: Figure) -> [Length] {
  figure.tips().map(tip => figure.sticks[tip].length)
}

// The original can be laid down so that each tip of either is near an equal flap's in the other.
pub spec fn is_within(
  limit: Stray,
  lengths: [Length],
  original: [Point],
  positions: [Point],
) -> Bool {
  opaque

  any way: Way {
    all_are_near(limit, lengths, laid(original, way), positions)
      and all_are_near(limit, lengths, positions, laid(original, way))
  }
}

spec fn all_are_near(limit: Stray, lengths: [Length], tips: [Point], others: [Point]) -> Bool {
  every i, tip in tips { is_near(limit, lengths, i, tip, others) }
}

spec fn is_near(limit: Stray, lengths: [Length], i: Int, tip: Point, others: [Point]) -> Bool {
  any j, other in others {
    lengths.get(j) == lengths.get(i) and apart_squared(tip, other) <= limit
  }
}

// Every turn and flip of a square is made up of these three reflections.
data Way { on_diagonal: Bool, across: Bool, down: Bool }

spec fn laid(positions: [Point], way: Way) -> [Point] {
  positions.map(point => reflected(point, way))
}

spec fn reflected(point: Point, way: Way) -> Point {
  (x, y) = if way.on_diagonal { (point.y, point.x) } else { (point.x, point.y) }
  Point { x: if way.across { side - x } else { x }, y: if way.down { side - y } else { y } }
}

// The order in which `each_way_round` comes to them.
spec fn way_number(i: Int) -> Way {
  Way { on_diagonal: i is 0 | 1 | 4 | 5, across: i is 1 | 3 | 4 | 6, down: i is 2..=5 }
}
