// Recognizes an arrangement that has been entered before. The page says which plate a member
// started from, but anyone can copy one by eye or call the server directly, so the server looks
// too.
import ../share/figure { Figure, Length }
import ../share/paper { gap_squared, Point, side }

// How far a tip can be moved and still count as being in the same place.
const tolerance = side * 2 / 100

pub data Earlier { number: Int, positions: List<Point> }
data Match { number: Int, difference: Int }

// The numbers of the plates to credit: the first that looks like this arrangement, which had the
// idea, and the closest, which may have refined it. `earlier` is in the order of entry.
pub fn matches(figure: Figure, earlier: [Earlier], positions: [Point]) -> List<Int> {
  lengths = figure.tips().map(tip => figure.sticks[tip].length)
  found = earlier.filter_map(plate => {
    some(Match {
      number: plate.number,
      difference: try difference(lengths, plate.positions, positions),
    })
  })

  closest = found.min_by(it => it.difference) else return []
  if closest.number == found[0].number {
    [closest.number]
  } else {
    [found[0].number, closest.number]
  }
}

// How far the furthest tip has moved, squared, with the sheet turned or flipped to fit best. It's
// none if that's beyond the tolerance.
fn difference(lengths: [Length], original: [Point], positions: [Point]) -> Int? {
  each_way_round(original)
    .filter_map(turned => {
      there = try furthest_stray(lengths, turned, positions)
      back = try furthest_stray(lengths, positions, turned)
      some(max(there, back))
    })
    .min()
}

// The eight ways to lay a square sheet on the table.
fn each_way_round(positions: [Point]) -> List<List<Point>> {
  var ways = List<List<Point>>()
  for _ in 0..4 {
    turned = (ways.last() else positions).map(point => Point { x: side - point.y, y: point.x })
    ways.push(turned.map(point => Point { x: side - point.x, y: point.y }))
    ways.push(turned)
  }

  ways
}

// Each tip is compared with the nearest one of its length, since swapping two legs doesn't make an
// arrangement new.
fn furthest_stray(lengths: [Length], tips: [Point], others: [Point]) -> Int? {
  var furthest = 0
  for i, tip in tips {
    var nearest = Int.max_value()
    for j, other in others {
      if lengths[j] == lengths[i] { nearest = min(nearest, gap_squared(tip, other)) }
    }

    if nearest > tolerance * tolerance { return none }
    furthest = max(furthest, nearest)
  }

  furthest
}
