import ../../share/figure { tadpole }
import ../../share/paper { points }

fn after_moving(guides: Guides, place: Int, to: (Int, Int), pins: [Int] = []) -> List<Point> {
  var positions = points([(1, 1), (2, 2), (3, 3), (4, 4)])
  guides.move(tadpole(), pins, edit positions, place, points([to])[0])
  positions
}

test "a tip snaps to the nearest crossing of the grid" {
  expect grid_sizes.all(size => side % size == 0)
  expect after_moving(Guides { grid: 8 }, 1, (20, 97))
    == points([(1, 1), (25, 100), (3, 3), (4, 4)])
}

test "with a mirror, one arm follows the other" {
  expect after_moving(Guides { mirror: :book }, 1, (10, 30))[1..3] == points([(10, 30), (90, 30)])
  expect after_moving(Guides { mirror: :diagonal }, 2, (10, 30))[1..3]
    == points([(30, 10), (10, 30)])
}

test "a tip that has no twin stays on the mirror line" {
  expect after_moving(Guides { mirror: :book }, 0, (10, 30))[..1] == points([(50, 30)])
  expect after_moving(Guides { mirror: :diagonal }, 0, (10, 30))[..1] == points([(20, 20)])
}

test "a pin holds its tip, and with a mirror it holds the twin too" {
  still = points([(1, 1), (2, 2), (3, 3), (4, 4)])
  expect after_moving(Guides { mirror: each(:off, :book) }, 1, (10, 30), pins: [1]) == still
  expect after_moving(Guides { mirror: each(:book, :diagonal) }, 2, (10, 30), pins: [1]) == still
  expect after_moving(Guides {}, 2, (10, 30), pins: [1])[1..3] == points([(2, 2), (10, 30)])
}
