import ../../share/figure { tadpole }

// The tadpole's head has no twin, and its left arm has one.
const head = 0
const left_arm = 1

fn aimed(guides: Guides, place: Int, axis: Axis, steer: Steer) -> (F64, F64)? {
  spot = try aim(guides, tadpole(), place, Spot { x: 20.0, y: 60.0 }, axis, steer)
  (spot.x, spot.y)
}

test "a key or a number changes one axis, and retyping a number does nothing" {
  (mirror, place) = each((guides.Mirror.off, head), (:book, head), (:diagonal, left_arm))
  expect aimed(Guides { mirror }, place, :across, :nudged(-1.0, false)) == (19.5, 60.0)
  expect aimed(Guides { mirror }, place, :down, :nudged(1.0, true)) == (20.0, 60.05)
  expect aimed(Guides { mirror, grid: 8 }, place, :down, :nudged(1.0, true)) == (20.0, 72.5)
  expect aimed(Guides { mirror }, place, :across, :typed(80.0)) == (80.0, 60.0)
  expect aimed(Guides { mirror }, place, :down, :retyped(60.0)) is none
}

test "with the diagonal mirror, a tip with no twin goes as far down as across" {
  (diagonal, axis) = (Guides { mirror: :diagonal }, each(Axis.all))
  expect aimed(diagonal, head, axis, :nudged(-1.0, false)) == (19.5, 59.5)
  expect aimed(diagonal, head, axis, each(:typed(60.0), :retyped(60.0))) == (60.0, 60.0)
}
