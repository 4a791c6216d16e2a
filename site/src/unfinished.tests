import ../../share/figure { tadpole }
import ../../share/paper { points }

const spots: [(Int, Int)] = [(1, 2), (3, 4), (5, 6), (7, 8)]

test "work that an older page kept is resumed, and that page can read what this one keeps" {
  (positions, start) = (points(spots), points(spots).reversed())
  nameless = json.decode<List<KeptTip>>(json.encode(positions))
  expect resume(tadpole(), nameless, start) == positions
  expect json.decode<List<Point>>(json.encode(keep(tadpole(), positions, [1]))) == positions
}

test "with nothing kept, every tip is at its start" {
  expect resume(tadpole(), [], points(spots)) == points(spots)
}

test "work that was kept before there were pins opens with none" {
  kept = json.decode<List<KeptTip>>(`[{"x":600,"y":1200,"flap":"Tail"}]`)
  expect resume(tadpole(), kept, points(spots))[3] == points([(1, 2)])[0]
  expect pins(tadpole(), kept).is_empty()
}
