import ../share/figure { Length, figure_of }
import ../share/paper { points }

fn pair_exactly(figure: Figure, original: [Point], positions: [Point]) -> Bool {
  exists(Tree.of(figure), Comparison { limit: 0, original, positions })
}

test "two arms trade places only if their fingers are alike too" {
  (original, swapped) =
    (points([(0, 0), (0, 40), (100, 0), (90, 50)]), points([(90, 50), (100, 0), (0, 40), (0, 0)]))

  last_finger: Length = each(1, 2)
  figure = figure_of([(-1, 1), (-1, 1), (0, 1), (0, 1), (1, 1), (1, last_finger)])
  expect pair_exactly(figure, original, original)
  expect pair_exactly(figure, original, swapped) == (last_finger == 1)
}

fn bunched(count: Int) -> List<Point> {
  points(List.filled_by(40, i => if i < count { (0, 0) } else { (9, 9) }))
}

test "it soon finds that one of 40 bunched tips has no partner left" {
  star = figure_of(List.filled(40, (-1, 1)))
  expect pair_exactly(star, bunched(20), bunched(20).reversed())
  expect not pair_exactly(star, bunched(20), bunched(21).reversed())
}
