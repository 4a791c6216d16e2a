import ../share/figure { figure_of }
import ../share/starters { Starter }

fn outline(branch: Branch) -> Text {
  if branch.parts.is_empty() { return "{branch.tips[0]}" }
  "({branch.parts.map(part => outline(part)).join(" ")})"
}

test "a lizard hangs from the middle of its body" {
  expect outline(Tree.of(Starter.lizard.figure()).whole) == "((0 1 2) (3 4 5))"
}

test "a joint where only two sticks meet isn't a fork, even if it's the center" {
  expect outline(Tree.of(figure_of([(-1, 1), (-1, 3)])).whole) == "(0 1)"
  expect outline(Tree.of(figure_of([(-1, 1), (-1, 1), (1, 2), (1, 2)])).whole) == "(0 1 2)"
}

test "a long tail takes the middle away from the center" {
  expect outline(Tree.of(figure_of([(-1, 1), (-1, 9), (-1, 1)])).whole) == "((0 2) 1)"
}
