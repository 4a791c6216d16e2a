// The head and the arms meet at the center, and a body of length 2 leads to the tail.
pub fn tadpole() -> Figure {
  Figure {
    sticks: [
      Stick { name: "Head", length: 1 },
      Stick { name: "Left arm", length: 1.5, heading: 270 },
      Stick { name: "Right arm", length: 1.5, heading: 90 },
      Stick { name: "Body", length: 2, heading: 180 },
      Stick { name: "Tail", length: 0.5, base: 3, heading: 180 },
    ],
  }
}

test "the tips are the ends that nothing grows from" { expect tadpole().tips() == [0, 1, 2, 4] }

test "sticks have to make a tree with two or more tips" {
  (head, tail) = (Stick { name: "Head", length: 1 }, Stick { name: "Tail", length: 1 })
  expect Sticks.of([head, tail]) is not none
  expect Sticks.of([]) is none
  expect Sticks.of([head, Stick { ..tail, base: 0 }]) is none
  expect Sticks.of([head, tail, Stick { name: "Loose", length: 1, base: each(2, 3) }]) is none
}

test "two sticks can't share a name, however it's capitalized" {
  expect Sticks.of([Stick { name: "Leg", length: 1 }, Stick { name: "leg", length: 2 }]) is none
}

test "a figure can have 40 sticks, and no more" {
  expect Sticks.of(List.filled_by(40, i => Stick { name: "Leg {i}", length: 1 })) is not none
  expect Sticks.of(List.filled_by(41, i => Stick { name: "Leg {i}", length: 1 })) is none
}
