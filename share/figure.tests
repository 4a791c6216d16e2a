// The head and the arms meet at the center, and a body of length 2 leads to the tail.
pub fn tadpole() -> Figure {
  Figure {
    sticks: [
      Stick { name: "Head", length: 1 },
      Stick { name: "Left arm", length: 1.5, heading: 270 },
      Stick { name: "Right arm", length: 1.5, heading: 90 },
      Stick { name: "Body", length: 2, heading: 180 },
      Stick { name: "Tail", length: 0.5, base: 3, heading: 180 },
    ],
  }
}

test "the tips are the ends that nothing grows from" { expect tadpole().tips() == [0, 1, 2, 4] }

test "sticks have to make a tree with two or more tips" {
  (head, tail) = (Stick { name: "Head", length: 1 }, Stick { name: "Tail", length: 1 })
  expect Sticks.of([head, tail]) is not none
  expect Sticks.of([]) is none
  expect Sticks.of([head, Stick { ..tail, base: 0 }]) is none
  expect Sticks.of([head, tail, Stick { name: "Loose", length: 1, base: each(2, 3) }]) is none
}

test "two sticks can't share a name, however it's capitalized" {
  expect Sticks.of([Stick { name: "Leg", length: 1 }, Stick { name: "leg", length: 2 }]) is none
}

test "a figure can have 40 sticks, and no more" {
  expect Sticks.of(List.filled_by(40, i => Stick { name: "Leg {i}", length: 1 })) is not none
  expect Sticks.of(List.filled_by(41, i => Stick { name: "Leg {i}", length: 1 })) is none
}

test "a distance adds up the sticks between two joints" {
  expect tadpole().distance(1, 2) == 300
  expect tadpole().distance(4, 1) == 400 and tadpole().distance(1, 4) == 400
  expect tadpole().distance(3, 4) == 50
  expect tadpole().span() == 400
}

test "a path leaves out the sticks that both joints lie beyond" {
  expect tadpole().path(4, 1).sorted() == [1, 3, 4] and tadpole().path(3, 4) == [4]
}

// Each stick is the joint that it grows from, and its length.
pub fn figure_of(sticks: [(Joint, Length)]) -> Figure {
  Figure {
    sticks: List.filled_by(sticks.size, i => Stick {
      name: "{i}",
      base: sticks[i].0,
      length: sticks[i].1,
    }),
  }
}

// Makes a figure of any shape. Each number chooses the joint that a stick grows from.
pub fn grown(growths: [(u8, Length)]) -> Figure {
  var sticks: List<Stick> = [Stick { name: "A", length: 1 }, Stick { name: "B", length: 0.35 }]
  for (choice, length) in growths[..min(growths.size, max_sticks - 2)] {
    sticks.push(Stick { name: "{sticks.size}", length, base: Int(choice) % (sticks.size + 1) - 1 })
  }

  Figure { sticks }
}

test "distances agree with Floyd and Warshall's shortest paths" (growths: List<(u8, Length)>) {
  figure = grown(growths)
  count = figure.sticks.size + 1
  var shortest =
    List.filled_by(count, a => List.filled_by(count, b => if a == b { 0 } else { 1 << 30 }))
  for i, stick in figure.sticks {
    shortest[i + 1][stick.base + 1] = stick.length.units
    shortest[stick.base + 1][i + 1] = stick.length.units
  }

  for via in 0..count {
    for a in 0..count {
      for b in 0..count {
        shortest[a][b] = min(shortest[a][b], shortest[a][via] + shortest[via][b])
      }
    }
  }

  for a in 0..count {
    for b in 0..count { expect figure.distance(a - 1, b - 1) == shortest[a][b] }
  }
}

test "the span can lie between two tips that are both beyond one river" {
  forked = grown([(2, 3), (2, 4), (2, 0.5)])
  expect forked.tips() == [0, 2, 3, 4] and forked.span() == 700
}
