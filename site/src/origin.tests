import ../../share/figure { center, Stick }
import ../../share/paper { points }

fn star(names: [Str]) -> Figure {
  Figure {
    sticks: List.filled_by(names.size, i => Stick { name: names[i], length: 1, heading: i * 60 }),
  }
}

test "a spot goes by its flap's exact name, and not by its place, or to a flap that's left over" {
  (from, spots) = (star(["Head", "Wing", "Tail", "Fin"]), points([(1, 2), (3, 4), (5, 6), (7, 8)]))
  to = star(["Tail", each("wing", "Wing ", "Snout"), "Head"])
  expect carry_over(from, spots, to) == [spots[2], square.opening(to)[1], spots[0]]
  expect without_namesake(from, to) == [1]
}

test "a river is nobody's namesake, in either figure" {
  flat = star(["Head", "Tail"])
  jawed = Figure { sticks: flat.sticks + [Stick { name: "Jaw", length: 1, base: 0 }] }
  spots = points([(1, 2), (3, 4)])
  expect carry_over(flat, spots, jawed) == [spots[1], square.opening(jawed)[1]]
  expect carry_over(jawed, spots, flat) == [square.opening(flat)[0], spots[0]]
}
