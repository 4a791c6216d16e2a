import ../../share/figure { grown, tadpole }

fn names(changed: Figure?) -> List<Text> { (changed else never).sticks.map(it => Text(it.name)) }

test "a new flap points away from the others, and has a new name" {
  longer = with_flap(simplest(), 1) else never
  expect longer.sticks[2] == Stick { name: "Flap 1", length: 1, base: 1, heading: 180 }
  winged = with_pair(longer, center) else never
  expect winged.sticks[3..].map(it => "{it.name} {it.heading}")
    == ["Left flap 2 270", "Right flap 2 90"]
}

test "a pair that's added to one arm is shared with the other" {
  expect (with_pair(tadpole(), each(1, 2)) else never).sticks[5..].map(it => it.base) == [1, 2]
}

test "there's no room for a 41st stick" {
  nearly_full = Figure { sticks: List.filled_by(39, i => Stick { name: "{i}", length: 1 }) }
  expect with_pair(nearly_full, center) is none
  expect with_flap(with_flap(nearly_full, center) else never, center) is none
}

test "removing a river removes its flaps, and the center keeps two sticks" {
  expect names(without(tadpole(), 3)) == ["Head", "Left arm", "Right arm"]
  expect without(simplest(), 0) is none
}

test "removing a stick leaves the others where they were" (growths: List<(u8, Length)>, pick: u8) {
  whole = grown(growths)
  pruned = without(whole, Int(pick) % whole.sticks.size) else return
  for i, stick in pruned.sticks {
    was = whole.sticks.find_where(it => it.name == stick.name) else never
    expect pruned.distance(center, i) == whole.distance(center, was)
  }
}

test "twins change together, until a name parts them" {
  raised = reshaped(tadpole(), 2, 3, 45)
  expect raised.sticks[1] == Stick { name: "Left arm", length: 3, heading: 315 }
  expect names(renamed(tadpole(), 1, "Left fin"))[1..3] == ["Left fin", "Right fin"]
  expect reshaped(renamed(tadpole(), 1, "Claw") else never, 1, 3, 0).sticks[2].length == 1.5
  expect renamed(tadpole(), 0, "tail") is none
}

test "a lone stick that changes sides isn't its own twin, and twins that swap keep their shapes" {
  lone = renamed(tadpole(), 0, "Left horn") else never
  swung = turned(lone, 0, 20)
  expect renamed(swung, 0, "Right horn")?.sticks[0].heading == 20
  expect renamed(tadpole(), 1, "Right arm")?.sticks[1..3].map(it => "{it.name} {it.heading}")
    == ["Right arm 270", "Left arm 90"]
}
