type Few = Int where 0 <= it < 5

fn can_seat(lists: [List<Int>]) -> Bool {
  is_possible(lists.map(list => {
    var seats = Seats()
    for seat in list { seats.add(seat) }
    seats
  }))
}

test "a guest moves along to make room for one who has no other choice" {
  expect can_seat([[0, 1], [1, 63], [0]])
  expect not can_seat([[0, 1], [1, 0], [0], [2, 3]])
  expect can_seat([]) and not can_seat([[]])
}

fn tries_every_way(lists: [List<Int>], taken: [Int]) -> Bool {
  first = lists.first() else return true
  first.any(seat => not taken.has(seat) and tries_every_way(lists[1..], taken + [seat]))
}

test "it agrees with trying every seating" (wishes: [[Few; 2]; 5]) {
  lists = wishes.map(pair => pair.map(seat => Int(seat)))
  expect can_seat(lists) == tries_every_way(lists, [])
}
