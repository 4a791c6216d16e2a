// Finds out whether each guest can have a seat of their own, among those that they wish for. This
// is bipartite matching, by Kuhn's method.

const seat_count = 64
pub type Seat = Int where 0 <= it < seat_count

// A set with a bit for each seat, so that the next one to try is found in one step.
pub type Seats { bits: u64 = 0 }

pub fn Seats.new() -> Seats {
  claim every seat: Seat { not result.has(seat) }

  Seats {}
}

pub fn Seats.add(edit self, added: Seat) {
  claim every seat: Seat { @has(seat) == ((old self).has(seat) or seat == added) }

  @bits |= u64(1) << added
}

pub fn Seats.is_empty(self) -> Bool {
  claim if result {
    every seat: Seat { not @has(seat) }
  }

  @bits == 0
}

fn Seats.first_outside(self, others: Seats) -> Seat? {
  claim if result is some(seat) {
    @has(seat) and not others.has(seat)
  } else {
    others.has_all(self)
  }

  rest = @bits & ~others.bits
  if rest == 0 { none } else { rest.trailing_zeros() }
}

// Who is in each seat.
type Table = [Int?; seat_count]

pub fn is_possible(wishes: [Seats]) -> Bool {
  claim result == any seating: List<Seat> { suits(seating, wishes) }

  var table: Table = [none; seat_count]
  for guest in 0..wishes.size {
    invariant is_fair(table, wishes)
    invariant every other: Int { is_seated(other, table) == (0 <= other < guest) }

    var tried = Seats()
    if not find_seat(guest, wishes, edit table, edit tried) {
      prove every seating: List<Seat> { not suits(seating, wishes) } by {
        too_few_seats(seating, guest, wishes, table, tried)
      }

      return false
    }
  }

  proof gives_a_seating(table, wishes)
  true
}

// The guest takes a seat, and whoever had it looks for another in the same way.
fn find_seat(guest: Int, wishes: [Seats], edit table: Table, edit tried: Seats) -> Bool {
  proved require 0 <= guest < wishes.size and is_fair(table, wishes) and not is_seated(guest, table)
  claim tried.has_all(old tried)
  claim if result {
    is_fair(table, wishes) and every other: Int {
      is_seated(other, table) == (other == guest or is_seated(other, old table))
    }
  } else {
    table == old table
      and tried.has_all(wishes[guest])
      and are_dead_ends(tried, old tried, table, wishes)
  }

  loop {
    invariant table == old table and tried.has_all(old tried)
    invariant are_dead_ends(tried, old tried, table, wishes)

    seat = wishes[guest].first_outside(tried) else return false
    tried.add(seat)
    unseated = replace(edit table[seat], guest) else return true

    // allow(may-not-terminate): Each call tries a new seat, and there are only 64.
    if find_seat(unseated, wishes, edit table, edit tried) { return true }
    table[seat] = unseated
  }
}

proof fn gives_a_seating(table: Table, wishes: [Seats]) {
  require is_fair(table, wishes) and every guest in 0..wishes.size { is_seated(guest, table) }
  claim any seating: List<Seat> { suits(seating, wishes) }

  seating = range_list(0, wishes.size).map(guest => seat_of(guest, table))
  prove suits(seating, wishes)
}

// The seats that were tried are all that their guests and this one wish for, which is one too few.
proof fn too_few_seats(seating: [Seat], guest: Int, wishes: [Seats], table: Table, tried: Seats) {
  require 0 <= guest < wishes.size and is_fair(table, wishes) and not is_seated(guest, table)
  require tried.has_all(wishes[guest]) and are_dead_ends(tried, Seats {}, table, wishes)
  claim not suits(seating, wishes)

  if not suits(seating, wishes) { return }
  seats = range_list(0, seat_count).filter(seat => tried.has(seat))
  prove range_list(0, seat_count)[seating[guest]] == seating[guest]
  prove seats.has(seating[guest])
  prove every seat in seats { seats.has(seating[table[seat] else guest]) } by {
    moved_to = seating[table[seat] else guest]
    prove range_list(0, seat_count)[moved_to] == moved_to
  }

  pigeonhole(seats, seat => seating[table[seat] else guest], seats)
}

// ## What the claims mean

pub spec fn Seats.has(self, seat: Int) -> Bool {
  opaque

  0 <= seat < seat_count and (@bits >> seat) & 1 == 1
}

spec fn Seats.has_all(self, others: Seats) -> Bool {
  every seat: Seat {
    if others.has(seat) { @has(seat) }
  }
}

// Each guest has a seat that they wish for, and no two have the same.
pub spec fn suits(seating: [Seat], wishes: [Seats]) -> Bool {
  seating.size == wishes.size and every guest, seat in seating {
    wishes[guest].has(seat) and every other in 0..guest { seating[other] != seat }
  }
}

spec fn is_seated(guest: Int, table: Table) -> Bool {
  any seat: Seat { table[seat] == guest }
}

spec fn seat_of(guest: Int, table: Table) -> Seat { table.find(some(guest)) else 0 }

// Nobody is in two seats, or in one that they don't wish for.
spec fn is_fair(table: Table, wishes: [Seats]) -> Bool {
  every seat: Seat {
    if table[seat] is some(guest) {
      0 <= guest < wishes.size
        and wishes[guest].has(seat)
        and every other: Seat { other == seat or table[other] != guest }
    }
  }
}

// Each seat that has been tried since has a guest, whose wishes have all been tried too.
spec fn are_dead_ends(tried: Seats, earlier: Seats, table: Table, wishes: [Seats]) -> Bool {
  every seat: Seat {
    if tried.has(seat) and not earlier.has(seat) {
      table[seat] is some(guest) and 0 <= guest < wishes.size and tried.has_all(wishes[guest])
    }
  }
}
