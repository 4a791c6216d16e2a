// Pairs off the tips of two arrangements. There can be far too many pairings to try, so this goes
// down the figure's branches, and at each fork finds a partner for each part.
import ../share/figure { Figure }
import ../share/paper { gap_squared, Point }
import ../share/scoring { apart_squared }
import ./branches { apart, Branch, depth, is_branch, reach, tip_count, Tree }
import ./seating { Seat, Seats, suits }

// The limit is the square of how far a tip may be from its partner.
pub data Comparison { limit: Int, original: [Point], positions: [Point] }

pub fn exists(tree: Tree, comparison: Comparison) -> Bool {
  require comparison.original.size == comparison.positions.size == tree.whole.tips.size
  claim result == pair_off(comparison.limit, tree.figure, comparison.original, comparison.positions)

  whole = tree.whole
  spec figure = tree.figure
  prove every partners: List<Int> {
    if is_pairing(partners, figure) { is_symmetry(partners, figure) }
  } by {
    keeps_depths(partners, figure)
  }

  prove every partners: List<Int> {
    if lays_on(partners, whole, whole, comparison, figure) {
      is_pairing(partners, figure) and comparison.allows(partners)
    }
  } by {
    keeps_distances(partners, figure)
  }

  fits(whole, whole, comparison, proof_only(figure))
}

// Whether one branch of the arrangement can be paired off with one of the original.
inline fn fits(
  own: Branch,
  other: Branch,
  comparison: Comparison,
  figure: ProofOnly<Figure>,
) -> Bool {
  proved require is_branch(own, figure) and is_branch(other, figure)
  claim if result { can_lie_on(own, other, comparison, figure) }
  claim if is_carried_to(own, other, comparison, figure) { result }

  prove every partners: List<Int> {
    if is_symmetry(partners, figure) and carries(partners, own, other) {
      are_of_one_kind(own, other)
    }
  } by {
    keeps_kinds(partners, own, other, figure)
  }

  if own.depth != other.depth or own.parts.is_empty() != other.parts.is_empty() { return false }
  if not own.parts.is_empty() { return parts_fit(own, other, comparison, figure) }
  gap = gap_squared(comparison.positions[own.tips[0]], comparison.original[other.tips[0]])
  spec partners = range_list(0, tip_count(figure)).map(_ => other.tips[0])
  prove if gap <= comparison.limit { lays_on(partners, own, other, comparison, figure) }
  gap <= comparison.limit
}

// Each part of the one fork needs a seat of its own among the other's parts.
fn parts_fit(
  own: Branch,
  other: Branch,
  comparison: Comparison,
  figure: ProofOnly<Figure>,
) -> Bool {
  proved require are_like_forks(own, other, figure)
  claim if result { can_lie_on(own, other, comparison, figure) }
  claim if is_carried_to(own, other, comparison, figure) { result }

  var wishes = List<Seats>()
  for done, part in own.parts {
    invariant wishes.size == done

    var seats = Seats()
    for seat, partner in other.parts {
      invariant are_wishes(seats, part, other.parts[..seat], comparison, figure)

      if fits(part, partner, comparison, figure) { seats.add(seat) }
    }

    // Most arrangements that are unlike stop here, at their first tip.
    if seats.is_empty() {
      prove every partners: List<Int> {
        if is_symmetry(partners, figure) and carries(partners, own, other) {
          any partner in other.parts { carries(partners, part, partner) }
        }
      } by {
        carries_a_part(partners, part, own, other, figure)
      }

      return false
    }

    wishes.push(seats)
  }

  prove every seating: List<Seat> {
    if suits(seating, wishes) { can_lie_on(own, other, comparison, figure) }
  } by {
    parts_make_a_whole(seating, wishes, own, other, comparison, figure)
  }

  prove every partners: List<Int> {
    if is_symmetry(partners, figure)
        and comparison.allows(partners)
        and carries(partners, own, other) {
      any seating: List<Seat> { suits(seating, wishes) }
    }
  } by {
    seats_the_parts(partners, wishes, own, other, comparison, figure)
  }

  seating.is_possible(wishes)
}

// ## No pairing is missed

// A tip's partner has the same distances to the rest, so it has the same reach.
proof fn keeps_depths(partners: [Int], figure: Figure) {
  require is_pairing(partners, figure)
  claim is_symmetry(partners, figure)

  pigeonhole_in_range(partners, it => it, 0, partners.size)
  prove every tip in 0..partners.size { reach(figure, tip) == reach(figure, partners[tip]) } by {
    prove reach(figure, tip)
      == apart(figure, partners[tip], partners[branches.furthest_from(figure, tip)])
    far = partners.find(branches.furthest_from(figure, partners[tip])) else 0
    prove reach(figure, partners[tip]) == apart(figure, tip, far)
  }
}

proof fn keeps_kinds(partners: [Int], own: Branch, other: Branch, figure: Figure) {
  require is_branch(own, figure) and is_branch(other, figure)
  require is_symmetry(partners, figure) and carries(partners, own, other)
  claim are_of_one_kind(own, other)

  prove branches.is_tip_or_fork(own, figure) and branches.is_tip_or_fork(other, figure)
  prove every tip in own.tips { other.tips.has(partners[tip]) }
  prove every it in other.tips {
    any tip in own.tips { partners[tip] == it }
  } by {
    prove partners.has(it)
  }
}

// A pairing takes each part to a different one of the other fork's.
proof fn seats_the_parts(
  partners: [Int],
  wishes: [Seats],
  own: Branch,
  other: Branch,
  comparison: Comparison,
  figure: Figure,
) {
  require are_like_forks(own, other, figure)
  require wishes.size == own.parts.size and every x, it in wishes {
    are_wishes(it, own.parts[x], other.parts, comparison, figure)
  }

  require is_symmetry(partners, figure)
    and comparison.allows(partners)
    and carries(partners, own, other)
  claim any seating: List<Seat> { suits(seating, wishes) }

  prove every part in own.parts {
    any partner in other.parts { carries(partners, part, partner) }
  } by {
    carries_a_part(partners, part, own, other, figure)
  }

  prove every x, part in own.parts {
    wishes[x].has(seat_for(partners, part, other))
      and carries(partners, part, other.parts[seat_for(partners, part, other)])
  }

  seating = own.parts.map(part => Seat.of(seat_for(partners, part, other)) else 0)
  prove every x in 0..seating.size {
    every y in 0..x { seating[x] != seating[y] }
  } by {
    prove other.parts[seating[x]].tips.has(partners[own.parts[x].tips[0]])
    prove not other.parts[seating[y]].tips.has(partners[own.parts[x].tips[0]])
  }

  prove suits(seating, wishes)
}

spec fn seat_for(partners: [Int], part: Branch, other: Branch) -> Int {
  other.parts.find_where(it => carries(partners, part, it)) else 0
}

proof fn carries_a_part(partners: [Int], part: Branch, own: Branch, other: Branch, figure: Figure) {
  require are_like_forks(own, other, figure) and own.parts.has(part)
  require is_symmetry(partners, figure) and carries(partners, own, other)
  claim any partner in other.parts { carries(partners, part, partner) }

  prove branches.is_tip_or_fork(own, figure) and branches.is_tip_or_fork(other, figure)

  first = part.tips[0]
  prove own.tips.has(first) and other.tips.has(partners[first])
  partner = other.parts.first_where(it => it.tips.has(partners[first])) else return
  prove every tip, it in partners { part.tips.has(tip) == partner.tips.has(it) }
}

// ## What's found is a pairing

proof fn keeps_distances(partners: [Int], figure: Figure) {
  require partners.size == tip_count(figure) and every it in partners { 0 <= it < partners.size }
  require every a in 0..partners.size {
    every b in 0..partners.size {
      depth(figure, a, b) == depth(figure, partners[a], partners[b])
    }
  }

  claim is_pairing(partners, figure)

  prove every a in 0..partners.size {
    every b in 0..a { partners[a] != partners[b] }
  } by {
    prove figure.distance(figure.tips()[a], figure.tips()[b]) > 0
  }
}

// Tips of different parts part at the fork, and so do their partners.
proof fn parts_make_a_whole(
  seating: [Seat],
  wishes: [Seats],
  own: Branch,
  other: Branch,
  comparison: Comparison,
  figure: Figure,
) {
  require are_like_forks(own, other, figure)
  require wishes.size == own.parts.size and every x, it in wishes {
    are_wishes(it, own.parts[x], other.parts, comparison, figure)
  }

  require suits(seating, wishes)
  claim can_lie_on(own, other, comparison, figure)

  prove branches.is_tip_or_fork(own, figure) and branches.is_tip_or_fork(other, figure)

  merges(own.parts.size, seating, own, other, comparison, figure)
  prove every partners: List<Int> {
    if lays_parts(partners, own.parts.size, seating, own, other, comparison, figure) {
      lays_on(partners, own, other, comparison, figure)
    }
  } by {
    prove every a in own.tips {
      every b in own.tips {
        depth(figure, a, b) == depth(figure, partners[a], partners[b])
      }
    } by {
      x = own.parts.find_where(it => it.tips.has(a)) else 0
      y = own.parts.find_where(it => it.tips.has(b)) else 0
      if x != y {
        part_at_the_fork(other, seating[x], seating[y], partners[a], partners[b], figure)
      }
    }
  }
}

proof fn part_at_the_fork(branch: Branch, x: Int, y: Int, a: Int, b: Int, figure: Figure) {
  require branches.is_tip_or_fork(branch, figure) and x != y
  require 0 <= x < branch.parts.size and 0 <= y < branch.parts.size
  require branch.parts[x].tips.has(a) and branch.parts[y].tips.has(b)
  claim depth(figure, a, b) == branch.depth
}

// The first `count` parts have no tip in common, so one list can hold all of their partners.
proof fn merges(
  count: Int,
  seating: [Seat],
  own: Branch,
  other: Branch,
  comparison: Comparison,
  figure: Figure,
) {
  require 0 <= count <= seating.size == own.parts.size and branches.are_separate(own.parts)
  require every x, seat in seating {
    seat < other.parts.size and can_lie_on(own.parts[x], other.parts[seat], comparison, figure)
  }

  claim any partners: List<Int> {
    lays_parts(partners, count, seating, own, other, comparison, figure)
  }

  decreases count

  if count == 0 { return }

  merges(count - 1, seating, own, other, comparison, figure)
  last = own.parts[count - 1]
  prove every earlier: List<Int> {
    every added: List<Int> {
      if lays_parts(earlier, count - 1, seating, own, other, comparison, figure)
          and lays_on(added, last, other.parts[seating[count - 1]], comparison, figure) {
        any partners: List<Int> {
          lays_parts(partners, count, seating, own, other, comparison, figure)
        }
      }
    }
  } by {
    merged = range_list(0, tip_count(figure))
      .map(tip => if last.tips.has(tip) { added[tip] } else { earlier[tip] })
    prove lays_on(merged, last, other.parts[seating[count - 1]], comparison, figure)
    prove every x in 0..count - 1 {
      lays_on(merged, own.parts[x], other.parts[seating[x]], comparison, figure)
    }
  }
}

// ## What the claims mean

// Tip i's partner is `partners[i]`. They pair off one to one, and any two tips are as far apart
// along the figure as their partners are.
pub spec fn is_pairing(partners: [Int], figure: Figure) -> Bool {
  partners.size == tip_count(figure)
    and partners.all_distinct(it => it)
    and (every it in partners { 0 <= it < partners.size })
    and every a in 0..partners.size {
      every b in 0..partners.size {
        apart(figure, a, b) == apart(figure, partners[a], partners[b])
      }
    }
}

pub spec fn pair_off(limit: Int, figure: Figure, original: [Point], positions: [Point]) -> Bool {
  any partners: List<Int> {
    is_pairing(partners, figure) and are_near(partners, limit, original, positions)
  }
}

pub spec fn are_near(partners: [Int], limit: Int, original: [Point], positions: [Point]) -> Bool {
  every tip, partner in partners { is_near(tip, partner, limit, original, positions) }
}

spec fn is_near(tip: Int, partner: Int, limit: Int, original: [Point], positions: [Point]) -> Bool {
  positions.get(tip) is some(a)
    and original.get(partner) is some(b)
    and apart_squared(a, b) <= limit
}

spec fn Comparison.allows(self, partners: [Int]) -> Bool {
  are_near(partners, @limit, @original, @positions)
}

// It's a pairing, as the branches see it.
spec fn is_symmetry(partners: [Int], figure: Figure) -> Bool {
  partners.size == tip_count(figure)
    and (every it in partners { 0 <= it < partners.size })
    and (every tip in 0..partners.size { partners.has(tip) })
    and every a in 0..partners.size {
      every b in 0..partners.size {
        (a == b) == (partners[a] == partners[b])
          and depth(figure, a, b) == depth(figure, partners[a], partners[b])
      }
    }
}

// The one branch's tips have just the other's for partners.
spec fn carries(partners: [Int], own: Branch, other: Branch) -> Bool {
  every tip, partner in partners { own.tips.has(tip) == other.tips.has(partner) }
}

// It would do as a pairing for the tips of one branch, whatever it says of the rest.
spec fn lays_on(
  partners: [Int],
  own: Branch,
  other: Branch,
  comparison: Comparison,
  figure: Figure,
) -> Bool {
  opaque

  partners.size == tip_count(figure)
    and (every tip in own.tips {
      0 <= tip < partners.size
        and other.tips.has(partners[tip])
        and is_near(tip, partners[tip], comparison.limit, comparison.original, comparison.positions)
    })
    and every a in own.tips {
      every b in own.tips {
        depth(figure, a, b) == depth(figure, partners[a], partners[b])
      }
    }
}

spec fn lays_parts(
  partners: [Int],
  count: Int,
  seating: [Seat],
  own: Branch,
  other: Branch,
  comparison: Comparison,
  figure: Figure,
) -> Bool {
  partners.size == tip_count(figure) and every x in 0..count {
    own.parts.get(x) is some(part)
      and seating.get(x) is some(seat)
      and other.parts.get(seat) is some(partner)
      and lays_on(partners, part, partner, comparison, figure)
  }
}

spec fn can_lie_on(own: Branch, other: Branch, comparison: Comparison, figure: Figure) -> Bool {
  any partners: List<Int> { lays_on(partners, own, other, comparison, figure) }
}

// Some pairing of all the tips gives the one branch's to the other.
spec fn is_carried_to(own: Branch, other: Branch, comparison: Comparison, figure: Figure) -> Bool {
  any partners: List<Int> {
    is_symmetry(partners, figure) and comparison.allows(partners) and carries(partners, own, other)
  }
}

spec fn are_of_one_kind(own: Branch, other: Branch) -> Bool {
  own.depth == other.depth and own.parts.is_empty() == other.parts.is_empty()
}

spec fn are_like_forks(own: Branch, other: Branch, figure: Figure) -> Bool {
  is_branch(own, figure)
    and is_branch(other, figure)
    and are_of_one_kind(own, other)
    and own.parts.size > 0
}

// They have each partner that a pairing could give the part, and only those that it can lie on.
spec fn are_wishes(
  seats: Seats,
  part: Branch,
  others: [Branch],
  comparison: Comparison,
  figure: Figure,
) -> Bool {
  (every seat: Seat {
    if seats.has(seat) {
      seat < others.size and can_lie_on(part, others[seat], comparison, figure)
    }
  })
    and every seat, other in others {
      if is_carried_to(part, other, comparison, figure) { seats.has(seat) }
    }
}
