// Which plates each tab of the standings lists, and in what order.
import server/backend { User }
import ./access
import ./ranking { is_ranking, place_of }
import ./state { is_by_number, Numbered }

pub type Showing = every_plate | best_of_each | mine

pub fn choose(
  showing: Showing,
  user: User,
  entered: [Numbered],
  ranked: [Numbered],
) -> List<Numbered> {
  proved require is_by_number(entered) and is_ranking(ranked, entered)
  claim is_listing(result, showing, user.id, entered)

  match showing {
    :every_plate => ranked
    :best_of_each => best_of_each(ranked, proof_only(entered))
    :mine => {
      withdrawn = entered.filter(it => it.plate.is_withdrawn)
      prove is_in_order(ranked, entered) and is_in_order(withdrawn, entered)
      all = ranked + withdrawn
      prove is_in_order(all, entered)
      prove every it in all { entered.has(it) }
      prove every it in entered { all.has(it) }
      all.filter(it => access.is_maker(user, it.plate))
    }
  }
}

fn best_of_each(ranked: [Numbered], entered: ProofOnly<[Numbered]>) -> List<Numbered> {
  proved require is_ranking(ranked, entered)
  claim every it in result { entered.has(it) and is_makers_best(it, entered) }
  claim every it in ranked {
    if is_makers_best(it, entered) { result.has(it) }
  }

  claim is_in_order(result, entered)

  var best = List<Numbered>(), makers = Set<Text>()
  for index, entry in ranked {
    invariant every maker: Text {
      makers.has(maker) == any i in 0..index { ranked[i].plate.maker_id == maker }
    }

    invariant every it in best {
      entered.has(it) and is_makers_best(it, entered) and place_of(it, entered) <= index
    }

    invariant every i in 0..index {
      if is_makers_best(ranked[i], entered) { best.has(ranked[i]) }
    }

    invariant is_in_order(best, entered)

    prove makers.has(entry.plate.maker_id) != is_makers_best(entry, entered)
    if makers.has(entry.plate.maker_id) { continue }
    makers.add(entry.plate.maker_id)
    best.push(entry)
  }

  best
}

// ## What the claims mean

// It has each plate that belongs, once and in order, and no others.
pub spec fn is_listing(
  listed: [Numbered],
  showing: Showing,
  reader_id: Str,
  entered: [Numbered],
) -> Bool {
  opaque

  (every it in listed { entered.has(it) and belongs(it, showing, reader_id, entered) })
    and (every it in entered {
      if belongs(it, showing, reader_id, entered) { listed.has(it) }
    })
    and is_in_order(listed, entered)
}

spec fn belongs(entry: Numbered, showing: Showing, reader_id: Str, entered: [Numbered]) -> Bool {
  match showing {
    :every_plate => not entry.plate.is_withdrawn
    :best_of_each => is_makers_best(entry, entered)
    :mine => entry.plate.maker_id == reader_id
  }
}

spec fn is_makers_best(entry: Numbered, entered: [Numbered]) -> Bool {
  not entry.plate.is_withdrawn and every other in entered {
    if other.plate.maker_id == entry.plate.maker_id and not other.plate.is_withdrawn {
      place_of(entry, entered) <= place_of(other, entered)
    }
  }
}

spec fn is_in_order(listed: [Numbered], entered: [Numbered]) -> Bool {
  every b in 0..listed.size {
    every a in 0..b { goes_before(listed[a], listed[b], entered) }
  }
}

// Plates go by their places, and then those that are withdrawn go by their numbers.
spec fn goes_before(a: Numbered, b: Numbered, entered: [Numbered]) -> Bool {
  if a.plate.is_withdrawn { return b.plate.is_withdrawn and a.number < b.number }
  b.plate.is_withdrawn or place_of(a, entered) < place_of(b, entered)
}
