// The credits that are shown with a plate.
import server/backend { User }
import ./access
import ./account
import ./state { Plate, State }

pub type CreditKind = started_from | matches | inherited
pub data Credit { key number: Int, maker: Text, kind: CreditKind }

// A plate inherits the credits of its maker's own sources. Otherwise a member could drop someone's
// name just by reworking what they'd borrowed a second time.
pub fn of(db: State, user: User, id: Str, plate: Plate) -> List<Credit> {
  claim if succeeds { are_shown(result, db, id, plate) }
  claim if db.has_every_source() and has_sources(db, id, plate) { succeeds }

  direct = plate.sources()
  var credits = List<Credit>(), to_visit = copy direct, found = Set.of(direct), next = 0
  while next < to_visit.size {
    invariant 0 <= next <= to_visit.size
    invariant every number: Int { found.has(number) == to_visit.has(number) }
    invariant every number in direct { to_visit.has(number) }
    invariant if db.has_every_source() and has_sources(db, id, plate) {
      every number in to_visit { db.plates.row((id, number)) is not none }
    }

    // Nothing has been added without a reason.
    invariant every number in to_visit { is_used(db, id, plate, number) }
    invariant every credit in credits { is_true(credit, db, id, plate) }

    // Each plate that has been visited has its credit, and has passed on its own sources.
    invariant every i in 0..next {
      if is_due(db, id, plate, to_visit[i]) {
        any credit in credits { credit.number == to_visit[i] }
      }
    }

    invariant every i in 0..next {
      every further: Int {
        if passes_on(db, id, plate, to_visit[i], further) { to_visit.has(further) }
      }
    }

    number = to_visit[next]
    next += 1
    source = access.plate(db, user, id, number)
    if source.maker_id == plate.maker_id {
      further_back = source.sources().filter(it => not found.has(it))
      for done, further in further_back {
        invariant every it: Int {
          found.has(it) == (to_visit.has(it) or further_back[..done].has(it))
        }

        found.add(further)
      }

      to_visit += further_back
      if not direct.has(number) { continue }
    }

    maker = account.name_of(db, source.maker_id)
    credits.push(Credit { number, maker, kind: kind_of(plate, number) })
  }

  // No source is left to visit, so no chain of them leads anywhere new.
  prove every chain: List<Int> {
    if is_chain(chain, db, id, plate) {
      every i in 0..chain.size { to_visit.has(chain[i]) }
    }
  } by {
    stays_among(chain, to_visit, db, id, plate)
  }

  credits
}

fn kind_of(plate: Plate, source: Int) -> CreditKind {
  if plate.started_from == source { return :started_from }
  if plate.matches.has(source) { :matches } else { :inherited }
}

// ## What the claims mean

// None is missing, however many times the plate has been reworked. Each has its source's maker, but
// an inherited one is only known to be the source of some plate by this one's maker.
pub spec fn are_shown(credits: [Credit], db: State, id: Str, plate: Plate) -> Bool {
  opaque

  (every credit in credits { is_true(credit, db, id, plate) })
    and (every source: Int {
      if plate.credits(source) {
        any credit in credits { credit.number == source }
      }
    })
    and every chain: List<Int> {
      if is_chain(chain, db, id, plate) {
        every source in chain {
          if is_due(db, id, plate, source) {
            any credit in credits { credit.number == source }
          }
        }
      }
    }
}

spec fn is_true(credit: Credit, db: State, id: Str, plate: Plate) -> Bool {
  is_used(db, id, plate, credit.number)
    and db.plates.row((id, credit.number)) is some(source)
    and credit.maker == (db.names.row(source.maker_id) else "")
    and (credit.kind is :started_from) == (plate.started_from == credit.number)
    and (credit.kind is :inherited) != plate.credits(credit.number)
}

// The plate credits it, or another by the same maker does.
spec fn is_used(db: State, id: Str, plate: Plate, number: Int) -> Bool {
  plate.credits(number) or any own: Int { passes_on(db, id, plate, own, number) }
}

// A maker's own earlier plates are only shown if this one credits them itself.
spec fn is_due(db: State, id: Str, plate: Plate, number: Int) -> Bool {
  plate.credits(number) or db.plates.row((id, number))?.maker_id != plate.maker_id
}

// It leads back from the plate, from one source to the next, through its maker's own plates.
spec fn is_chain(chain: [Int], db: State, id: Str, plate: Plate) -> Bool {
  chain.size > 0
    and plate.credits(chain[0])
    and every i in 1..chain.size { passes_on(db, id, plate, chain[i - 1], chain[i]) }
}

spec fn passes_on(db: State, id: Str, plate: Plate, own: Int, source: Int) -> Bool {
  db.plates.row((id, own)) is some(it) and it.maker_id == plate.maker_id and it.credits(source)
}

spec fn has_sources(db: State, id: Str, plate: Plate) -> Bool {
  every source: Int {
    if plate.credits(source) { db.plates.row((id, source)) is not none }
  }
}

proof fn stays_among(chain: [Int], visited: [Int], db: State, id: Str, plate: Plate) {
  require is_chain(chain, db, id, plate) and visited.has(chain[0])
  require every own in visited {
    every source: Int {
      if passes_on(db, id, plate, own, source) { visited.has(source) }
    }
  }

  claim every i in 0..chain.size { visited.has(chain[i]) }
}
