// The credits that are shown with a plate.
import server/backend { User }
import ./access
import ./account
import ./state { Plate, PlateKey, State }

pub type CreditKind = started_from | matches | inherited
pub data OtherChallenge { id: Text, title: Text }

// `elsewhere` is none if the source is in the plate's own challenge.
pub data Credit { number: Int, maker: Text, kind: CreditKind, elsewhere: OtherChallenge? = none }

// A plate inherits the credits of its maker's own sources. Otherwise a member could drop someone's
// name just by reworking what they'd borrowed a second time, or by trying it on another figure.
pub fn of(db: State, user: User, id: Str, plate: Plate) -> List<Credit> {
  claim if succeeds { are_shown(result, db, id, plate) }
  claim if db.has_every_source() and db.has_sources_of(id, plate) { succeeds }

  (direct, named) = (plate.sources(id), plate.named_sources(id))
  var credits = List<Credit>(), to_visit = copy direct, found = Set.of(direct), next = 0
  while next < to_visit.size {
    invariant 0 <= next <= to_visit.size
    invariant every key: PlateKey { found.has(key) == to_visit.has(key) }
    invariant every key in direct { to_visit.has(key) }
    invariant if db.has_every_source() and db.has_sources_of(id, plate) {
      every key in to_visit { db.plates.row(key) is not none }
    }

    // Nothing has been added without a reason.
    invariant every key in to_visit { is_used(db, id, plate, key) }
    invariant every credit in credits { is_true(credit, db, id, plate) }

    // Each plate that has been visited has its credit, and has passed on its own sources.
    invariant every i in 0..next {
      if is_due(db, id, plate, to_visit[i]) {
        any credit in credits { credit.source(id) == to_visit[i] }
      }
    }

    invariant every i in 0..next {
      every further: PlateKey {
        if passes_on(db, plate, to_visit[i], further) { to_visit.has(further) }
      }
    }

    key = copy to_visit[next]
    next += 1
    source = access.plate(db, user, key.0, key.1)
    if source.maker_id == plate.maker_id {
      further_back = source.sources(key.0).filter(it => not found.has(it))
      for done, further in further_back {
        invariant every it: PlateKey {
          found.has(it) == (to_visit.has(it) or further_back[..done].has(it))
        }

        found.add(further)
      }

      to_visit += further_back
      if not direct.has(key) { continue }
    }

    credits.push(Credit {
      number: key.1,
      maker: account.name_of(db, source.maker_id),
      kind: kind_of(key, direct, named),
      elsewhere: if key.0 == id { none } else { other_challenge(db, user, key.0) },
    })
  }

  // No source is left to visit, so no chain of them leads anywhere new.
  prove every chain: List<PlateKey> {
    if is_chain(chain, db, id, plate) {
      every i in 0..chain.size { to_visit.has(chain[i]) }
    }
  } by {
    stays_among(chain, to_visit, db, id, plate)
  }

  credits
}

fn kind_of(source: PlateKey, direct: [PlateKey], named: [PlateKey]) -> CreditKind {
  if named.has(source) { :started_from } else if direct.has(source) { :matches } else { :inherited }
}

fn other_challenge(db: State, user: User, id: Str) -> OtherChallenge {
  OtherChallenge { id, title: access.challenge(db, user, id).title }
}

// ## What the claims mean

// The plate that's credited. `id` is the challenge of the one that credits it.
spec fn Credit.source(self, id: Str) -> PlateKey { (@elsewhere?.id else id, @number) }

// None is missing, however many times the plate has been reworked or tried on another figure. Each
// has its source's maker, but an inherited one is only known to be the source of some plate by this
// one's maker.
pub spec fn are_shown(credits: [Credit], db: State, id: Str, plate: Plate) -> Bool {
  opaque

  (every credit in credits { is_true(credit, db, id, plate) })
    and (every source: PlateKey {
      if plate.has_source(id, source) {
        any credit in credits { credit.source(id) == source }
      }
    })
    and every chain: List<PlateKey> {
      if is_chain(chain, db, id, plate) {
        every source in chain {
          if is_due(db, id, plate, source) {
            any credit in credits { credit.source(id) == source }
          }
        }
      }
    }
}

spec fn is_true(credit: Credit, db: State, id: Str, plate: Plate) -> Bool {
  key = credit.source(id)
  is_named = plate.tried_from == key or (key.0 == id and plate.started_from == key.1)
  is_used(db, id, plate, key)
    and db.plates.row(key) is some(source)
    and credit.maker == (db.names.row(source.maker_id) else "")
    and (credit.kind is :started_from) == is_named
    and (credit.kind is :inherited) != plate.has_source(id, key)
    and if credit.elsewhere is some(other) {
      other.id != id and db.challenges.row(other.id)?.title == other.title
    }
}

// The plate credits it, or another by the same maker does.
spec fn is_used(db: State, id: Str, plate: Plate, key: PlateKey) -> Bool {
  plate.has_source(id, key) or any own: PlateKey { passes_on(db, plate, own, key) }
}

// A maker's own earlier plates are only shown if this one credits them itself.
spec fn is_due(db: State, id: Str, plate: Plate, key: PlateKey) -> Bool {
  plate.has_source(id, key) or db.plates.row(key)?.maker_id != plate.maker_id
}

// It leads back from the plate, from one source to the next, through its maker's own plates.
spec fn is_chain(chain: [PlateKey], db: State, id: Str, plate: Plate) -> Bool {
  chain.size > 0
    and plate.has_source(id, chain[0])
    and every i in 1..chain.size { passes_on(db, plate, chain[i - 1], chain[i]) }
}

spec fn passes_on(db: State, plate: Plate, own: PlateKey, source: PlateKey) -> Bool {
  db.plates.row(own) is some(it) and it.maker_id == plate.maker_id and it.has_source(own.0, source)
}

proof fn stays_among(chain: [PlateKey], visited: [PlateKey], db: State, id: Str, plate: Plate) {
  require is_chain(chain, db, id, plate) and visited.has(chain[0])
  require every own in visited {
    every source: PlateKey {
      if passes_on(db, plate, own, source) { visited.has(source) }
    }
  }

  claim every i in 0..chain.size { visited.has(chain[i]) }
}
