// The credits that are shown with a plate.
import server/backend { User }
import ./access
import ./account
import ./state { Plate, State }

pub type CreditKind = started_from | matches | inherited
pub data Credit { key number: Int, maker: Text, kind: CreditKind }

// A plate inherits the credits of its maker's own sources. Otherwise a member could drop someone's
// name just by reworking what they'd borrowed a second time.
pub fn of(db: State, user: User, id: Str, plate: Plate) -> List<Credit> {
  direct = plate.sources()
  var credits = List<Credit>(), to_visit = copy direct, next = 0
  while next < to_visit.size {
    number = to_visit[next]
    next += 1
    source = access.plate(db, user, id, number)
    if source.maker_id == plate.maker_id {
      to_visit += source.sources().filter(it => not to_visit.has(it))
      if not direct.has(number) { continue }
    }

    maker = account.name_of(db, source.maker_id)
    credits.push(Credit { number, maker, kind: kind_of(plate, number) })
  }

  credits
}

fn kind_of(plate: Plate, source: Int) -> CreditKind {
  if plate.started_from == source { return :started_from }
  if plate.matches.has(source) { :matches } else { :inherited }
}
