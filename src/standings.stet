// Plates as the club sees them.
import server/backend { User }
import ../share/paper { Point }
import ../share/scoring { Score }
import ./access
import ./account
import ./state { Plate, Remark, State }

pub type CreditKind = started_from | matches
pub data Credit { key number: Int, maker: Text, kind: CreditKind }

pub data ShownPlate {
  key number: Int,
  maker: Text,
  is_mine: Bool,
  positions: List<Point>,
  score: Score,
  entered_at: Moment,
  credits: List<Credit>,
  caption: Remark,
  is_withdrawn: Bool,
}

export query plate(user: User, db: State, id: Text, number: Int) -> ShownPlate {
  saved = access.plate(db, user, id, number)
  ShownPlate {
    number,
    maker: account.name_of(db, saved.maker_id),
    is_mine: access.is_maker(user, saved),
    positions: saved.positions,
    score: saved.score,
    entered_at: saved.entered_at,
    credits: credits_of(db, user, id, saved),
    caption: saved.caption,
    is_withdrawn: saved.is_withdrawn,
  }
}

fn credits_of(db: State, user: User, id: Str, saved: Plate) -> List<Credit> {
  saved.sources().map(number => Credit {
    number,
    maker: account.name_of(db, access.plate(db, user, id, number).maker_id),
    kind: if saved.started_from == number { :started_from } else { :matches },
  })
}
