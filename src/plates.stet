// Entering an arrangement as a plate, and what its maker can do with it afterward.
import calls { Edit, Seen }
import server/backend { Tx, User }
import ../share/figure { Figure }
import ../share/paper { Point }
import ../share/scoring { Score }
import ./access
import ./state { Plate, State }

pub type Remark = state.Remark

// There's no score here, so nobody can send one.
pub data Entry { positions: List<Point>, started_from: Int? = none, caption: Remark = "" }

// Returns the new plate's number. Until a challenge's first entry its figure can still change, so
// this takes the one that the member was arranging.
export mutation enter(
  user: User,
  edit db: State,
  edit tx: Tx,
  id: Text,
  seen: Seen<Figure>,
  entry: Entry,
) -> Int {
  figure = access.challenge(db, user, id).figure
  seen.check_unchanged(
    figure,
    "The stick figure has changed. Check your arrangement, and enter it again.",
  )
  if entry.started_from is some(source) and not db.plates.has((id, source)) {
    fail calls.invalid("The plate that this started from isn't in this challenge.")
  }

  plate = Plate {
    maker_id: tx.user_id,
    positions: entry.positions,
    score: score_of(figure, entry.positions),
    entered_at: tx.now,
    started_from: entry.started_from,
    matches: db.plates_like(id, entry.positions),
    caption: entry.caption,
  }

  number = db.plates.count_under(id) + 1
  db.plates.insert((id, number), plate)
  number
}

fn score_of(figure: Figure, positions: [Point]) -> Score {
  if not scoring.fits(figure, positions) { fail calls.invalid("Place each tip exactly once.") }
  score = scoring.limiting_pair(figure, positions).score
  if score.gap_squared == 0 {
    fail calls.invalid("Two tips are on the same spot. Move them apart.")
  }

  score
}

export mutation set_caption(
  user: User,
  edit db: State,
  id: Text,
  number: Int,
  caption: Edit<Remark>,
) -> Remark {
  var plate = access.own_plate(db, user, id, number)
  plate.caption = caption.over(plate.caption)
  db.plates.put((id, number), plate)
  plate.caption
}

// A plate is never deleted, since later ones may credit it.
export mutation set_withdrawn(
  user: User,
  edit db: State,
  id: Text,
  number: Int,
  is_withdrawn: Bool,
) {
  plate = access.own_plate(db, user, id, number)
  db.plates.put((id, number), Plate { ..plate, is_withdrawn })
}
