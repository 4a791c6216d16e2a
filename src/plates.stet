// Entering an arrangement as a plate, and what its maker can do with it afterward.
import calls { Edit, Seen }
import server/backend { Tx, User }
import ../share/figure { Figure }
import ../share/paper { Point }
import ../share/scoring { Score }
import ./access
import ./matching
import ./state { Plate, PlateKey, State }

pub type Remark = state.Remark

// There's no score here, so nobody can send one.
pub data Entry {
  positions: List<Point>,
  started_from: Int? = none,
  tried_from: PlateKey? = none,
  caption: Remark = "",
}

// Returns the new plate's number. Until a challenge's first entry its figure can still change, so
// this takes the one that the member was arranging.
export mutation enter(
  user: User,
  edit db: State,
  edit tx: Tx,
  id: Text,
  seen: Seen<Figure>,
  entry: Entry,
) -> Int {
  claim succeeds == is_valid(old db, id, seen.value, entry)

  // It's saved as it was sent, with the source that the member named.
  claim if succeeds {
    (old db).plates.row((id, result)) is none
      and db.plates.row((id, result)) is some(saved)
      and saved.started_from == entry.started_from
      and saved.tried_from == entry.tried_from
      and saved.positions == entry.positions
      and saved.caption == entry.caption
      and not saved.is_withdrawn
  }

  // No plate that's already there changes, such as the one that this came from.
  claim every key: PlateKey {
    if (old db).plates.row(key) is some(was) { db.plates.row(key) == was }
  }

  figure = access.challenge(db, user, id).figure
  seen.check_unchanged(
    figure,
    "The stick figure has changed. Check your arrangement, and enter it again.",
  )
  if entry.started_from is some(source) and not db.plates.has((id, source)) {
    fail calls.invalid("The plate that this started from isn't in this challenge.")
  }

  if entry.tried_from is some(source) and (source.0 == id or not db.plates.has(source)) {
    fail calls.invalid("The plate that this was tried from isn't in another challenge.")
  }

  score = checked_score(figure, entry.positions)
  plate = Plate {
    maker_id: tx.user_id,
    positions: entry.positions,
    score,
    entered_at: tx.now,
    started_from: entry.started_from,
    tried_from: entry.tried_from,
    matches: matching.plates_like(db, id, entry.positions, score),
    caption: entry.caption,
  }

  number = db.plates.count_under(id) + 1
  db.plates.insert((id, number), plate)
  number
}

// Refuses positions that don't give each tip a spot of its own.
fn checked_score(figure: Figure, positions: [Point]) -> Score {
  claim succeeds == places_each_tip(figure, positions)

  if not scoring.fits(figure, positions) { fail calls.invalid("Place each tip exactly once.") }
  lowest = scoring.limiting_pair(figure, positions)
  proof scoring.only_a_shared_spot_scores_nothing(lowest, figure, positions)
  if lowest.score.gap_squared == 0 {
    fail calls.invalid("Two tips are on the same spot. Move them apart.")
  }

  lowest.score
}

export mutation set_caption(
  user: User,
  edit db: State,
  id: Text,
  number: Int,
  caption: Edit<Remark>,
) -> Remark {
  claim if succeeds {
    (old db).plates.row((id, number)) is some(was)
      and db.plates.row((id, number)) == Plate { ..was, caption: result }
  }

  var plate = access.own_plate(db, user, id, number)
  plate.caption = caption.over(plate.caption)
  db.plates.put((id, number), plate)
  plate.caption
}

// A plate is never deleted, since later ones may credit it.
export mutation set_withdrawn(
  user: User,
  edit db: State,
  id: Text,
  number: Int,
  is_withdrawn: Bool,
) {
  claim succeeds == ((old db).plates.row((id, number))?.maker_id == user.id)
  claim if succeeds {
    (old db).plates.row((id, number)) is some(was)
      and db.plates.row((id, number)) == Plate { ..was, is_withdrawn }
  }

  plate = access.own_plate(db, user, id, number)
  db.plates.put((id, number), Plate { ..plate, is_withdrawn })
}

// ## What the claims mean

spec fn is_valid(db: State, id: Str, seen: Figure, entry: Entry) -> Bool {
  db.challenges.row(id) is some(challenge)
    and challenge.figure == seen
    and places_each_tip(challenge.figure, entry.positions)
    and (if entry.started_from is some(source) { db.plates.row((id, source)) is not none })
    and if entry.tried_from is some(source) { source.0 != id and db.plates.row(source) is not none }
}

// Each tip has a spot of its own.
spec fn places_each_tip(figure: Figure, positions: [Point]) -> Bool {
  positions.size == figure.tips().size and scoring.are_all_apart(positions)
}
