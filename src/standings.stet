// Plates as the club sees them.
import server/backend { User }
import ../share/paper { Point }
import ../share/scoring { Score }
import ./access
import ./account
import ./credits { Credit }
import ./listing { is_listing, Showing }
import ./paging { Page }
import ./ranking { is_ranking, place_of }
import ./state { Numbered, Remark, State }

// `next_ahead` is the score that's one place higher, if there is one.
pub data Standing { place: Int, best: Score, next_ahead: Score? }

pub data ShownPlate {
  key number: Int,
  maker: Text,
  is_mine: Bool,
  positions: List<Point>,
  score: Score,
  entered_at: Moment,
  credits: List<Credit>,
  caption: Remark,
  fold_count: Int,
  standing: Standing?,  // A withdrawn plate has none.
}

pub data StandingsPage { plates: List<ShownPlate>, number: Size, page_count: Size }

const page_size = 12

// A plate has the same place whichever others are shown. Past the end, this gives the last page.
export query page(user: User, db: State, id: Text, showing: Showing, wanted: Int) -> StandingsPage {
  claim if db.has_every_source() { succeeds }
  claim if succeeds {
    every it in result.plates { is_true(it, db, id) }
  }

  claim if succeeds {
    any listed: List<Numbered> {
      is_listing(listed, showing, user.id, db.plates_of(id)) and is_page_of(result, listed, wanted)
    }
  }

  entered = access.plates(db, user, id)
  ranked = ranking.rank(entered)
  chosen = listing.choose(showing, user, entered, ranked)
  Page { number, page_count, from, to } = paging.find(wanted, chosen.size, page_size)
  on_page = chosen[from..to]
  prove every it in chosen { entered.has(it) }
  prove every it in on_page { entered.has(it) }
  StandingsPage { plates: on_page.map(it => shown(db, user, id, it, ranked)), number, page_count }
}

export query plate(user: User, db: State, id: Text, number: Int) -> ShownPlate {
  claim if db.has_every_source() { succeeds == (db.plates.row((id, number)) is not none) }
  claim if succeeds { result.number == number and is_true(result, db, id) }

  entry = Numbered { number, plate: access.plate(db, user, id, number) }
  shown(db, user, id, entry, ranking.rank(access.plates(db, user, id)))
}

// How a challenge stands, in brief. Withdrawn plates aren't counted.
pub data Contest { plate_count: Int, leader: ShownPlate? }

pub fn contest(db: State, user: User, id: Str) -> Contest {
  claim if db.has_every_source() { succeeds }
  claim if succeeds {
    result.plate_count == db.plates_of(id).count(it => not it.plate.is_withdrawn)
      and if result.leader is some(leader) {
        leader.standing?.place == 1 and is_true(leader, db, id)
      } else {
        result.plate_count == 0
      }
  }

  ranked = ranking.rank(access.plates(db, user, id))
  Contest {
    plate_count: ranked.size,
    leader: ranked.first().map(it => shown(db, user, id, it, ranked)),
  }
}

fn shown(db: State, user: User, id: Str, entry: Numbered, ranked: [Numbered]) -> ShownPlate {
  proved require db.plates_of(id).has(entry) and is_ranking(ranked, db.plates_of(id))
  claim if db.has_every_source() { succeeds }
  claim if succeeds { result.number == entry.number and is_true(result, db, id) }

  saved = entry.plate
  ShownPlate {
    number: entry.number,
    maker: account.name_of(db, saved.maker_id),
    is_mine: access.is_maker(user, saved),
    positions: saved.positions,
    score: saved.score,
    entered_at: saved.entered_at,
    credits: credits.of(db, user, id, saved),
    caption: saved.caption,
    fold_count: access.folds(db, user, id, entry.number).size,
    standing: standing_of(entry.number, ranked),
  }
}

fn standing_of(number: Int, ranked: [Numbered]) -> Standing? {
  index = try ranked.find_where(it => it.number == number)
  Standing {
    place: index + 1,
    best: ranked[0].plate.score,
    next_ahead: ranked.get(index - 1)?.plate.score,
  }
}

// ## What the claims mean

// There are just enough pages, and each but the last is full.
spec fn is_page_of(shown: StandingsPage, listed: [Numbered], wanted: Int) -> Bool {
  skipped = (shown.number - 1) * page_size
  (shown.page_count - 1) * page_size < max(listed.size, 1) <= shown.page_count * page_size
    and shown.number == max(1, min(wanted, shown.page_count))
    and shown.plates.size == min(page_size, listed.size - skipped)
    and every i, it in shown.plates { it.number == listed[skipped + i].number }
}

// It's shown with its own maker, positions, score, credits and place.
spec fn is_true(shown: ShownPlate, db: State, id: Str) -> Bool {
  opaque

  db.plates.row((id, shown.number)) is some(saved)
    and shown.maker == (db.names.row(saved.maker_id) else "")
    and shown.positions == saved.positions
    and shown.score == saved.score
    and credits.are_shown(shown.credits, db, id, saved)
    and is_standing_of(
      shown.standing,
      Numbered { number: shown.number, plate: saved },
      db.plates_of(id),
    )
}

spec fn is_standing_of(standing: Standing?, entry: Numbered, entered: [Numbered]) -> Bool {
  Standing { place, best, next_ahead } = standing else return entry.plate.is_withdrawn
  not entry.plate.is_withdrawn
    and place == place_of(entry, entered)
    and is_score_at(best, 1, entered)
    and if next_ahead is some(score) { is_score_at(score, place - 1, entered) } else { place == 1 }
}

spec fn is_score_at(score: Score, place: Int, entered: [Numbered]) -> Bool {
  any it in entered {
    not it.plate.is_withdrawn and place_of(it, entered) == place and it.plate.score == score
  }
}
