// Plates as the club sees them.
import server/backend { User }
import ../share/paper { Point }
import ../share/scoring { Score }
import ./access
import ./account
import ./credits { Credit }
import ./ranking
import ./state { Numbered, Remark, State }

// `next_ahead` is the score that's one place higher, if there is one.
pub data Standing { place: Int, best: Score, next_ahead: Score? }

pub data ShownPlate {
  key number: Int,
  maker: Text,
  is_mine: Bool,
  positions: List<Point>,
  score: Score,
  entered_at: Moment,
  credits: List<Credit>,
  caption: Remark,
  fold_count: Int,
  standing: Standing?,  // A withdrawn plate has none.
}

pub type Showing = every_plate | best_of_each | mine

pub data StandingsPage { plates: List<ShownPlate>, number: Size, page_count: Size }

const page_size = 12

// A plate has the same place whichever others are shown. Past the end, this gives the last page.
export query page(user: User, db: State, id: Text, showing: Showing, wanted: Int) -> StandingsPage {
  entered = access.plates(db, user, id)
  ranked = ranking.rank(entered)
  chosen = match showing {
    :every_plate => copy ranked
    :best_of_each => best_of_each(ranked)
    :mine => (ranked + entered.filter(it => it.plate.is_withdrawn)).filter(
      it => access.is_maker(user, it.plate)
    )
  }

  page_count = max(1, chosen.size.ceil_div(page_size))
  number = wanted.clamp(1, page_count)
  on_page = chosen[(number - 1) * page_size..min(number * page_size, chosen.size)]
  StandingsPage { plates: on_page.map(it => shown(db, user, id, it, ranked)), number, page_count }
}

fn best_of_each(ranked: [Numbered]) -> List<Numbered> {
  var best = Map<Text, Numbered>()
  for entry in ranked {
    if not best.has(entry.plate.maker_id) { best[entry.plate.maker_id] = entry }
  }

  best.values()
}

export query plate(user: User, db: State, id: Text, number: Int) -> ShownPlate {
  entry = Numbered { number, plate: access.plate(db, user, id, number) }
  shown(db, user, id, entry, ranking.rank(access.plates(db, user, id)))
}

// How a challenge stands, in brief. Withdrawn plates aren't counted.
pub data Contest { plate_count: Int, leader: ShownPlate? }

pub fn contest(db: State, user: User, id: Str) -> Contest {
  ranked = ranking.rank(access.plates(db, user, id))
  Contest {
    plate_count: ranked.size,
    leader: ranked.first().map(it => shown(db, user, id, it, ranked)),
  }
}

fn shown(db: State, user: User, id: Str, entry: Numbered, ranked: [Numbered]) -> ShownPlate {
  saved = entry.plate
  ShownPlate {
    number: entry.number,
    maker: account.name_of(db, saved.maker_id),
    is_mine: access.is_maker(user, saved),
    positions: saved.positions,
    score: saved.score,
    entered_at: saved.entered_at,
    credits: credits.of(db, user, id, saved),
    caption: saved.caption,
    fold_count: access.folds(db, user, id, entry.number).size,
    standing: standing_of(entry.number, ranked),
  }
}

fn standing_of(number: Int, ranked: [Numbered]) -> Standing? {
  index = try ranked.find_where(it => it.number == number)
  Standing {
    place: index + 1,
    best: ranked[0].plate.score,
    next_ahead: ranked.get(index - 1)?.plate.score,
  }
}
