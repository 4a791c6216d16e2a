// The order of a challenge's standings.
import ../share/scoring { Score }
import ./state { Numbered }

// The plates that haven't been withdrawn, with the best first.
pub fn rank(plates: [Numbered]) -> List<Numbered> {
  claim is_permutation(result, plates.filter(it => not it.plate.is_withdrawn))
  claim every behind in 0..result.size {
    every ahead in 0..behind { may_stand_ahead(result[ahead], result[behind]) }
  }

  claim if have_own_numbers(plates) { is_ranking(result, plates) }

  var standing = plates.filter(it => not it.plate.is_withdrawn)
  proof can_be_sorted(standing)
  standing.sort_with(beats)
  proof order_gives_places(standing, plates)
  standing
}

fn beats(a: Numbered, b: Numbered) -> Bool {
  if a.plate.score.is_below(b.plate.score) { return false }
  b.plate.score.is_below(a.plate.score) or a.number < b.number
}

proof fn can_be_sorted(plates: [Numbered]) {
  claim is_strict_weak_order(plates, beats)

  scoring.scores_are_in_one_order()
}

proof fn order_gives_places(ranked: [Numbered], plates: [Numbered]) {
  require is_permutation(ranked, plates.filter(it => not it.plate.is_withdrawn))
  require every behind in 0..ranked.size {
    every ahead in 0..behind { may_stand_ahead(ranked[ahead], ranked[behind]) }
  }

  claim if have_own_numbers(plates) { is_ranking(ranked, plates) }

  if not have_own_numbers(plates) { return }
  standing = plates.filter(it => not it.plate.is_withdrawn)
  prove have_own_numbers(standing)
  prove have_own_numbers(ranked)
  prove every it in ranked { plates.has(it) and not it.plate.is_withdrawn }
  prove every it in plates { it.plate.is_withdrawn or ranked.has(it) }
  prove every index, entry in ranked { place_of(entry, plates) == index + 1 } by {
    prove every i, it in ranked { is_ahead(it, entry) == (i < index) }
    prove ranked[..index].count(it => is_ahead(it, entry)) == index
    prove ranked[index..].count(it => is_ahead(it, entry)) == 0
    prove ranked.count(it => is_ahead(it, entry)) == index
    prove standing.count(it => is_ahead(it, entry)) == index
  }
}

// ## What the claims mean

// It has just the plates that are standing, and each is in its place.
pub spec fn is_ranking(ranked: [Numbered], plates: [Numbered]) -> Bool {
  (every it in plates { it.plate.is_withdrawn or ranked.has(it) }) and every index, it in ranked {
    plates.has(it) and not it.plate.is_withdrawn and place_of(it, plates) == index + 1
  }
}

pub spec fn place_of(entry: Numbered, plates: [Numbered]) -> Int {
  opaque

  1 + plates.count(it => is_ahead(it, entry))
}

// The first is standing, and has a higher score, or the same score and an earlier entry.
spec fn is_ahead(a: Numbered, b: Numbered) -> Bool {
  margin = lead(a.plate.score, b.plate.score)
  not a.plate.is_withdrawn and (margin > 0 or (margin == 0 and a.number < b.number))
}

pub spec fn have_own_numbers(plates: [Numbered]) -> Bool { plates.all_distinct(it => it.number) }

// A plate is only ahead of those that score less, or that tie with it and came no earlier.
spec fn may_stand_ahead(a: Numbered, b: Numbered) -> Bool {
  margin = lead(a.plate.score, b.plate.score)
  margin > 0 or (margin == 0 and a.number <= b.number)
}

// This has the same sign as a − b.
spec fn lead(a: Score, b: Score) -> Int {
  a.gap_squared * b.path * b.path - b.gap_squared * a.path * a.path
}
