// The order of a challenge's standings.
import ../share/scoring { Score }
import ./state { Numbered }

// The plates that haven't been withdrawn, with the best first.
pub fn rank(plates: [Numbered]) -> List<Numbered> {
  claim is_permutation(result, plates.filter(it => not it.plate.is_withdrawn))
  claim every behind in 0..result.size {
    every ahead in 0..behind { may_stand_ahead(result[ahead], result[behind]) }
  }

  var standing = plates.filter(it => not it.plate.is_withdrawn)
  proof can_be_sorted(standing)
  standing.sort_with(beats)
  standing
}

fn beats(a: Numbered, b: Numbered) -> Bool {
  if a.plate.score.is_below(b.plate.score) { return false }
  b.plate.score.is_below(a.plate.score) or a.number < b.number
}

proof fn can_be_sorted(plates: [Numbered]) {
  claim is_strict_weak_order(plates, beats)

  scoring.scores_are_in_one_order()
}

// A plate is only ahead of those that score less, or that tie with it and came no earlier.
spec fn may_stand_ahead(a: Numbered, b: Numbered) -> Bool {
  margin = lead(a.plate.score, b.plate.score)
  margin > 0 or (margin == 0 and a.number <= b.number)
}

// This has the same sign as a − b.
spec fn lead(a: Score, b: Score) -> Int {
  a.gap_squared * b.path * b.path - b.gap_squared * a.path * a.path
}
