// How scores and places are put into words.
import ../../share/scoring { Score }
import ../../src/standings { Standing }

// Five places suit most figures. One with very long sticks scores less, and gets more.
pub fn score(exact: Score) -> Text {
  value = exact.value()
  value.to_fixed(if 0.0 < value < 0.01 { 7 } else { 5 })
}

pub fn gain(before: Score, after: Score) -> Text {
  if score(before) == score(after) {
    return "Tightened by a hair, from {score(before)} to {score(after)}."
  }

  "Tightened from {score(before)} to {score(after)}."
}

pub fn ordinal(place: Int) -> Text {
  if place % 100 is 11..=13 { return "{place}th" }
  match place % 10 {
    1 => "{place}st"
    2 => "{place}nd"
    3 => "{place}rd"
    else => "{place}th"
  }
}

// Why a plate stands where it does.
pub fn margin(own: Score, standing: Standing?) -> Text {
  Standing { place, best, next_ahead } = standing else return "Withdrawn"
  ahead = next_ahead else return "The one to beat"
  if own.ties(ahead) {
    "Ties with {ordinal(place - 1)}, but came later"
  } else {
    against_leader(own, best)
  }
}

pub fn against_leader(own: Score, best: Score) -> Text {
  if own.ties(best) { return "Ties with the leader, who came first" }
  percent = (own.value() / best.value() - 1.0).abs() * 100.0
  amount: Text = if percent < 0.05 { "A hair" } else { "{percent.to_fixed(1)}%" }
  "{amount} {if own.is_below(best) { "smaller" } else { "larger" }} than the leader"
}
