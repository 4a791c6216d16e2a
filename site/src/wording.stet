// How scores and places are put into words.
import ../../share/scoring { Score }

// Five places suit most figures. One with very long sticks scores less, and gets more.
pub fn score(exact: Score) -> Text {
  value = exact.value()
  value.to_fixed(if 0.0 < value < 0.01 { 7 } else { 5 })
}
