test "places are written as ordinals" {
  expect [1, 2, 3, 4, 11, 12, 13, 21, 112].map(place => ordinal(place)).join(" ")
    == "1st 2nd 3rd 4th 11th 12th 13th 21st 112th"
}

test "a difference that's too small to print is still told from a tie" {
  best = Score { gap_squared: 3_600_000_000, path: 400 }
  close = Score { ..best, gap_squared: 3_599_999_999 }
  second = Standing { place: 2, best, next_ahead: best }
  expect score(close) == score(best)
  expect gain(close, best) == "Tightened by a hair, from 0.25000 to 0.25000."
  expect margin(close, second) == "A hair smaller than the leader"
  expect margin(best, second) == "Ties with 1st, but came later"
}
