fn equations(rows: [[F64; 3]], totals: [F64]) -> Equations {
  var made = Equations(3)
  for row, entries in rows {
    for column, entry in entries { made.add_entry(row, column, entry) }
    made.add_to_total(row, totals[row])
  }

  made
}

test "three equations give their three unknowns" {
  solved = equations([[4, 2, -2], [2, 10, 2], [-2, 2, 6]], [-6, -12, 12]).solve() else never
  expect solved == [1.0, -2.0, 3.0]
}

test "equations that repeat each other have no one answer" {
  expect equations([[1, 1, 0], [1, 1, 0], [0, 0, 1]], [1, 1, 1]).solve() is none
}
