// Each pair is a percentage of the way across the square, and then down it.
pub fn points(percentages: [(Int, Int)]) -> List<Point> {
  percentages.map(((x, y)) => Point { x: x * side / 100, y: y * side / 100 })
}

// The other way, as the page shows them.
pub fn in_percent(positions: [Point]) -> List<(F64, F64)> {
  positions.map(it => (F64(it.x) * 100.0 / F64(side), F64(it.y) * 100.0 / F64(side)))
}
