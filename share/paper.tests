// Each pair is a percentage of the way across the square, and then down it.
pub fn points(percentages: [(Int, Int)]) -> List<Point> {
  percentages.map(((x, y)) => Point { x: x * side / 100, y: y * side / 100 })
}
