// Twins are sticks that mirror each other. They go by their names, such as "Left wing" and
// "Right wing", and make no difference to a score.
import ../../share/figure { Figure }

pub fn twin_name(name: Str) -> Text? {
  if name.strip_prefix("Left ") is some(part) { return "Right {part}" }
  "Left {try name.strip_prefix("Right ")}"
}

// A joint is numbered by the stick that ends at it, which may be a flap or a river.
pub fn twin_joint(figure: Figure, joint: Int) -> Int? {
  stick = try figure.sticks.get(joint)
  name = try twin_name(stick.name)
  figure.sticks.find_where(other => other.name == name)
}

// The same for a tip, by its place in an arrangement. A flap whose twin is a river has none.
pub fn twin_place(figure: Figure, place: Int) -> Int? {
  tips = figure.tips()
  tips.find(try twin_joint(figure, tips[place]))
}

pub fn has_twin_flaps(figure: Figure) -> Bool {
  figure.tips().size.any_below(place => twin_place(figure, place) is not none)
}
