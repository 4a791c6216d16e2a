// Twins are sticks that mirror each other. They go by their names, such as "Left wing" and
// "Right wing", and make no difference to a score.
import ../../share/figure { Figure }

pub fn twin_name(name: Str) -> Text? {
  if name.strip_prefix("Left ") is some(part) { return "Right {part}" }
  "Left {try name.strip_prefix("Right ")}"
}

pub fn twin_of(figure: Figure, joint: Int) -> Int? {
  stick = try figure.sticks.get(joint)
  name = try twin_name(stick.name)
  figure.sticks.find_where(other => other.name == name)
}
