// The challenges that a club starts with, from the simplest to the hardest.
import ./figure { center, Figure, Heading, Joint, Length, Stick }

pub table Starter | title: Str    | notes: Str {
  crane           | "Crane"       | "Four long points and a short one for the back. The bird base is centuries old. Can you do as well?"
  starfish        | "Starfish"    | "Five equal arms, and only four corners to put them in."
  lizard          | "Lizard"      | "The body is a river: a band of paper that has to run between the front flaps and the back ones."
  dragonfly       | "Dragonfly"   | "Four wide wings and a long abdomen all want a corner."
  scorpion        | "Scorpion"    | "Eight legs, two pincers and a tail that takes up most of a side."
  stag_beetle     | "Stag beetle" | "Six legs, two feelers and a fine pair of jaws. Could it come out bigger from the same sheet?"
}

pub fn Starter.figure(self) -> Figure {
  sticks = match self {
    :crane => crane()
    :starfish => List.filled_by(5, i => Stick { name: "Arm {i + 1}", length: 1, heading: i * 72 })
    :lizard => lizard()
    :dragonfly => dragonfly()
    :scorpion => scorpion()
    :stag_beetle => stag_beetle()
  }

  Figure { sticks }
}

fn crane() -> List<Stick> {
  var sticks = List<Stick>()
  add(edit sticks, center, "Head", 1, 310)
  add(edit sticks, center, "Tail", 1, 50)
  add_pair(edit sticks, center, "wing", 1, 115)
  add(edit sticks, center, "Back", 0.41, 0)
  sticks
}

fn lizard() -> List<Stick> {
  var sticks = List<Stick>()
  add(edit sticks, center, "Head", 1, 0)
  add_pair(edit sticks, center, "foreleg", 1, 70)
  hips = add(edit sticks, center, "Body", 1, 180)
  add_pair(edit sticks, hips, "hind leg", 1, 110)
  add(edit sticks, hips, "Tail", 1.5, 180)
  sticks
}

fn dragonfly() -> List<Stick> {
  var sticks = List<Stick>()
  add(edit sticks, center, "Head", 0.8, 0)
  add_pair(edit sticks, center, "forewing", 2, 75)
  waist = add(edit sticks, center, "Thorax", 0.5, 180)
  add_pair(edit sticks, waist, "hindwing", 1.8, 105)
  add(edit sticks, waist, "Abdomen", 2.5, 180)
  sticks
}

fn scorpion() -> List<Stick> {
  var sticks = List<Stick>()
  add_pair(edit sticks, center, "pincer", 2, 25)
  add_pair(edit sticks, center, "leg 1", 1.4, 62)
  add_pair(edit sticks, center, "leg 2", 1.4, 92)
  hips = add(edit sticks, center, "Body", 0.6, 180)
  add_pair(edit sticks, hips, "leg 3", 1.5, 100)
  add_pair(edit sticks, hips, "leg 4", 1.6, 132)
  add(edit sticks, hips, "Tail", 2.6, 180)
  sticks
}

fn stag_beetle() -> List<Stick> {
  var sticks = List<Stick>()
  head = add(edit sticks, center, "Head", 0.6, 0)
  add_pair(edit sticks, head, "jaw", 1.6, 18)
  add_pair(edit sticks, head, "feeler", 1, 58)
  add_pair(edit sticks, center, "foreleg", 1.7, 75)
  waist = add(edit sticks, center, "Thorax", 0.6, 180)
  add_pair(edit sticks, waist, "middle leg", 1.7, 100)
  add_pair(edit sticks, waist, "hind leg", 2, 138)
  add(edit sticks, waist, "Abdomen", 1.5, 180)
  sticks
}

// Returns the joint at the new stick's end.
fn add(
  edit sticks: List<Stick>,
  base: Joint,
  name: Str,
  length: Length,
  heading: Heading,
) -> ignorable Joint {
  sticks.push(Stick { name, length, base, heading })
  sticks.size - 1
}

// `heading` is the right one's.
fn add_pair(edit sticks: List<Stick>, base: Joint, name: Str, length: Length, heading: Heading) {
  add(edit sticks, base, "Left {name}", length, 360 - heading)
  add(edit sticks, base, "Right {name}", length, heading)
}
