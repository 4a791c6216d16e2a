// The changes that the figure editor makes. One that would spoil the figure returns none.
import unicode
import ../../share/figure { center, Figure, Heading, Joint, Length, Stick, StickName, Sticks }
import ./twins { twin_name, twin_joint }

// What a new challenge begins with.
pub fn simplest() -> Figure {
  Figure {
    sticks: [Stick { name: "Head", length: 1 }, Stick { name: "Tail", length: 1, heading: 180 }],
  }
}

pub fn with_flap(figure: Figure, base: Joint) -> Figure? {
  heading = roomiest_heading(figure, base, from: 0, to: 355)
  flap = Stick { name: "Flap {free_number(figure)}", length: 1, base, heading }
  checked(figure.sticks + [flap])
}

// If the joint has a twin, as an elbow does, each of them gets one of the pair.
pub fn with_pair(figure: Figure, base: Joint) -> Figure? {
  other = twin_joint(figure, base) else base
  is_left = base != center and figure.sticks[base].name.starts_with("Left ")
  (left, right) = if is_left { (base, other) } else { (other, base) }
  heading = roomiest_heading(figure, right, from: 20, to: 160)
  number = free_number(figure)
  checked(
    figure.sticks + [
      Stick { name: "Left flap {number}", length: 1, base: left, heading: mirrored(heading) },
      Stick { name: "Right flap {number}", length: 1, base: right, heading },
    ]
  )
}

// Everything that grows from the stick goes with it.
pub fn without(figure: Figure, removed: Int) -> Figure? {
  var kept = List<Int>()
  for i in 0..figure.sticks.size {
    if not figure.path(center, i).has(removed) { kept.push(i) }
  }

  checked(kept.map(i => Stick {
    ..figure.sticks[i],
    base: kept.find(figure.sticks[i].base) else center,
  }))
}

// A twin is renamed to match, unless the new name has no side, which parts the two. A stick that
// gains a twin becomes its mirror image.
pub fn renamed(figure: Figure, stick: Int, name: StickName) -> Figure? {
  require 0 <= stick < figure.sticks.size
  claim if result is some(after) {
    after.sticks[stick].name == name and has_no_new_unlike_twins(figure, after)
  }

  claim if result is some(after) {
    every i, was in figure.sticks { i == stick or has_shape_of(after.sticks[i], was) }
  }

  var sticks: List<Stick> = figure.sticks
  sticks[stick].name = name
  if twin_joint(figure, stick) is some(twin)
      and StickName.of(twin_name(name) else "") is some(matching) {
    sticks[twin].name = matching
  } else if twin_name(name) is some(wanted)
      and sticks.find_where(it => it.name == wanted) is some(twin) {
    sticks[stick].length = sticks[twin].length
    sticks[stick].heading = mirrored(sticks[twin].heading)
  }

  after = try checked(sticks)
  proof twins_pair_off(figure)
  proof twins_pair_off(after)

  // Any twins that this stick isn't one of were twins before, and are as they were.
  spec own = after.sticks[stick]
  prove every i, other in after.sticks {
    i == stick or other.name == figure.sticks[i].name or are_twins(other, own)
  }

  prove every i, other in after.sticks {
    if are_twins(own, other) and not are_mirror_images(own, other) {
      twin_joint(figure, stick) == i and has_shape_of(own, figure.sticks[stick])
    }
  }

  after
}

// A twin becomes the stick's mirror image.
pub fn reshaped(figure: Figure, stick: Int, length: Length, heading: Heading) -> Figure {
  require 0 <= stick < figure.sticks.size
  claim has_no_new_unlike_twins(figure, result)
  claim result.sticks[stick].length == length and result.sticks[stick].heading == heading

  proof twins_pair_off(figure)
  var sticks: List<Stick> = figure.sticks
  sticks[stick] = Stick { ..sticks[stick], length, heading }
  if twin_joint(figure, stick) is some(twin) {
    sticks[twin] = Stick { ..sticks[twin], length, heading: mirrored(heading) }
  }

  Figure { sticks }
}

// A twin swings the other way, and keeps its own length.
pub fn turned(figure: Figure, stick: Int, heading: Heading) -> Figure {
  require 0 <= stick < figure.sticks.size
  claim result.sticks.size == figure.sticks.size and result.sticks[stick].heading == heading
  claim every i, was in figure.sticks { result.sticks[i].length == was.length }
  claim every other in result.sticks {
    if are_twins(result.sticks[stick], other) { (heading + other.heading) % 360 == 0 }
  }

  var sticks: List<Stick> = figure.sticks
  sticks[stick].heading = heading
  if twin_joint(figure, stick) is some(twin) { sticks[twin].heading = mirrored(heading) }
  Figure { sticks }
}

fn checked(take sticks: List<Stick>) -> Figure? { Figure { sticks: try Sticks.of(sticks) } }

fn mirrored(heading: Heading) -> Heading { (360 - heading) % 360 }

fn free_number(figure: Figure) -> Int {
  var number = 1
  while figure.sticks.any(
    it => unicode.name_key(it.name).ends_with(unicode.name_key("flap {number}"))
  ) {
    number += 1
  }

  number
}

// The heading in a range that's furthest from every stick at a joint.
fn roomiest_heading(figure: Figure, joint: Int, from: Heading, to: Heading) -> Heading {
  var taken = figure.sticks.filter(it => it.base == joint).map(it => Int(it.heading))
  if figure.sticks.get(joint) is some(way_in) { taken.push(way_in.heading + 180) }
  choices = List.filled_by((to - from) / 5 + 1, i => from + i * 5)
  choices.max_by(choice => taken.map(other => angle_between(choice, other)).min() else 0) else from
}

fn angle_between(a: Int, b: Int) -> Int { min((a - b).floor_mod(360), (b - a).floor_mod(360)) }

// A stick has one twin at most, whose twin it is.
proof fn twins_pair_off(figure: Figure) {
  claim every i, one in figure.sticks {
    every j, other in figure.sticks {
      (one.name != other.name or i == j)
        and are_twins(one, other) == are_twins(other, one)
        and are_twins(one, other) == (twin_joint(figure, i) == j)
    }
  }
}

// ## What the claims mean

// Any twins that aren't mirror images were twins already, and have the shapes that they had.
spec fn has_no_new_unlike_twins(before: Figure, after: Figure) -> Bool {
  after.sticks.size == before.sticks.size and every i, one in after.sticks {
    every j, other in after.sticks {
      if are_twins(one, other) and not are_mirror_images(one, other) {
        are_twins(before.sticks[i], before.sticks[j]) and has_shape_of(one, before.sticks[i])
      }
    }
  }
}

spec fn are_twins(one: Stick, other: Stick) -> Bool {
  twin_name(one.name) == some(Text(other.name))
}

spec fn are_mirror_images(one: Stick, other: Stick) -> Bool {
  one.length == other.length and (one.heading + other.heading) % 360 == 0
}

spec fn has_shape_of(one: Stick, other: Stick) -> Bool {
  one.length == other.length and one.heading == other.heading
}
