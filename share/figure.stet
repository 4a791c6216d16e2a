// A stick figure is a tree of sticks that grows out from a center. A stick that nothing grows from
// is a flap, and its free end is a tip. Any other stick is a river, as origami designers call it.
import unicode

pub const max_sticks = 40

// The far end of each stick is a joint, which has that stick's index. The center is a joint too.
pub const center = -1
pub type Joint = Int where center <= it < max_sticks

pub type StickName = Text
  where not it.is_blank() and it.char_count() <= 30, "Give it a name of up to 30 characters."

// Lengths have no unit, since only their proportions matter.
pub type Hundredths = Decimal(2)
pub type Length = Hundredths where 0.1 <= it <= 50, "A length is from 0.1 to 50."

// In hundredths, with every stick as long as it can be.
pub const longest_path = max_sticks * 5_000

// In degrees clockwise from straight up. It's for drawing, and makes no difference to a score.
pub type Heading = Int where 0 <= it < 360, "An angle is from 0 to 359."

pub data Stick { name: StickName, length: Length, base: Joint = center, heading: Heading = 0 }

pub type Sticks = List<Stick>
  where it.size <= max_sticks, "A figure can have up to 40 sticks.",
    grows_outward(it), "Each stick has to grow from the center or from an earlier stick.",
    meets_at_center(it), "At least two sticks have to meet at the center.",
    has_distinct_names(it), "Each stick needs a name of its own."

pub data Figure { sticks: Sticks }

// This is what rules out loops and loose pieces.
fn grows_outward(sticks: [Stick]) -> Bool { sticks.size.all_below(i => sticks[i].base < i) }

// Otherwise the center would be a tip that belongs to no flap.
fn meets_at_center(sticks: [Stick]) -> Bool { sticks.count(stick => stick.base == center) >= 2 }

fn has_distinct_names(sticks: [Stick]) -> Bool {
  Set.of(sticks.map(stick => unicode.name_key(stick.name))).size == sticks.size
}

pub fn Figure.is_tip(self, joint: Int) -> Bool { not @sticks.any(stick => stick.base == joint) }

// An arrangement has a position for each of these, in this order.
pub fn Figure.tips(self) -> List<Int> {
  claim result.size >= 2 by { has_two_tips(self) }
  claim every tip in result { 0 <= tip < @sticks.size }
  claim every joint in 0..@sticks.size {
    result.has(joint) == (every stick in @sticks { stick.base != joint })
  }

  claim every later in 0..result.size {
    every earlier in 0..later { result[earlier] < result[later] }
  }

  var tips = List<Int>()
  for joint in 0..@sticks.size {
    // These are the tips so far, in order.
    invariant every tip: Int { tips.has(tip) == (0 <= tip < joint and @is_tip(tip)) }
      and every later in 0..tips.size {
        every earlier in 0..later { tips[earlier] < tips[later] }
      }

    if @is_tip(joint) { tips.push(joint) }
  }

  tips
}

// In the order of the tips.
pub fn Figure.flap_names(self) -> List<Text> {
  claim result.size == @tips().size
  claim every place, tip in @tips() { result[place] == @sticks[tip].name }
  claim every later in 0..result.size {
    every earlier in 0..later { result[earlier] != result[later] }
  }

  @tips().map(tip => Text(@sticks[tip].name))
}

// How far it is along the sticks from one joint to another, in hundredths.
pub fn Figure.distance(self, a: Int, b: Int) -> Int {
  require center <= a < @sticks.size and center <= b < @sticks.size
  claim result == @length_between(a, b)
  claim if a == b { result == 0 } else { result > 0 }
  claim result <= (max(a, b) + 1) * 5_000  // so it's never over `longest_path`
  claim terminates
  claim never panics except ["deep recursion"]
  decreases a + b + 2

  if a == b { return 0 }

  // Of two joints, the later can't be on the other's way to the center, so the path has its stick.
  (earlier, later) = (min(a, b), max(a, b))
  proof sum_differs_at(
    range_list(0, @sticks.size),
    later,
    stick => @share_of(stick, a, b),
    stick => @share_of(stick, earlier, @sticks[later].base),
  )
  @sticks[later].length.units + @distance(earlier, @sticks[later].base)
}

// The sticks that lie between two joints.
pub fn Figure.path(self, a: Int, b: Int) -> List<Int> {
  require center <= a < @sticks.size and center <= b < @sticks.size
  claim every stick: Int { result.has(stick) == @separates(stick, a, b) }
  decreases a + b + 2

  if a == b { return [] }
  later = max(a, b)
  @path(min(a, b), @sticks[later].base) + [later]
}

// The longest distance from tip to tip, in hundredths. It's what a finished model is measured by.
pub fn Figure.span(self) -> Int {
  claim every a in @tips() {
    every b in @tips() { @length_between(a, b) <= result }
  }

  claim any a in @tips() {
    any b in @tips() { @length_between(a, b) == result }
  }

  tips = @tips()
  tips.flat_map(a => tips.map(b => @distance(a, b))).max() else panic("a figure has tips")
}

// This is what it means for distances to be along a tree, and is known as the four-point condition.
pub proof fn has_no_shortcut(figure: Figure, a: Int, b: Int, c: Int, d: Int) {
  require every joint in [a, b, c, d] { center <= joint < figure.sticks.size }
  claim figure.length_between(a, b) + figure.length_between(c, d) <= max(
    figure.length_between(a, c) + figure.length_between(b, d),
    figure.length_between(a, d) + figure.length_between(b, c),
  )
  decreases max(max(a, b), max(c, d)) + 1

  // Cut off the last stick that any of them is on.
  last = max(max(a, b), max(c, d))
  if last == center { return }
  lengths_add_up(figure, last)
  moved = [a, b, c, d].map(joint => if joint == last { figure.sticks[last].base } else { joint })
  has_no_shortcut(figure, moved[0], moved[1], moved[2], moved[3])
}

proof fn lengths_add_up(figure: Figure, stick: Int) {
  require 0 <= stick < figure.sticks.size
  claim every joint in center..stick {
    figure.length_between(joint, stick)
      == figure.sticks[stick].length.units + figure.length_between(joint, figure.sticks[stick].base)
  } by {
    sum_differs_at(
      range_list(0, figure.sticks.size),
      stick,
      it => figure.share_of(it, joint, stick),
      it => figure.share_of(it, joint, figure.sticks[stick].base),
    )
  }
}

// Two sticks meet at the center, and each leads to a tip of its own.
proof fn has_two_tips(figure: Figure) {
  claim any a in 0..figure.sticks.size {
    any b in 0..figure.sticks.size { a != b and figure.is_tip(a) and figure.is_tip(b) }
  }

  first = figure.sticks.find_where(it => it.base == center) else return
  prove figure.sticks[..first].count(it => it.base == center) == 0
  prove figure.sticks[first + 1..].count(it => it.base == center) > 0
  between = figure.sticks[first + 1..].find_where(it => it.base == center) else return
  second = first + 1 + between
  prove every joint in center..figure.sticks.size {
    not (figure.hangs_from(joint, first) and figure.hangs_from(joint, second))
  }

  prove figure.tip_beyond(first, first) != figure.tip_beyond(second, second)
}

spec fn Figure.tip_beyond(self, joint: Int, stick: Int) -> Int {
  require @hangs_from(joint, stick)
  claim @hangs_from(result, stick) and @is_tip(result)
  decreases @sticks.size - joint

  next = @sticks.find_where(it => it.base == joint) else return joint
  @tip_beyond(next, stick)
}

// ## What the claims mean

// The total length of the sticks that lie between two joints.
pub spec fn Figure.length_between(self, a: Int, b: Int) -> Int {
  opaque

  range_list(0, @sticks.size).sum(stick => @share_of(stick, a, b))
}

pub proof fn is_the_same_both_ways(figure: Figure, a: Int, b: Int) {
  about figure.length_between(a, b)
  claim figure.length_between(a, b) == figure.length_between(b, a)
  claim if a == b { figure.length_between(a, b) == 0 }
}

spec fn Figure.share_of(self, stick: Int, a: Int, b: Int) -> Int {
  if @sticks.get(stick) is some(it) and @separates(stick, a, b) { it.length.units } else { 0 }
}

// A stick lies between two joints if cutting it would part just one of them from the center.
spec fn Figure.separates(self, stick: Int, a: Int, b: Int) -> Bool {
  @hangs_from(a, stick) != @hangs_from(b, stick)
}

spec fn Figure.hangs_from(self, joint: Int, stick: Int) -> Bool {
  claim if result { 0 <= stick <= joint }
  decreases joint + 1

  0 <= joint < @sticks.size and (joint == stick or @hangs_from(@sticks[joint].base, stick))
}
