// The arrangements that several tests use, on the server and on the page.
import ./paper { Point, points }

// These place the tadpole's head, left arm, right arm and tail.
pub const corners = points([(0, 0), (0, 100), (100, 0), (100, 100)])  // 1 ÷ 4
pub const kite = points([(50, 0), (0, 0), (100, 0), (50, 100)])       // 0.5 ÷ 2.5

// This ties with the kite, though by another pair: the tail is 0.8 from an arm, over a path of 4.
pub const equal_to_kite = points([(0, 0), (0, 100), (100, 0), (100, 80)])

// The Lizard's head, forelegs, hind legs and tail. It scores 0.24166.
pub const good_lizard = points([(100, 10), (0, 0), (50, 0), (45, 75), (0, 100), (100, 100)])

// Four of the Starfish's arms are an eighth of the side in from the corners, and one is in the
// middle. That scores 0.26517, and with those four in the corners it scores 0.35355.
pub const slack_starfish =
  tight_starfish.map(it => Point { x: it.x * 3 / 4 + 7_500, y: it.y * 3 / 4 + 7_500 })

pub const tight_starfish = points([(0, 0), (100, 0), (100, 100), (0, 100), (50, 50)])
