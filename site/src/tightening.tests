import ../../share/figure { center, figure_of, Length, Stick }
import ../../share/layouts { good_lizard, slack_starfish, tight_starfish }
import ../../share/paper { points, side }
import ../../share/starters { Starter }
import ./guides { grid_sizes, Mirror }
import ./square

fn starfish() -> Figure { Starter.starfish.figure() }
fn lizard() -> Figure { Starter.lizard.figure() }
fn beetle() -> Figure { Starter.stag_beetle.figure() }

fn value(shape: Figure, positions: [Point]) -> F64 { scoring.score_of(shape, positions).value() }

test "tips that can only gain together go to the corners" {
  expect value(starfish(), slack_starfish).to_fixed(5) == "0.26517"
  guides = Guides { grid: each(none, some(8)) }
  expect tighten(starfish(), slack_starfish, [], guides) == tight_starfish
  expect tighten(starfish(), tight_starfish, [], guides) is none
}

test "the others make room round a pinned tip" {
  start = slack_starfish[..4] + points([(40, 50)])
  found = tighten(starfish(), start, [4], Guides {}) else never
  expect 0.32 <= value(starfish(), found) <= 0.32016 and found[4..] == points([(40, 50)])
}

test "a good lizard gets better, though not on a coarse grid" {
  expect tighten(lizard(), good_lizard, [], Guides { grid: 8 }) is none
  expect value(lizard(), tighten(lizard(), good_lizard, [], Guides {}) else never) >= 0.249
}

test "with the book mirror, the beetle's twins end as mirror images" {
  found = tighten(beetle(), square.opening(beetle()), [], Guides { mirror: :book }) else never
  expect value(beetle(), found) >= 0.1 and found[10].x == side / 2
  for left in 0..10 by 2 {
    expect found[left].y == found[left + 1].y and found[left].x + found[left + 1].x == side
  }
}

test "a pinned jaw holds the score down only while the mirror holds the other" {
  start = square.opening(beetle())
  expect tighten(beetle(), start, [0], Guides { mirror: :book }) is none
  found = tighten(beetle(), start, [0], Guides {}) else never
  expect value(beetle(), found) > value(beetle(), start) and found[0] == start[0]
}

test "two tips on one spot are parted, unless both are held" {
  start = points([(50, 50)]) + slack_starfish[1..]
  expect tighten(starfish(), start, [0, 4], Guides {}) is none
  expect value(starfish(), tighten(starfish(), start, [4], Guides {}) else never) > 0.0
}

test "tips that are exactly in line slip past each other" {
  stick = figure_of([(center, 1), (center, 1)])
  found = tighten(stick, points(each([(0, 50), (100, 50)], [(0, 0), (100, 0)])), [], Guides {})
  expect value(stick, found else never).to_fixed(5) == "0.70711"
}

test "it refines the layout that's there, though another scores higher" {
  pentagon = square.opening(starfish())
  found = tighten(starfish(), pentagon, [], Guides {}) else never
  expect value(starfish(), found).to_fixed(5) == "0.32355"
  for place, tip in found {
    expect pentagon.min_by(it => paper.gap_squared(it, tip)) == pentagon[place]
  }
}

test "a tip that's in nobody's way stays where it was put" {
  whiskered = figure_of([(center, 5), (center, 5), (center, 0.1)])
  expect tighten(whiskered, points([(10, 10), (90, 90), (95, 3)]), [], Guides {})
    == points([(0, 0), (100, 100), (95, 3)])
}

test "on a grid, no tip is left that could gain by going to the next crossing" {
  (shape, size) = (each(lizard(), beetle(), Starter.scorpion.figure()), each(8, 12, 32))
  found = tighten(shape, square.opening(shape), [], Guides { grid: size }) else never
  for place, tip in found {
    for i in 0..9 {
      var moved = copy found
      moved[place] = Point {
        x: (tip.x + (i % 3 - 1) * side / size).clamp(0, side),
        y: (tip.y + (i / 3 - 1) * side / size).clamp(0, side),
      }

      expect value(shape, moved) <= value(shape, found) + 1e-12
    }
  }
}

fn urchin(count: Int) -> Figure { figure_of(List.filled(count, (center, Length(1)))) }

test "forty tips on one spot each get a crossing of the coarsest grid" {
  found = tighten(urchin(40), points(List.filled(40, (0, 0))), [], Guides { grid: 8 })
  expect value(urchin(40), found else never) >= 0.0625
}

test "nothing moves if the mirror line has too few crossings" {
  guides = Guides { grid: 8, mirror: each(:book, :diagonal) }
  expect tighten(urchin(9), points(List.filled(9, (13, 0))), [], guides) is not none
  expect tighten(urchin(10), points(List.filled(10, (13, 0))), [], guides) is none
}

// ## Drawn figures

// Few spots, so that tips are often on an edge, in line, or on top of each other.
type Across = Int where 0 <= it <= 5
data Flap { base: u8, length: Length, spot: (Across, Across), is_pinned: (Bool, Bool) }

// Sticks 0 and 1 are twins, and so are 3 and 4, and so on, unless one of them is a river.
fn drawn(flaps: [Flap]) -> (Figure, List<Point>, List<Int>) {
  shape = Figure {
    sticks: List.filled_by(flaps.size, i => Stick {
      name: "{["Left", "Right", "Lone"][i % 3]} {i / 3}",
      length: flaps[i].length,
      base: if i < 2 { center } else { Int(flaps[i].base) % (i / 3 + 1) - 1 },
    }),
  }

  (tips, percents) = (shape.tips(), [0, 13, 50, 51, 87, 100])
  positions = points(tips.map(tip => (percents[flaps[tip].spot.0], percents[flaps[tip].spot.1])))
  places = List.filled_by(tips.size, place => place)
  (shape, positions, places.filter(place => flaps[tips[place]].is_pinned == (true, true)))
}

// This goes by Tighten's rules in NOTES.md, and uses none of the guides' code.
fn expect_the_rules(flaps: [Flap], guides: Guides) {
  (shape, start, pins) = drawn(flaps)
  tips = shape.tips()
  twins = tips.map(tip => if tip % 3 == 2 { none } else { tips.find(tip + 1 - tip % 3 * 2) })
  held = List.filled_by(tips.size, place => {
    pins.has(place) or (guides.mirror != :off and twins[place] is some(twin) and pins.has(twin))
  })

  result = tighten(shape, start, pins, guides)
  ended = result else start
  for b in 0..tips.size {
    for a in 0..b {
      if held[a] and held[b] and start[a] == start[b] {
        expect result is none
        return
      }
    }
  }

  expect value(shape, ended) > 0.0
  if result is none { return }
  expect value(shape, ended) > value(shape, start)
  expect tighten(shape, ended, pins, guides) is none
  for place, tip in ended {
    if held[place] {
      expect tip == start[place]
      continue
    }

    if guides.grid is some(size) { expect tip.x * size % side == 0 and tip.y * size % side == 0 }
    other = ended[twins[place] else place]
    if guides.mirror is :book { expect tip.y == other.y and tip.x + other.x == side }
    if guides.mirror is :diagonal { expect tip.x == other.y and tip.y == other.x }
  }
}

test "any tips are parted, obey the guides, and gain nothing from a second press" (
  flaps: [Flap; 9],
  count: Across,
  mirror: Mirror,
  grid: Across,
) {
  expect_the_rules(flaps[..[2, 3, 4, 5, 7, 9][count]], Guides {
    mirror,
    grid: grid_sizes.get(grid),
  })
}

test "so do those of a figure with forty sticks" (
  flaps: [Flap; 40],
  mirror: Mirror,
  is_fine: Bool,
) {
  set_time_limit(2m)
  expect_the_rules(flaps, Guides { mirror, grid: if is_fine { none } else { 24 } })
}
