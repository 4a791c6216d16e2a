// Where an arrow key or a typed number aims a tip. `Guides.move` then takes it as near to there as
// the guides allow.
import ../../share/figure { Figure }
import ./guides { Guides }
import ./sketch { Spot }
import ./twins

pub table Axis | label: Str {
  across       | "Across"
  down         | "Down"
}

pub fn Axis.of(self, spot: Spot) -> F64 {
  if self is :across { spot.x } else { spot.y }
}

// What a member does to a tip along one axis. A nudge's `sign` is 1 or -1. A number is `retyped` if
// its field showed it already.
pub type Steer = nudged(sign: F64, is_fine: Bool) | typed(percent: F64) | retyped(percent: F64)

// `tip` is where the tip at `place` is now. This returns none if there's nothing to do.
pub fn aim(
  guides: Guides,
  figure: Figure,
  place: Int,
  tip: Spot,
  axis: Axis,
  steer: Steer,
) -> Spot? {
  // With the diagonal mirror, a tip with no twin goes as far down as across. If it went along one
  // axis alone, the mirror would take it halfway back, and a grid could take it the rest.
  moves_both_ways = guides.mirror is :diagonal and twins.twin_place(figure, place) is none
  if steer is :retyped(_) and not moves_both_ways { return none }

  Spot {
    x: if moves_both_ways or axis is :across { steer.applied_to(tip.x, guides) } else { tip.x },
    y: if moves_both_ways or axis is :down { steer.applied_to(tip.y, guides) } else { tip.y },
  }
}

fn Steer.applied_to(self, from: F64, guides: Guides) -> F64 {
  match self {
    :nudged(sign, is_fine) => from + sign * nudge_size(guides, is_fine)
    :typed(percent) | :retyped(percent) => percent
  }
}

fn nudge_size(guides: Guides, is_fine: Bool) -> F64 {
  if guides.grid is some(count) { 100.0 / F64(count) } else if is_fine { 0.05 } else { 0.5 }
}
