// An unfinished arrangement, as it's kept on the device. Until a challenge has a plate its author
// can add and remove flaps, so each spot is kept under its flap's name.
import json { Json }
import ../../share/figure { Figure }
import ../../share/paper { Coordinate, Point }

// Older pages kept plain points, which have no name.
pub data KeptTip { x: Coordinate, y: Coordinate, flap: Text = "", is_pinned: Bool = false }
pub KeptTip is Json

pub fn keep(figure: Figure, positions: [Point], pinned: [Int]) -> List<KeptTip> {
  flaps = figure.flap_names()
  List.filled_by(flaps.size, i => KeptTip {
    x: positions[i].x,
    y: positions[i].y,
    flap: flaps[i],
    is_pinned: pinned.has(i),
  })
}

// A flap with a new name may have been renamed, so it takes the next spot whose flap has gone. If
// there's none, it stays at its start.
pub fn resume(figure: Figure, kept: [KeptTip], start: [Point]) -> List<Point> {
  flaps = figure.flap_names()
  var spare = kept.filter(tip => not flaps.has(tip.flap)).reversed(), positions: List<Point> = start
  for place, flap in flaps {
    tip = kept.first_where(it => it.flap == flap) else spare.pop() else continue
    positions[place] = Point { x: tip.x, y: tip.y }
  }

  positions
}

// The places of the pinned tips. Unlike a spot, a pin doesn't pass to a flap with a new name.
pub fn pins(figure: Figure, kept: [KeptTip]) -> List<Int> {
  var places = List<Int>()
  for place, flap in figure.flap_names() {
    if kept.any(tip => tip.is_pinned and tip.flap == flap) { places.push(place) }
  }

  places
}

// Otherwise a pin whose flap has gone would come back on a later flap with the same name.
pub fn without_lost_pins(flaps: [Text], kept: [KeptTip]) -> List<KeptTip> {
  kept.map(tip => KeptTip { ..tip, is_pinned: tip.is_pinned and flaps.has(tip.flap) })
}
