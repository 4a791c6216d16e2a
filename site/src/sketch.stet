// Where the parts of a stick figure go in a drawing that's 100 units square, and how they're
// marked.
import ../../share/figure { center, Figure, Heading }

pub data Spot { x: F64, y: F64 }

pub fn Spot.distance_to(self, other: Spot) -> F64 { (other.x - @x).hypot(other.y - @y) }

// This is to the nearest five degrees, so that it's easy to drag a stick straight.
pub fn Spot.heading_to(self, other: Spot) -> Heading {
  degrees = (other.x - @x).atan2(@y - other.y).to_degrees()
  ((degrees / 5.0).round().to_int_clamped(-36, 36) * 5).floor_mod(360)
}

// Where the figure's center is drawn, and how long a stick of length 1 is.
pub data Frame { origin: Spot, zoom: F64 }

// Puts the figure in the middle of the drawing, with its longer side `size` units across.
pub fn fit(figure: Figure, size: F64 = 86.0) -> Frame {
  natural = Frame { origin: Spot { x: 0.0, y: 0.0 }, zoom: 1.0 }
  var low = natural.origin, high = natural.origin
  for joint in 0..figure.sticks.size {
    spot = natural.spot(figure, joint)
    low = Spot { x: min(low.x, spot.x), y: min(low.y, spot.y) }
    high = Spot { x: max(high.x, spot.x), y: max(high.y, spot.y) }
  }

  zoom = size / max(high.x - low.x, high.y - low.y)
  origin = Spot { x: 50.0 - zoom * (low.x + high.x) / 2.0, y: 50.0 - zoom * (low.y + high.y) / 2.0 }
  Frame { origin, zoom }
}

pub fn Frame.spot(self, figure: Figure, joint: Int) -> Spot {
  if joint == center { return @origin }
  stick = figure.sticks[joint]
  base = @spot(figure, stick.base)
  (reach, angle) = (@zoom * F64(stick.length), F64(stick.heading).to_radians())
  Spot { x: base.x + reach * angle.sin(), y: base.y - reach * angle.cos() }
}

// Tips are lettered, since plates and places already have numbers. `place` is the tip's place in
// an arrangement.
pub fn letter(place: Int) -> Text {
  Text("ABCDEFGHIJKLMNOPQRSTUVWXYZabcdefghijklmn"[place..place + 1])
}

// The flaps that grow from one joint share a color with the river that leads to it, on the stick
// figure and on the square alike. style.css has six.
pub fn tone(figure: Figure, stick: Int) -> Int {
  joint = if figure.is_tip(stick) { figure.sticks[stick].base } else { stick }
  rivers_so_far = joint + 1 - figure.tips().count(tip => tip <= joint)
  rivers_so_far % 6
}
