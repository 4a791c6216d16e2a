// The state of an arrangement that's being worked on.
import ../../share/figure { Figure }
import ../../share/paper { Point }
import ./arranging
import ./packing
import ./sketch { Spot }

pub helper bench(figure: Figure, start: List<Point>) {
  pub var positions: List<Point> = start
  pub var selected: Int? = none

  // While a tip is held, this is how far it is from the pointer, so that it doesn't jump.
  var grip: Spot? = none

  pub fn select(place: Int) { @selected = place }

  pub fn pick_up(pointer: Spot) {
    @selected = arranging.tip_at(figure, @positions, pointer)
    tip = packing.spot(@positions[@selected else return])
    @grip = Spot { x: tip.x - pointer.x, y: tip.y - pointer.y }
  }

  pub fn drag_to(pointer: Spot) {
    (some(place), some(offset)) = (@selected, @grip) else return
    @positions[place] =
      arranging.nearest_point(Spot { x: pointer.x + offset.x, y: pointer.y + offset.y })
  }

  pub fn put_down() { @grip = none }

  // The distances are percentages of the side.
  pub fn nudge(right: F64, down: F64) {
    tip = packing.spot(@positions[@selected else return])
    move_to(Spot { x: tip.x + right, y: tip.y + down })
  }

  pub fn move_to(spot: Spot) {
    place = @selected else return
    @positions[place] = arranging.nearest_point(spot)
  }
}
