// The state of the figure editor. The figure itself belongs to the form that will save it.
import extra/undo { History }
import widgets/toasts
import ../../share/figure {
  center, Figure, Heading, Hundredths, Joint, Length, max_sticks, StickName,
}
import ./shaping
import ./sketch { Frame, Spot }
import ./undo_controls { Direction }

const slop = 1.5  // how far a press can slip and still be a click

// A drag belongs to the finger or mouse that began it. `reshaped` is none while it's a click.
data Drag { pointer_id: Int, pressed_at: Spot, reshaped: Figure? = none }

pub helper drafting(figure: Figure, on.change: Figure) {
  pub var history = History<Figure>.new()
  var picked: Joint = center

  // Any other change to the figure drops this, since its stick may have gone.
  var drag: Drag? = none
  pub live dragged: Figure? = @drag?.reshaped

  // Undo can take away the joint that was picked.
  pub live selected: Joint = if @picked < figure.sticks.size { @picked } else { center }

  // A press also focuses whichever mark is on top, which mustn't replace the joint that it picked.
  pub fn select(joint: Joint) {
    if @drag is none { @picked = joint }
  }

  pub fn pick_up(pointer_id: Int, joint: Joint, pressed_at: Spot) {
    if @drag is some(other) and other.pointer_id != pointer_id { return }
    @picked = joint
    @drag = Drag { pointer_id, pressed_at }
  }

  pub fn drag_to(pointer_id: Int, pointer: Spot, frame: Frame) {
    begun = @drag else return
    if begun.pointer_id != pointer_id { return }
    if begun.reshaped is none and begun.pressed_at.distance_to(pointer) < slop { return }
    stick = figure.sticks.get(@selected) else return  // The center stays put.
    base = frame.spot(figure, stick.base)
    tenths = (base.distance_to(pointer) * 10.0 / frame.zoom).round().to_int_clamped(1, 500)
    (length, heading) = (Hundredths.units(tenths * 10), base.heading_to(pointer))
    @drag = Drag { ..begun, reshaped: shaping.reshaped(figure, @selected, length, heading) }
  }

  pub fn let_go(pointer_id: Int) {
    if @drag?.pointer_id != pointer_id { return }
    if @drag.take()?.reshaped is some(changed) { change_to(changed) }
  }

  pub fn add(is_pair: Bool) {
    grown = if is_pair {
      shaping.with_pair(figure, @selected)
    } else {
      shaping.with_flap(figure, @selected)
    }

    attempt(grown, "A figure can have up to {max_sticks} sticks.")
  }

  pub fn remove() {
    @drag = none  // Even a removal that's refused picks another joint.
    base = figure.sticks[@selected].base
    attempt(shaping.without(figure, @selected), "At least two sticks have to meet at the center.")
    @picked = base
  }

  pub fn rename(name: StickName) {
    attempt(shaping.renamed(figure, @selected, name), "Each stick needs a name of its own.")
  }

  pub fn set_length(length: Length) {
    change_to(shaping.reshaped(figure, @selected, length, figure.sticks[@selected].heading))
  }

  pub fn turn(heading: Heading) { change_to(shaping.turned(figure, @selected, heading)) }

  pub fn change_to(changed: Figure) {
    if changed == figure { return }
    @drag = none
    @history.record(figure)
    on.change(changed)
  }

  pub fn retrace(direction: Direction) {
    @drag = none
    var restored = copy figure
    if direction is :undo { @history.undo(edit restored) } else { @history.redo(edit restored) }
    on.change(restored)
  }

  fn attempt(changed: Figure?, refusal: Str) {
    change_to(changed else return toasts.show(refusal, kind: :warning))
  }
}
