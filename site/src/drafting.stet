// The state of the figure editor. The figure itself belongs to the form that will save it.
import extra/undo { History }
import widgets/toasts
import ../../share/figure {
  center, Figure, Heading, Hundredths, Joint, Length, max_sticks, StickName,
}
import ./grip { Grip }
import ./shaping
import ./sketch { Frame, Spot }
import ./undo_controls { Direction }

const slop = 1.5  // how far a press can slip and still be a click

// `reshaped` is none while it's a click.
data Drag { pressed_at: Spot, reshaped: Figure? = none }

pub helper drafting(figure: Figure, on.change: Figure) {
  pub var history = History<Figure>.new()
  var picked: Joint = center

  // Any other change to the figure drops the drag, since its stick may have gone.
  var grip = Grip<Drag>()
  pub live dragged: Figure? = @grip.drag()?.reshaped

  // Undo can take away the joint that was picked.
  pub live selected: Joint = if @picked < figure.sticks.size { @picked } else { center }

  // A press also focuses whichever mark is on top, which mustn't replace the joint that it picked.
  pub fn select(joint: Joint) {
    if @grip.drag() is none { @picked = joint }
  }

  pub fn pick_up(pointer_id: Int, joint: Joint, pressed_at: Spot) {
    if not @grip.is_open_to(pointer_id) { return }
    @picked = joint
    @grip.set(pointer_id, Drag { pressed_at })
  }

  pub fn drag_to(pointer_id: Int, pointer: Spot, frame: Frame) {
    drag = @grip.drag_of(pointer_id) else return
    if drag.reshaped is none and drag.pressed_at.distance_to(pointer) < slop { return }
    stick = figure.sticks.get(@selected) else return  // The center stays put.
    base = frame.spot(figure, stick.base)
    tenths = (base.distance_to(pointer) * 10.0 / frame.zoom).round().to_int_clamped(1, 500)
    (length, heading) = (Hundredths.units(tenths * 10), base.heading_to(pointer))
    reshaped = shaping.reshaped(figure, @selected, length, heading)
    @grip.set(pointer_id, Drag { ..drag, reshaped })
  }

  pub fn let_go(pointer_id: Int) {
    if @grip.release(pointer_id)?.reshaped is some(changed) { change_to(changed) }
  }

  pub fn add(is_pair: Bool) {
    grown = if is_pair {
      shaping.with_pair(figure, @selected)
    } else {
      shaping.with_flap(figure, @selected)
    }

    attempt(grown, "A figure can have up to {max_sticks} sticks.")
  }

  pub fn remove() {
    @grip.end()  // Even a removal that's refused picks another joint.
    base = figure.sticks[@selected].base
    attempt(shaping.without(figure, @selected), "At least two sticks have to meet at the center.")
    @picked = base
  }

  pub fn rename(name: StickName) {
    attempt(shaping.renamed(figure, @selected, name), "Each stick needs a name of its own.")
  }

  pub fn set_length(length: Length) {
    change_to(shaping.reshaped(figure, @selected, length, figure.sticks[@selected].heading))
  }

  pub fn turn(heading: Heading) { change_to(shaping.turned(figure, @selected, heading)) }

  pub fn change_to(changed: Figure) {
    if changed == figure { return }
    @grip.end()
    @history.record(figure)
    on.change(changed)
  }

  pub fn retrace(direction: Direction) {
    @grip.end()
    var restored = copy figure
    if direction is :undo { @history.undo(edit restored) } else { @history.redo(edit restored) }
    on.change(restored)
  }

  fn attempt(changed: Figure?, refusal: Str) {
    change_to(changed else return toasts.show(refusal, kind: :warning))
  }
}
