// The state of the figure editor. The figure itself belongs to the form that will save it.
import extra/undo { History }
import widgets/toasts
import ../../share/figure { center, Figure, Heading, Joint, Length, max_sticks, StickName }
import ./shaping
import ./undo_controls { Direction }

pub helper drafting(figure: Figure, on.change: Figure) {
  pub var history = History<Figure>.new()
  var picked: Joint = center

  // Undo can take away the joint that was picked.
  pub live selected: Joint = if @picked < figure.sticks.size { @picked } else { center }

  pub fn select(joint: Joint) { @picked = joint }

  pub fn add(is_pair: Bool) {
    grown = if is_pair {
      shaping.with_pair(figure, @selected)
    } else {
      shaping.with_flap(figure, @selected)
    }

    attempt(grown, "A figure can have up to {max_sticks} sticks.")
  }

  pub fn remove() {
    base = figure.sticks[@selected].base
    attempt(shaping.without(figure, @selected), "At least two sticks have to meet at the center.")
    @picked = base
  }

  pub fn rename(name: StickName) {
    attempt(shaping.renamed(figure, @selected, name), "Each stick needs a name of its own.")
  }

  pub fn reshape(length: Length, heading: Heading) {
    change_to(shaping.reshaped(figure, @selected, length, heading))
  }

  pub fn change_to(changed: Figure) {
    if changed == figure { return }
    @history.record(figure)
    on.change(changed)
  }

  pub fn retrace(direction: Direction) {
    var restored = copy figure
    if direction is :undo { @history.undo(edit restored) } else { @history.redo(edit restored) }
    on.change(restored)
  }

  fn attempt(changed: Figure?, refusal: Str) {
    change_to(changed else return toasts.show(refusal, kind: :warning))
  }
}
