// What a member does to an arrangement: picking, moving and pinning its tips. Each change goes to
// kept_work.stet, and tightener.stet runs Tighten.
import ../../share/figure { Figure }
import ../../share/paper { Point }
import ./grip { Grip }
import ./guides { Guides }
import ./kept_work { kept_work }
import ./sketch { Spot }
import ./square
import ./steering { Axis, Steer }
import ./tightener { tightener }
import ./undo_controls { Direction }
import ./unfinished { KeptTip }

// `offset` is how far the tip is from the pointer, so that it doesn't jump as it's picked up.
data Drag { offset: Spot, before: List<KeptTip> }

pub helper bench(name: Str, figure: Figure, start: List<Point>) {
  live kept = kept_work(name, on.change: @tightening.note_change(), on.outside_change: @grip.end())

  // The figure can change at any time, so this goes by the flap's name, and not by its place.
  var picked: Text? = none
  pub var guides = Guides {}
  var grip = Grip<Drag>()

  live flaps = figure.flap_names()
  pub live positions = unfinished.resume(figure, @kept.tips, start)
  pub live selected: Int? = @flaps.find_where(flap => flap == @picked)
  pub live pins = unfinished.pins(figure, @kept.tips)
  pub live has_changed = @positions != start or not @pins.is_empty()
  pub live can_undo = @kept.history.can_undo()
  pub live can_redo = @kept.history.can_redo()

  live is_dragging = @grip.drag() is not none
  live tightening = tightener(@kept, figure, @positions, @pins, @guides, @is_dragging)
  pub live progress = @tightening.progress

  task drop_lost_pins {
    restart on @flaps

    @kept.amend(unfinished.without_lost_pins(@flaps, @kept.tips))
  }

  pub fn tighten() { @tightening.start() }

  // A press also focuses whichever mark is on top, which mustn't replace the tip that it picked up.
  pub fn select(place: Int) {
    if not @is_dragging { @picked = @flaps[place] }
  }

  pub fn set_guides(chosen: Guides) {
    @guides = chosen
    @tightening.note_change()
  }

  pub fn pick_up(pointer_id: Int, place: Int?, pointer: Spot) {
    if not @grip.is_open_to(pointer_id) { return }
    put_down()
    @picked = place.map(it => copy @flaps[it])
    tip = square.spot(@positions[@selected else return])
    offset = Spot { x: tip.x - pointer.x, y: tip.y - pointer.y }
    @grip.set(pointer_id, Drag { offset, before: @kept.tips })
  }

  pub fn drag_to(pointer_id: Int, pointer: Spot) {
    offset = @grip.drag_of(pointer_id)?.offset else return
    @kept.show(moved_to(Spot { x: pointer.x + offset.x, y: pointer.y + offset.y }))
  }

  pub fn let_go(pointer_id: Int) {
    if @grip.release(pointer_id) is some(drag) { @kept.finish_step(drag.before) }
  }

  fn put_down() {
    if @grip.end() is some(drag) { @kept.finish_step(drag.before) }
  }

  pub fn steer(axis: Axis, how: Steer) {
    place = @selected else return
    tip = square.spot(@positions[place])
    spot = steering.aim(@guides, figure, place, tip, axis, how) else return
    @kept.step_to(moved_to(spot))
  }

  pub fn toggle_pin() {
    place = @selected else return
    put_down()
    pinned = if @pins.has(place) { @pins.filter(pin => pin != place) } else { @pins + [place] }
    @kept.step_to(unfinished.keep(figure, @positions, pinned))
  }

  pub fn start_over() { @kept.step_to([]) }

  pub fn retrace(direction: Direction) {
    put_down()
    @kept.retrace(direction)
  }

  // Any move or pin that was made while the entry was on its way is still unfinished work.
  pub fn forget(entered: [Point], pinned: [Int]) {
    @tightening.stop()
    if @positions == entered and @pins == pinned { @kept.forget() }
  }

  // The work as it would be with the selected tip as near to a spot as it may go.
  fn moved_to(spot: Spot) -> List<KeptTip> {
    place = @selected else return @kept.tips
    var moved = copy @positions
    @guides.move(figure, @pins, edit moved, place, square.nearest_point(spot))
    if moved == @positions { @kept.tips } else { unfinished.keep(figure, moved, @pins) }
  }
}
