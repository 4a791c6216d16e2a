// What a member does to an arrangement: picking, moving and pinning its tips, and tightening it.
import worker
import ../../share/figure { Figure }
import ../../share/paper { Point }
import ../../share/scoring { Score }
import ./grip { Grip }
import ./guides { Guides }
import ./kept_work { kept_work }
import ./sketch { Spot }
import ./square
import ./steering { Axis, Steer }
import ./tightening
import ./undo_controls { Direction }
import ./unfinished { KeptTip }

// `offset` is how far the tip is from the pointer, so that it doesn't jump as it's picked up.
data Drag { offset: Spot, before: List<KeptTip> }

// What has come of pressing Tighten. It's `overtaken` if the member changed something meanwhile.
pub type Progress = idle | working | overtaken | stuck | raised(before: Score, after: Score)

pub helper bench(name: Str, figure: Figure, start: List<Point>) {
  live kept = kept_work(name, on.change: note_change(), on.outside_change: @grip.end())

  // The figure can change at any time, so this goes by the flap's name, and not by its place.
  var picked: Text? = none
  pub var guides = Guides {}
  var grip = Grip<Drag>()
  pub var progress = Progress.idle

  live flaps = figure.flap_names()
  pub live positions = unfinished.resume(figure, @kept.tips, start)
  pub live selected: Int? = @flaps.find_where(flap => flap == @picked)
  pub live pins = unfinished.pins(figure, @kept.tips)
  pub live has_changed = @positions != start or not @pins.is_empty()
  pub live can_undo = @kept.history.can_undo()
  pub live can_redo = @kept.history.can_redo()

  task drop_lost_pins {
    restart on @flaps

    @kept.amend(unfinished.without_lost_pins(@flaps, @kept.tips))
  }

  task follow_figure {
    restart on figure

    note_change()
  }

  // This is a task so that it ends at any change, and when the member leaves the screen.
  task run_tighten {
    run while @progress is :working

    (shape, from, pinned, chosen) = (copy figure, copy @positions, copy @pins, @guides)
    saved = copy @kept.saved

    // The worker's script may not have loaded, as when the device is offline.
    found = await worker.run(() => tightening.tighten(shape, from, pinned, chosen))
      else tightening.tighten(shape, from, pinned, chosen)

    if @grip.drag() is not none or figure != shape { return note_change() }
    tighter = found else {
      @progress = :stuck
      return
    }

    if @kept.try_step_to(unfinished.keep(shape, tighter, pinned), saved) {
      @progress = :raised(scoring.score_of(shape, from), scoring.score_of(shape, tighter))
    }
  }

  pub fn tighten() { @progress = :working }

  // A press also focuses whichever mark is on top, which mustn't replace the tip that it picked up.
  pub fn select(place: Int) {
    if @grip.drag() is none { @picked = @flaps[place] }
  }

  pub fn set_guides(chosen: Guides) {
    @guides = chosen
    note_change()
  }

  pub fn pick_up(pointer_id: Int, place: Int?, pointer: Spot) {
    if not @grip.is_open_to(pointer_id) { return }
    put_down()
    @picked = place.map(it => copy @flaps[it])
    tip = square.spot(@positions[@selected else return])
    offset = Spot { x: tip.x - pointer.x, y: tip.y - pointer.y }
    @grip.set(pointer_id, Drag { offset, before: @kept.tips })
  }

  pub fn drag_to(pointer_id: Int, pointer: Spot) {
    offset = @grip.drag_of(pointer_id)?.offset else return
    @kept.show(moved_to(Spot { x: pointer.x + offset.x, y: pointer.y + offset.y }))
  }

  pub fn let_go(pointer_id: Int) {
    if @grip.release(pointer_id) is some(drag) { @kept.finish_step(drag.before) }
  }

  fn put_down() {
    if @grip.end() is some(drag) { @kept.finish_step(drag.before) }
  }

  pub fn steer(axis: Axis, how: Steer) {
    place = @selected else return
    tip = square.spot(@positions[place])
    spot = steering.aim(@guides, figure, place, tip, axis, how) else return
    @kept.step_to(moved_to(spot))
  }

  pub fn toggle_pin() {
    place = @selected else return
    put_down()
    pinned = if @pins.has(place) { @pins.filter(pin => pin != place) } else { @pins + [place] }
    @kept.step_to(unfinished.keep(figure, @positions, pinned))
  }

  pub fn start_over() { @kept.step_to([]) }

  pub fn retrace(direction: Direction) {
    put_down()
    @kept.retrace(direction)
  }

  // Any move or pin that was made while the entry was on its way is still unfinished work.
  pub fn forget(entered: [Point], pinned: [Int]) {
    @progress = :idle
    if @positions == entered and @pins == pinned { @kept.forget() }
  }

  // A change wins over a tightening that's under way, and outdates the report of the last one.
  fn note_change() {
    @progress = if @progress is :working | :overtaken { :overtaken } else { :idle }
  }

  // The work as it would be with the selected tip as near to a spot as it may go.
  fn moved_to(spot: Spot) -> List<KeptTip> {
    place = @selected else return @kept.tips
    var moved = copy @positions
    @guides.move(figure, @pins, edit moved, place, square.nearest_point(spot))
    if moved == @positions { @kept.tips } else { unfinished.keep(figure, moved, @pins) }
  }
}
