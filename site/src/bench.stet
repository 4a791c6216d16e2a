// The state of an arrangement that's being worked on. That can take weeks, so each move is kept on
// the device, under `name`, until the plate is entered.
import storage
import worker
import extra/undo { History }
import ../../share/figure { Figure }
import ../../share/paper { Point }
import ../../share/scoring { Score }
import ./grip { Grip }
import ./guides { Guides }
import ./sketch { Spot }
import ./square
import ./steering { Axis, Steer }
import ./tightening
import ./undo_controls { Direction }
import ./unfinished { KeptTip }

// `offset` is how far the tip is from the pointer, so that it doesn't jump as it's picked up.
data Drag { offset: Spot, before: List<KeptTip> }

// What has come of pressing Tighten. It's `overtaken` if the member changed something meanwhile.
pub type Progress = idle | working | overtaken | stuck | raised(before: Score, after: Score)

pub helper bench(name: Str, figure: Figure, start: List<Point>) {
  live kept = storage.slot(
    "arrangement/{name}",
    List<KeptTip>(),
    area: :unsent,
    on.outside_change: catch_up(),
  )

  // The figure can change at any time, so these go by the flaps' names, and not by their places.
  var placed: List<KeptTip> = @kept.value
  var picked: Text? = none
  pub var guides = Guides {}
  pub var history = History<List<KeptTip>>.new()
  var grip = Grip<Drag>()
  pub var progress = Progress.idle

  live flaps = figure.flap_names()
  pub live positions = unfinished.resume(figure, @placed, start)
  pub live selected: Int? = @flaps.find_where(flap => flap == @picked)
  pub live pins = unfinished.pins(figure, @placed)
  pub live has_changed = @positions != start or not @pins.is_empty()

  // Otherwise a pin whose flap has gone would come back on a later flap with the same name.
  task drop_lost_pins {
    restart on @flaps

    left = @placed.map(tip => KeptTip { ..tip, is_pinned: tip.is_pinned and @flaps.has(tip.flap) })
    if left != @placed {
      @placed = left
      @kept.set(@placed)
    }
  }

  task follow_figure {
    restart on figure

    note_change()
  }

  // This is a task so that it ends at any change, and when the member leaves the screen.
  task run_tighten {
    run while @progress is :working

    (shape, from, pinned, chosen) = (copy figure, copy @positions, copy @pins, @guides)
    saved = copy @kept.value

    // The worker's script may not have loaded, as when the device is offline.
    found = await worker.run(() => tightening.tighten(shape, from, pinned, chosen))
      else tightening.tighten(shape, from, pinned, chosen)

    if @grip.drag() is not none or figure != shape { return note_change() }
    tighter = found else {
      @progress = :stuck
      return
    }

    // This tab may not have heard yet of another's latest move.
    after = unfinished.keep(shape, tighter, pinned)
    is_saved = @kept.change(latest => {
      if latest == saved { latest = copy after }
      latest == after
    })

    if not is_saved { return catch_up() }

    @history.record(replace(edit @placed, after))
    @progress = :raised(scoring.score_of(shape, from), scoring.score_of(shape, tighter))
  }

  pub fn tighten() { @progress = :working }

  // A press also focuses whichever mark is on top, which mustn't replace the tip that it picked up.
  pub fn select(place: Int) {
    if @grip.drag() is none { @picked = @flaps[place] }
  }

  pub fn set_guides(chosen: Guides) {
    @guides = chosen
    note_change()
  }

  pub fn pick_up(pointer_id: Int, place: Int?, pointer: Spot) {
    if not @grip.is_open_to(pointer_id) { return }
    put_down()
    @picked = place.map(it => copy @flaps[it])
    tip = square.spot(@positions[@selected else return])
    offset = Spot { x: tip.x - pointer.x, y: tip.y - pointer.y }
    @grip.set(pointer_id, Drag { offset, before: @placed })
  }

  pub fn drag_to(pointer_id: Int, pointer: Spot) {
    offset = @grip.drag_of(pointer_id)?.offset else return
    place_selected(Spot { x: pointer.x + offset.x, y: pointer.y + offset.y })
  }

  pub fn let_go(pointer_id: Int) {
    if @grip.release(pointer_id) is some(drag) { finish_step(drag.before) }
  }

  fn put_down() {
    if @grip.end() is some(drag) { finish_step(drag.before) }
  }

  pub fn steer(axis: Axis, how: Steer) {
    place = @selected else return
    tip = square.spot(@positions[place])
    spot = steering.aim(@guides, figure, place, tip, axis, how) else return
    before = copy @placed
    place_selected(spot)
    finish_step(before)
  }

  pub fn toggle_pin() {
    place = @selected else return
    put_down()
    pinned = if @pins.has(place) { @pins.filter(pin => pin != place) } else { @pins + [place] }
    finish_step(replace(edit @placed, unfinished.keep(figure, @positions, pinned)))
  }

  pub fn start_over() { finish_step(replace(edit @placed, [])) }

  pub fn retrace(direction: Direction) {
    put_down()
    is_step = if direction is :undo {
      @history.undo(edit @placed)
    } else {
      @history.redo(edit @placed)
    }

    if is_step { note_change() }
    @kept.set(@placed)
  }

  // Any move or pin that was made while the entry was on its way is still unfinished work.
  pub fn forget(entered: [Point], pinned: [Int]) {
    @progress = :idle
    if @positions == entered and @pins == pinned { @kept.set([]) }
  }

  // Another tab has moved a tip, or the browser has recovered from a crash. Going on from the old
  // positions, or undoing back to them, would erase that work.
  fn catch_up() {
    @placed = @kept.value
    @grip.end()
    @history.clear()
    note_change()
  }

  // A change wins over a tightening that's under way, and outdates the report of the last one.
  fn note_change() {
    @progress = if @progress is :working | :overtaken { :overtaken } else { :idle }
  }

  fn place_selected(spot: Spot) {
    place = @selected else return
    var moved = copy @positions
    @guides.move(figure, @pins, edit moved, place, square.nearest_point(spot))
    if moved != @positions { @placed = unfinished.keep(figure, moved, @pins) }
  }

  fn finish_step(before: List<KeptTip>) {
    if before == @placed { return }
    @history.record(before)
    @kept.set(@placed)
    note_change()
  }
}
