// One piece of unfinished work, and its steps to undo. An arrangement can take weeks, so it's kept
// on the device under `name`, where every tab follows it. Nothing else writes it.
//
// To change it, call `step_to`, which shows the change, makes it a step to undo, saves it and
// reports it. A drag does the same in two parts, with `show` and `finish_step`.
import storage
import extra/undo { History }
import ./undo_controls { Direction }
import ./unfinished { KeptTip }

// `on.change` hears of each change, in any tab. If it's in another, `on.outside_change` hears
// first.
pub helper kept_work(name: Str, on.change, on.outside_change) {
  live slot = storage.slot(
    "arrangement/{name}",
    List<KeptTip>(),
    area: :unsent,
    on.outside_change: catch_up(),
  )

  // What's on the screen, which during a drag is ahead of what's saved.
  pub var tips: List<KeptTip> = @slot.value
  pub live saved = @slot.value
  pub var history = History<List<KeptTip>>.new()

  // For a drag, which is only kept once `finish_step` is called.
  pub fn show(moved: List<KeptTip>) { @tips = moved }

  // Makes one step to undo of all that has been shown since the tips were `before`.
  pub fn finish_step(before: List<KeptTip>) {
    if before == @tips { return }
    @history.record(before)
    keep()
  }

  pub fn step_to(after: List<KeptTip>) { finish_step(replace(edit @tips, after)) }

  // For a step that took time to work out. It's only saved over `was_saved`, since this tab may not
  // have heard yet of another's latest move. Returns false if that move won.
  pub fn try_step_to(after: List<KeptTip>, was_saved: List<KeptTip>) -> Bool {
    is_saved = @slot.change(newest => {
      if newest == was_saved { newest = copy after }
      newest == after
    })

    if is_saved {
      @history.record(replace(edit @tips, after))
      on.change()
    } else {
      catch_up()
    }

    is_saved
  }

  // For a change that isn't the member's, and so is no step to undo.
  pub fn amend(after: List<KeptTip>) {
    if replace(edit @tips, after) != after { keep() }
  }

  pub fn retrace(direction: Direction) {
    is_step = if direction is :undo { @history.undo(edit @tips) } else { @history.redo(edit @tips) }
    keep(is_change: is_step)
  }

  // The tips stay on the screen, which the member is about to leave.
  pub fn forget() { @slot.set([]) }

  // Saves what's on the screen, in place of whatever is there.
  fn keep(is_change: Bool = true) {
    @slot.set(@tips)
    if is_change { on.change() }
  }

  // Another tab has moved a tip, or the browser has recovered from a crash. Going on from the old
  // positions, or undoing back to them, would erase that work.
  fn catch_up() {
    @tips = @slot.value
    @history.clear()
    on.outside_change()
    on.change()
  }
}
