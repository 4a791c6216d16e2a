// One piece of unfinished work, and its steps to undo. An arrangement can take weeks, so it's kept
// on the device under `name`, where every tab follows it.
import storage
import extra/undo { History }
import ./undo_controls { Direction }
import ./unfinished { KeptTip }

// `on.change` hears of each change that's kept, by any tab. If it's another's, `on.outside_change`
// hears first.
pub helper kept_work(name: Str, on.change, on.outside_change) {
  live slot = storage.slot(
    "arrangement/{name}",
    List<KeptTip>(),
    area: :unsent,
    on.outside_change: catch_up(),
  )

  // What's on the screen, which during a drag is ahead of what's saved.
  pub var tips: List<KeptTip> = @slot.value
  pub live saved = @slot.value
  pub var history = History<List<KeptTip>>.new()

  // For a drag, which is only kept once `finish_step` is called.
  pub fn show(moved: List<KeptTip>) { @tips = moved }

  // Makes one step to undo of all that has been shown since the tips were `before`.
  pub fn finish_step(before: List<KeptTip>) {
    if before == @tips { return }
    @history.record(before)
    keep()
  }

  pub fn step_to(after: List<KeptTip>) { finish_step(replace(edit @tips, after)) }

  // For a step that was worked out when `was_saved` was saved. Returns false, and takes no step, if
  // another tab has made a different change since.
  pub fn try_step_to(after: List<KeptTip>, was_saved: List<KeptTip>) -> Bool {
    // `change` is given the newest value, even if this tab hasn't heard of it yet.
    is_current = @slot.change(newest => newest == was_saved or newest == after)
    if is_current { step_to(after) } else { catch_up() }
    is_current
  }

  // For a change that isn't the member's, and so is no step to undo.
  pub fn amend(after: List<KeptTip>) {
    if replace(edit @tips, after) != after { keep() }
  }

  pub fn retrace(direction: Direction) {
    is_step = if direction is :undo { @history.undo(edit @tips) } else { @history.redo(edit @tips) }
    keep(is_change: is_step)
  }

  // The tips stay on the screen, which the member is about to leave.
  pub fn forget() { @slot.set([]) }

  // Every change in this tab ends here.
  fn keep(is_change: Bool = true) {
    @slot.set(@tips)
    if is_change { on.change() }
  }

  // Another tab has moved a tip, or the browser has recovered from a crash. Going on from the old
  // positions, or undoing back to them, would erase that work.
  fn catch_up() {
    @tips = @slot.value
    @history.clear()
    on.outside_change()
    on.change()
  }
}
