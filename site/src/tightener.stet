// Runs Tighten in a worker while the member goes on working, and says what came of it.
import worker
import ../../share/figure { Figure }
import ../../share/paper { Point }
import ../../share/scoring { Score }
import ./guides { Guides }
import ./kept_work { kept_work }
import ./tightening
import ./unfinished

// What has come of pressing Tighten. It's `overtaken` if the member changed something meanwhile.
pub type Progress = idle | working | overtaken | stuck | raised(before: Score, after: Score)

// The result is a step in `kept`. The owner calls `note_change` when that or the guides change.
pub helper tightener(
  kept: kept_work,
  figure: Figure,
  positions: List<Point>,
  pins: List<Int>,
  guides: Guides,
  is_dragging: Bool,
) {
  pub var progress = Progress.idle

  task follow_figure {
    restart on figure

    note_change()
  }

  // This is a task so that it ends at any change, and when the member leaves the screen.
  task tighten {
    run while @progress is :working

    (shape, from, pinned, chosen) = (copy figure, copy positions, copy pins, guides)
    saved = copy kept.saved

    // The worker's script may not have loaded, as when the device is offline.
    found = await worker.run(() => tightening.tighten(shape, from, pinned, chosen))
      else tightening.tighten(shape, from, pinned, chosen)

    if is_dragging or figure != shape { return note_change() }
    tighter = found else {
      @progress = :stuck
      return
    }

    if kept.try_step_to(unfinished.keep(shape, tighter, pinned), saved) {
      @progress = :raised(scoring.score_of(shape, from), scoring.score_of(shape, tighter))
    }
  }

  pub fn start() { @progress = :working }

  // This leaves no report.
  pub fn stop() { @progress = :idle }

  // A change wins over a tightening that's under way, and outdates the report of the last one.
  pub fn note_change() {
    @progress = if @progress is :working | :overtaken { :overtaken } else { :idle }
  }
}
