// What the square and the figure editor's drawing both do as they're pressed.
import browser

// Gives the focus to the drawing, so that a field hands over its text before the press picks
// something else. Stet does that for a mouse. A finger would only move the focus as it lifts, which
// is too late for the text, and would pick whichever mark is on top by then.
pub fn finish_typing(press: PointerEvent) {
  if not press.touch and not press.pen { return }
  press.prevent_default()
  browser.event_of(press.handle)?.current_target?.as<Element>()?.focus(prevent_scroll: true)
  await next_draw()
}
