// What scenes do and read on the square and in the figure editor. A spot is (across, down) in the
// drawing's viewBox, which on the square is in percent of the side.
import test_tabs { BrowserTab, css }
import server/scenarios { becomes_true, TestClient }
import ../share/figure { center, Figure }
import ../share/layouts { kite }
import ../share/paper { in_percent, Point }
import ../share/starters { Starter }
import ./account { joined }
import ./challenges
import ./club_helpers { entering, load_starters, post_tadpole }

// ## On either drawing

pub fn set_field(tab: BrowserTab, field: Str, text: Str) {
  tab.type(field, text)
  tab.press("enter")
}

pub fn drag(
  tab: BrowserTab,
  from: (F64, F64),
  to: (F64, F64),
  drawing: Str = ".board",
  is_finger: Bool = false,
) {
  if is_finger {
    tab.finger_down(css(drawing), from.0, from.1)
    tab.finger_move(css(drawing), to.0, to.1)
    tab.finger_up()
  } else {
    begin_drag(tab, from, to, drawing)
    tab.pointer_up()
  }
}

// This leaves the mouse's button down.
pub fn begin_drag(tab: BrowserTab, from: (F64, F64), to: (F64, F64), drawing: Str = ".board") {
  tab.point_at(css(drawing), from.0, from.1)
  tab.pointer_down()
  tab.point_at(css(drawing), to.0, to.1)
}

pub fn end_drag(tab: BrowserTab, at: (F64, F64), drawing: Str = ".board") {
  tab.point_at(css(drawing), at.0, at.1)
  tab.pointer_up()
}

pub fn middle_of(tab: BrowserTab, circle: Str) -> (F64, F64) {
  [x, y] = ["cx", "cy"].filter_map(name => tab.attribute(css(circle), name)?.to_float()) else never
  (x, y)
}

// ## On the square

// Ann enters the kite, and Bo opens it to start from.
pub fn borrowing() -> (TestClient, Text, BrowserTab) {
  (ann, bo) = (joined("ann"), joined("bo"))
  id = post_tadpole(ann)
  _ = ann.send(entering(id, kite))
  tab = bo.open_tab("/challenges/{id}/plates/1/arrange")
  (bo, id, tab)
}

// Opens a starting challenge, and types the positions of its first tips.
pub fn arranging(member: TestClient, starter: Starter, positions: [Point] = []) -> BrowserTab {
  load_starters()
  (tab, shape) = (member.open_tab("/challenges/{starter.name}/arrange"), starter.figure())
  for place, (across, down) in in_percent(positions) {
    put(tab, shape.flap_names()[place], "{across}", "{down}")
  }

  tab
}

pub fn put(tab: BrowserTab, flap: Str, across: Str, down: Str) {
  tab.focus("Move {flap}")
  set_field(tab, "Across", across)
  set_field(tab, "Down", down)
}

pub fn pin(tab: BrowserTab, flap: Str) { tab.press_in("Move {flap}", "p") }

// Presses Tighten, and returns what it reports when it's done.
pub fn tighten(tab: BrowserTab) -> Text {
  tab.click("Tighten")
  expect becomes_true(1s, () => report(tab) != "Tightening…")
  report(tab)
}

pub fn report(tab: BrowserTab) -> Text { tab.texts(css(".tighten p")).join("") }

pub fn score(tab: BrowserTab) -> F64 { tab.texts(css(".score"))[0].to_float() else never }

pub fn spot_of(tab: BrowserTab, flap: Str) -> (F64, F64) {
  middle_of(tab, "[aria-label='Move {flap}'] .tip")
}

pub fn spots(tab: BrowserTab, shape: Figure) -> List<(F64, F64)> {
  shape.flap_names().map(flap => spot_of(tab, flap))
}

// The letters of the tips that are drawn as pinned.
pub fn pinned(tab: BrowserTab) -> Text { tab.texts(css(".handle:has(.pinned) .letter")).join("") }

// ## In the figure editor

pub fn joint_spot(tab: BrowserTab, joint: Int) -> (F64, F64) {
  middle_of(tab, ".canvas > :nth-child({joint - center + 1} of .handle)")
}

// Posts the figure that's in the editor, and returns it as it was saved.
pub fn posted(tab: BrowserTab, author: TestClient) -> Figure {
  tab.type("Title", "Newt")
  tab.click("Post it to the club")
  id = tab.address().strip_prefix("/challenges/") else never
  author.send(Server.challenges.one(id)).design.figure
}
