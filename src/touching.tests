// Scenes of a member at a touch screen, on the square and in the figure editor.
import test_tabs { BrowserTab, css }
import server/scenarios
import ../share/figure { center, Hundredths }
import ../share/paper { points }
import ../share/starters { Starter }
import ./club_helpers { ann_with_plate, entering }
import ./main { play }
import ./page_helpers { borrowing, drag, joint_spot, middle_of, posted, score, spot_of }

with scenarios, test_tabs

fn has_notice(tab: BrowserTab) -> Bool { tab.texts(css("[role=alert]")).any(it => it != "") }

test "what's typed for a joint is kept when another is tapped" {
  play(() => {
    ann = ann_with_plate()
    tab = ann.open_tab("/challenges/lizard/variation")
    tab.tap("Select Tail")
    tab.type("Length", "2")
    tab.tap("Select Head")
    tab.type("Name", "Snout")
    tab.tap("Select Left foreleg")
    expect tab.value("Name") == "Left foreleg" and not has_notice(tab)

    var expected = Starter.lizard.figure()
    expected.sticks[0].name = "Snout"
    expected.sticks[6].length = 2
    expect posted(tab, ann) == expected
  })
}

test "what's typed for a tip is kept when another is tapped" {
  play(() => {
    tab = ann_with_plate().open_tab("/challenges/starfish/arrange")
    tab.tap("Move Arm 1")
    tab.type("Across", "0")
    tab.tap("Move Arm 2")
    (across, down) = spot_of(tab, "Arm 1")
    expect (across, down.round_to(2)) == (0.0, 11.96)
    expect tab.attribute("Move Arm 2", "aria-pressed") == "true" and not has_notice(tab)
    expect (tab.value("Across"), tab.value("Down")) == ("90", "41.02")

    // The keys go to the tip that was tapped, as they do after a click.
    tab.press("left")
    expect tab.value("Across") == "89.5"
  })
}

fn tap_at(tab: BrowserTab, drawing: Str, spot: (F64, F64)) {
  tab.finger_down(css(drawing), spot.0, spot.1)
  tab.finger_up()
}

// A member taps one of the starfish's arms and types in one of its fields, without pressing Enter.
data Typing { arm: u8, field: u8, amount: u8 }

// A new length rescales the drawing, so the joint that's tapped moves from under the finger.
test "each tap picks the joint that was under it, and what's typed goes to that one alone" (
  typings: [Typing; 3],
) {
  set_time_limit(2m)
  play(() => {
    ann = ann_with_plate()
    tab = ann.open_tab("/challenges/starfish/variation")
    var expected = Starter.starfish.figure()
    for turn, Typing { arm, field, amount } in typings {
      edit stick = expected.sticks[Int(arm) % 5]
      tap_at(tab, ".canvas", joint_spot(tab, Int(arm) % 5))
      expect tab.value("Name") == stick.name and not has_notice(tab)
      match field % 3 {
        0 => {
          stick.name = "Ray {turn}"
          tab.type("Name", stick.name)
        }
        1 => {
          stick.length = Hundredths.units((Int(amount) % 5 + 1) * 100)
          tab.type("Length", "{stick.length}")
        }
        else => {
          stick.heading = Int(arm) % 5 * 72 + Int(amount) % 60
          tab.type("Angle", "{stick.heading}")
        }
      }
    }

    tap_at(tab, ".canvas", joint_spot(tab, center))
    expect tab.texts(css("h2")) == ["The center"] and not has_notice(tab)
    expect posted(tab, ann) == expected
  })
}

// A tip may be typed to just beside the one that's tapped next, so that their marks overlap.
test "each tap picks the tip that was under it, and what's typed goes to that one alone" (
  typings: [Typing; 3],
) {
  set_time_limit(2m)
  play(() => {
    ann = ann_with_plate()
    positions = points(List.filled_by(5, i => (40 + i, 40 + i)))
    _ = ann.send(entering("starfish", positions, Starter.starfish.figure()))
    tab = ann.open_tab("/challenges/starfish/plates/1/arrange")
    var expected = List.filled_by(5, i => [F64(40 + i), F64(40 + i)])
    for Typing { arm, field, amount } in typings {
      (place, axis) = (Int(arm) % 5, Int(field) % 2)
      tap_at(tab, ".board", spot_of(tab, "Arm {place + 1}"))
      expect tab.attribute("Move Arm {place + 1}", "aria-pressed") == "true"
      expected[place][axis] = F64(Int(amount) % 20 * 5 + place)
      tab.type(["Across", "Down"][axis], "{expected[place][axis]}")
    }

    tap_at(tab, ".board", (-4.0, -4.0))
    expect not has_notice(tab)
    for place, spot in expected { expect spot_of(tab, "Arm {place + 1}") == (spot[0], spot[1]) }
  })
}

// ## Several fingers at once

test "a second finger on the square picks nothing, moves nothing, and doesn't end the drag" {
  play(() => {
    (tab, board) = (ann_with_plate().open_tab("/challenges/lizard/plates/1/arrange"), css(".board"))
    tab.finger_down(board, 0.0, 0.0)
    tab.finger_down(board, 100.0, 100.0, finger: 2)
    tab.finger_move(board, 3.0, 3.0)
    tab.finger_move(board, 80.0, 80.0, finger: 2)
    tab.finger_up(finger: 2)
    tab.finger_move(board, 6.0, 6.0)
    tab.finger_up()
    expect spot_of(tab, "Tail") == (100.0, 100.0)
    expect spot_of(tab, "Left foreleg") == (6.0, 6.0) and score(tab) == 0.22204

    tab.click("Undo")
    expect score(tab) == 0.24166 and tab.is_disabled("Undo")
  })
}

test "a second finger in the editor leaves its stick alone" {
  play(() => {
    ann = ann_with_plate()
    (tab, canvas) = (ann.open_tab("/challenges/lizard/variation"), css(".canvas"))
    (head, tail) = (joint_spot(tab, 0), joint_spot(tab, 6))
    tab.finger_down(canvas, head.0, head.1)
    tab.finger_down(canvas, tail.0, tail.1, finger: 2)

    // The center is at (50, 34), and a length of 1 is drawn 21 long.
    tab.finger_move(canvas, 92.0, 34.0)
    for finger in [2, 1] { tab.finger_up(finger) }

    var expected = Starter.lizard.figure()
    expected.sticks[0].length = 2
    expected.sticks[0].heading = 90
    expect posted(tab, ann) == expected
  })
}

test "a finger whose stick is removed doesn't go on to drag another" {
  play(() => {
    ann = ann_with_plate()
    tab = ann.open_tab("/challenges/lizard/variation")
    (x, y) = joint_spot(tab, 6)
    tab.finger_down(css(".canvas"), x, y)
    tab.finger_move(css(".canvas"), 60.0, 80.0)
    tab.press_in("Remove", "enter")
    tab.finger_move(css(".canvas"), 70.0, 70.0)
    tab.finger_up()
    expect posted(tab, ann).sticks == Starter.lizard.figure().sticks[..6]
  })
}

test "typing and then a drag are two steps to undo, with a finger or a mouse" {
  play(() => {
    ((bo, _, square), is_finger) = (borrowing(), each(true, false))
    tab = bo.open_tab("/challenges/new")
    tab.focus("Select Tail")
    tab.type("Name", "Sting")
    drag(tab, (50.0, 13.0), (87.0, 50.0), ".canvas", is_finger)
    expect (tab.value("Name"), tab.value("Angle")) == ("Head", "90")
    tab.click("Undo")
    expect tab.value("Angle") == "0" and tab.is_visible("Select Sting")

    square.focus("Move Tail")
    square.type("Across", "40")
    drag(square, (0.0, 0.0), (10.0, 20.0), ".board", is_finger)
    expect spot_of(square, "Left arm") == (10.0, 20.0)
    square.click("Undo")
    expect spot_of(square, "Left arm") == (0.0, 0.0) and spot_of(square, "Tail") == (40.0, 100.0)
  })
}

// A finger that's up lands, on one of the starfish's arms or in a bare corner. One that's down
// slides or lifts.
data Touch { finger: u8, aim: u8, lifts: Bool }

test "whatever other fingers do, only the tip in hand moves, and it follows its own finger" (
  is_editor: Bool,
  touches: [Touch; 12],
) {
  set_time_limit(2m)
  play(() => {
    screen = if is_editor { "variation" } else { "arrange" }
    tab = ann_with_plate().open_tab("/challenges/starfish/{screen}")
    drawing = if is_editor { ".canvas" } else { ".board" }
    picked = if is_editor { ".handle[aria-pressed=true]" } else { "[aria-pressed=true] .ring" }
    (surface, tips) = (css(drawing), css("{drawing} .tip"))

    var are_down = [false; 3], owner: Int? = none
    for touch in touches {
      (finger, aim) = (Int(touch.finger) % 3 + 1, Int(touch.aim))
      before = tab.bounding_boxes(tips)
      in_hand = if owner is none { none } else { some(middle_of(tab, picked)) }
      if not are_down[finger - 1] {
        are_down[finger - 1] = true
        is_on_tip = aim % 6 < 5
        (x, y) = if not is_on_tip {
          (0.5, 0.5)
        } else if is_editor {
          joint_spot(tab, aim % 6)
        } else {
          spot_of(tab, "Arm {aim % 6 + 1}")
        }

        tab.finger_down(surface, x, y, finger)
        if owner is none and is_on_tip {
          owner = finger
          expect middle_of(tab, picked) == (x, y)
        }
      } else if touch.lifts {
        are_down[finger - 1] = false
        tab.finger_up(finger)

        // The editor fits the figure to its drawing again.
        if owner == finger {
          owner = none
          continue
        }
      } else {
        (x, y) = (F64(30 + aim % 16 * 3), F64(30 + aim / 16 * 3))
        tab.finger_move(surface, x, y, finger)
        if owner == finger {
          // A stick snaps to tenths and to five degrees.
          at = middle_of(tab, picked)
          expect (at.0 - x).hypot(at.1 - y) < if is_editor { 5.0 } else { 0.01 }
          after = tab.bounding_boxes(tips)
          expect after.filter(it => not before.has(it)).size <= 1
          continue
        }
      }

      expect tab.bounding_boxes(tips) == before
      if in_hand is some(spot) { expect middle_of(tab, picked) == spot }
    }
  })
}
