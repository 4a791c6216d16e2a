// Scenes of a member at a touch screen, on the square and in the figure editor.
import test_tabs { BrowserTab, css }
import server/scenarios
import ../share/figure { center, Hundredths }
import ../share/starters { Starter }
import ./account { joined }
import ./arranging { arranging }
import ./designing { posted }
import ./main { play }
import ./pinning { spot_of }
import ./tightening { score }
import ./trying { ann_with_plate }

with scenarios, test_tabs

fn has_notice(tab: BrowserTab) -> Bool { tab.texts(css("[role=alert]")).any(it => it != "") }

test "what's typed for a joint is kept when another is tapped" {
  play(() => {
    ann = ann_with_plate()
    tab = ann.open_tab("/challenges/lizard/variation")
    tab.tap("Select Tail")
    tab.type("Length", "2")
    tab.tap("Select Head")
    tab.type("Name", "Snout")
    tab.tap("Select Left foreleg")
    expect tab.value("Name") == "Left foreleg" and not has_notice(tab)

    var expected = Starter.lizard.figure()
    expected.sticks[0].name = "Snout"
    expected.sticks[6].length = 2
    expect posted(tab, ann) == expected
  })
}

test "what's typed for a tip is kept when another is tapped" {
  play(() => {
    tab = ann_with_plate().open_tab("/challenges/starfish/arrange")
    tab.tap("Move Arm 1")
    tab.type("Across", "0")
    tab.tap("Move Arm 2")
    (across, down) = spot_of(tab, "Arm 1")
    expect (across, down.round_to(2)) == (0.0, 11.96)
    expect tab.attribute("Move Arm 2", "aria-pressed") == "true" and not has_notice(tab)
    expect (tab.value("Across"), tab.value("Down")) == ("90", "41.02")

    // The keys go to the tip that was tapped, as they do after a click.
    tab.press("left")
    expect tab.value("Across") == "89.5"
  })
}

fn joint_spot(tab: BrowserTab, joint: Int) -> (F64, F64) {
  mark = css(".canvas > :nth-child({joint - center + 1} of .handle)")
  [x, y] = ["cx", "cy"].filter_map(name => tab.attribute(mark, name)?.to_float()) else never
  (x, y)
}

fn tap_at(tab: BrowserTab, drawing: Str, spot: (F64, F64)) {
  tab.finger_down(css(drawing), spot.0, spot.1)
  tab.finger_up()
}

// A member taps one of the starfish's arms and types in one of its fields, without pressing Enter.
data Typing { arm: u8, field: u8, amount: u8 }

// A new length rescales the drawing, so the joint that's tapped moves from under the finger.
test "each tap picks the joint that was under it, and what's typed goes to that one alone" (
  typings: [Typing; 6],
) {
  set_time_limit(2m)
  play(() => {
    ann = ann_with_plate()
    tab = ann.open_tab("/challenges/starfish/variation")
    var expected = Starter.starfish.figure()
    for turn, Typing { arm, field, amount } in typings {
      edit stick = expected.sticks[Int(arm) % 5]
      tap_at(tab, ".canvas", joint_spot(tab, Int(arm) % 5))
      expect tab.value("Name") == stick.name and not has_notice(tab)
      match field % 3 {
        0 => {
          stick.name = "Ray {turn}"
          tab.type("Name", stick.name)
        }
        1 => {
          stick.length = Hundredths.units((Int(amount) % 5 + 1) * 100)
          tab.type("Length", "{stick.length}")
        }
        else => {
          stick.heading = Int(arm) % 5 * 72 + Int(amount) % 60
          tab.type("Angle", "{stick.heading}")
        }
      }
    }

    tap_at(tab, ".canvas", joint_spot(tab, center))
    expect tab.texts(css("h2")) == ["The center"] and not has_notice(tab)
    expect posted(tab, ann) == expected
  })
}

// A tip may be typed to just beside the one that's tapped next, so that their marks overlap.
test "each tap picks the tip that was under it, and what's typed goes to that one alone" (
  typings: [Typing; 6],
) {
  set_time_limit(2m)
  play(() => {
    tab = arranging(joined("ann"), :starfish, List.filled_by(5, i => (F64(40 + i), F64(40 + i))))
    var expected = List.filled_by(5, i => [F64(40 + i), F64(40 + i)])
    for Typing { arm, field, amount } in typings {
      (place, axis) = (Int(arm) % 5, Int(field) % 2)
      tap_at(tab, ".board", spot_of(tab, "Arm {place + 1}"))
      expect tab.attribute("Move Arm {place + 1}", "aria-pressed") == "true"
      expected[place][axis] = F64(Int(amount) % 20 * 5 + place)
      tab.type(["Across", "Down"][axis], "{expected[place][axis]}")
    }

    tap_at(tab, ".board", (-4.0, -4.0))
    expect not has_notice(tab)
    for place, spot in expected { expect spot_of(tab, "Arm {place + 1}") == (spot[0], spot[1]) }
  })
}

// ## Several fingers at once

test "a second finger on the square picks nothing, moves nothing, and doesn't end the drag" {
  play(() => {
    (tab, board) = (ann_with_plate().open_tab("/challenges/lizard/plates/1/arrange"), css(".board"))
    tab.finger_down(board, 0.0, 0.0)
    tab.finger_down(board, 100.0, 100.0, finger: 2)
    tab.finger_move(board, 3.0, 3.0)
    tab.finger_move(board, 80.0, 80.0, finger: 2)
    tab.finger_up(finger: 2)
    tab.finger_move(board, 6.0, 6.0)
    tab.finger_up()
    expect spot_of(tab, "Tail") == (100.0, 100.0)
    expect spot_of(tab, "Left foreleg") == (6.0, 6.0) and score(tab) == 0.22204

    tab.click("Undo")
    expect score(tab) == 0.24166 and tab.is_disabled("Undo")
  })
}

test "a second finger in the editor leaves its stick alone" {
  play(() => {
    ann = ann_with_plate()
    (tab, canvas) = (ann.open_tab("/challenges/lizard/variation"), css(".canvas"))
    (head, tail) = (joint_spot(tab, 0), joint_spot(tab, 6))
    tab.finger_down(canvas, head.0, head.1)
    tab.finger_down(canvas, tail.0, tail.1, finger: 2)

    // The center is at (50, 34), and a length of 1 is drawn 21 long.
    tab.finger_move(canvas, 92.0, 34.0)
    for finger in [2, 1] { tab.finger_up(finger) }

    var expected = Starter.lizard.figure()
    expected.sticks[0].length = 2
    expected.sticks[0].heading = 90
    expect posted(tab, ann) == expected
  })
}
