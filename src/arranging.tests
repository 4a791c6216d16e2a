// Scenes of a member arranging tips on the page.
import test_tabs { BrowserTab, css }
import server/scenarios { becomes_true, wait }
import ../share/figure { Stick, tadpole }
import ../share/layouts { kite }
import ../share/paper { Point, points }
import ./account { joined }
import ./challenges
import ./club_helpers { ann_with_plate, longer_tail, post_tadpole, reshape }
import ./main { play }
import ./page_helpers { arranging, begin_drag, borrowing, drag, end_drag, put, spot_of }
import ./standings

with scenarios, test_tabs

test "the score and its limiting pair follow a drag, and the server agrees" {
  play(() => {
    (bo, id, tab) = borrowing()
    expect tab.texts(css(".pair")) == ["A Head B Left arm"]
    expect tab.is_visible("1 other pair is just as tight.")
    expect tab.texts(css(".verdict")) == ["Ties with the leader, who came first"]

    // The first is picked up by the side of its circle, and the second is dragged off the paper.
    drag(tab, (10.0, 10.0), (10.0, 30.0))
    drag(tab, (100.0, 0.0), (104.0, 40.0))

    // The right arm is now √(0.5² + 0.6²) from the tail, by way of three sticks.
    expect tab.texts(css(".pair")) == ["C Right arm D Tail"]
    expect tab.texts(css(".sum dd")) == ["0.78102", "4", "0.19526"]
    expect tab.count(css(".stick.marked")) == 3 and tab.count(css(".handle.limiting")) == 2
    expect ["x1", "y1", "x2", "y2"].filter_map(end => tab.attribute(css(".limit"), end))
      == ["100", "40", "50", "100"]
    expect tab.texts(css(".stats dd"))
      == ["0.19526", "2.4% smaller than the leader", "18.7 cm", "from a 24 cm sheet"]

    tab.type("Caption", "Arms lowered")
    tab.click("Enter this plate")
    expect tab.is_visible("Arms lowered")
    expect tab.is_visible("Started from plate 1 by ann") and tab.is_visible("0.19526")
    expect bo.send(Server.standings.plate(id, 2)).positions
      == points([(50, 0), (0, 20), (100, 40), (50, 100)])
  })
}

test "every pair that ties for the score gets a red line" {
  play(() => {
    (_, _, tab) = borrowing()
    expect tab.count(css(".limit")) == 2
    for arm in [0, 100] {
      expect tab.count(css(".limit[x1='50'][y1='0'][x2='{arm}'][y2='0']")) == 1
    }

    expect tab.count(css(".handle.limiting")) == 3
    expect tab.attribute(css(".handle:not(.limiting)"), "aria-label") == "Move Tail"
  })
}

test "the arrow keys move a tip, and can take the lead" {
  play(() => {
    (_, _, tab) = borrowing()
    for _ in 0..10 {
      tab.press_in("Move Left arm", "down")
      tab.press_in("Move Right arm", "down")
    }

    // That's √(0.5² + 0.05²) ÷ 2.5.
    expect tab.texts(css(".score")) == ["0.20100"]
    expect tab.texts(css(".verdict")) == ["0.5% larger than the leader"]
  })
}

test "a plate is entered once, whatever the network does" {
  play(() => {
    (bo, id, tab) = borrowing()
    tab.set_network(each(:lost_request(1), :lost_reply(1), :repeat(5s)))
    tab.click("Enter this plate")
    wait(45s)
    expect bo.send(Server.challenges.one(id)).contest.plate_count == 2
  })
}

test "a member is told if the figure changed while they were arranging it" {
  play(() => {
    ann = joined("ann")
    id = post_tadpole(ann)
    tab = joined("bo").open_tab("/challenges/{id}")
    tab.click("Arrange the tips")
    _ = ann.send(Server.challenges.change(id, longer_tail()))
    expect becomes_true(2s, () => tab.texts(css(".length")).has("3"))
    wait(1s)
    tab.click("Enter this plate")
    expect tab.has_text(css("body"), "changed")
      and not ann.send(Server.challenges.one(id)).is_locked
    tab.click("Enter this plate")
    expect tab.is_visible("You've entered plate 1.")
  })
}

fn left_arm(tab: BrowserTab) -> (Text, Text) {
  tab.focus("Move Left arm")
  (tab.value("Across"), tab.value("Down"))
}

test "a whole drag is one step to undo, and so is starting over" {
  play(() => {
    (_, _, tab) = borrowing()
    drag(tab, (0.0, 0.0), (10.0, 40.0))
    tab.click("Start over")
    expect left_arm(tab) == ("0", "0")
    tab.press("ctrl+z")
    expect left_arm(tab) == ("10", "40")
    tab.click("Undo")
    expect left_arm(tab) == ("0", "0") and tab.is_disabled("Undo")
    tab.click("Redo")
    expect left_arm(tab) == ("10", "40")
  })
}

test "an undo in the middle of a drag puts the tip down, and then takes that step back" {
  play(() => {
    tab = ann_with_plate().open_tab("/challenges/lizard/plates/1/arrange")
    begin_drag(tab, (0.0, 0.0), (6.0, 6.0))
    tab.press("ctrl+z")
    end_drag(tab, (20.0, 20.0))
    expect spot_of(tab, "Left foreleg") == (0.0, 0.0)
    tab.click("Redo")
    expect spot_of(tab, "Left foreleg") == (6.0, 6.0)
  })
}

// Its right wing is at (40.2, 100).
const crane =
  points([(0, 0), (40, 0), (0, 100)]) + [Point { x: 24_120, y: 60_000 }] + points([(100, 50)])

fn lines(tab: BrowserTab) -> (Int, Int) { (tab.count(css(".limit")), tab.count(css(".tight"))) }

test "a pair that's within half a percent of the score gets a thin line, unless it ties" {
  play(() => {
    tab = arranging(joined("ann"), :crane, crane)
    expect tab.texts(css(".score")) == ["0.20000"] and lines(tab) == (1, 1)
    expect tab.count(css(".limit[x1='0'][y1='0'][x2='40'][y2='0']")) == 1
    expect tab.count(css(".tight[x1='0'][y1='100'][x2='40.2'][y2='100']")) == 1
    put(tab, "Right wing", "40.21", "100")
    expect lines(tab) == (1, 0)
    put(tab, "Right wing", "40", "100")
    expect lines(tab) == (2, 0)
  })
}

test "a plate's own page draws and lists its tight pairs, on paper too" {
  play(() => {
    tab = arranging(joined("ann"), :crane, crane)
    tab.click("Enter this plate")
    expect lines(tab) == (1, 0)
    tab.click("Plate 1")
    for is_printing in [false, true] {
      tab.set_printing(is_printing)
      expect lines(tab) == (1, 1)
      expect tab.texts(css(".tight-pairs li")) == ["C Left wing and D Right wing"]
    }
  })
}

test "of two tips whose marks overlap, a drag takes the one that was pressed" {
  play(() => {
    (_, _, tab) = borrowing()
    put(tab, "Tail", "0", "4")
    drag(tab, (0.0, 1.0), (20.0, 31.0))
    expect left_arm(tab) == ("20", "30")
  })
}

// The presses go along the line through both tips, from outside their marks to where they overlap.
test "a drag moves the nearest tip as far as the pointer goes, and no other" {
  set_time_limit(2m)
  play(() => {
    (_, _, tab) = borrowing()
    tips = [("Left arm", 40), ("Tail", 40 + each(-3, 5))]
    for (flap, across) in tips { put(tab, flap, "{across}", "50") }
    for press in 34..=46 by 2 {
      drag(tab, (F64(press), 50.0), (F64(press), 70.0))
      nearest = tips.min_by(((_, across)) => (across - press).abs())?.0
      for (flap, across) in tips {
        tab.focus("Move {flap}")
        expect tab.value("Across") == "{across}"
        expect tab.value("Down") == if flap == nearest { "70" } else { "50" }
      }

      tab.click("Undo")
    }
  })
}

test "the grid and the mirror guide a move" {
  play(() => {
    (_, _, tab) = borrowing()
    tab.type("Grid", "8 × 8 grid")
    tab.type("Mirror", "Book mirror")
    tab.press_in("Move Right arm", "left")
    expect left_arm(tab) == ("12.5", "0")

    tab.type("Mirror", "Diagonal mirror")
    for _ in 0..2 { tab.press_in("Move Tail", "up") }
    expect (tab.value("Across"), tab.value("Down")) == ("50", "50")
  })
}

test "unfinished work outlasts a reload, and stays with the plate that it's borrowed from" {
  play(() => {
    (_, id, tab) = borrowing()
    tab.focus("Move Left arm")
    tab.type("Down", "33.25")
    tab.press("enter")
    tab.visit("/challenges/{id}/arrange")
    expect tab.is_disabled("Start over")
    tab.visit("/challenges/{id}/plates/1/arrange")
    expect left_arm(tab) == ("0", "33.25")

    tab.click("Enter this plate")
    tab.visit("/challenges/{id}/plates/1/arrange")
    expect left_arm(tab) == ("0", "0")
  })
}

test "a move in a tab that was left open doesn't erase the work done in another" {
  play(() => {
    (bo, id, forgotten) = borrowing()
    tab = bo.open_tab("/challenges/{id}/plates/1/arrange")
    tab.press_in("Move Left arm", "down")
    forgotten.press_in("Move Tail", "up")
    tab.reload()
    expect left_arm(tab) == ("0", "0.5")
  })
}

test "a move that's made while an entry is on its way is kept" {
  play(() => {
    (bo, id, tab) = borrowing()
    tab.set_network(:late_request(5s))
    tab.click("Enter this plate")
    tab.press_in("Move Left arm", "down")
    tab.set_network(:ok)
    wait(10s)
    expect bo.send(Server.standings.plate(id, 2)).positions == kite
    tab.visit("/challenges/{id}/plates/1/arrange")
    expect left_arm(tab) == ("0", "0.5")
  })
}

type Gesture = lower_left_arm | lower_right_arm | undo | reload
data Turn { is_second_tab: Bool, gesture: Gesture }

fn arm_heights(tab: BrowserTab) -> List<F64> {
  ["Move Left arm", "Move Right arm"].map(arm => {
    tab.focus(arm)
    tab.value("Down").to_float() else never
  })
}

test "two tabs work on one arrangement, and each can only undo its own latest moves" (
  turns: [Turn; 6],
) {
  set_time_limit(2m)
  play(() => {
    (bo, id, first) = borrowing()
    tabs = [first, bo.open_tab("/challenges/{id}/plates/1/arrange")]

    // Each move is its tab and its arm. Those before `settled` can't be undone any more.
    var moves = List<(Int, Int)>(), settled = 0
    for turn in turns {
      at = if turn.is_second_tab { 1 } else { 0 }
      moved_last = moves.last()?.0 == at
      match turn.gesture {
        :lower_left_arm | :lower_right_arm => {
          tabs[at].press_in(["Move Left arm", "Move Right arm"][Int(turn.gesture)], "down")
          if not moved_last { settled = moves.size }
          moves.push((at, Int(turn.gesture)))
        }
        :undo => {
          tabs[at].press_in("Move Head", "ctrl+z")
          if moved_last and moves.size > settled { _ = moves.pop() }
        }
        :reload => {
          tabs[at].reload()
          if moved_last { settled = moves.size }
        }
      }

      expected = [0, 1].map(arm => 0.5 * F64(moves.count(it => it.1 == arm)))
      for tab in tabs { expect arm_heights(tab) == expected }
    }
  })
}

// ## When the author changes the figure

test "unfinished work outlasts a new flap, even one that takes another's place in the list" {
  play(() => {
    ann = joined("ann")
    id = post_tadpole(ann)
    tab = joined("bo").open_tab("/challenges/{id}/arrange")
    put(tab, "Left arm", "1", "2")
    tab.type("Caption", "Wide arms")

    (fin, sticks) = (Stick { name: "Fin", length: 1, heading: 45 }, tadpole().sticks)
    reshape(ann, id, each(sticks + [fin], [sticks[1], sticks[2], fin, sticks[3], sticks[4]]))
    expect left_arm(tab) == ("1", "2") and tab.value("Caption") == "Wide arms"
    tab.click("Enter this plate")
    expect tab.has_text(css("body"), "changed")
      and not ann.send(Server.challenges.one(id)).is_locked
  })
}

test "the focus stays with the selected tip when a new flap takes its place in the list" {
  play(() => {
    ann = joined("ann")
    id = post_tadpole(ann)
    tab = ann.open_tab("/challenges/{id}/arrange")
    tab.focus("Move Tail")
    sticks = tadpole().sticks
    reshape(ann, id, sticks[..4] + [Stick { name: "Fin", length: 1 }, sticks[4]])
    expect tab.is_focused("Move Tail") and tab.attribute("Move Tail", "aria-pressed") == "true"
  })
}

type Revision = add(u8) | remove(u8) | rename(u8) | lengthen(u8)

test "a tip stays where it was put for as long as its flap is in the figure" (
  revisions: [(Revision, Bool); 3],
) {
  set_time_limit(2m)
  play(() => {
    ann = joined("ann")
    id = post_tadpole(ann)
    var sticks = List.filled_by(5, i => Stick { name: "Leg {i}", length: 1, heading: i * 50 })
    reshape(ann, id, sticks)

    // This is how far across each stick's tip is, which is different for each.
    var across = List.filled_by(5, i => Text("{i}"))
    tab = ann.open_tab("/challenges/{id}/arrange")
    for i, stick in sticks { put(tab, stick.name, across[i], "50") }

    for turn, (revision, reloads) in revisions {
      name: Text = "Fin {turn}"
      (:add(pick) | :remove(pick) | :rename(pick) | :lengthen(pick)) = revision
      at = Int(pick) % sticks.size
      match revision {
        :add(_) => {
          sticks.insert(at, Stick { name, length: 1 })
          across.insert(at, "{turn + 10}")
        }
        :remove(_) => _ = (sticks.remove(at), across.remove(at))
        :rename(_) => sticks[at].name = name
        :lengthen(_) => sticks[at].length += 1
      }

      reshape(ann, id, sticks)
      if reloads { tab.reload() }
      if revision is :add(_) { put(tab, name, across[at], "50") }
      for i, stick in sticks {
        tab.focus("Move {stick.name}")
        expect tab.value("Across") == across[i]
      }

      tab.press("down")  // She goes on working between one revision and the next.
    }
  })
}
