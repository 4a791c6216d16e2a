// Scenes of a member pressing Tighten.
import test_tabs { BrowserTab, css }
import server/scenarios { wait }
import ../share/figure { Stick, tadpole }
import ../share/layouts { good_lizard, slack_starfish, tight_starfish }
import ../share/paper { in_percent, points }
import ../share/starters { Starter }
import ./account { joined }
import ./challenges
import ./club_helpers { post_tadpole, reshape }
import ./main { play }
import ./page_helpers {
  arranging, borrowing, drag, pin, pinned, report, score, spot_of, spots, tighten,
}
import ./standings

with scenarios, test_tabs

const stuck = "Tighten found nothing higher, so nothing moved."

const guided =
  "The guides are on, and Tighten found nothing higher that obeys them, so nothing moved."

fn arms(tab: BrowserTab) -> List<(F64, F64)> { spots(tab, Starter.starfish.figure()) }

test "Tighten is one step to undo, or none if nothing moved, and enters nothing" {
  play(() => {
    ann = joined("ann")
    (tab, has_grid) = (arranging(ann, :starfish, slack_starfish), each(false, true))
    if has_grid { tab.type("Grid", "8 × 8 grid") }
    expect tighten(tab) == "Tightened from 0.26517 to 0.35355."
      and arms(tab) == in_percent(tight_starfish)
    expect tighten(tab) == if has_grid { guided } else { stuck }
    tab.click("Undo")
    expect arms(tab) == in_percent(slack_starfish) and report(tab) == ""
    tab.click("Redo")
    expect arms(tab) == in_percent(tight_starfish)
    tab.reload()
    expect arms(tab) == in_percent(tight_starfish)
      and not ann.send(Server.challenges.one("starfish")).is_locked
  })
}

test "Tighten works round a pinned tip, which stays pinned until Start over" {
  play(() => {
    ann = joined("ann")
    tab = arranging(ann, :starfish, slack_starfish[..4] + points([(40, 50)]))
    pin(tab, "Arm 5")
    drag(tab, (40.0, 50.0), (50.0, 50.0))
    expect tighten(tab) == "Tightened from 0.23251 to 0.32016."
    tab.reload()
    for it in [tab, ann.open_tab("/challenges/starfish/arrange")] {
      expect pinned(it) == "E" and arms(it)[4] == (40.0, 50.0)
    }

    tab.click("Start over")
    expect pinned(tab) == ""
    tab.click("Undo")
    expect pinned(tab) == "E"
  })
}

test "a borrower tightens a plate without its pins, takes the lead and credits it" {
  play(() => {
    (ann, bo) = (joined("ann"), joined("bo"))
    hers = arranging(ann, :lizard, good_lizard)
    pin(hers, "Tail")
    hers.click("Enter this plate")
    original = ann.send(Server.standings.plate("lizard", 1))

    tab = bo.open_tab("/challenges/lizard/plates/1/arrange")
    tab.type("Grid", "8 × 8 grid")
    expect pinned(tab) == "" and tighten(tab) == guided and tab.is_disabled("Undo")
    tab.type("Grid", "No grid")
    expect tighten(tab).starts_with("Tightened from 0.24166") and score(tab) >= 0.249
    shown = score(tab)
    tab.click("Enter this plate")

    his = bo.send(Server.standings.plate("lizard", 2))
    expect his.score.value().round_to(5) == shown and his.standing?.place == 1
    expect tab.is_visible("Started from plate 1 by ann")
    kept = ann.send(Server.standings.plate("lizard", 1))
    expect kept.positions == original.positions and kept.score == original.score
  })
}

test "Tighten obeys the mirror, and the pins that it doubles" {
  play(() => {
    tab = arranging(joined("ann"), :stag_beetle)
    jaw = spot_of(tab, "Left jaw")
    tab.type("Mirror", "Book mirror")
    expect tighten(tab).starts_with("Tightened from 0.05856") and score(tab) >= 0.1
    expect spot_of(tab, "Abdomen").0 == 50.0

    tab.click("Start over")
    pin(tab, "Left jaw")
    expect tighten(tab) == guided
    tab.type("Mirror", "No mirror")
    expect tighten(tab).starts_with("Tightened from 0.05856") and spot_of(tab, "Left jaw") == jaw
  })
}

test "Tighten parts two tips on one spot once one is free, so that the plate can be entered" {
  play(() => {
    tab = arranging(joined("ann"), :starfish, points([(50, 50)]) + slack_starfish[1..])
    for flap in ["Arm 1", "Arm 5"] { pin(tab, flap) }
    expect tighten(tab) == stuck
    pin(tab, "Arm 1")
    expect tighten(tab).starts_with("Tightened from 0.00000") and score(tab) > 0.0
    tab.click("Enter this plate")
    expect tab.is_visible("You've entered plate 1.")
  })
}

// ## While it's working

const overtaken = "Something changed meanwhile, so Tighten stopped."

type Meanwhile = nudge | nudge_and_back | pin | undo | start_over | grid | mirror

test "whatever the member changes meanwhile wins, in this tab or another" {
  set_time_limit(2m)
  play(() => {
    (bo, id, tab) = borrowing()
    other = bo.open_tab("/challenges/{id}/plates/1/arrange")
    change = each(Meanwhile.all)
    hand = if change is :grid | :mirror or each(true, false) { tab } else { other }
    hand.press_in("Move Tail", "up")
    tab.click("Tighten")
    expect report(tab) == "Tightening…"
    match change {
      :nudge => hand.press_in("Move Tail", "up")
      :nudge_and_back => for key in ["up", "down"] { hand.press_in("Move Tail", key) }
      :pin => pin(hand, "Tail")
      :undo => hand.click("Undo")
      :start_over => hand.click("Start over")
      :grid => hand.type("Grid", "8 × 8 grid")
      :mirror => hand.type("Mirror", "Book mirror")
    }

    wait(1s)
    tail = match change {
      :nudge => 99.0
      :undo | :start_over => 100.0
      else => 99.5
    }

    expect report(tab) == overtaken
    for it in [tab, other] {
      expect spots(it, tadpole()) == [(50.0, 0.0), (0.0, 0.0), (100.0, 0.0), (50.0, tail)]
      expect pinned(it) == if change is :pin { "D" } else { "" }
    }
  })
}

test "a move in another tab wins, even if this one hasn't heard of it" {
  play(() => {
    (_, id, tab) = borrowing()
    tab.click("Tighten")
    moved = `[{"x":600,"y":1200,"flap":"Tail"}]`
    tab.store(:unsent, "arrangement/{id}/1", moved, is_heard: false)
    wait(1s)
    expect report(tab) == overtaken
    expect spots(tab, tadpole()) == [(50.0, 0.0), (0.0, 0.0), (100.0, 0.0), (1.0, 2.0)]
  })
}

test "Tighten doesn't overwrite another tab's move, even after a save of its own has failed" {
  play(() => {
    (_, id, tab) = borrowing()
    tab.set_storage_full(true)
    tab.press_in("Move Tail", "up")
    tab.set_storage_full(false)
    tab.click("Tighten")
    moved = `[{"x":600,"y":1200,"flap":"Tail"}]`
    tab.store(:unsent, "arrangement/{id}/1", moved, is_heard: false)
    wait(1s)
    expect tab.stored(:unsent, "arrangement/{id}/1") == moved
  })
}

test "a tip that's in the member's hand isn't taken out of it" {
  play(() => {
    (_, _, tab) = borrowing()
    tab.point_at(css(".board"), 50.0, 100.0)
    tab.pointer_down()
    tab.press_in("Tighten", "enter")
    wait(1s)
    tab.point_at(css(".board"), 50.0, 90.0)
    tab.pointer_up()
    expect spots(tab, tadpole()) == [(50.0, 0.0), (0.0, 0.0), (100.0, 0.0), (50.0, 90.0)]
  })
}

test "picking a tip or typing a caption doesn't stop it, and nor does a full device" {
  play(() => {
    (_, _, tab) = borrowing()
    tab.set_storage_full(each(false, true))
    tab.press_in("Move Tail", "up")
    tab.click("Tighten")
    tab.focus("Move Head")
    tab.type("Caption", "Tighter")
    wait(1s)
    expect report(tab).starts_with("Tightened from 0.20000") and score(tab) > 0.2
  })
}

test "of two tabs that press it at once, one tightens and the other follows" {
  play(() => {
    (bo, id, tab) = borrowing()
    other = bo.open_tab("/challenges/{id}/plates/1/arrange")
    for it in [tab, other] { it.click("Tighten") }
    wait(1s)
    expect spots(tab, tadpole()) == spots(other, tadpole()) and score(tab) > 0.2
    expect [tab, other].count(it => it.is_enabled("Undo")) == 1
  })
}

test "a report is about the figure that's shown" {
  play(() => {
    ann = joined("ann")
    id = post_tadpole(ann)
    tab = ann.open_tab("/challenges/{id}/arrange")
    said = tighten(tab)
    _ = post_tadpole(ann)
    wait(2s)
    expect said.starts_with("Tightened") and report(tab) == said
    reshape(ann, id, tadpole().sticks + [Stick { name: "Fin", length: 1 }])
    expect report(tab) == ""
  })
}

test "a mirror that's in its way can be turned off, even once the twins have gone" {
  play(() => {
    ann = joined("ann")
    id = post_tadpole(ann)
    tab = ann.open_tab("/challenges/{id}/arrange")
    tab.type("Mirror", "Book mirror")
    reshape(ann, id, Starter.starfish.figure().sticks)
    expect tighten(tab) == guided
    tab.type("Mirror", "No mirror")
    expect tighten(tab).starts_with("Tightened")
  })
}
