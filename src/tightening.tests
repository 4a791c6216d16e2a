// Scenes of a member pressing Tighten.
import test_tabs { BrowserTab, css }
import server/scenarios { becomes_true }
import ./account { joined }
import ./arranging { arranging, drag }
import ./challenges
import ./main { play }
import ./pinning { pin, pinned, spot_of }
import ./standings

with scenarios, test_tabs

const starfish: [(F64, F64)] = [(12.5, 12.5), (87.5, 12.5), (87.5, 87.5), (12.5, 87.5), (50, 50)]
const tight_starfish: [(F64, F64)] = [(0, 0), (100, 0), (100, 100), (0, 100), (50, 50)]
const lizard: [(F64, F64)] = [(100, 10), (0, 0), (50, 0), (45, 75), (0, 100), (100, 100)]

const stuck = "Tighten found nothing higher, so nothing moved."

const guided =
  "The guides are on, and Tighten found nothing higher that obeys them, so nothing moved."

fn report(tab: BrowserTab) -> Text { tab.texts(css(".tighten p")).join("") }

fn tighten(tab: BrowserTab) -> Text {
  tab.click("Tighten")
  expect becomes_true(1s, () => report(tab) != "Tightening…")
  report(tab)
}

fn score(tab: BrowserTab) -> F64 { tab.texts(css(".score"))[0].to_float() else never }

fn arms(tab: BrowserTab) -> List<(F64, F64)> { List.filled_by(5, i => spot_of(tab, "Arm {i + 1}")) }

test "Tighten is one step to undo, or none if nothing moved, and enters nothing" {
  play(() => {
    ann = joined("ann")
    (tab, has_grid) = (arranging(ann, :starfish, starfish), each(false, true))
    if has_grid { tab.type("Grid", "8 × 8 grid") }
    expect tighten(tab) == "Tightened from 0.26517 to 0.35355." and arms(tab) == tight_starfish
    expect tighten(tab) == if has_grid { guided } else { stuck }
    tab.click("Undo")
    expect arms(tab) == starfish and report(tab) == ""
    tab.click("Redo")
    expect arms(tab) == tight_starfish
    tab.reload()
    expect arms(tab) == tight_starfish and not ann.send(Server.challenges.one("starfish")).is_locked
  })
}

test "Tighten works round a pinned tip, which stays pinned until Start over" {
  play(() => {
    ann = joined("ann")
    tab = arranging(ann, :starfish, starfish[..4] + [(40.0, 50.0)])
    pin(tab, "Arm 5")
    drag(tab, (40.0, 50.0), (50.0, 50.0))
    expect tighten(tab) == "Tightened from 0.23251 to 0.32016."
    tab.reload()
    for it in [tab, ann.open_tab("/challenges/starfish/arrange")] {
      expect pinned(it) == "E" and arms(it)[4] == (40.0, 50.0)
    }

    tab.click("Start over")
    expect pinned(tab) == ""
    tab.click("Undo")
    expect pinned(tab) == "E"
  })
}

test "a borrower tightens a plate without its pins, takes the lead and credits it" {
  play(() => {
    (ann, bo) = (joined("ann"), joined("bo"))
    hers = arranging(ann, :lizard, lizard)
    pin(hers, "Tail")
    hers.click("Enter this plate")
    original = ann.send(Server.standings.plate("lizard", 1))

    tab = bo.open_tab("/challenges/lizard/plates/1/arrange")
    tab.type("Grid", "8 × 8 grid")
    expect pinned(tab) == "" and tighten(tab) == guided and tab.is_disabled("Undo")
    tab.type("Grid", "No grid")
    expect tighten(tab).starts_with("Tightened from 0.24166") and score(tab) >= 0.249
    shown = score(tab)
    tab.click("Enter this plate")

    his = bo.send(Server.standings.plate("lizard", 2))
    expect his.score.value().round_to(5) == shown and his.standing?.place == 1
    expect tab.is_visible("Started from plate 1 by ann")
    kept = ann.send(Server.standings.plate("lizard", 1))
    expect kept.positions == original.positions and kept.score == original.score
  })
}

test "Tighten obeys the mirror, and the pins that it doubles" {
  play(() => {
    tab = arranging(joined("ann"), :stag_beetle)
    jaw = spot_of(tab, "Left jaw")
    tab.type("Mirror", "Book mirror")
    expect tighten(tab).starts_with("Tightened from 0.05856") and score(tab) >= 0.1
    expect spot_of(tab, "Abdomen").0 == 50.0

    tab.click("Start over")
    pin(tab, "Left jaw")
    expect tighten(tab) == guided
    tab.type("Mirror", "No mirror")
    expect tighten(tab).starts_with("Tightened from 0.05856") and spot_of(tab, "Left jaw") == jaw
  })
}

test "Tighten parts two tips on one spot once one is free, so that the plate can be entered" {
  play(() => {
    tab = arranging(joined("ann"), :starfish, [(50.0, 50.0)] + starfish[1..])
    for flap in ["Arm 1", "Arm 5"] { pin(tab, flap) }
    expect tighten(tab) == stuck
    pin(tab, "Arm 1")
    expect tighten(tab).starts_with("Tightened from 0.00000") and score(tab) > 0.0
    tab.click("Enter this plate")
    expect tab.is_visible("You've entered plate 1.")
  })
}
