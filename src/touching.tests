// Scenes of a member at a touch screen, on the square and in the figure editor.
import test_tabs { BrowserTab, css }
import server/scenarios
import ../share/starters { Starter }
import ./designing { posted }
import ./main { play }
import ./pinning { spot_of }
import ./trying { ann_with_plate }

with scenarios, test_tabs

fn has_notice(tab: BrowserTab) -> Bool { tab.texts(css("[role=alert]")).any(it => it != "") }

test "what's typed for a joint is kept when another is tapped" {
  play(() => {
    ann = ann_with_plate()
    tab = ann.open_tab("/challenges/lizard/variation")
    tab.tap("Select Tail")
    tab.type("Length", "2")
    tab.tap("Select Head")
    tab.type("Name", "Snout")
    tab.tap("Select Left foreleg")
    expect tab.value("Name") == "Left foreleg" and not has_notice(tab)

    var expected = Starter.lizard.figure()
    expected.sticks[0].name = "Snout"
    expected.sticks[6].length = 2
    expect posted(tab, ann) == expected
  })
}

test "what's typed for a tip is kept when another is tapped" {
  play(() => {
    tab = ann_with_plate().open_tab("/challenges/starfish/arrange")
    tab.tap("Move Arm 1")
    tab.type("Across", "0")
    tab.tap("Move Arm 2")
    (across, down) = spot_of(tab, "Arm 1")
    expect (across, down.round_to(2)) == (0.0, 11.96)
    expect tab.attribute("Move Arm 2", "aria-pressed") == "true" and not has_notice(tab)
    expect (tab.value("Across"), tab.value("Down")) == ("90", "41.02")
  })
}
