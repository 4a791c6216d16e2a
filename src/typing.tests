// Scenes of a member typing a tip's position with the guides on.
import test_tabs
import server/scenarios
import ./designing { set_field }
import ./main { play }
import ./pinning { spot_of }
import ./tightening { score }
import ./trying { ann_with_plate }

with scenarios, test_tabs

test "on the diagonal, a number that's typed for a tip with no twin sets both of its fields" {
  play(() => {
    tab = ann_with_plate().open_tab("/challenges/lizard/plates/1/arrange")
    tab.type("Mirror", "Diagonal mirror")
    tab.focus("Move Tail")
    set_field(tab, "Across", "80")
    expect spot_of(tab, "Tail") == (80.0, 80.0) and score(tab) == 0.14142
    set_field(tab, "Down", "0")
    expect spot_of(tab, "Tail") == (0.0, 0.0)

    tab.type("Grid", "8 × 8 grid")
    set_field(tab, "Across", "80")
    expect spot_of(tab, "Tail") == (75.0, 75.0)

    tab.type("Grid", "No grid")
    tab.type("Mirror", "Book mirror")
    set_field(tab, "Down", "80")
    expect spot_of(tab, "Tail") == (50.0, 80.0)
  })
}
