// Scenes of a member moving a tip by its fields and the arrow keys, with the guides on.
import test_tabs
import server/scenarios
import ./club_helpers { ann_with_plate }
import ./main { play }
import ./page_helpers { score, set_field, spot_of }

with scenarios, test_tabs

test "Shift makes a finer step unless a grid is on, and a number off the square stops at its edge" {
  play(() => {
    tab = ann_with_plate().open_tab("/challenges/lizard/plates/1/arrange")
    tab.press_in("Move Head", "shift+down")
    expect spot_of(tab, "Head") == (100.0, 10.05)
    set_field(tab, "Down", "-5")
    expect spot_of(tab, "Head") == (100.0, 0.0)

    tab.type("Grid", "12 × 12 grid")
    tab.press_in("Move Left hind leg", "shift+right")
    expect spot_of(tab, "Left hind leg") == (50.0, 75.0)

    tab.type("Grid", "No grid")
    tab.type("Mirror", "Diagonal mirror")
    tab.press_in("Move Tail", "left")
    expect spot_of(tab, "Tail") == (99.5, 99.5)
    set_field(tab, "Across", "120")
    expect spot_of(tab, "Tail") == (100.0, 100.0)
  })
}

test "on the diagonal, a number that's typed for a tip with no twin sets both of its fields" {
  play(() => {
    tab = ann_with_plate().open_tab("/challenges/lizard/plates/1/arrange")
    tab.type("Mirror", "Diagonal mirror")
    tab.focus("Move Tail")
    set_field(tab, "Across", "80")
    expect spot_of(tab, "Tail") == (80.0, 80.0) and score(tab) == 0.14142
    set_field(tab, "Down", "0")
    expect spot_of(tab, "Tail") == (0.0, 0.0)

    tab.type("Grid", "8 × 8 grid")
    set_field(tab, "Across", "80")
    expect spot_of(tab, "Tail") == (75.0, 75.0)

    tab.type("Grid", "No grid")
    tab.type("Mirror", "Book mirror")
    set_field(tab, "Down", "80")
    expect spot_of(tab, "Tail") == (50.0, 80.0)
  })
}

test "on the diagonal, even the number that a field already shows sets the other" {
  play(() => {
    tab = ann_with_plate().open_tab("/challenges/lizard/plates/1/arrange")
    tab.type("Mirror", "Diagonal mirror")
    tab.focus("Move Head")
    set_field(tab, "Down", "10")
    expect spot_of(tab, "Head") == (10.0, 10.0)
    tab.click("Undo")
    expect spot_of(tab, "Head") == (100.0, 10.0) and tab.is_disabled("Undo")
  })
}

test "with any guides, a free tip goes to the number that's typed, or to the nearest grid line" (
  typings: [(Bool, Bool, u8); 3],
) {
  set_time_limit(2m)
  play(() => {
    tab = ann_with_plate().open_tab("/challenges/lizard/plates/1/arrange")
    for mirror in ["Diagonal mirror", "Book mirror", "No mirror"] {
      tab.type("Mirror", mirror)
      for (has_grid, is_across, amount) in typings {
        tab.type("Grid", if has_grid { "8 × 8 grid" } else { "No grid" })
        for (flap, has_twin) in [("Head", false), ("Left hind leg", true)] {
          tab.focus("Move {flap}")
          (field, typed) = (if is_across { "Across" } else { "Down" }, F64(amount % 101))

          // Elsewhere, the number that a field already shows moves nothing.
          sets_both = mirror == "Diagonal mirror" and not has_twin
          if tab.value(field) == "{typed}" and not sets_both { continue }
          set_field(tab, field, "{typed}")
          (across, down) = spot_of(tab, flap)
          if mirror == "Book mirror" and not has_twin {
            expect across == 50.0
            if is_across { continue }
          }

          wanted = if has_grid { (typed / 12.5).round() * 12.5 } else { typed }
          expect (if is_across { across } else { down }) == wanted
          if mirror == "Diagonal mirror" {
            expect spot_of(tab, if has_twin { "Right hind leg" } else { flap }) == (down, across)
          }
        }
      }
    }
  })
}
