// Scenes of a member pinning tips.
import test_tabs { css }
import server/scenarios { wait }
import ../share/figure { Stick, tadpole }
import ./account { joined }
import ./club_helpers { ann_with_plate, post_tadpole, reshape }
import ./main { play }
import ./page_helpers {
  arranging, begin_drag, borrowing, drag, end_drag, pin, pinned, put, spot_of,
}

with scenarios, test_tabs

test "a pinned tip can be picked, but not dragged, nudged or typed over" {
  play(() => {
    (_, _, tab) = borrowing()
    drag(tab, (0.0, 0.0), (0.0, 0.0))
    tab.click("Pin")
    expect pinned(tab) == "B" and tab.attribute("Move Left arm", "aria-description") == "Pinned"

    drag(tab, (50.0, 100.0), (50.0, 90.0))
    drag(tab, (0.0, 0.0), (20.0, 30.0))
    tab.press_in("Move Left arm", "down")
    expect tab.attribute("Down", "readonly") is not none
    for key in ["2", "enter"] { tab.press_in("Down", key) }
    expect spot_of(tab, "Left arm") == (0.0, 0.0) and spot_of(tab, "Tail") == (50.0, 90.0)

    tab.click("Unpin")
    drag(tab, (0.0, 0.0), (20.0, 30.0))
    expect pinned(tab) == "" and spot_of(tab, "Left arm") == (20.0, 30.0)
  })
}

test "a tip can be pinned by touch" {
  play(() => {
    (_, _, tab) = borrowing()
    tab.finger_down(css(".board"), 100.0, 0.0)
    tab.finger_up()
    tab.tap("Pin")
    expect pinned(tab) == "C"
  })
}

test "with a mirror on, a pinned tip's twin is held too" {
  play(() => {
    tab = arranging(joined("ann"), :stag_beetle)
    (left, right) = (spot_of(tab, "Left jaw"), spot_of(tab, "Right jaw"))
    tab.type("Mirror", "Book mirror")
    pin(tab, "Left jaw")
    drag(tab, right, (90.0, 5.0))
    expect tab.is_visible("Held by its twin's pin") and tab.count(css(".held")) == 2
    expect spot_of(tab, "Right jaw") == right

    tab.type("Mirror", "No mirror")
    drag(tab, right, (90.0, 5.0))
    expect spot_of(tab, "Right jaw") == (90.0, 5.0) and spot_of(tab, "Left jaw") == left
  })
}

test "pinning, unpinning and starting over are steps to undo, even if no tip has moved" {
  play(() => {
    (_, _, tab) = borrowing()
    for flap in ["Head", "Tail", "Head"] { pin(tab, flap) }
    tab.press_in("Move Head", "ctrl+p")
    tab.click("Start over")
    for letters in ["", "D", "AD", "A"] {
      expect pinned(tab) == letters
      tab.click("Undo")
    }

    expect pinned(tab) == "" and tab.is_disabled("Undo") and tab.is_disabled("Start over")
  })
}

test "a pin in the middle of a drag puts the tip down, and is a second step to undo" {
  play(() => {
    tab = ann_with_plate().open_tab("/challenges/lizard/plates/1/arrange")
    begin_drag(tab, (0.0, 0.0), (6.0, 6.0))
    tab.press("p")
    end_drag(tab, (20.0, 20.0))
    expect spot_of(tab, "Left foreleg") == (6.0, 6.0) and pinned(tab) == "B"
    tab.click("Undo")
    expect spot_of(tab, "Left foreleg") == (6.0, 6.0) and pinned(tab) == ""
    tab.click("Undo")
    expect spot_of(tab, "Left foreleg") == (0.0, 0.0)
  })
}

test "pins show in every tab and outlast a reload, but aren't entered" {
  play(() => {
    (bo, id, tab) = borrowing()
    other = bo.open_tab("/challenges/{id}/plates/1/arrange")
    pin(tab, "Tail")
    other.press_in("Move Head", "down")
    tab.reload()
    expect pinned(tab) == "D" and pinned(other) == "D"

    tab.click("Enter this plate")
    expect pinned(other) == ""
    tab.visit("/challenges/{id}/plates/2/arrange")
    expect pinned(tab) == "" and spot_of(tab, "Head") == (50.0, 0.5)
  })
}

test "a pin that's made while an entry is on its way is kept" {
  play(() => {
    (_, id, tab) = borrowing()
    tab.set_network(:late_request(5s))
    tab.click("Enter this plate")
    pin(tab, "Tail")
    tab.set_network(:ok)
    wait(10s)
    tab.visit("/challenges/{id}/plates/1/arrange")
    expect pinned(tab) == "D"
  })
}

test "a pin stays with its flap's name, and goes for good with that name" {
  play(() => {
    ann = joined("ann")
    id = post_tadpole(ann)
    tab = joined("bo").open_tab("/challenges/{id}/arrange")
    put(tab, "Tail", "3", "4")
    for flap in ["Head", "Tail"] { pin(tab, flap) }

    // The head is renamed, and a fin takes the tail's place in the list.
    sticks = tadpole().sticks
    (nose, fin) = (Stick { ..sticks[0], name: "Nose" }, Stick { name: "Fin", length: 1 })
    reshape(ann, id, [nose] + sticks[1..4] + [fin, sticks[4]])
    if each(false, true) { tab.reload() }
    expect pinned(tab) == "E" and spot_of(tab, "Tail") == (3.0, 4.0)

    reshape(ann, id, sticks)
    expect pinned(tab) == "D"
  })
}
