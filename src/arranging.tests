// Scenes of a member arranging tips on the page. The square's viewBox is in percent.
import test_tabs { BrowserTab, css }
import server/scenarios { TestClient, becomes_true, wait }
import ../share/paper { points }
import ./account { joined }
import ./challenges { longer_tail, post_tadpole }
import ./main { play }
import ./plates { entering, kite }
import ./standings

with scenarios, test_tabs

fn drag(tab: BrowserTab, from: (F64, F64), to: (F64, F64)) {
  tab.point_at(css(".board"), from.0, from.1)
  tab.pointer_down()
  tab.point_at(css(".board"), to.0, to.1)
  tab.pointer_up()
}

// Ann enters the kite, and Bo opens it to start from.
fn borrowing() -> (TestClient, Text, BrowserTab) {
  (ann, bo) = (joined("ann"), joined("bo"))
  id = post_tadpole(ann)
  _ = ann.send(entering(id, kite))
  tab = bo.open_tab("/challenges/{id}/plates/1/arrange")
  (bo, id, tab)
}

test "the score and its limiting pair follow a drag, and the server agrees" {
  play(() => {
    (bo, id, tab) = borrowing()
    expect tab.texts(css(".pair")) == ["A Head B Left arm"]
    expect tab.is_visible("1 other pair is just as tight.")
    expect tab.texts(css(".verdict")) == ["Ties with the leader, who came first"]

    // The first is held by the side of its circle, and the second is dragged off the paper.
    drag(tab, (10.0, 10.0), (10.0, 30.0))
    drag(tab, (100.0, 0.0), (104.0, 40.0))

    // The right arm is now √(0.5² + 0.6²) from the tail, by way of three sticks.
    expect tab.texts(css(".pair")) == ["C Right arm D Tail"]
    expect tab.texts(css(".sum dd")) == ["0.78102", "4", "0.19526"]
    expect tab.count(css(".stick.marked")) == 3 and tab.count(css(".handle.limiting")) == 2
    expect ["x1", "y1", "x2", "y2"].filter_map(end => tab.attribute(css(".limit"), end))
      == ["100", "40", "50", "100"]
    expect tab.texts(css(".stats dd"))
      == ["0.19526", "2.4% smaller than the leader", "18.7 cm", "from a 24 cm sheet"]

    tab.click("Enter this plate")
    expect tab.is_visible("Started from plate 1 by ann") and tab.is_visible("0.19526")
    expect bo.send(Server.standings.plate(id, 2)).positions
      == points([(50, 0), (0, 20), (100, 40), (50, 100)])
  })
}

test "the arrow keys move a tip, and can take the lead" {
  play(() => {
    (_, _, tab) = borrowing()
    for _ in 0..10 {
      tab.press_in("Move Left arm", "down")
      tab.press_in("Move Right arm", "down")
    }

    // That's √(0.5² + 0.05²) ÷ 2.5.
    expect tab.texts(css(".score")) == ["0.20100"]
    expect tab.texts(css(".verdict")) == ["0.5% larger than the leader"]
  })
}

test "a plate is entered once, whatever the network does" {
  play(() => {
    (bo, id, tab) = borrowing()
    tab.set_network(each(:lost_request(1), :lost_reply(1), :repeat(5s)))
    tab.click("Enter this plate")
    wait(45s)
    expect bo.send(Server.challenges.one(id)).contest.plate_count == 2
  })
}

test "a member is told if the figure changed while they were arranging it" {
  play(() => {
    ann = joined("ann")
    id = post_tadpole(ann)
    tab = joined("bo").open_tab("/challenges/{id}")
    tab.click("Arrange the tips")
    _ = ann.send(Server.challenges.change(id, longer_tail()))
    expect becomes_true(2s, () => tab.texts(css(".length")).has("3"))
    wait(1s)
    tab.click("Enter this plate")
    expect tab.has_text(css("body"), "changed")
      and not ann.send(Server.challenges.one(id)).is_locked
    tab.click("Enter this plate")
    expect tab.is_visible("You've entered plate 1.")
  })
}
