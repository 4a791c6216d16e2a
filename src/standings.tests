import tasks
import test_tabs { css, open_tab }
import server/scenarios { TestClient, becomes_true }
import ../share/figure { center, figure_of }
import ../share/layouts { corners, equal_to_kite, good_lizard, kite }
import ../share/paper { in_percent, points }
import ../share/starters { Starter }
import ./account { joined, sign_in_by_form }
import ./challenges
import ./club_helpers { entering, post_figure, post_tadpole }
import ./main { play }
import ./page_helpers { put, score }
import ./plates

with scenarios

// Each plate's number and place.
fn places(
  member: TestClient,
  id: Str,
  showing: Showing = :every_plate,
  wanted: Int = 1,
) -> List<(Int, Int?)> {
  member.send(Server.standings.page(id, showing, wanted)).plates
    .map(it => (it.number, it.standing?.place))
}

test "a higher score stands ahead, and a tie goes to the earlier entry" {
  play(() => {
    (ann, bo) = (joined("ann"), joined("bo"))
    id = post_tadpole(ann)
    _ = bo.send(entering(id, kite))
    _ = ann.send(entering(id, equal_to_kite))
    _ = bo.send(entering(id, corners))
    _ = ann.send(entering(id, kite))
    expect places(ann, id) == [(3, 1), (1, 2), (2, 3), (4, 4)]
    expect places(ann, id, :best_of_each) == [(3, 1), (2, 3)]
  })
}

test "a withdrawn plate leaves the standings, until its maker puts it back" {
  play(() => {
    (ann, bo) = (joined("ann"), joined("bo"))
    id = post_tadpole(ann)
    ann.send(Server.plates.set_withdrawn(id, ann.send(entering(id, corners)), true))
    _ = bo.send(entering(id, corners))
    expect places(bo, id) == [(2, 1)] and places(ann, id, :mine) == [(1, none)]
    listed = bo.send(Server.challenges.list(1)).challenges
    expect listed[0].contest.plate_count == 1 and listed[0].contest.leader?.maker == "bo"

    ann.send(Server.plates.set_withdrawn(id, 1, false))
    expect places(bo, id) == [(1, 1), (2, 2)]
  })
}

test "of members who enter one arrangement at once, the first wins and the rest credit them" {
  play(() => {
    members = ["ann", "bo", "cy"].map(name => joined(name))
    id = post_tadpole(members[0])
    simulate(only: [], () => {
      expect tasks.map_index(3, i => members[i].send(entering(id, corners))).sorted() == [1, 2, 3]
    })

    shown = members[0].send(Server.standings.page(id, :every_plate, 1)).plates
    expect shown.map(it => (it.number, it.credits.first()?.number)) == [(1, none), (2, 1), (3, 1)]
  })
}

test "each page goes on from the one before, and any page number gets a page" {
  play(() => {
    ann = joined("ann")
    id = post_tadpole(ann)
    expect places(ann, id).is_empty()
    for _ in 0..13 { _ = ann.send(entering(id, kite)) }
    expect places(ann, id, wanted: -4).map(it => it.0) == List.filled_by(12, i => i + 1)
    expect places(ann, id, wanted: 2) == [(13, 13)]
    expect places(ann, id, wanted: 99) == [(13, 13)]
  })
}

// ## Through the page

test "README.md's example leads from signing in to a first plate in the standings" with test_tabs {
  play(() => {
    tab = open_tab("/")
    sign_in_by_form(tab, "admin", "a-password")
    for link in ["Load the starting challenges", "Lizard", "Arrange the tips"] { tab.click(link) }
    for place, (across, down) in in_percent(good_lizard) {
      put(tab, Starter.lizard.figure().flap_names()[place], "{across}", "{down}")
    }

    expect score(tab) == 0.24166
    tab.click("Enter this plate")
    expect tab.texts(css(".plate header")) == ["1st Plate 1 Admin Yours"]
    expect tab.texts(css(".plate dd")) == ["0.24166", "20.3 cm"]
  })
}

test "the first screen follows who leads each challenge" with test_tabs {
  play(() => {
    (ann, bo) = (joined("ann"), joined("bo"))
    id = post_tadpole(ann)
    tab = ann.open_tab("/")
    expect tab.is_visible("Open for its first plate")
    _ = bo.send(entering(id, corners))
    _ = ann.send(entering(id, kite))
    expect becomes_true(2s, () => tab.is_visible("2 plates"))
    expect tab.is_visible("bo leads with 0.25000")
    expect tab.attribute(css("circle.river"), "r") == "62.5" and tab.count(css("circle.flap")) == 4
  })
}

test "the standings show each plate's place, score, margin and credit" with test_tabs {
  play(() => {
    (ann, bo) = (joined("ann"), joined("bo"))
    id = post_tadpole(ann)
    _ = ann.send(entering(id, kite))
    _ = bo.send(entering(id, equal_to_kite))
    _ = bo.send(entering(id, corners, started_from: 1))
    _ = ann.send(entering(id, corners))

    tab = ann.open_tab("/challenges/{id}")
    expect tab.texts(css(".plate header"))
      == ["1st Plate 3 bo", "2nd Plate 4 ann Yours", "3rd Plate 1 ann Yours", "4th Plate 2 bo"]
    expect tab.texts(css(".plate .score")) == ["0.25000", "0.25000", "0.20000", "0.20000"]
    expect tab.texts(css(".margin")) == [
      "The one to beat",
      "Ties with 1st, but came later",
      "20.0% smaller than the leader",
      "Ties with 3rd, but came later",
    ]
    expect tab.texts(css(".credit")) == ["Started from plate 1 by ann", "Matches plate 3 by bo"]

    tab.click("Mine")
    expect tab.texts(css(".plate h3")) == ["Plate 4", "Plate 1"]
  })
}

test "finished sizes follow the chosen sheet, which is remembered" with test_tabs {
  play(() => {
    ann = joined("ann")
    id = post_tadpole(ann)
    for positions in [corners, kite] { _ = ann.send(entering(id, positions)) }

    // The tadpole is 4 long from an arm to its tail.
    tab = ann.open_tab("/challenges/{id}")
    expect tab.texts(css(".size")) == ["24.0 cm", "19.2 cm"]
    tab.click("15 cm sheet")
    expect tab.texts(css(".size")) == ["15.0 cm", "12.0 cm"]
    tab.type("The sheet's side in centimeters", "42.5")
    tab.press("enter")
    tab.reload()
    expect tab.texts(css(".size")) == ["42.5 cm", "34.0 cm"]
  })
}

test "a score under 0.01 is shown with two more places" with test_tabs {
  play(() => {
    (ann, worm) = (joined("ann"), figure_of([(center, 50), (center, 50)]))
    id = post_figure(ann, "Worm", worm)
    for tail in [(30, 40), (100, 0)] { _ = ann.send(entering(id, points([(0, 0), tail]), worm)) }
    tab = ann.open_tab("/challenges/{id}")
    tab.click("24 cm sheet")
    expect tab.texts(css(".plate h3")) == ["Plate 2", "Plate 1"]
    expect tab.texts(css(".plate .score")) == ["0.01000", "0.0050000"]
    expect tab.texts(css(".size")) == ["24.0 cm", "12.0 cm"]
    expect tab.texts(css(".margin")) == ["The one to beat", "50.0% smaller than the leader"]
  })
}

test "reworking a borrowed plate again doesn't lose its credit" with test_tabs {
  play(() => {
    (ann, bo) = (joined("ann"), joined("bo"))
    id = post_tadpole(ann)
    _ = ann.send(entering(id, kite))
    _ = bo.send(entering(id, equal_to_kite, started_from: 1))
    _ = bo.send(entering(id, points([(0, 0), (0, 100), (100, 0), (100, 90)]), started_from: 2))
    tab = ann.open_tab("/challenges/{id}/plates/{bo.send(entering(id, corners, started_from: 3))}")
    expect tab.texts(css(".credit"))
      == ["Started from plate 3 by bo", "Goes back to plate 1 by ann"]
  })
}

test "a member's plates follow their name" with test_tabs {
  play(() => {
    ann = joined("ann")
    _ = ann.send(entering(post_tadpole(ann), kite))
    tab = ann.open_tab("/account")
    tab.type("The name on your plates", "Ann Lee")
    tab.click("Change name")
    tab.click("Challenges")
    expect tab.is_visible("Ann Lee leads with 0.20000")
  })
}

test "the drawings put each circle and stick where it belongs" with test_tabs {
  play(() => {
    ann = joined("ann")
    id = post_tadpole(ann)
    _ = ann.send(entering(id, kite))
    tab = ann.open_tab("/challenges/{id}")
    for (x, y, radius) in [(50, 0, 20), (0, 0, 30), (100, 0, 30), (50, 100, 10)] {
      expect tab.count(css(".flap[cx='{x}'][cy='{y}'][r='{radius}']")) == 1
    }

    // The figure's height of 3.5 is drawn 86 long, from 7 down. The left arm is its second stick.
    left_arm = ["x1", "y1", "x2", "y2"].filter_map(end => {
      tab.attribute(css(".stick:nth-of-type(2)"), end)?.to_float()?.to_fixed(1)
    })

    expect left_arm == ["50.0", "31.6", "13.1", "31.6"]
  })
}

test "a long manual has a second page, and the leader can be borrowed from either" with test_tabs {
  play(() => {
    ann = joined("ann")
    id = post_tadpole(ann)
    for _ in 0..12 { _ = ann.send(entering(id, kite)) }
    _ = ann.send(entering(id, corners))
    tab = ann.open_tab("/challenges/{id}")
    tab.click(css("nav button", text: "2"))
    expect tab.texts(css(".plate header")) == ["13th Plate 12 ann Yours"]
    tab.click("Start from the leader")
    expect tab.has_text(css("hgroup"), "Your plate will credit plate 13 by ann.")
  })
}
