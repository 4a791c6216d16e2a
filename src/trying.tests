// Scenes of a member trying a plate on another figure.
import calls { Edit }
import test_tabs { BrowserTab, css }
import server/scenarios { TestClient }
import ../share/figure { Figure }
import ../share/layouts { good_lizard }
import ../share/paper { in_percent, points }
import ../share/starters { Starter }
import ./account { joined }
import ./challenges { Design }
import ./club_helpers { ann_with_plate, entering, post_figure, reshape }
import ./main { play }
import ./page_helpers { pin, pinned, put, score, spot_of, spots, tighten }
import ./plates
import ./standings

with scenarios, test_tabs

fn lizard(head: Str = "Head", tail: figure.Length = 1.5) -> Figure {
  var shape = Starter.lizard.figure()
  shape.sticks[0].name = head
  shape.sticks[6].length = tail
  shape
}

// Ann has plate 1 of the Lizard, and has posted two variations of it.
data Club { ann: TestClient, long_tail: Text, snout: Text }

fn new_club() -> Club {
  ann = ann_with_plate()
  long_tail = post_figure(ann, "Long tail", lizard(tail: 2))
  snout = post_figure(ann, "Snout", lizard(head: "Snout"))
  Club { ann, long_tail, snout }
}

fn trying(id: Str, plate: Int = 1) -> Text { "/challenges/lizard/plates/{plate}/try/{id}" }

fn plate_spots() -> List<(F64, F64)> { in_percent(good_lizard) }

fn named_flaps(tab: BrowserTab) -> List<Text> { tab.texts(css(".unplaced .tip-name")) }

fn offers(tab: BrowserTab) -> List<Text> { tab.texts(css(".list li")) }

test "a plate, even a withdrawn one, offers the other figures that share two flaps or more" {
  play(() => {
    Club { ann, long_tail, .. } = new_club()
    ann.send(Server.plates.set_withdrawn("lizard", 1, each(false, true)))
    tab = ann.open_tab("/challenges/lizard/plates/1")
    tab.click("Try it on another figure")
    expect offers(tab) == [
      "Snout Posted by ann Shares 5 flaps",
      "Long tail Posted by ann Shares 6 flaps",
      "Crane Posted by Admin Shares 2 flaps",
      "Stag beetle Posted by Admin Shares 4 flaps",
    ]

    tab.click("Long tail")
    expect tab.address() == trying(long_tail) and spots(tab, lizard()) == plate_spots()
  })
}

test "a starfish has no other figure to try, and the offer isn't printed" {
  play(() => {
    tab = new_club().ann.open_tab("/challenges/starfish/arrange")
    for link in ["Enter this plate", "Plate 1"] { tab.click(link) }
    tab.set_printing(true)
    expect not tab.is_visible("Try it on another figure")
    tab.set_printing(false)
    tab.click("Try it on another figure")
    expect tab.is_visible("There's no other figure to try") and offers(tab).is_empty()
  })
}

test "the figures come 24 to a page, and those whose names are only similar take no room" {
  play(() => {
    ann = new_club().ann
    var near_miss = Starter.crane.figure()
    near_miss.sticks[0].name = each("head", "Head ", "Body")
    for i in 1..=23 {
      _ = (post_figure(ann, "Gecko {i}", lizard()), post_figure(ann, "Heron {i}", near_miss))
    }

    tab = ann.open_tab("/challenges/lizard/plates/1/try")
    expect tab.texts(css(".list a")) == List.filled_by(23, i => Text("Gecko {23 - i}")) + ["Snout"]
    tab.click(css("nav button", text: "2"))
    expect tab.texts(css(".list a")) == ["Long tail", "Crane", "Stag beetle"]
  })
}

test "a plate is tried on a longer tail, tightened, and entered there" {
  play(() => {
    Club { ann, long_tail, .. } = new_club()
    original = ann.send(Server.standings.plate("lizard", 1))
    tab = ann.open_tab(trying(long_tail))
    expect spots(tab, lizard()) == plate_spots() and pinned(tab) == ""
    expect tab.count(css(".unplaced")) == 0
    expect score(tab) == 0.20138 and tab.texts(css(".pair")) == ["D Left hind leg F Tail"]

    _ = tighten(tab)
    tightened = tab.texts(css(".score"))
    expect score(tab) >= 0.237 and not ann.send(Server.challenges.one(long_tail)).is_locked

    tab.click("Enter this plate")
    expect tab.is_visible("You've entered plate 1.") and tab.texts(css("h1")) == ["Long tail"]
    expect tab.texts(css(".score")) == tightened
    expect tab.is_visible("The figure was locked by its first plate.")
    expect ann.send(Server.standings.page("lizard", :every_plate, 1)).plates == [original]
    expect original.score.value().to_fixed(5) == "0.24166"
  })
}

test "a flap with no namesake is named, and starts where it would afresh, even on another tip" {
  play(() => {
    (Club { ann, snout, .. }, shape) = (new_club(), lizard(head: "Snout"))
    tab = ann.open_tab(trying(snout))
    expect spots(tab, shape) == [(50.0, 10.0)] + plate_spots()[1..]
    expect named_flaps(tab) == ["A Snout"] and score(tab) == 0.05

    on_snout = good_lizard[..2] + points([(50, 10)]) + good_lizard[3..]
    _ = ann.send(entering("lizard", on_snout, lizard()))
    tab.visit(trying(snout, plate: 2))
    expect score(tab) == 0.0
    tab.click("Enter this plate")
    expect tab.has_text(css("body"), "Two tips are on the same spot.")
    expect not ann.send(Server.challenges.one(snout)).is_locked
    put(tab, "Snout", "100", "10")
    tab.click("Enter this plate")
    expect tab.is_visible("Started from plate 2 of Lizard by ann")
  })
}

test "on the beetle, whose head is a river, only four legs take the plate's spots" {
  play(() => {
    (tab, beetle) =
      (new_club().ann.open_tab("/challenges/stag_beetle/arrange"), Starter.stag_beetle.figure())
    fresh = spots(tab, beetle)
    tab.visit(trying("stag_beetle"))
    expect spots(tab, beetle)
      == fresh[..4] + plate_spots()[1..3] + fresh[6..8] + plate_spots()[3..5] + fresh[10..]
    (across, down) = spot_of(tab, "Left jaw")
    expect (across.round_to(2), down) == (40.63, 10.0) and spot_of(tab, "Abdomen") == (50.0, 90.0)
    expect score(tab) == 0.03514
    expect named_flaps(tab) == [
      "A Left jaw",
      "B Right jaw",
      "C Left feeler",
      "D Right feeler",
      "G Left middle leg",
      "H Right middle leg",
      "K Abdomen",
    ]
  })
}

test "a try outlasts a reload, and is apart from the challenge's other unfinished work" {
  play(() => {
    Club { ann, long_tail, .. } = new_club()
    tab = ann.open_tab("/challenges/{long_tail}/arrange")
    put(tab, "Head", "20", "20")
    tab.visit(trying(long_tail))
    expect spot_of(tab, "Head") == (100.0, 10.0)
    put(tab, "Head", "90", "20")
    pin(tab, "Head")
    tab.reload()
    expect spot_of(tab, "Head") == (90.0, 20.0) and pinned(tab) == "A"

    tab.visit("/challenges/{long_tail}/arrange")
    expect spot_of(tab, "Head") == (20.0, 20.0) and pinned(tab) == ""
    tab.visit(trying("crane"))
    expect spot_of(tab, "Head") == (100.0, 10.0) and pinned(tab) == ""

    tab.visit(trying(long_tail))
    tab.click("Start over")
    expect spots(tab, lizard()) == plate_spots() and pinned(tab) == ""
    tab.click("Undo")
    expect spot_of(tab, "Head") == (90.0, 20.0) and pinned(tab) == "A"
  })
}

test "entering a try leaves all other work, even from plates with the same number" {
  set_time_limit(2m)
  play(() => {
    Club { ann, long_tail, snout } = new_club()
    _ = ann.send(entering("lizard", good_lizard, lizard()))
    tab = ann.open_tab("/")
    for id in [long_tail, snout] {
      tab.visit(trying(id))
      tab.click("Enter this plate")
    }

    others: List<Text> = [
      "/challenges/lizard/plates/1/arrange",
      "/challenges/{long_tail}/arrange",
      "/challenges/{long_tail}/plates/1/arrange",
      "/challenges/{snout}/plates/1/try/{long_tail}",
      trying(long_tail, plate: 2),
      trying(snout),
    ]

    for i, address in others + [trying(long_tail)] {
      tab.visit(address)
      expect tab.is_disabled("Start over")
      put(tab, "Tail", "{i}", "50")
    }

    tab.click("Enter this plate")
    expect tab.is_visible("You've entered plate 2.")
    for i, address in others {
      tab.visit(address)
      expect spot_of(tab, "Tail") == (F64(i), 50.0)
    }
  })
}

test "a withdrawn plate can be tried, and the try follows a change to the figure" {
  play(() => {
    Club { ann, long_tail, .. } = new_club()
    ann.send(Server.plates.set_withdrawn("lizard", 1, true))
    tab = ann.open_tab(trying(long_tail))
    reshape(ann, long_tail, lizard(tail: 2.5).sticks)
    expect spots(tab, lizard()) == plate_spots() and score(tab) == 0.17261

    // Once there's work to keep, a renamed flap keeps its spot.
    is_begun = each(false, true)
    if is_begun { pin(tab, "Tail") }
    reshape(ann, long_tail, lizard(head: "Nose").sticks)
    expect spot_of(tab, "Nose") == if is_begun { (100.0, 10.0) } else { (50.0, 10.0) }
    expect named_flaps(tab) == ["A Nose"]
  })
}

fn says_usual_spot(tab: BrowserTab) -> Bool { tab.has_text(css("main"), "usual spot") }

test "a renamed flap that keeps its spot isn't said to be in its usual one" {
  play(() => {
    Club { ann, long_tail, .. } = new_club()
    tab = ann.open_tab(trying(long_tail))
    put(tab, "Head", "90", "20")
    reshape(ann, long_tail, lizard(head: "Nose", tail: 2).sticks)
    expect spot_of(tab, "Nose") == (90.0, 20.0) and not says_usual_spot(tab)
    expect named_flaps(tab) == ["A Nose"] and tab.has_text(css(".unplaced"), "isn't on the plate")

    tab.click("Start over")
    expect spot_of(tab, "Nose") == (50.0, 10.0) and says_usual_spot(tab)
  })
}

type TryStep = rename_head | rename_tail | move_head | pin_leg | start_over | undo

test "a try says that flaps are in their usual spots just when they are" (steps: [TryStep; 5]) {
  set_time_limit(2m)
  play(() => {
    Club { ann, snout, .. } = new_club()
    tab = ann.open_tab(trying(snout))
    var shape = lizard(head: "Snout")
    for turn, step in steps {
      match step {
        :rename_head | :rename_tail => {
          shape.sticks[if step is :rename_head { 0 } else { 6 }].name = "Horn {turn}"
          reshape(ann, snout, shape.sticks)
        }
        :move_head => tab.press_in("Move {shape.sticks[0].name}", "down")
        :pin_leg => pin(tab, "Left foreleg")
        :start_over => if tab.is_enabled("Start over") { tab.click("Start over") }
        :undo => if tab.is_enabled("Undo") { tab.click("Undo") }
      }

      (head, tail) = (shape.sticks[0].name, shape.sticks[6].name)
      expect named_flaps(tab)
        == if tail == "Tail" { ["A {head}"] } else { ["A {head}", "F {tail}"] }
      expect says_usual_spot(tab)
        == (spot_of(tab, head) == (50.0, 10.0)
          and (tail == "Tail" or spot_of(tab, tail) == (50.0, 90.0)))
    }
  })
}

// test/directions.py checks which way the letters are drawn.
test "a source's title can take a direction mark, which is kept apart from the rest of a credit" {
  play(() => {
    (ann, bo) = (ann_with_plate(), joined("bo"))
    gecko = post_figure(bo, "Gecko", lizard())
    _ = ann.send(entering(gecko, good_lizard, lizard()))

    tab = joined("cy").open_tab("/challenges/{gecko}/plates/1/try/lizard")
    put(tab, "Head", "90", "30")
    tab.click("Enter this plate")

    (was, title) = (bo.send(Server.challenges.one(gecko)).design, "Gecko by Bo \u{202E}")
    _ = bo.send(Server.challenges.change(gecko, Edit.of(was, Design { ..was, title })))
    tab.visit("/challenges/lizard{each("", "/plates/2")}")
    expect tab.texts(css(".credit")) == ["Started from plate 1 of {title} by ann"]
    expect tab.texts(css(".credit bdi")) == [title, "ann"]
  })
}

test "a try of someone else's plate credits it, even if the address names its own challenge" {
  play(() => {
    long_tail = new_club().long_tail
    tab = joined("bo").open_tab("/")
    for (id, source) in [(long_tail, "plate 1 of Lizard"), ("lizard", "plate 1")] {
      tab.visit(trying(id))
      expect tab.has_text(css("hgroup"), "Your plate will credit {source} by ann.")
      put(tab, "Head", "100", "40")
      tab.click("Enter this plate")
      expect tab.texts(css(".credit")) == ["Started from {source} by ann"]
    }

    tab.click("Scoreboard")
    expect tab.texts(css("tbody tr")) == ["ann 1 2 0 1", "bo 1 0 0 2"]
  })
}

test "a plate's credits come in order, whether its sources were tried, matched or inherited" {
  play(() => {
    (_, bo, cy) = (ann_with_plate(), joined("bo"), joined("cy"))
    gecko = post_figure(bo, "Gecko", lizard())
    for member in [bo, copy cy] { member.open_tab(trying(gecko)).click("Enter this plate") }
    tab = cy.open_tab("/challenges/{gecko}/plates/2")
    expect tab.texts(css(".credit"))
      == ["Started from plate 1 of Lizard by ann", "Matches plate 1 by bo"]

    tab.click("Start from this plate")
    put(tab, "Head", "90", "30")
    for link in ["Enter this plate", "Plate 3"] { tab.click(link) }
    expect tab.texts(css(".credit")) == [
      "Started from plate 2 by cy",
      "Goes back to plate 1 of Lizard by ann",
      "Goes back to plate 1 by bo",
    ]

    tab.click("Scoreboard")
    expect tab.texts(css("th"))[2] == "Credited by others"
    expect tab.texts(css("tbody tr")) == ["ann 1 3 0 1", "bo 1 2 0 1", "cy 0 0 0 2"]
  })
}
