import tasks
import test_tabs { css }
import server/backend { fake_user }
import server/saved_state
import server/scenarios { anonymous, kill, start }
import ../share/figure { figure_of, tadpole }
import ../share/layouts { corners, good_lizard, kite }
import ../share/paper { points }
import ../share/starters { Starter }
import ./account { joined, signed_in }
import ./challenges { Design }
import ./club_helpers { entering, load_starters, longer_tail, post_tadpole, tadpole_design }
import ./credits { Credit }
import ./main { play }
import ./standings

with scenarios

test "the server numbers each plate, and works out its score" {
  play(() => {
    (ann, bo) = (joined("ann"), joined("bo"))
    (id, other_id) = (post_tadpole(ann), post_tadpole(ann))
    expect ann.send(entering(id, kite)) == 1 and bo.send(entering(id, corners)) == 2
    expect bo.send(entering(other_id, corners)) == 1
    expect bo.send(Server.standings.plate(id, 1)).score.value() == 0.2
    expect ann.send(Server.standings.plate(id, 2)).score.value() == 0.25
  })
}

test "a faulty entry is explained, and doesn't lock the figure" {
  play(() => {
    ann = joined("ann")
    id = post_tadpole(ann)
    for wrong_count in [
      entering(id, []),
      entering(id, kite[..3]),
      entering(id, kite + points([(9, 9)])),
    ] {
      expect ann.send(wrong_count) fails e and e.message == "Place each tip exactly once."
    }

    expect ann.send(entering(id, points([(0, 0), (5, 5), (5, 5), (9, 9)]))) fails e
      and e.message.contains("same spot")
    expect ann.send(entering("missing", kite)) fails e and e.kind is :not_found
    expect anonymous().send(entering(id, kite)) fails e and e.kind is :signed_out
    expect not ann.send(Server.challenges.one(id)).is_locked
  })
}

test "an entry locks the figure for good, but not the title" {
  play(() => {
    (ann, bo) = (joined("ann"), joined("bo"))
    id = post_tadpole(ann)
    bo.send(Server.plates.set_withdrawn(id, bo.send(entering(id, kite)), true))
    expect ann.send(Server.challenges.change(id, longer_tail())) fails e
      and e.message.contains("locked")
    for member in [copy ann, signed_in("admin")] {
      expect member.send(Server.challenges.delete(id, Seen.of(tadpole_design()))) fails e
        and e.message.contains("can't be deleted")
    }

    renaming = Edit.of(tadpole_design(), Design { ..tadpole_design(), title: "Frog" })
    expect ann.send(Server.challenges.change(id, renaming)).title == "Frog"
  })
}

test "of a change to the figure and a first entry that race, exactly one is saved" {
  play(() => {
    (ann, bo) = (joined("ann"), joined("bo"))
    id = post_tadpole(ann)
    simulate(only: [], () => {
      replies = tasks.map_index(2, i => {
        if i == 0 { return bo.post_call(entering(id, kite)) }
        ann.post_call(Server.challenges.change(id, longer_tail()))
      })

      expect replies.count(reply => reply.status() == 200) == 1
    })
  })
}

test "nobody can caption or withdraw someone else's plate, even an admin" {
  play(() => {
    (ann, bo) = (joined("ann"), joined("bo"))
    id = post_tadpole(ann)
    _ = bo.send(entering(id, kite))
    captioning = Server.plates.set_caption(id, 1, Edit.of("", "Mine"))
    for other in [ann, signed_in("admin")] {
      expect other.send(captioning) fails e and e.kind is :forbidden
      expect other.send(Server.plates.set_withdrawn(id, 1, true)) fails e and e.kind is :forbidden
    }

    expect bo.send(captioning) == "Mine"
  })
}

test "a plate is entered once, through a crash, a retry and a restart" {
  play(() => {
    ann = joined("ann")
    id = post_tadpole(ann)
    same_call = ann.with_header("idempotency-key", "first-entry")
    _ = simulate(() => same_call.post_call(entering(id, kite)))
    expect same_call.send(entering(id, kite)) == 1
    kill()
    start([])
    expect ann.send(entering(id, corners)) == 2
  })
}

test "a plate credits the one that it started from, however far it has moved" {
  play(() => {
    (ann, bo) = (joined("ann"), joined("bo"))
    (id, other_id) = (post_tadpole(ann), post_tadpole(ann))
    _ = ann.send(entering(id, kite))
    plate = bo.send(Server.standings.plate(id, bo.send(entering(id, corners, started_from: 1))))
    expect plate.credits == [Credit { number: 1, maker: "ann", kind: :started_from }]
    expect bo.send(entering(other_id, corners, started_from: 1)) fails e
      and e.message.contains("isn't in this challenge")
  })
}

test "a try has to be of a plate that's in another challenge" {
  play(() => {
    ann = joined("ann")
    (id, other_id) = (post_tadpole(ann), post_tadpole(ann))
    _ = ann.send(entering(id, kite))
    for faulty in [
      entering(other_id, kite, tried_from: (id, 2)),
      entering(other_id, kite, tried_from: ("missing", 1)),
      entering(id, kite, tried_from: (id, 1)),
    ] {
      expect ann.send(faulty) fails e and e.message.contains("isn't in another challenge")
    }

    expect ann.send(entering(other_id, kite, tried_from: (id, 1))) == 1
  })
}

test "a try credits its plate, and no reworking or further try drops that" with test_tabs {
  play(() => {
    (ann, bo) = (joined("ann"), joined("bo"))
    [frog, toad, newt] = ["Frog", "Toad", "Newt"].map(title => {
      ann.send(Server.challenges.post(Design { ..tadpole_design(), title }))
    }) else never

    _ = ann.send(entering(frog, kite))
    _ = bo.send(entering(toad, kite, tried_from: (frog, 1)))
    _ = bo.send(entering(toad, corners, started_from: 1))
    _ = bo.send(entering(newt, corners, tried_from: (toad, 2)))
    _ = bo.send(entering(frog, corners, tried_from: (newt, 1)))

    tab = ann.open_tab("/challenges/{toad}")
    expect tab.is_visible("Started from plate 1 of Frog by ann")

    to_frog = "Goes back to plate 1 of Frog by ann"
    for (id, number, shown) in [
      (frog, 2, ["Started from plate 1 of Newt by bo", "Goes back to plate 1 by ann"]),
      (toad, 2, ["Started from plate 1 by bo", to_frog]),
      (newt, 1, ["Started from plate 2 of Toad by bo", to_frog]),
    ] {
      tab.visit("/challenges/{id}/plates/{number}")
      expect tab.texts(css(".credit")) == shown.map(line => Text(line))
    }

    tab.click("plate 1 of Frog")
    expect tab.texts(css("h1")) == ["Frog, plate 1"]
  })
}

test "a copy is credited even if its maker names another source, or the original is withdrawn" {
  play(() => {
    (ann, bo) = (joined("ann"), joined("bo"))
    id = post_tadpole(ann)
    ann.send(Server.plates.set_withdrawn(id, ann.send(entering(id, corners)), true))
    _ = bo.send(entering(id, kite))
    plate = bo.send(
      Server.standings.plate(id, bo.send(entering(id, corners, started_from: each(none, some(2)))))
    )
    expect plate.credits.has(Credit { number: 1, maker: "ann", kind: :matches })
  })
}

// A lizard's legs are equally long, but it matters which goes where, since its body parts them.
test "a copy of the leader credits it, even if an earlier plate put other flaps on those spots" {
  play(() => {
    (ann, bo) = (joined("ann"), joined("bo"))
    load_starters()
    for (member, percentages) in [
      (copy bo, [(50, 0), (0, 0), (0, 80), (100, 0), (100, 80), (50, 100)]),
      (copy ann, [(50, 0), (0, 0), (100, 0), (0, 80), (100, 80), (50, 100)]),
      (copy bo, [(50, 0), (0, 0), (100, 0), (0, 79), (100, 79), (50, 100)]),
    ] {
      _ = member.send(entering("lizard", points(percentages), Starter.lizard.figure()))
    }

    shown = ann.send(Server.standings.page("lizard", :every_plate, 1)).plates
    expect shown.map(it => "{it.maker} {it.score.value().to_fixed(3)}")
      == ["bo 0.217", "ann 0.215", "bo 0.154"]
    expect shown[0].credits.has(Credit { number: 2, maker: "ann", kind: :matches })
  })
}

// Enters these in a new challenge, and gives each plate's score and the plates that it credits.
fn outcomes(figure: Figure, entries: [List<Point>]) -> List<(Text, List<Int>)> {
  user = fake_user("ann")
  var db = State {}, tx = saved_state.fake_tx("ann", Clock.now())
  id = challenges.post(edit db, edit tx, Design { ..tadpole_design(), figure })
  for positions in entries {
    _ = enter(user, edit db, edit tx, id, Seen.of(figure), Entry { positions })
  }

  db.plates_of(id).map(it => {
    (it.plate.score.value().to_fixed(5), it.plate.sources(id).map(source => source.1))
  })
}

test "a lizard's head can trade places with a foreleg, but not with a hind leg" {
  for_hind_leg = points([(45, 75), (0, 0), (50, 0), (100, 10), (0, 100), (100, 100)])
  for_foreleg_flipped = points([(100, 0), (0, 10), (50, 0), (55, 75), (100, 100), (0, 98)])
  expect outcomes(Starter.lizard.figure(), [good_lizard, for_hind_leg, for_foreleg_flipped])
    == [("0.24166", []), ("0.16997", []), ("0.23846", [1])]
}

test "each of a starfish's arms needs a partner of its own, which may not be the nearest" {
  // In thousandths of the side.
  two_arms: [(Int, Int)] = [(0, 10), (0, 990), (100, 130), (114, 85)]
  entries = two_arms.map(((first, second)) => {
    [Point { x: first * 60, y: 0 }, Point { x: second * 60, y: 0 }]
      + points([(100, 0), (70, 100), (0, 60)])
  })

  expect outcomes(Starter.starfish.figure(), entries).map(it => it.1) == [[], [], [], [3]]
}

test "whole hands can trade places, but single fingers can't" {
  two_hands = figure_of([(-1, 1), (-1, 1), (-1, 1), (1, 1), (1, 1), (2, 1), (2, 1)])
  entries = [
    points([(50, 100), (0, 0), (0, 40), (100, 0), (90, 50)]),
    points([(50, 100), (100, 0), (90, 50), (0, 0), (0, 40)]),
    points([(50, 100), (100, 0), (0, 40), (0, 0), (90, 50)]),
  ]

  expect outcomes(two_hands, entries) == [("0.20000", []), ("0.20000", [1]), ("0.10000", [])]
}

test "a figure with like ends can be turned end for end" {
  two_ended = figure_of([(-1, 1), (-1, 1), (-1, 1), (2, 1), (2, 1)])
  entries = [
    points([(0, 0), (60, 0), (20, 100), (100, 70)]),
    points([(20, 100), (100, 70), (0, 0), (60, 0)]),
  ]

  expect outcomes(two_ended, entries) == [("0.26874", []), ("0.26874", [1])]
}

test "flaps that reach as far can trade places, however they're split into sticks" {
  jointed = figure_of([(-1, 2), (-1, 0.5), (-1, 1), (1, 1.5)])
  entries = [points([(0, 0), (90, 20), (30, 100)]), points([(30, 100), (90, 20), (0, 0)])]
  expect outcomes(jointed, entries).map(it => it.1) == [[], [1]]
}

type Nudge = Int where 0 <= it <= 600  // up to 1% of the side
data Placing { order: u8, right: Nudge, down: Nudge }
type Attempt = shuffle([Placing; 5]) | repeat(u8)

// The head and forelegs take three spots in any order, and the hind legs two, so all are alike.
fn shuffled(placings: [Placing]) -> List<Point> {
  spots = points([(50, 0), (0, 0), (98, 0), (0, 80), (98, 80)])
  nudged = List.filled_by(
    5,
    i => (
      (i >= 3, placings[i].order),
      Point { x: spots[i].x + placings[i].right, y: spots[i].y + placings[i].down },
    ),
  )

  nudged.sorted_by(it => it.0).map(it => it.1) + points([(50, 100)])
}

test "no look-alike keeps the credit from the leader, or from a plate that's repeated exactly" (
  attempts: [Attempt; 8],
) {
  (user, lizard) = (fake_user("bo"), Starter.lizard.figure())
  var db = State {}, tx = saved_state.fake_tx("bo", Clock.now())
  id = challenges.post(edit db, edit tx, Design { ..tadpole_design(), figure: lizard })
  for attempt in attempts {
    (earlier, leader) = (db.plates_of(id), standings.contest(db, user, id).leader)
    positions = match attempt {
      :shuffle(placings) => shuffled(placings)
      :repeat(pick) => (earlier.get(Int(pick) % max(earlier.size, 1)) else continue).plate.positions
    }

    number = enter(user, edit db, edit tx, id, Seen.of(lizard), Entry { positions })
    plate = standings.plate(user, db, id, number)
    credited = plate.credits.filter(it => it.kind is :matches).map(it => it.number)
    if leader is some(best) { expect credited.has(best.number) }
    if attempt is :repeat(_) {
      expect credited.any(source => earlier[source - 1].plate.score.ties(plate.score))
    }
  }
}

// ## Through the page

test "a plate's screen says where to mark each tip on the chosen sheet" with test_tabs {
  play(() => {
    ann = joined("ann")
    id = post_tadpole(ann)
    for positions in [kite, corners] { _ = ann.send(entering(id, positions)) }
    tab = joined("bo").open_tab("/challenges/{id}")
    tab.click("Plate 1")
    tab.click("50 cm sheet")
    expect tab.texts(css(".stats > div"))
      == ["2nd of 2 0.20000 20.0% smaller than the leader", "Tip to tip 40.0 cm from a 50 cm sheet"]
    expect tab.texts(css("tbody tr")) == [
      "A Head 25.0 cm 0.0 cm 10.0 cm",
      "B Left arm 0.0 cm 0.0 cm 15.0 cm",
      "C Right arm 50.0 cm 0.0 cm 15.0 cm",
      "D Tail 25.0 cm 50.0 cm 5.0 cm",
    ]
    expect not tab.is_visible("Withdraw it") and not tab.is_visible("Edit the caption")
    tab.click("Start from this plate")
    expect tab.has_text(css("hgroup"), "Your plate will credit plate 1 by ann.")
  })
}

test "its maker captions a plate, withdraws it and puts it back" with test_tabs {
  play(() => {
    ann = joined("ann")
    id = post_tadpole(ann)
    tab = ann.open_tab("/challenges/{id}/plates/{ann.send(entering(id, kite))}")
    tab.click("Edit the caption")
    tab.type("Caption", "A kite")
    tab.click("Save")
    expect tab.is_visible("A kite")
    tab.click("Withdraw it")
    expect tab.is_visible("Withdrawn")
    tab.click("Put it back")
    expect tab.is_visible("1st of 1")
  })
}
