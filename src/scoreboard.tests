import test_tabs { css }
import server/backend { fake_user }
import server/scenarios
import ../share/layouts { corners, equal_to_kite, good_lizard, kite }
import ../share/paper { points }
import ../share/starters { Starter }
import ./account { joined }
import ./club_helpers { entering, load_starters, post_tadpole }
import ./folds
import ./main { play }
import ./plates
import ./standings
import ./state { challenge_by, Plate, plate_by }

test "the scoreboard adds up leads, credits, folds and plates" with scenarios, test_tabs {
  play(() => {
    (ann, bo, cy) = (joined("ann"), joined("bo"), joined("cy"))
    tab = cy.open_tab("/scoreboard")
    expect tab.is_visible("Nobody has entered a plate yet.")

    // Ann borrows from herself, which doesn't count. Bo credits both of hers, which counts once.
    (first, second) = (post_tadpole(ann), post_tadpole(ann))
    _ = ann.send(entering(first, kite))
    _ = ann.send(entering(first, equal_to_kite, started_from: 1))
    _ = bo.send(entering(first, kite, started_from: 2))
    _ = bo.send(entering(first, corners))

    // Ann's withdrawn plate doesn't lead, but Cy's fold of it still counts.
    ann.send(Server.plates.set_withdrawn(second, ann.send(entering(second, corners)), true))
    _ = bo.send(entering(second, kite))
    cy.send(Server.folds.record(second, 1, 15, ""))

    tab.reload()
    expect tab.texts(css("tbody tr")) == ["bo 2 0 0 3", "ann 0 1 0 2", "cy 0 0 1 0"]
  })
}

test "a lender keeps her point while a reworking of her plate stands" with scenarios, test_tabs {
  play(() => {
    (ann, bo) = (joined("ann"), joined("bo"))
    load_starters()
    for earlier, member in [copy ann, copy bo, copy bo] {
      (head, started_from) = (10 + 10 * earlier, if earlier > 0 { some(earlier) } else { none })
      positions = points([(100, head)]) + good_lizard[1..]
      _ = member.send(entering("lizard", positions, Starter.lizard.figure(), started_from))
    }

    tab = ann.open_tab("/scoreboard")
    expect tab.texts(css("tbody tr")) == ["ann 1 2 0 1", "bo 0 0 0 2"]
    bo.send(Server.plates.set_withdrawn("lizard", 2, true))
    tab.reload()
    expect tab.texts(css("tbody tr")) == ["ann 1 1 0 1", "bo 0 0 0 1"]
    bo.send(Server.plates.set_withdrawn("lizard", 3, true))
    tab.reload()
    expect tab.texts(css("tbody tr")) == ["ann 1 0 0 1"]
  })
}

type Maker = ann | bo | cy

// Its sources are picked from the plates before it.
data Drawn { maker: Maker, source: u8?, matches: [u8?; 2], is_withdrawn: Bool }

fn club_with(plates: [Plate]) -> State {
  var db = State {}
  for maker in Maker.all { db.names.put(maker.name, maker.name) }
  db.challenges.insert("frog", challenge_by("ann"))
  for earlier, plate in plates { db.plates.insert(("frog", earlier + 1), plate) }
  db
}

fn points_of(db: State, member: Maker) -> Int {
  members(fake_user("ann"), db).filter(it => it.name == member.name).sum(it => it.tally.credited)
}

fn picked(pick: u8?, count: Int) -> Int? {
  if count == 0 { return none }
  count - Int(try pick) % count
}

test "a member has a point for each standing plate of another's that shows a credit to them" (
  drawn: [Drawn; 10],
) {
  db = club_with(List.filled_by(drawn.size, i => Plate {
    ..plate_by(drawn[i].maker.name),
    started_from: picked(drawn[i].source, i),
    matches: Set.of(drawn[i].matches.filter_map(pick => picked(pick, i))).map(number => number),
    is_withdrawn: drawn[i].is_withdrawn,
  }))

  shown = standings.page(fake_user("ann"), db, "frog", :every_plate, 1).plates
  for member in Maker.all {
    expect points_of(db, member) == shown.count(plate => {
      plate.maker != member.name and plate.credits.any(credit => credit.maker == member.name)
    })
  }
}

test "the points for a very long run of reworkings are counted in good time" {
  count = 20_000
  db = club_with(List.filled_by(count, i => {
    if i == 0 { plate_by("ann") } else { Plate { ..plate_by("bo"), started_from: i } }
  }))

  expect points_of(db, :ann) == count - 1 and points_of(db, :bo) == 0
}

test "so are those for a very long run of tries, back and forth between two challenges" {
  count = 10_000
  var db = club_with([plate_by("ann")])
  db.challenges.insert("toad", challenge_by("ann"))
  for number in 1..=count {
    db.plates.insert(("toad", number), Plate { ..plate_by("bo"), tried_from: ("frog", number) })
    db.plates.insert(("frog", number + 1), Plate { ..plate_by("bo"), tried_from: ("toad", number) })
  }

  expect points_of(db, :ann) == 2 * count and points_of(db, :bo) == 0
}
