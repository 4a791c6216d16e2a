// What scenes ask of the server to set up a club: its challenges and its plates. The helpers that
// work a page are in page_helpers.tests, and those that give a member are in account.tests.
import calls { Edit, ExportCall, Seen }
import server/scenarios { TestClient, wait }
import ../share/figure { Figure, Stick, tadpole }
import ../share/layouts { good_lizard }
import ../share/paper { Point }
import ../share/starters { Starter }
import ./account { joined, signed_in }
import ./challenges { Design }
import ./plates { Entry, Remark }
import ./state { PlateKey }

// ## Challenges

pub fn load_starters() { signed_in("admin").send(Server.challenges.load_starters()) }

pub fn tadpole_design() -> Design { Design { title: "Tadpole", notes: "", figure: tadpole() } }

pub fn post_tadpole(author: TestClient) -> Text {
  author.send(Server.challenges.post(tadpole_design()))
}

// This waits first, so that the challenge is listed as the newest.
pub fn post_figure(author: TestClient, title: Str, shape: Figure) -> Text {
  wait(1s)
  author.send(Server.challenges.post(Design { title, notes: "", figure: shape }))
}

// An edit of the tadpole.
pub fn longer_tail() -> Edit<Design> {
  var changed = tadpole_design()
  changed.figure.sticks[4].length = 3
  Edit.of(tadpole_design(), changed)
}

// Changes a challenge's figure, and waits for any open page to follow.
pub fn reshape(author: TestClient, id: Str, sticks: List<Stick>) {
  was = author.send(Server.challenges.one(id)).design
  _ = author.send(Server.challenges.change(id, Edit.of(was, Design {
    ..was,
    figure: Figure { sticks },
  })))

  wait(2s)
}

// ## Plates

// The call that enters a plate. `seen` is the figure that its maker was arranging.
pub fn entering(
  id: Str,
  positions: [Point],
  seen: Figure = tadpole(),
  started_from: Int? = none,
  tried_from: PlateKey? = none,
  caption: Remark = "",
) -> ExportCall<Int> {
  Server.plates.enter(id, Seen.of(seen), Entry { positions, started_from, tried_from, caption })
}

// Loads the starting challenges, and has Ann enter plate 1 of the Lizard.
pub fn ann_with_plate() -> TestClient {
  ann = joined("ann")
  load_starters()
  _ = ann.send(entering("lizard", good_lizard, Starter.lizard.figure()))
  ann
}
