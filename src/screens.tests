// What has to be true of every screen.
import test_tabs { css }
import server/scenarios { TestClient }
import ../share/paper { Point }
import ../share/starters { Starter }
import ./account { signed_in }
import ./challenges
import ./club_helpers { entering }
import ./main { play }

with scenarios, test_tabs

// Loads the starting challenges, and enters a plate for the beetle.
fn busy_admin() -> TestClient {
  admin = signed_in("admin")
  admin.send(Server.challenges.load_starters())
  positions = List.filled_by(11, i => Point { x: i % 4 * 20_000, y: i / 4 * 30_000 })
  beetle = Starter.stag_beetle.figure()
  _ = admin.send(entering("stag_beetle", positions, beetle, caption: "w".repeat(280)))
  admin
}

test "every screen fits a phone" {
  set_time_limit(2m)
  play(() => {
    tab = busy_admin().open_tab("/")
    tab.resize(390, 800)
    expect not tab.overflows_horizontally(css("html"))
    for link in [
      "Scoreboard",
      "Challenges",
      "Stag beetle",
      "Plate 1",
      "Try it on another figure",
      "Lizard",
      "Challenges",
      "Stag beetle",
      "Plate 1",
      "Start from this plate",
      "Stag beetle",
      "Post a variation",
    ] {
      tab.click(link)
      expect not tab.overflows_horizontally(css("html, div:has(> table)"))
    }
  })
}

test "the square and the figure editor stand up to random use" {
  set_time_limit(2m)
  play(() => {
    busy_admin().open_tab("/challenges/lizard/{each("arrange", "edit")}").run_random_steps(60)
  })
}
