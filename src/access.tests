import calls { Edit }
import server/access_test { Customer }
import server/scenarios { Reply, TestClient, anonymous, as_user, checkpoint }
import server/two_worlds
import ../share/layouts { corners }
import ./account { joined, mailed_code, signed_in }
import ./challenges
import ./club_helpers { entering, post_tadpole }
import ./folds
import ./listing { Showing }
import ./main { play }
import ./people { invited }
import ./plates
import ./reset
import ./scoreboard
import ./standings

// This fails if a user can see or change what's another's, or use what's only for staff. It finds
// each export by itself. The list is of what the whole club is meant to share.
test "each route keeps users apart" with scenarios {
  set_time_limit(5m)
  access_test.run(play, set_up_users, [
    :shared("/_calls/account/join"),
    :shared("/_calls/reset/*"),
    :shared("/_calls/challenges/list"),
    :shared("/_calls/challenges/one"),
    :shared("/_calls/challenges/find"),
    :shared("/_calls/challenges/related"),
    :shared("/_calls/standings/*"),
    :shared("/_calls/plates/enter"),
    :shared("/_calls/folds/list"),
    :shared("/_calls/folds/record"),
    :shared("/_calls/scoreboard/members"),
  ])
}

// The test above lets a `:shared` route send anything. This one plays a scene twice, changing only
// a secret, and fails if any route then sends an outsider something different.
test "only staff can tell what a member's email address is" with scenarios {
  set_time_limit(5m)
  two_worlds.run(play, worlds => {
    (admin, (bo, _)) = (signed_in("admin"), invited("bo"))
    _ = worlds.secretly_either(
      owner: admin,
      outsiders: [bo, anonymous()],
      () => admin.post_call(Server.people.invite("Ann", "ann@example.com", :member)),
      () => admin.post_call(Server.people.invite("Ann", "amy@example.com", :member)),
    )
    take_part(bo)
  })
}

// Here Ann takes part, so she's shown as an author, a maker, a source and a folder. Signing in is
// left to the test above, since this one hands the outsiders her password.
test "a member's challenges, plates and folds don't give away their address" with scenarios {
  set_time_limit(5m)
  two_worlds.run(
    play,
    worlds => {
      (admin, (bo, _)) = (signed_in("admin"), invited("bo"))
      _ = worlds.secretly_either(
        owner: admin,
        outsiders: [bo, anonymous()],
        () => add_active_ann(admin, "ann"),
        () => add_active_ann(admin, "zoe"),
      )
      read_all_standings(bo)
      take_part(bo)
    },
    except: ["POST /_calls/account/sign_in"],
  )
}

fn add_active_ann(admin: TestClient, mailbox: Str) -> Reply {
  (since, email) = (checkpoint(), Text("{mailbox}@example.com"))
  inviting = admin.post_call(Server.people.invite("Ann", email, :member))
  anonymous().send(Server.reset.set_password(mailed_code(mailbox, since), "a-password"))
  signing_in = anonymous().post_call(Server.account.sign_in(email, "a-password"))
  take_part(as_user("Ann").with_login(signing_in))
  inviting
}

// two_worlds can't try every input of `standings.page`, so this asks for each tab of each
// challenge.
fn read_all_standings(member: TestClient) {
  listed = member.send(Server.challenges.list(1)).challenges
  expect listed.any(it => it.contest.leader?.maker == "Ann")
  for challenge in listed {
    for showing in Showing.all {
      _ = member.send(Server.standings.page(challenge.id, showing, 1))
    }
  }
}

// The first test doesn't mind who calls a `:shared` route.
test "a visitor can't read anything that the club shares" with scenarios {
  play(() => {
    ann = joined("ann")
    id = post_tadpole(ann)
    _ = ann.send(entering(id, corners))
    for (caller, status) in [(ann, 200), (anonymous(), 401)] {
      expect caller.post_call(Server.challenges.list(1)).status() == status
      expect caller.post_call(Server.challenges.one(id)).status() == status
      expect caller.post_call(Server.challenges.find(id)).status() == status
      expect caller.post_call(Server.challenges.related(id, 1)).status() == status
      expect caller.post_call(Server.standings.page(id, :every_plate, 1)).status() == status
      expect caller.post_call(Server.standings.plate(id, 1)).status() == status
      expect caller.post_call(Server.folds.list(id, 1)).status() == status
      expect caller.post_call(Server.scoreboard.members()).status() == status
    }
  })
}

// List what a lower role may use after `except`, so that a route that's added later is refused too.
const only_for_admins = """
  /_calls/people/* except /_calls/people/list /_calls/people/invite /_calls/people/withdraw
  /_calls/people/set_disabled
  """

// This is called for each of two users, on one server. If the test can't make an export work, it
// prints a line to add here, and a release waits for that.
fn set_up_users(name: Str) -> Customer {
  (user, signed_out, admin) = (joined(name), joined("old-{name}"), signed_in("admin"))
  expect signed_out.post("/_calls/sign_out", "").status() == 204
  ((clerk, _), (leaver, leaver_id)) =
    (invited("clerk-{name}", :staff), invited("left-{name}", :staff))
  take_part(user)
  Customer {
    people: [user],
    staff: [copy admin, copy clerk],  // They may see every user's data.
    staff_only: ["/_calls/people/*", "/_calls/challenges/load_starters"],
    refused: [(signed_out, "/_calls/account/my_name"), (clerk, only_for_admins)],
    leavers: [(leaver, admin.new_call(Server.people.set_disabled(leaver_id, true)))],
  }
}

// Makes the calls whose arguments have to agree, which the tests can't make up by themselves.
fn take_part(member: TestClient) {
  (_, id) = (post_tadpole(member), post_tadpole(member))
  number = member.send(entering(id, corners))
  _ = member.send(entering(post_tadpole(member), corners, tried_from: (id, number)))
  _ = member.send(entering(id, corners, started_from: number))
  _ = member.send(Server.plates.set_caption(id, number, Edit.of("", "Four corners")))
  member.send(Server.plates.set_withdrawn(id, number, false))
  member.send(Server.folds.record(id, number, 24, "Kami"))
  for showing in Showing.all { _ = member.send(Server.standings.page(id, showing, 1)) }
}
