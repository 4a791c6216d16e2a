import test_tabs { css, open_tab }
import server/scenarios { TestClient, anonymous, wait }
import ./account { join_by_form, joined, signed_in }
import ./club_helpers { longer_tail, post_tadpole, tadpole_design }
import ./main { play }

with scenarios

test "a visitor has to join before they see the challenges" with test_tabs {
  play(() => {
    expect anonymous().send(Server.challenges.list(1)) fails e and e.kind is :signed_out
    tab = open_tab("/")
    expect tab.is_visible("Post it as a stick figure.")
    join_by_form(tab, "ann")
    expect tab.is_visible("No challenges yet")
    open_tab("/").click("Sign out")
    expect tab.is_visible("Sign in") and not tab.is_visible("No challenges yet")
  })
}

test "only its author can change a challenge" {
  play(() => {
    ann = joined("ann")
    id = post_tadpole(ann)
    for other in [joined("bo"), signed_in("admin")] {
      expect not other.send(Server.challenges.one(id)).may_edit
      expect other.send(Server.challenges.change(id, longer_tail())) fails e
        and e.kind is :forbidden
    }

    _ = ann.send(Server.challenges.change(id, longer_tail()))
    expect ann.send(Server.challenges.one(id)).design.figure.sticks[4].length == 3
  })
}

test "its author or staff can delete a challenge, and nobody else" {
  play(() => {
    (ann, bo) = (joined("ann"), joined("bo"))
    for allowed in [copy ann, signed_in("admin")] {
      id = post_tadpole(ann)
      deleting = Server.challenges.delete(id, Seen.of(tadpole_design()))
      expect bo.send(deleting) fails e and e.kind is :forbidden
      allowed.send(deleting)
      expect bo.send(Server.challenges.one(id)) fails e and e.kind is :not_found
    }
  })
}

test "a page that's behind can't overwrite or delete a newer design" {
  play(() => {
    ann = joined("ann")
    id = post_tadpole(ann)
    _ = ann.send(Server.challenges.change(id, longer_tail()))
    renaming = Edit.of(tadpole_design(), Design { ..tadpole_design(), title: "Frog" })
    expect ann.send(Server.challenges.change(id, renaming)) fails e
      and e.code == "changed_elsewhere"
    expect ann.send(Server.challenges.delete(id, Seen.of(tadpole_design()))) fails e
      and e.code == "changed_elsewhere"
  })
}

test "only staff load the starting challenges, and never twice" with test_tabs {
  play(() => {
    (ann, admin) = (joined("ann"), signed_in("admin"))
    expect not ann.open_tab("/").is_visible("Load the starting challenges")
    expect ann.send(Server.challenges.load_starters()) fails e and e.kind is :forbidden

    tab = admin.open_tab("/")
    tab.click("Load the starting challenges")
    expect not tab.is_visible("Load the starting challenges")
    wait(1s)
    _ = post_tadpole(ann)
    admin.send(Server.challenges.load_starters())
    tab.reload()
    expect tab.texts(css("li h2"))
      == ["Tadpole", "Crane", "Dragonfly", "Lizard", "Scorpion", "Stag beetle", "Starfish"]
    expect tab.is_visible("4 flaps · posted by ann")
  })
}

test "the first screen draws a page of challenges, however many have been posted" with test_tabs {
  play(() => {
    ann = joined("ann")
    for i in 1..=25 {
      _ = ann.send(Server.challenges.post(Design { ..tadpole_design(), title: "Frog {i}" }))
      wait(1s)
    }

    tab = ann.open_tab("/")
    expect tab.texts(css("li h2")) == List.filled_by(24, i => Text("Frog {25 - i}"))
    tab.click(css("nav button", text: "2"))
    expect tab.texts(css("li h2")) == ["Frog 1"]
  })
}
