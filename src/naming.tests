// Scenes of people choosing the names that they sign with.
import calls { Edit }
import tasks
import test_tabs { open_tab }
import server/scenarios { anonymous, checkpoint, start, TestClient }
import ../share/joining { anyone_may_join }
import ./account { joined, mailed_code, signed_in }
import ./main { play }
import ./people

with scenarios

const taken = "Another member has that name. Choose a different one."
const unseen = "Enter a name that can be seen."

const marked =
  "That name has a hidden mark that changes the direction of text. Type it without the mark."

fn rename(member: TestClient, name: Str) {
  _ = member.send(Server.account.rename(Edit.of(member.send(Server.account.my_name()), name)))
}

fn everyone() -> List<Text> {
  signed_in("admin").send(Server.people.list()).map(it => copy it.name).sorted()
}

test "a member can't take another's name, or an invisible one" {
  play(() => {
    (_, bo) = (joined("Ann"), joined("Bo"))
    for name in ["Ann", " aNN ", "A\u{200B}nn"] {
      expect rename(bo, name) fails e and e.message == taken
    }

    for name in ["\u{3164}", "\u{2800}"] { expect rename(bo, name) fails e and e.message == unseen }
    for name in ["BO", "Ann B", "折紙"] {
      rename(bo, name)
      expect bo.send(Server.account.my_name()) == name
    }
  })
}

test "the account screen says why a name is refused" with test_tabs {
  play(() => {
    (_, tab) = (joined("Ann"), joined("Bo").open_tab("/account"))
    tab.type("The name on your plates", "ann")
    tab.click("Change name")
    expect tab.is_visible(taken)
  })
}

test "staff can't invite someone under a member's name, but can repeat an invitation"
    with test_tabs {
  play(() => {
    (_, admin) = (joined("Ann"), signed_in("admin"))
    tab = admin.open_tab("/people")
    tab.type("Their name", "ann")
    tab.type("Their email", "amy@example.com")
    tab.click("Invite")
    expect tab.is_visible(taken)
    expect admin.send(Server.people.invite("\u{3164}", "amy@example.com", :member)) fails e
      and e.message == unseen
    expect everyone() == ["Admin", "Ann"]

    for _ in 0..2 {
      admin.send(Server.people.invite("Amy", "amy@example.com", :member))
    }

    expect everyone() == ["Admin", "Amy", "Ann"]
  })
}

test "a newcomer hears that a name is taken when she brings her code, and picks another"
    with test_tabs {
  if not anyone_may_join { return }
  play(() => {
    (_, tab) = (joined("Ann"), open_tab("/"))
    tab.click("Create an account")
    tab.type("Email", "amy@example.com")
    tab.type("Name", "Ann")
    tab.type("Password", "a-password")
    since = checkpoint()
    tab.click("Join")
    code = mailed_code("amy", since)
    expect not tab.is_visible(taken)
    guessing = Server.account.join("Ann", "amy@example.com", "a-password", "a-guess")
    expect anonymous().send(guessing) fails e and e.message.contains("That code is wrong")

    tab.type("Code", code)
    for name in ["Ann", "ANN", "A nn", "ann", "Admin", "admin"] {
      tab.type("Name", name)
      tab.click("Join")
      expect tab.is_visible(taken)
    }

    tab.type("Name", "Ann C")
    tab.click("Join")
    expect tab.is_visible("Sign out") and everyone() == ["Admin", "Ann", "Ann C"]
  })
}

test "nobody joins under an invisible name" {
  if not anyone_may_join { return }
  play(() => {
    since = checkpoint()
    anonymous().send(Server.account.join("Amy", "amy@example.com", "a-password", none))
    for code in [none, some(mailed_code("amy", since))] {
      joining = Server.account.join("\u{2800}", "amy@example.com", "a-password", code)
      expect anonymous().send(joining) fails e and e.message == unseen
    }
  })
}

test "a member can't take a name with a direction mark, but can one that's read from the right"
    with test_tabs {
  play(() => {
    bo = joined("Bo")
    if each(false, true) { _ = joined("Ann") }
    for name in ["\u{202E}nnA", "Bo\u{2067}"] {
      expect rename(bo, name) fails e and e.message == marked
    }

    tab = bo.open_tab("/account")
    tab.type("The name on your plates", "\u{202E}nnA")
    tab.click("Change name")
    expect tab.is_visible(marked)

    for name in ["דנה", "折紙"] {
      rename(bo, name)
      expect bo.send(Server.account.my_name()) == name
    }
  })
}

test "nobody is invited, or joins, under a name with a direction mark" {
  play(() => {
    inviting = Server.people.invite("\u{202E}nnA", "amy@example.com", :member)
    expect signed_in("admin").send(inviting) fails e and e.message == marked
    if not anyone_may_join { return }

    since = checkpoint()
    anonymous().send(Server.account.join("Amy", "amy@example.com", "a-password", none))
    for code in [none, some(mailed_code("amy", since))] {
      joining = Server.account.join("Amy\u{2066}", "amy@example.com", "a-password", code)
      expect anonymous().send(joining) fails e and e.message == marked
    }

    expect everyone() == ["Admin"]
  })
}

test "of several who ask for one name at once, exactly one gets it" {
  if not anyone_may_join { return }
  play(() => {
    (bo, cy, admin, since) = (joined("Bo"), joined("Cy"), signed_in("admin"), checkpoint())
    anonymous().send(Server.account.join("Amy", "amy@example.com", "a-password", none))
    code = mailed_code("amy", since)
    simulate(only: [], () => {
      replies = tasks.map_index(4, i => match i {
        0 => bo.post_call(Server.account.rename(Edit.of("Bo", "Ann")))
        1 => cy.post_call(Server.account.rename(Edit.of("Cy", "ANN")))
        2 => admin.post_call(Server.people.invite("ann", "ann@example.com", :member))
        else =>
          anonymous().post_call(Server.account.join("aNN", "amy@example.com", "a-password", code))
      })

      expect replies.count(reply => reply.contains(taken)) == 3
    })

    expect everyone().count(name => name.lower_ascii() == "ann") == 1
  })
}

test "a name is free again once its owner gives it up" {
  play(() => {
    (ann, bo) = (joined("Ann"), joined("Bo"))
    rename(ann, "Annie")
    rename(bo, "Ann")
    expect everyone() == ["Admin", "Ann", "Annie"]
  })
}

test "an invitation keeps its name from others, until it's deleted" with test_tabs {
  play(() => {
    (bo, admin) = (joined("Bo"), signed_in("admin"))
    admin.send(Server.people.invite("Di", "di@example.com", :member))
    expect rename(bo, "Di") fails e and e.message == taken
    admin.open_tab("/people").click("Delete di@example.com")
    rename(bo, "Di")
    expect everyone() == ["Admin", "Di"]
  })
}

test "each admin that the settings add has a name of their own" {
  play(() => {
    rename(joined("Bo"), "admin2")
    start(["ADMIN_EMAIL=new@example.com"])
    expect signed_in("new").send(Server.account.my_name()) == "Admin 3"
  })
}
