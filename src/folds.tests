import test_tabs { css }
import server/scenarios
import ../share/layouts { corners, kite }
import ./account { joined }
import ./club_helpers { entering, post_tadpole }
import ./main { play }

with scenarios

test "each member has one test fold of a plate, which nobody else can remove" {
  play(() => {
    (ann, bo) = (joined("ann"), joined("bo"))
    id = post_tadpole(ann)
    folding = Server.folds.record(id, 1, 35, "")
    expect bo.send(folding) fails e and e.kind is :not_found

    _ = ann.send(entering(id, kite))
    bo.send(folding)
    expect bo.send(folding) fails e and e.message.contains("already recorded")
    ann.send(folding)
    ann.send(Server.folds.remove_mine(id, 1))
    expect ann.send(Server.folds.list(id, 1)).map(it => (it.folder, it.is_mine)) == [("bo", false)]
  })
}

test "a member records a test fold, which marks just that plate, and removes it" with test_tabs {
  play(() => {
    ann = joined("ann")
    id = post_tadpole(ann)
    for positions in [kite, corners] { _ = ann.send(entering(id, positions)) }
    tab = joined("bo").open_tab("/challenges/{id}/plates/1")
    tab.type("Your sheet's side, in cm", "0")
    tab.type("Paper and notes", "Kraft")
    tab.click("Record a successful fold")
    expect tab.is_visible("A sheet's side is from 1 to 500 cm.")
    tab.type("Your sheet's side, in cm", "17.5")
    tab.click("Record a successful fold")
    expect tab.texts(css(".fold")) == ["bo, from a 17.5 cm sheet Mar 1, 2027 Kraft"]

    tab.click("See the standings")
    expect tab.texts(css(".plate:has(.folded) h3")) == ["Plate 1"]
    expect tab.texts(css(".folded")) == ["Folded by 1 member"]

    tab.click("Plate 1")
    tab.click("Remove")
    tab.click("Remove it")
    expect tab.count(css(".fold")) == 0 and tab.is_visible("Record a successful fold")
  })
}
