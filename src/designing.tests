// Scenes of a member in the figure editor.
import calls { Seen }
import test_tabs { BrowserTab, css }
import server/scenarios { becomes_true, TestClient, wait }
import ../share/figure { Stick, tadpole }
import ../share/layouts { good_lizard, kite }
import ../share/starters { Starter }
import ./account { joined, signed_in }
import ./challenges
import ./club_helpers { ann_with_plate, entering, longer_tail, post_figure, post_tadpole, reshape }
import ./main { play }
import ./page_helpers { begin_drag, end_drag, joint_spot, set_field }

with scenarios, test_tabs

test "a member draws a figure and posts it" {
  play(() => {
    ann = joined("ann")
    tab = ann.open_tab("/")
    tab.click("Post a challenge")
    tab.focus("Select Tail")
    set_field(tab, "Name", "Body")
    tab.click("Add a pair")
    tab.focus("Select Right flap 1")
    set_field(tab, "Name", "Right leg")
    set_field(tab, "Length", "2.25")
    set_field(tab, "Angle", "120")
    tab.type("Title", "Frog")
    tab.click("Post it to the club")

    expect tab.texts(css(".key li")) == ["A Head", "B Left leg", "C Right leg"]
    expect tab.texts(css(".length")) == ["1", "1", "2.25", "2.25"]
    expect ann.send(Server.challenges.list(1)).challenges[0].figure.sticks[2]
      == Stick { name: "Left leg", length: 2.25, base: 1, heading: 240 }
  })
}

test "a drag swings and stretches a stick, and is undone in one step" {
  play(() => {
    tab = joined("ann").open_tab("/challenges/new")

    // The center is in the middle, and a length of 1 is drawn 37 long.
    begin_drag(tab, (50.0, 13.0), (70.0, 30.0), ".canvas")
    end_drag(tab, (94.0, 50.0), ".canvas")
    expect (tab.value("Name"), tab.value("Length"), tab.value("Angle")) == ("Head", "1.20", "90")
    tab.press("ctrl+z")
    expect (tab.value("Length"), tab.value("Angle")) == ("1.00", "0")
  })
}

test "the center can be picked when a short flap's mark covers it" {
  play(() => {
    tab = joined("ann").open_tab("/challenges/new")
    tab.click("Add a flap")
    tab.focus("Select Flap 1")
    set_field(tab, "Length", "0.1")
    center =
      ["cx", "cy"].map(axis => tab.attribute("Select the center", axis)?.to_float() else never)
    tab.point_at(css(".canvas"), center[0], center[1])
    tab.pointer_down()
    tab.pointer_up()
    expect tab.texts(css("h2")) == ["The center"]
  })
}

test "a change that would spoil the figure is explained" {
  play(() => {
    tab = joined("ann").open_tab("/challenges/new")
    tab.focus("Select Tail")
    set_field(tab, "Name", "head")
    expect tab.is_visible("Each stick needs a name of its own.")
    tab.click("Remove")
    expect tab.is_visible("At least two sticks have to meet at the center.")
    expect tab.count(css(".tip")) == 2
  })
}

// A stick's length and angle, as the editor shows them.
fn shape_of(tab: BrowserTab, stick: Str) -> (Text, Text) {
  tab.focus("Select {stick}")
  (tab.value("Length"), tab.value("Angle"))
}

test "an undo in the middle of a drag drops it, and takes back the step before" {
  play(() => {
    tab = ann_with_plate().open_tab("/challenges/lizard/variation")
    tab.focus("Select Tail")
    set_field(tab, "Length", "2")
    (x, y) = joint_spot(tab, 0)
    begin_drag(tab, (x, y), (x + 10.0, y), ".canvas")
    expect joint_spot(tab, 0) != (x, y)
    tab.press("ctrl+z")
    end_drag(tab, (x + 20.0, y), ".canvas")
    expect shape_of(tab, "Head") == ("1.00", "0") and shape_of(tab, "Tail").0 == "1.50"
    tab.click("Redo")
    expect shape_of(tab, "Head") == ("1.00", "0") and shape_of(tab, "Tail").0 == "2.00"
  })
}

fn says_lengths_differ(tab: BrowserTab) -> Bool { tab.has_text(css(".card"), "lengths differ") }

test "a stick that's renamed to be a twin takes the other's shape, in one step to undo" {
  play(() => {
    tab = joined("ann").open_tab("/challenges/new")
    for _ in 0..2 { tab.click("Add a flap") }
    tab.focus("Select Flap 1")
    for (field, text) in [("Name", "Left claw"), ("Length", "3"), ("Angle", "280")] {
      set_field(tab, field, text)
    }

    expect shape_of(tab, "Flap 2") == ("1.00", "270")
    set_field(tab, "Name", "Right claw")
    expect shape_of(tab, "Right claw") == ("3.00", "80") and not says_lengths_differ(tab)
    tab.click("Undo")
    expect shape_of(tab, "Flap 2") == ("1.00", "270")
    tab.click("Redo")
    expect shape_of(tab, "Right claw") == ("3.00", "80")

    set_field(tab, "Angle", "110")
    expect shape_of(tab, "Right claw") == ("3.00", "110")
    expect shape_of(tab, "Left claw") == ("3.00", "250")
  })
}

fn unequal_claws() -> List<Stick> {
  [
    Stick { name: "Left claw", length: 3, heading: 280 },
    Stick { name: "Right claw", length: 1, heading: 90 },
  ]
}

test "twins that were saved unequal stay so, and the editor says so, until a length is typed" {
  play(() => {
    ann = joined("ann")
    id = post_tadpole(ann)
    reshape(ann, id, unequal_claws())
    tab = ann.open_tab("/challenges/{id}/edit")
    tab.focus("Select Right claw")
    set_field(tab, "Angle", "110")
    expect shape_of(tab, "Left claw") == ("3.00", "250")
    expect shape_of(tab, "Right claw") == ("1.00", "110") and says_lengths_differ(tab)

    set_field(tab, "Name", "Right pincer")
    expect shape_of(tab, "Left pincer") == ("3.00", "250")
    expect shape_of(tab, "Right pincer") == ("1.00", "110") and says_lengths_differ(tab)

    set_field(tab, "Length", "2")
    expect tab.texts(css(".length")) == ["2", "2"] and not says_lengths_differ(tab)
  })
}

data ShownStick { name: Text, length: F64, heading: Int }

fn shown_sticks(tab: BrowserTab) -> List<ShownStick> {
  List.filled_by(tab.count(css(".stick")), i => {
    pick_stick(tab, i)
    heading = tab.value("Angle").to_int() else never
    length = tab.value("Length").to_float() else never
    ShownStick { name: tab.value("Name"), length, heading }
  })
}

fn pick_stick(tab: BrowserTab, stick: Int) {
  tab.focus(css(".canvas > circle:nth-last-child({tab.count(css(".stick")) - stick})"))
}

fn are_twins(a: ShownStick, b: ShownStick) -> Bool {
  (a_side, a_part) = a.name.cut(' ')
  (b_side, b_part) = b.name.cut(' ')
  a_part == b_part and [a_side, b_side].sorted() == ["Left", "Right"]
}

type Change = rename | lengthen | turn
const stick_names = ["Left fin", "Right fin", "Left leg", "Right leg", "Left claw", "Horn"]

test "no change in the editor leaves new twins unlike, and no angle changes a length" (
  changes: [(u8, Change, u8); 6],
) {
  set_time_limit(2m)
  play(() => {
    ann = joined("ann")
    id = post_tadpole(ann)
    (fin, leg) = (Stick { name: "Left fin", length: 2 }, Stick { name: "Right leg", length: 4 })
    reshape(ann, id, unequal_claws() + [fin, Stick { ..leg, heading: 160 }])
    tab = ann.open_tab("/challenges/{id}/edit")
    var before = shown_sticks(tab)
    for (pick, change, amount) in changes {
      picked = Int(pick) % before.size
      pick_stick(tab, picked)
      match change {
        :rename => set_field(tab, "Name", stick_names[Int(amount) % stick_names.size])
        :lengthen => set_field(tab, "Length", "{amount % 9 + 1}")
        :turn => set_field(tab, "Angle", "{amount}")
      }

      is_warned = says_lengths_differ(tab)
      after = shown_sticks(tab)
      expect is_warned
        == after.any(it => are_twins(it, after[picked]) and it.length != after[picked].length)
      for i, stick in after {
        if change is :turn or (change is :rename and i != picked) {
          expect stick.length == before[i].length
        }

        twin = after.find_where(it => are_twins(it, stick)) else continue
        is_new = not are_twins(before[i], before[twin])
        if is_new or stick.length != before[i].length { expect stick.length == after[twin].length }
        if is_new or stick.heading != before[i].heading {
          expect (stick.heading + after[twin].heading) % 360 == 0
        }
      }

      before = after
    }
  })
}

test "a figure that hasn't been posted outlasts a reload" {
  play(() => {
    tab = joined("ann").open_tab("/challenges/new")
    tab.click("Use a template")
    tab.click("Lizard")
    wait(2s)
    tab.reload()
    expect tab.count(css(".tip")) == 6
  })
}

test "its author edits a challenge while another member arranges it, and then deletes it" {
  play(() => {
    ann = joined("ann")
    id = post_tadpole(ann)
    (tab, bo) = (ann.open_tab("/challenges/{id}"), joined("bo").open_tab("/challenges/{id}"))
    expect not bo.is_visible("Edit") and not bo.is_visible("Delete")
    bo.click("Arrange the tips")
    bo.press_in("Move Tail", "up")

    tab.click("Edit")
    tab.focus("Select Head")
    tab.click("Remove")
    tab.click("Save")
    expect tab.texts(css(".key li")) == ["A Left arm", "B Right arm", "C Tail"]
    expect becomes_true(2s, () => bo.count(css(".handle")) == 3)

    tab.click("Delete")
    tab.click("Delete it")
    expect tab.is_visible("No challenges yet")
  })
}

test "an author whose figure is locked as they edit it can post their changes as a new one" {
  play(() => {
    (ann, bo) = (joined("ann"), joined("bo"))
    id = post_tadpole(ann)
    tab = ann.open_tab("/challenges/{id}/edit")
    tab.click("Add a pair")
    _ = bo.send(entering(id, kite))
    expect becomes_true(2s, () => not tab.is_visible("Add a pair"))
    wait(1s)
    tab.click("Post them as a new challenge")
    expect tab.count(css(".key li")) == 6
    expect ann.send(Server.challenges.one(id)).design.figure == tadpole()
  })
}

test "an author whose figure is locked as they edit it can discard that part, and save the rest" {
  play(() => {
    (ann, lizard) = (joined("ann"), Starter.lizard.figure())
    id = post_figure(ann, "Newt", lizard)
    tab = ann.open_tab("/challenges/{id}/edit")
    tab.click("Add a pair")
    tab.type("Title", "Crested newt")
    _ = joined("bo").send(entering(id, good_lizard, lizard))
    wait(2s)
    expect tab.is_visible("A plate came in before your changes to the figure were saved.")
    tab.click("Discard them")
    tab.click("Save")
    design = ann.send(Server.challenges.one(id)).design
    expect design.title == "Crested newt" and design.figure == lizard
  })
}

test "any member can post a variation, which leaves the original as it was" {
  play(() => {
    (ann, bo) = (joined("ann"), joined("bo"))
    tab = bo.open_tab("/challenges/{post_tadpole(ann)}")
    wait(1s)
    tab.click("Post a variation")
    tab.click("Add a flap")
    tab.type("Title", "Newt")
    tab.click("Post it to the club")
    tab.click("Challenges")
    expect tab.texts(css("li .muted")) == ["5 flaps · posted by bo", "4 flaps · posted by ann"]
  })
}

fn delete_challenge(admin: TestClient, id: Str) {
  admin.send(Server.challenges.delete(id, Seen.of(admin.send(Server.challenges.one(id)).design)))
  wait(2s)
}

test "a variation can still be posted once its original has been deleted" {
  play(() => {
    admin = signed_in("admin")
    admin.send(Server.challenges.load_starters())
    tab = joined("bo").open_tab("/challenges/lizard/variation")
    tab.click("Add a flap")
    tab.type("Title", "Newt")
    tab.type("Notes for the club", "It has a crest.")
    delete_challenge(admin, "lizard")

    expect tab.count(css(".tip")) == 7
    expect (tab.value("Title"), tab.value("Notes for the club")) == ("Newt", "It has a crest.")
    tab.click("Post it to the club")
    tab.click("Challenges")
    expect tab.texts(css("li h2"))[0] == "Newt"
    expect tab.texts(css("li .muted"))[0] == "7 flaps · posted by bo"
  })
}

type Mishap = deleted | revised | locked

fn befall(id: Str, author: TestClient, mishap: Mishap) {
  match mishap {
    :deleted => delete_challenge(signed_in("admin"), id)
    :revised => _ = author.send(Server.challenges.change(id, longer_tail()))
    :locked => _ = author.send(entering(id, kite))
  }

  wait(2s)
}

fn draw_newt(tab: BrowserTab) {
  tab.click("Add a pair")
  tab.type("Title", "Newt")
  tab.type("Notes for the club", "It has a crest.")
}

fn expect_newt_is_posted(tab: BrowserTab, member: TestClient) {
  id = copy member.send(Server.challenges.list(1)).challenges[0].id
  design = member.send(Server.challenges.one(id)).design
  expect tab.address() == "/challenges/{id}"
  expect (design.title, design.notes) == ("Newt", "It has a crest.")
  expect design.figure.sticks[..5] == tadpole().sticks and design.figure.sticks.size == 7
}

test "whatever becomes of the original, a variation is posted as it was drawn" {
  play(() => {
    (ann, bo) = (joined("ann"), joined("bo"))
    id = post_tadpole(ann)
    tab = bo.open_tab("/challenges/{id}/variation")
    draw_newt(tab)
    befall(id, ann, each(:deleted, :revised, :locked))
    if each(false, true) {
      tab.reload()
      if tab.is_visible("Continue here") { tab.click("Continue here") }
    }

    expect tab.count(css(".tip")) == 6
    tab.click("Post it to the club")
    expect_newt_is_posted(tab, bo)
  })
}

test "whatever others do to a challenge, its author's changes can be posted as they were drawn" {
  play(() => {
    ann = joined("ann")
    id = post_tadpole(ann)
    tab = ann.open_tab("/challenges/{id}/edit")
    draw_newt(tab)
    befall(id, ann, each(:deleted, :locked))
    tab.click("Post them as a new challenge")
    expect_newt_is_posted(tab, ann)
  })
}

test "no editor opens on a challenge that has already gone" {
  play(() => {
    tab = joined("bo").open_tab("/challenges/missing/{each("variation", "edit")}")
    expect tab.texts(css("h1")) == ["There's no such challenge. It may have been deleted."]
  })
}
