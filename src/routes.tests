// Members do things at random, to both the exports and a plain list, and after each step they have
// to see the same club in both. The list shares no logic with the server.
import calls { Edit, Seen }
import server/backend { fake_user }
import server/saved_state
import ../share/figure { tadpole }
import ../share/layouts { corners, equal_to_kite, kite }
import ../share/paper { Point, points }
import ./club_helpers { tadpole_design }
import ./listing { Showing }
import ./plates { Entry }
import ./scoreboard { Tally }
import ./state { State }

type Member = ann | bo | cy
type Contest = first | second
type Number = Int where 1 <= it <= 6

// The scores are in ten thousandths, and were worked out by hand. Layouts of one family are alike.
table Layout     | score: Int | family: Int {
  corners        | 2500       | 1
  nudged_corners | 2475       | 1
  kite           | 2000       | 2
  turned_kite    | 2000       | 2
  equal_to_kite  | 2000       | 3
}

fn Layout.positions(self) -> List<Point> {
  match self {
    :corners => corners
    :nudged_corners => points([(0, 0), (0, 100), (100, 0), (100, 99)])
    :kite => kite
    :turned_kite => points([(100, 50), (100, 0), (100, 100), (0, 50)])
    :equal_to_kite => equal_to_kite
  }
}

type Action =
  | enter(Layout)
  | borrow(Number, Layout)
  | try_from_other(Number, Layout)
  | set_withdrawn(Number, Bool)
  | caption(Number)
  | fold(Number)
  | unfold(Number)

data Step { member: Member, contest: Contest, action: Action }

// ## The plain list

// A contest's place in the club, and a plate's number in it.
type Source = (Int, Int)

data Row {
  number: Int,
  maker: Member,
  layout: Layout,
  sources: List<Source>,
  is_withdrawn: Bool = false,
  caption: Text = "",
  folders: List<Member> = [],
}

// Returns whether it's allowed.
fn act(edit club: List<List<Row>>, at: Int, member: Member, action: Action) -> Bool {
  other_count = club[1 - at].size
  edit rows = club[at]
  match action {
    :enter(layout) => add_row(edit rows, at, member, layout, [])
    :borrow(number, layout) => {
      if number > rows.size { return false }
      add_row(edit rows, at, member, layout, [(at, number)])
    }
    :try_from_other(number, layout) => {
      if number > other_count { return false }
      add_row(edit rows, at, member, layout, [(1 - at, number)])
    }
    :set_withdrawn(number, is_withdrawn) => {
      if rows.get(number - 1)?.maker != member { return false }
      rows[number - 1].is_withdrawn = is_withdrawn
    }
    :caption(number) => {
      if rows.get(number - 1)?.maker != member { return false }
      rows[number - 1].caption = member.name
    }
    :fold(number) => {
      if number > rows.size or rows[number - 1].folders.has(member) { return false }
      rows[number - 1].folders.push(member)
    }
    :unfold(number) => if number <= rows.size {
      rows[number - 1].folders.retain(it => it != member)
    }
  }

  true
}

fn add_row(edit rows: List<Row>, at: Int, maker: Member, layout: Layout, named: [Source]) {
  var sources: List<Source> = named
  alike = rows.filter(row => row.layout.family == layout.family)
  if alike.first() is some(row) { sources.push((at, row.number)) }
  if alike.first_where(it => it.layout.score == layout.score) is some(row) {
    sources.push((at, row.number))
  }

  if alike.min_by(it => (-it.layout.score, it.number)) is some(row) {
    sources.push((at, row.number))
  }

  rows.push(Row { number: rows.size + 1, maker, layout, sources })
}

fn standing(rows: [Row]) -> List<Row> {
  rows.filter(row => not row.is_withdrawn).sorted_by(row => (-row.layout.score, row.number))
}

fn tab(rows: [Row], showing: Showing, reader: Member) -> List<Row> {
  ranked = standing(rows)
  match showing {
    :every_plate => ranked
    :best_of_each =>
      ranked.filter(row => ranked.first_where(it => it.maker == row.maker)?.number == row.number)
    :mine => ranked.filter(row => row.maker == reader)
      + rows.filter(row => row.maker == reader and row.is_withdrawn)
  }
}

fn row_of(club: [List<Row>], source: Source) -> read Row { club[source.0][source.1 - 1] }

fn credited(club: [List<Row>], plate: Row) -> List<Source> {
  var used = Set.of(plate.sources), size_before = 0
  while used.size > size_before {
    size_before = used.size
    for row in used.map(it => copy row_of(club, it)) {
      if row.maker != plate.maker { continue }
      for source in row.sources { used.add(source) }
    }
  }

  used
    .map(it => it)
    .filter(it => plate.sources.has(it) or row_of(club, it).maker != plate.maker)
    .sorted()
}

fn tally(club: [List<Row>], member: Member) -> Tally {
  Tally {
    leads: club.count(rows => standing(rows).first()?.maker == member),
    plates: club.sum(rows => standing(rows).count(row => row.maker == member)),
    credited: club.sum(rows => standing(rows).count(row => {
      row.maker != member and credited(club, row).any(it => row_of(club, it).maker == member)
    })),
    folds: club.sum(rows => rows.count(row => row.folders.has(member))),
  }
}

// ## The server

fn call_export(edit db: State, ids: [Text], at: Int, member: Member, action: Action) {
  (user, id) = (fake_user(member.name), ids[at])
  var tx = saved_state.fake_tx(member.name, Clock.now())
  match action {
    :enter(layout) => {
      entry = Entry { positions: layout.positions() }
      _ = plates.enter(user, edit db, edit tx, id, Seen.of(tadpole()), entry)
    }
    :borrow(number, layout) => {
      entry = Entry { positions: layout.positions(), started_from: number }
      _ = plates.enter(user, edit db, edit tx, id, Seen.of(tadpole()), entry)
    }
    :try_from_other(number, layout) => {
      entry = Entry { positions: layout.positions(), tried_from: (ids[1 - at], number) }
      _ = plates.enter(user, edit db, edit tx, id, Seen.of(tadpole()), entry)
    }
    :set_withdrawn(number, is_withdrawn) =>
      plates.set_withdrawn(user, edit db, id, number, is_withdrawn)
    :caption(number) => {
      was = standings.plate(user, db, id, number).caption
      _ = plates.set_caption(user, edit db, id, number, Edit.of(was, member.name))
    }
    :fold(number) => folds.record(user, edit db, edit tx, id, number, 24, "")
    :unfold(number) => folds.remove_mine(edit db, edit tx, id, number)
  }
}

fn expect_same_standings(db: State, ids: [Text], club: [List<Row>], at: Int, reader: Member) {
  (id, rows) = (ids[at], club[at])
  (user, ranked) = (fake_user(reader.name), standing(rows))
  challenge = challenges.one(user, db, id)
  expect challenge.is_locked == (rows.size > 0)
  expect challenge.contest.plate_count == ranked.size
  expect challenge.contest.leader?.number == ranked.first()?.number
  for showing in Showing.all {
    listed = standings.page(user, db, id, showing, 1).plates
    expected = tab(rows, showing, reader).map(row => row.number)
    expect listed.map(it => it.number) == expected[..min(expected.size, 12)]
    for shown in listed {
      row = rows[shown.number - 1]
      expect shown.maker == row.maker.name and shown.is_mine == (row.maker == reader)
      expect shown.score.value().is_near(F64(row.layout.score) / 10_000.0, 1e-12)
      expect shown.standing?.place == ranked.find(row).map(index => index + 1)
      sources = shown.credits.map(it => (if it.elsewhere is none { at } else { 1 - at }, it.number))
      expect sources.sorted() == credited(club, row)
      expect shown.caption == row.caption and shown.fold_count == row.folders.size
    }
  }
}

fn expect_same_scoreboard(db: State, club: [List<Row>]) {
  expected = Member.all
    .map(member => (Text(member.name), tally(club, member)))
    .filter(((_, it)) => it != Tally {})
    .sorted_by(((_, it)) => (-it.leads, -it.credited, -it.folds))
  expect scoreboard.members(fake_user("ann"), db).map(it => (it.name, it.tally)) == expected
}

test "the club agrees with a plain list of plates" (steps: [Step; 30]) {
  set_time_limit(2m)
  var db = State {}, tx = saved_state.fake_tx("ann", Clock.now())
  for member in Member.all { db.names.put(member.name, member.name) }
  ids = Contest.all.map(_ => challenges.post(edit db, edit tx, tadpole_design()))
  var club = Contest.all.map(_ => List<Row>())
  for step in steps {
    at = Int(step.contest)
    if act(edit club, at, step.member, step.action) {
      call_export(edit db, ids, at, step.member, step.action)
    } else {
      expect call_export(edit db, ids, at, step.member, step.action) fails _
    }

    expect_same_standings(db, ids, club, at, step.member)
    expect_same_scoreboard(db, club)
  }
}
