// The stick figures that members post for the club to arrange.
import calls { Edit, Seen }
import server/backend { Staff, Tx, User }
import ../share/figure { Figure }
import ../share/starters { Starter }
import ./access
import ./account
import ./paging { Page }
import ./standings { Contest }
import ./state { Challenge, Notes, State, Title }

// The part of a challenge that its author writes.
pub data Design { title: Title, notes: Notes, figure: Figure }

fn design_of(saved: Challenge) -> Design {
  Design { title: saved.title, notes: saved.notes, figure: saved.figure }
}

pub data ListedChallenge {
  key id: Text,
  title: Text,
  author: Text,
  figure: Figure,
  contest: Contest,
}

pub data ChallengesPage { challenges: List<ListedChallenge>, number: Size, page_count: Size }

const page_size = 24

export query list(user: User, db: State, wanted: Int) -> ChallengesPage {
  // Nobody can make the club's first screen any larger by posting more.
  claim if succeeds { result.challenges.size <= 24 }

  ids = access.challenge_ids(db, user)
  Page { number, page_count, from, to } = paging.find(wanted, ids.size, page_size)
  ChallengesPage { challenges: ids[from..to].map(id => listed(db, user, id)), number, page_count }
}

fn listed(db: State, user: User, id: Str) -> ListedChallenge {
  saved = access.challenge(db, user, id)
  ListedChallenge {
    id,
    title: saved.title,
    author: account.name_of(db, saved.author_id),
    figure: saved.figure,
    contest: standings.contest(db, user, id),
  }
}

pub data ShownChallenge {
  key id: Text,
  design: Design,
  author: Text,
  posted_at: Moment,
  contest: Contest,
  is_locked: Bool,
  may_edit: Bool,
  may_delete: Bool,
}

export query one(user: User, db: State, id: Text) -> ShownChallenge {
  saved = access.challenge(db, user, id)
  ShownChallenge {
    id,
    design: design_of(saved),
    author: account.name_of(db, saved.author_id),
    posted_at: saved.posted_at,
    contest: standings.contest(db, user, id),
    is_locked: db.is_locked(id),
    may_edit: access.may_edit(user, saved),
    may_delete: access.may_delete(user, saved) and not db.is_locked(id),
  }
}

// An editor asks this, since it has to stay open if the challenge is deleted.
export query find(user: User, db: State, id: Text) -> ShownChallenge? {
  if access.has_challenge(db, user, id) { one(user, db, id) } else { none }
}

// Returns the new challenge's id.
export mutation post(edit db: State, edit tx: Tx, design: Design) -> Text {
  Design { title, notes, figure } = design
  id = tx.new_id()
  db.challenges.insert(id, Challenge {
    author_id: tx.user_id,
    title,
    notes,
    figure,
    posted_at: tx.now,
  })

  id
}

export mutation change(user: User, edit db: State, id: Text, design: Edit<Design>) -> Design {
  saved = access.challenge_to_edit(db, user, id)
  Design { title, notes, figure } = design.over(design_of(saved))
  if db.is_locked(id) and figure != saved.figure {
    fail calls.invalid("This stick figure is locked, because a plate has been entered for it.")
  }

  db.challenges.put(id, Challenge { ..saved, title, notes, figure })
  Design { title, notes, figure }
}

export mutation delete(user: User, edit db: State, id: Text, seen: Seen<Design>) {
  saved = access.challenge_to_delete(db, user, id)
  if db.is_locked(id) {
    fail calls.invalid("This challenge can't be deleted, because a plate has been entered for it.")
  }

  seen.check_unchanged(design_of(saved))
  db.challenges.remove(id)
}

// ## The figures that a plate can be tried on

pub data RelatedChallenge { key id: Text, title: Text, author: Text, shared_count: Int }
pub data RelatedPage { challenges: List<RelatedChallenge>, number: Size, page_count: Size }

// The other challenges that share at least two flap names with this one, in the order of `list`.
export query related(user: User, db: State, id: Text, wanted: Int) -> RelatedPage {
  flaps = access.challenge(db, user, id).figure.flap_names()
  var found = List<RelatedChallenge>()
  for other_id in access.challenge_ids(db, user) {
    other = access.challenge(db, user, other_id)
    shared_count = other.figure.flap_names().count(flap => flaps.has(flap))
    if other_id == id or shared_count < 2 { continue }
    author = account.name_of(db, other.author_id)
    found.push(RelatedChallenge { id: other_id, title: other.title, author, shared_count })
  }

  Page { number, page_count, from, to } = paging.find(wanted, found.size, page_size)
  RelatedPage { challenges: found[from..to], number, page_count }
}

// ## The starting challenges

export query may_load_starters(user: User, db: State) -> Bool {
  access.is_staff(user) and Starter.all.any(starter => not db.challenges.has(starter.name))
}

// Each has its name for an id, so loading them again only adds those that are missing.
export mutation load_starters(_: Staff, edit db: State, edit tx: Tx) {
  for starter in Starter.all {
    if db.challenges.has(starter.name) { continue }
    db.challenges.insert(starter.name, Challenge {
      author_id: tx.user_id,
      title: starter.title,
      notes: starter.notes,
      figure: starter.figure(),
      posted_at: tx.now,
    })
  }
}
