// Who may do what. Queries and mutations get their rows from these functions, and don't test the
// user themselves. Every member may see every row, so to read one it's enough to have a `User`.
import calls
import server/backend { Staff, User }
import server/members { Member }
import ./roles { Role }
import ./state { Challenge, Fold, Numbered, Plate, State }

// ## Accounts

pub fn is_staff(user: User) -> Bool { user.role >= Role.staff.rank() }
pub fn is_admin(user: User) -> Bool { user.role >= Role.admin.rank() }

pub fn check_may_give_roles(staff: Staff) { roles.check_at_least(staff.role, :admin) }

// Staff can change the accounts of a lower rank, and admins can also change each other's.
pub fn may_change_account(staff: Staff, member: Member) -> Bool {
  member.role < staff.role
    or (member.role == staff.role and is_admin(User.of_staff(staff)) and member.id != staff.id)
}

// ## Challenges

// The newest is first, and any that were posted together go by their ids.
pub fn challenge_ids(db: State, _member: User) -> List<Text> {
  db.challenges.all().map(row => (-row.value().posted_at.ms(), row.key())).sorted().map(it => it.1)
}

pub fn has_challenge(db: State, _member: User, id: Str) -> Bool { db.challenges.has(id) }

pub fn challenge(db: State, _member: User, id: Str) -> Challenge {
  db.challenges.get(id)
    else fail calls.not_found("There's no such challenge. It may have been deleted.")
}

pub fn may_edit(user: User, saved: Challenge) -> Bool { saved.author_id == user.id }

pub fn may_delete(user: User, saved: Challenge) -> Bool {
  saved.author_id == user.id or is_staff(user)
}

pub fn challenge_to_edit(db: State, user: User, id: Str) -> Challenge {
  saved = challenge(db, user, id)
  if may_edit(user, saved) { return saved }
  fail calls.forbidden("Only the member who posted a challenge can change it.")
}

pub fn challenge_to_delete(db: State, user: User, id: Str) -> Challenge {
  saved = challenge(db, user, id)
  if may_delete(user, saved) { return saved }
  fail calls.forbidden("Only staff, or the member who posted a challenge, can delete it.")
}

// ## Plates

// A challenge's plates, in the order of entry.
pub fn plates(db: State, _member: User, challenge_id: Str) -> List<Numbered> {
  db.plates_of(challenge_id)
}

pub fn plate(db: State, _member: User, challenge_id: Str, number: Int) -> Plate {
  db.plates.get((challenge_id, number)) else fail calls.not_found("There's no such plate.")
}

pub fn is_maker(user: User, saved: Plate) -> Bool { saved.maker_id == user.id }

pub fn own_plate(db: State, user: User, challenge_id: Str, number: Int) -> Plate {
  saved = plate(db, user, challenge_id, number)
  if is_maker(user, saved) { return saved }
  fail calls.forbidden("That's someone else's plate. You can start a new one from it.")
}

// ## Test folds

pub fn folds(db: State, _member: User, challenge_id: Str, number: Int) -> List<Fold> {
  db.folds.all().under((challenge_id, number)).values()
}

pub fn is_folder(user: User, saved: Fold) -> Bool { saved.folder_id == user.id }
