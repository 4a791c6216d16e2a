// How each member is doing across all the challenges.
import server/backend { User }
import ./access
import ./account
import ./ranking
import ./state { Plate, State }

pub data Tally {
  leads: Int = 0,  // challenges in which they stand first
  plates: Int = 0,
  credited: Int = 0,  // other members' plates that credit one of theirs
  folds: Int = 0,
}

pub data Member { name: Text, tally: Tally }

// Has everyone who has a plate standing, a credit or a test fold, with the most leads first.
export query members(user: User, db: State) -> List<Member> {
  var tallies = Map<Text, Tally>()
  for id in access.challenge_ids(db, user) { count_challenge(db, user, id, edit tallies) }
  tallies
    .map((member_id, tally) => Member { name: account.name_of(db, member_id), tally })
    .sorted_by(it => (-it.tally.leads, -it.tally.credited, -it.tally.folds, it.name[..]))
}

fn count_challenge(db: State, user: User, id: Str, edit tallies: Map<Text, Tally>) {
  entered = access.plates(db, user, id)
  for index, entry in ranking.rank(entered) {
    edit tally = tallies.get_or_insert(entry.plate.maker_id, Tally {})
    tally.plates += 1
    if index == 0 { tally.leads += 1 }
    for lender in lenders(db, user, id, entry.plate) {
      tallies.get_or_insert(lender, Tally {}).credited += 1
    }
  }

  for fold in entered.flat_map(entry => access.folds(db, user, id, entry.number)) {
    tallies.get_or_insert(fold.folder_id, Tally {}).folds += 1
  }
}

// The ids of the other members whom a plate credits.
fn lenders(db: State, user: User, id: Str, plate: Plate) -> Set<Text> {
  makers = plate.sources().map(number => access.plate(db, user, id, number).maker_id)
  Set.of(makers.filter(maker => maker != plate.maker_id))
}
