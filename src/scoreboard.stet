// How each member is doing across all the challenges.
import server/backend { User }
import ./access
import ./account
import ./ranking
import ./state { Numbered, State }

pub data Tally {
  leads: Int = 0,  // challenges in which they stand first
  plates: Int = 0,
  credited: Int = 0,  // other members' plates that show a credit to them
  folds: Int = 0,
}

pub data Member { name: Text, tally: Tally }

// Has everyone who has a plate standing, a credit or a test fold, with the most leads first.
export query members(user: User, db: State) -> List<Member> {
  var tallies = Map<Text, Tally>()
  for id in access.challenge_ids(db, user) { count_challenge(db, user, id, edit tallies) }
  tallies
    .map((member_id, tally) => Member { name: account.name_of(db, member_id), tally })
    .sorted_by(it => (-it.tally.leads, -it.tally.credited, -it.tally.folds, it.name[..]))
}

fn count_challenge(db: State, user: User, id: Str, edit tallies: Map<Text, Tally>) {
  entered = access.plates(db, user, id)
  lenders = lenders_of(entered)
  for index, entry in ranking.rank(entered) {
    edit tally = tallies.get_or_insert(entry.plate.maker_id, Tally {})
    tally.plates += 1
    if index == 0 { tally.leads += 1 }
    for lender in lenders[entry.number - 1] {
      tallies.get_or_insert(lender, Tally {}).credited += 1
    }
  }

  for fold in entered.flat_map(entry => access.folds(db, user, id, entry.number)) {
    tallies.get_or_insert(fold.folder_id, Tally {}).folds += 1
  }
}

// For each plate, the ids of the other members whom `credits.of` names. Calling that for each would
// go through a long run of reworkings again and again. Plates are numbered from 1, and only credit
// earlier ones, so one pass is enough.
fn lenders_of(entered: [Numbered]) -> List<Set<Text>> {
  var all = List<Set<Text>>()
  for entry in entered {
    var lenders = Set<Text>()
    for source in entry.plate.sources() {
      maker_id = entered[source - 1].plate.maker_id
      if maker_id == entry.plate.maker_id {
        for inherited in all[source - 1] { lenders.add(inherited) }
      } else {
        lenders.add(maker_id)
      }
    }

    all.push(lenders)
  }

  all
}
