// How each member is doing across all the challenges.
import server/backend { User }
import ./access
import ./account
import ./ranking
import ./state { Numbered, PlateKey, State }

pub data Tally {
  leads: Int = 0,  // challenges in which they stand first
  plates: Int = 0,
  credited: Int = 0,  // other members' plates that show a credit to them
  folds: Int = 0,
}

pub data Member { name: Text, tally: Tally }

// Who made a plate, and which plates it credits.
data Lineage { maker_id: Text, sources: List<PlateKey>, is_withdrawn: Bool }

// Has everyone who has a plate standing, a credit or a test fold, with the most leads first.
export query members(user: User, db: State) -> List<Member> {
  var tallies = Map<Text, Tally>(), lineages = Map<PlateKey, Lineage>()
  for id in access.challenge_ids(db, user) {
    entered = access.plates(db, user, id)
    count_challenge(db, user, id, entered, edit tallies)
    for entry in entered {
      lineages[(id, entry.number)] = Lineage {
        maker_id: entry.plate.maker_id,
        sources: entry.plate.sources(id),
        is_withdrawn: entry.plate.is_withdrawn,
      }
    }
  }

  for key, lenders in lenders_of(lineages) {
    if lineages[key].is_withdrawn { continue }
    for lender in lenders { tallies.get_or_insert(lender, Tally {}).credited += 1 }
  }

  tallies
    .map((member_id, tally) => Member { name: account.name_of(db, member_id), tally })
    .sorted_by(it => (-it.tally.leads, -it.tally.credited, -it.tally.folds, it.name[..]))
}

fn count_challenge(
  db: State,
  user: User,
  id: Str,
  entered: [Numbered],
  edit tallies: Map<Text, Tally>,
) {
  for index, entry in ranking.rank(entered) {
    edit tally = tallies.get_or_insert(entry.plate.maker_id, Tally {})
    tally.plates += 1
    if index == 0 { tally.leads += 1 }
  }

  for fold in entered.flat_map(entry => access.folds(db, user, id, entry.number)) {
    tallies.get_or_insert(fold.folder_id, Tally {}).folds += 1
  }
}

// For each plate, the ids of the other members whom `credits.of` names. Calling that for each would
// go through a long run of reworkings again and again. Here a plate waits until its sources are
// done. They're all earlier than it, so none of them waits for it.
fn lenders_of(lineages: Map<PlateKey, Lineage>) -> Map<PlateKey, Set<Text>> {
  var done = Map<PlateKey, Set<Text>>(), waiting = lineages.keys().reversed()
  while waiting.pop() is some(key) {
    if done.has(key) { continue }
    plate = lineages[key]
    if plate.sources.first_where(it => not done.has(it)) is some(source) {
      waiting += [key, source]
      continue
    }

    var lenders = Set<Text>()
    for source in plate.sources {
      maker_id = lineages[source].maker_id
      if maker_id == plate.maker_id {
        for inherited in done[source] { lenders.add(inherited) }
      } else {
        lenders.add(maker_id)
      }
    }

    done[key] = lenders
  }

  done
}
