// A score only says that the circles fit. A test fold is a member's word that the plate folds.
import calls
import server/backend { Tx, User }
import ../share/paper { SheetSize }
import ./access
import ./account
import ./state { Fold, Remark, State }

pub data ShownFold {
  folder: Text,
  is_mine: Bool,
  sheet: SheetSize,
  note: Text,
  recorded_at: Moment,
}

// The earliest is first.
export query list(user: User, db: State, id: Text, number: Int) -> List<ShownFold> {
  access.folds(db, user, id, number).sorted_by(fold => fold.recorded_at).map(fold => ShownFold {
    folder: account.name_of(db, fold.folder_id),
    is_mine: access.is_folder(user, fold),
    sheet: fold.sheet,
    note: fold.note,
    recorded_at: fold.recorded_at,
  })
}

export mutation record(
  user: User,
  edit db: State,
  edit tx: Tx,
  id: Text,
  number: Int,
  sheet: SheetSize,
  note: Remark,
) {
  _ = access.plate(db, user, id, number)
  if db.folds.has((id, number, tx.user_id)) {
    fail calls.invalid("You've already recorded a test fold of this plate.")
  }

  db.folds.insert((id, number, tx.user_id), Fold {
    folder_id: tx.user_id,
    sheet,
    note,
    recorded_at: tx.now,
  })
}

export mutation remove_mine(edit db: State, edit tx: Tx, id: Text, number: Int) {
  db.folds.remove((id, number, tx.user_id))
}
