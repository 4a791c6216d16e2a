// Who may do what. Queries and mutations get their rows from these functions, and don't test the
// user themselves.
import server/backend { User }
import ./state { Challenge, State }

// Every member may see every challenge. The newest is first.
pub fn challenges(db: State, _member: User) -> List<(Text, Challenge)> {
  db.challenges.all().reversed().to_list()
}
