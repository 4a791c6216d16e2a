// The stick figures that members post for the club to arrange.
import server/backend { User }
import ../share/figure { Figure }
import ./access
import ./account
import ./state { State }

pub data ListedChallenge { key id: Text, title: Text, author: Text, figure: Figure }

export query list(user: User, db: State) -> List<ListedChallenge> {
  access.challenges(db, user).map(((id, saved)) => ListedChallenge {
    id,
    title: saved.title,
    author: account.name_of(db, saved.author_id),
    figure: saved.figure,
  })
}
