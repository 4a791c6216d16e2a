// What the server saves, and the rules that it follows. Rows are held in memory, and each change is
// synced to a log on disk before the reply is sent.
import server/members
import server/saved_state
import server/store
import ../share/figure { Figure }
import ./roles { Role }

// A form shows the message that follows each `where`.
pub type UserName = Text
  where not it.is_blank() and it.char_count() <= 100, "Enter a name of up to 100 characters."

pub type Title = Text
  where not it.is_blank() and it.char_count() <= 60, "Enter a title of up to 60 characters."

pub type Notes = Text where it.char_count() <= 1_000, "Keep the notes to 1,000 characters."

pub data Challenge {
  author_id: Text,
  title: Title,
  notes: Notes,
  figure: Figure,
  posted_at: Moment,
}

// Every member may see all of these rows, so none is private.
pub type State {
  // By user id. Show these to others, and not email addresses.
  pub names: store.Table<Text, UserName> = store.Table(),
  pub challenges: store.Table<Text, Challenge> = store.Table(),  // by id, so the oldest is first
}

pub State is store.Tables

pub const database = saved_state.Database<State>.new()

// Users sign in with an email address that they've shown is theirs. Their session is in a cookie.
pub const store_options: saved_state.Options = saved_state.Options {
  members: members.Options {
    token_transport: :cookie,
    names: :confirmed_emails,
    // So that an admin who leaves can be removed by another. Any admin can then demote or disable
    // the rest, so say that in your README.
    top_role: Role.admin.rank(),
  },
}

pub State is saved_state.Stored {
  keeps_members = true
  keeps_jobs = true
  staff_role = Role.staff.rank()  // The lowest rank for an export that takes `Staff`.

  // This runs after every change, whichever mutation, job or sign-up made it. If a rule is broken,
  // nothing is saved.
  fn rules(before: State, after: State, edit tx: saved_state.Tx) {
    // A new table won't compile until it's listed here. Give it a rule, or write `name: _`.
    State { names, challenges } = after

    only_own_name = names.all_changes(before.names, (member_id, _, _) => member_id == tx.user_id)
    tx.guard_rule(
      "only staff can set someone else's name",
      only_own_name or tx.role >= Role.staff.rank(),
    )

    kept_authors = tx.keeps_rule(
      "nobody posts a challenge in another's name",
      challenges.all_new_values(before.challenges, it => it.author_id, id => id == tx.user_id),
    )
    proved require kept_authors

    kept_own_challenges = tx.keeps_rule(
      "only its author changes a challenge, though staff may delete it",
      challenges.all_changes(before.challenges, (_, was, now) => {
        was is none
          or was?.author_id == tx.user_id
          or (now is none and tx.role >= Role.staff.rank())
      }),
    )
    proved require kept_own_challenges
  }
}
