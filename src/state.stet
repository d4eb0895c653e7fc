// What the server saves, and the rules that it follows. Rows are held in memory, and each change is
// synced to a log on disk before the reply is sent.
import server/members
import server/saved_state
import server/store
import ./records { Assignment, AssignmentIndexes, UserName, Village }
import ./roles { Role }

pub type State {
  // By user id. Show these to others, and not email addresses.
  pub names: store.Table<Text, UserName> = store.Table(),
  pub villages: store.Table<Text, Village> = store.Table(),  // by id

  // By village id and then agent id.
  pub assignments: store.Table<(Text, Text), Assignment, store.InMemory, AssignmentIndexes> =
    store.Table(),
}

pub State is store.Tables

pub const database = saved_state.Database<State>.new()

// Users sign in with an email address that they've shown is theirs. Their session is in a cookie.
pub const store_options: saved_state.Options = saved_state.Options {
  members: members.Options {
    token_transport: :cookie,
    names: :confirmed_emails,
    // This lets a coordinator who leaves be removed by another.
    top_role: Role.coordinator.rank(),
  },
}

pub State is saved_state.Stored {
  keeps_members = true
  keeps_jobs = true
  staff_role = Role.coordinator.rank()  // The lowest rank for an export that takes `Staff`.

  // This runs after every change, whichever mutation made it. If a rule is broken, nothing is
  // saved, and `stet prove` shows that no mutation can break one.
  fn rules(before: State, after: State, edit tx: saved_state.Tx) {
    // A new table won't compile until it's listed here.
    State { names, villages, assignments } = after
    is_coordinator = tx.role >= Role.coordinator.rank()

    only_own_name = names.all_changes(before.names, (id, _, _) => id == tx.user_id)
    tx.guard_rule("only a coordinator sets someone else's name", only_own_name or is_coordinator)

    villages_are_managed = villages.all_changes(before.villages, (_, _, _) => is_coordinator)
      and assignments.all_changes(before.assignments, (_, _, _) => is_coordinator)
    kept_villages =
      tx.keeps_rule("only a coordinator changes villages or assigns agents", villages_are_managed)
    proved require kept_villages
  }
}
