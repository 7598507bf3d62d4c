// The stored data, and the rules that every change to it follows.
import server/saved_state { Tx }
import server/store
import ./levels { Level }
import ./names { Name }

// The member role that the server's settings give to the admin.
pub const admin_role = 1

// A person has one role at a time, so nobody both asks for reviews and gives them.
pub type Role = requester(team: Name) | reviewer(up_to: Level)

pub type State {
  pub roles: store.Table<Text, Role> = store.Table(),  // by member id
}

pub State is store.Tables

pub const database = saved_state.Database<State>.new()

pub State is saved_state.Stored {
  keeps_members = true

  // This runs after every change. If a rule is broken, nothing is saved.
  fn rules(before: State, after: State, edit tx: Tx) {
    State { roles } = after  // A new table won't compile until it's listed here.

    by_admin = roles.all_changes(before.roles, (_, _, _) => tx.role >= admin_role)
    tx.guard_rule("only the admin changes a role", by_admin)
  }
}
