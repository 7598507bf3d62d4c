// Who may do what. Handlers don't test the caller themselves.
//
// Audits are the whole bank's business, so everyone who has a role may read all of them. Someone
// who has only joined may read nothing.
import error
import server/http { SignedIn }
import server/saved_state { Tx }
import ./names { Name }
import ./state { admin_role, State }

pub fn permit_reading(state: State, caller: SignedIn<Text>) {
  if caller.role < admin_role and not state.roles.has(caller.id) {
    fail error.forbidden("the admin hasn't given you a role", code: "no_role")
  }
}

// The team that this change's caller requests releases for.
pub fn team(state: State, tx: Tx) -> Name {
  state.team_of(tx.user_id) else fail error.forbidden("you aren't on a team", code: "not_requester")
}
