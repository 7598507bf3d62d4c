// Who may do what. Handlers don't test the caller themselves.
//
// Audits are the whole bank's business, so everyone who has a role may read all of them. Someone
// who has only joined may read nothing.
import error
import server/http { SignedIn }
import server/saved_state { Tx }
import ./dossier { Judgment }
import ./levels { Level }
import ./names { Name }
import ./state { admin_role, AuditRequest, Review, Signature, State }

pub fn permit_reading(state: State, caller: SignedIn<Text>) {
  if caller.role < admin_role and not state.roles.has(caller.id) {
    fail error.forbidden("the admin hasn't given you a role", code: "no_role")
  }
}

// The team that this change's caller requests releases for.
pub fn team(state: State, tx: Tx) -> Name {
  state.team_of(tx.user_id) else fail error.forbidden("you aren't on a team", code: "not_requester")
}

pub fn permit_canceling(state: State, tx: Tx, request: AuditRequest) {
  if state.team_of(tx.user_id) != request.wanted.team and tx.role < admin_role {
    fail error.forbidden("only its team or the admin can cancel a request", code: "not_yours")
  }
}

pub fn qualification(state: State, caller: SignedIn<Text>) -> Level {
  state.qualification_of(caller.id)
    else fail error.forbidden("you aren't a reviewer", code: "not_qualified")
}

// A reviewer's queue leaves out what they may not pass, so that nobody reads in vain.
pub fn may_pass(state: State, member: Text, package: Name) -> Bool {
  not state.has_asked(member, package)
}

pub fn permit_review(state: State, tx: Tx, package: Name, judgment: Judgment) {
  if not state.is_qualified(tx.user_id, judgment.level) {
    fail error.forbidden("you aren't qualified to review at this level", code: "not_qualified")
  }

  if judgment.verdict is :pass and not may_pass(state, tx.user_id, package) {
    fail error.forbidden("you can't pass a package that you've asked for", code: "own_request")
  }
}

// Someone who has lost their role, or joined a team, can't touch the reviews that they once gave.
pub fn permit_withdrawal(state: State, tx: Tx, review: Review) {
  if tx.role >= admin_role { return }
  is_its_reviewer = review.signed.member == tx.user_id and state.is_qualified(tx.user_id, :light)
  if not is_its_reviewer {
    fail error.forbidden("only its reviewer or the admin can withdraw a review", code: "not_yours")
  }

  // Withdrawing a finding can make a release trusted, which withdrawing a pass never does.
  Judgment { level, verdict, .. } = review.judgment
  if verdict is :finding and not state.is_qualified(tx.user_id, level) {
    fail error.forbidden("you aren't qualified for this finding's level", code: "not_qualified")
  }
}

pub fn permit_correcting(state: State, tx: Tx) {
  if not state.is_qualified(tx.user_id, :light) and tx.role < admin_role {
    fail error.forbidden("only a reviewer or the admin can correct a size", code: "not_qualified")
  }
}

pub fn signature(tx: Tx) -> Signature {
  member = tx.members.get(tx.user_id) else panic("a signed-in caller has an account")
  Signature { member: tx.user_id, name: member.name, at: tx.now }
}
