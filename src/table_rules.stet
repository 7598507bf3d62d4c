// What a change may do to each table. `State.rules` calls these after every change, and
// src/state.tests breaks each rule on purpose.
//
// A `keeps_rule` is checked on every change, and its `proved require` has `stet prove` show that no
// route can break it. A caller can break a `guard_rule`, so its message is sent with a 409.
part of state

// ## Roles

fn guard_roles(before: State, after: State, edit tx: Tx) {
  by_admin = tx.keeps_rule(
    "only the admin changes a role",
    after.roles.all_changes(before.roles, (_, _, _) => tx.role >= admin_role),
  )
  proved require by_admin
}

// ## Links

fn guard_links(before: State, after: State, edit tx: Tx) {
  links = after.links

  needed_links_stay = tx.keeps_rule(
    "only a link that nothing needs is removed",
    links.all_changes(before.links, (key, _, lines) => {
      lines is not none or not (after.is_reviewed(key) or after.is_needed_whole(key))
    }),
  )
  proved require needed_links_stay

  may_correct = before.is_qualified(tx.user_id, :light) or tx.role >= admin_role
  by_reviewer_or_admin = tx.keeps_rule(
    "only a reviewer or the admin changes a size",
    links.all_old_rows(before.links, _ => may_correct),
  )
  proved require by_reviewer_or_admin

  tx.guard_rule(
    "a package's links are limited",
    links.all_changes(
      before.links,
      ((package, _, _), _, _) => links.count_under(package) <= max_links,
    ),
    message: "This package has too many links. Remove those that are no longer needed.",
  )
}

// ## Requests

fn guard_requests(before: State, after: State, edit tx: Tx) {
  requests = after.requests
  team = before.team_of(tx.user_id)

  by_its_team = tx.keeps_rule(
    "a request is made by its own team",
    requests.all_new_values(
      before.requests,
      request => request.wanted,
      wanted => team == wanted.team,
    ),
  )
  proved require by_its_team

  only_status_changes = tx.keeps_rule(
    "nothing but its status changes in a request",
    requests.all_changes(before.requests, (_, was, now) => match (was, now) {
      (some(earlier), some(later)) => later == AuditRequest { ..earlier, status: later.status }
      else => true
    }),
  )
  proved require only_status_changes

  canceled_by_its_team = tx.keeps_rule(
    "a request is canceled by its own team or the admin",
    requests.all_changes(before.requests, (_, was, now) => {
      now is not none or was?.wanted.team == team or tx.role >= admin_role
    }),
  )
  proved require canceled_by_its_team

  tx.guard_rule(
    "a package's requests are limited",
    requests.all_new_values(
      before.requests,
      request => request.wanted.package,
      package => requests.count_by(it => it.package, package) <= max_requests,
    ),
    message: "This package has too many requests. Cancel one that's no longer needed.",
  )
}

// ## Askers

fn guard_askers(before: State, after: State, edit tx: Tx) {
  asker_is_recorded = tx.keeps_rule(
    "whoever makes a request is recorded as an asker",
    after.requests.all_new_values(
      before.requests,
      request => request.wanted,
      wanted => after.has_asked(tx.user_id, wanted.package),
    ),
  )
  proved require asker_is_recorded

  askers_stay = tx.keeps_rule(
    "only the caller is recorded as an asker, and for good",
    after.askers.all_changes(
      before.askers,
      ((member, _), _, now) => now is not none and member == tx.user_id,
    ),
  )
  proved require askers_stay
}

// ## Reviews

fn guard_new_reviews(before: State, after: State, edit tx: Tx) {
  reviews = after.reviews

  by_qualified = tx.keeps_rule(
    "a review is added by its reviewer, who is qualified for its level",
    reviews.all_changes(before.reviews, (_, was, now) => match (was, now) {
      (none, some(added)) =>
        added.signed.member == tx.user_id and before.is_qualified(tx.user_id, added.judgment.level)
      else => true
    }),
  )
  proved require by_qualified

  not_by_asker = tx.keeps_rule(
    "nobody passes a link of a package that they've asked for",
    reviews.all_changes(before.reviews, (_, was, now) => match (was, now) {
      (none, some(added)) => added.judgment.verdict is :finding
        or not after.has_asked(added.signed.member, added.package)
      else => true
    }),
  )
  proved require not_by_asker

  fixes_stand = tx.keeps_rule(
    "a review fixes only standing findings against its `from`, up to its own level",
    reviews.all_changes(before.reviews, (_, was, now) => match (was, now) {
      (none, some(added)) => added.judgment.fixes.all(id => {
        before.finding_level(added.package, added.judgment.link.from, id) is some(needed)
          and added.judgment.level.meets(needed)
      })
      else => true
    }),
  )
  proved require fixes_stand

  tx.guard_rule(
    "a package's reviews are limited",
    reviews.all_new_values(
      before.reviews,
      review => review.verdict_key(),
      key => reviews.count_by(it => it.standing_verdict, key) <= max_reviews,
    ),
    message: "This package has too many reviews. Withdraw one that's no longer needed.",
  )
}

fn guard_withdrawals(before: State, after: State, edit tx: Tx) {
  reviews = after.reviews

  only_withdrawn = tx.keeps_rule(
    "a review is never removed or rewritten, but only withdrawn",
    reviews.all_changes(before.reviews, (_, was, now) => match (was, now) {
      (none, _) => true
      (some(_), none) => false
      (some(standing), some(withdrawn)) => standing.withdrawal is none
        and standing == Review { ..withdrawn, withdrawal: none }
    }),
  )
  proved require only_withdrawn

  is_reviewer = before.is_qualified(tx.user_id, :light)
  by_its_reviewer = tx.keeps_rule(
    "a review is withdrawn by its reviewer or the admin",
    reviews.all_old_rows(
      before.reviews,
      review => (is_reviewer and review.signed.member == tx.user_id) or tx.role >= admin_role,
    ),
  )
  proved require by_its_reviewer

  still_qualified = tx.keeps_rule(
    "withdrawing a finding takes its level, or the admin",
    reviews.all_old_rows(
      before.reviews,
      review => review.judgment.verdict is :pass
        or before.is_qualified(tx.user_id, review.judgment.level)
        or tx.role >= admin_role,
    ),
  )
  proved require still_qualified

  signed_by_caller = tx.keeps_rule(
    "a withdrawal is signed by whoever made it",
    reviews.all_changes(before.reviews, (_, _, now) => {
      if now is some(review) and review.withdrawal is some(withdrawal) {
        withdrawal.signed.member == tx.user_id
      } else {
        true
      }
    }),
  )
  proved require signed_by_caller
}
