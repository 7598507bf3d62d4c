// The stored data, and the rules that every change to it follows.
part audit, valid, proofs/offers, proofs/valid

import error
import server/saved_state { Tx }
import server/store
import ./chains { Lines, Link }
import ./dossier { Dossier, Judgment, Status, Survey }
import ./inputs
import ./levels { Level }
import ./names { Name }

// The member role that the server's settings give to the admin.
pub const admin_role = 1

// Every change reads its whole package while other writers wait, so a package's size is limited.
pub const max_links = 50_000
const max_requests = 10_000
const max_reviews = 10_000  // of each verdict, so that passes never use up the room for a finding

// A person has one role at a time, so they either ask for reviews or give them.
pub type Role = requester(team: Name) | reviewer(up_to: Level)

// A link's package, the release that it leads to, and the one that it's from. A key can't hold an
// optional, so a whole release is from "", which is no release's name.
pub type LinkKey = (Name, Name, Origin)
pub type Origin = Text where it.is_empty() or names.is_name(it)

pub fn link_key(package: Name, link: Link) -> LinkKey {
  claim result.0 == package and link_at(result) == link

  (package, link.to, link.from else "")
}

pub fn link_at(key: LinkKey) -> Link {
  claim result.to == key.1 and (result.from else "") == key.2

  Link { from: Name.of(key.2), to: key.1 }
}

// What a team asks for.
pub data Wanted { team: Name, package: Name, release: Name, level: Level }

fn Wanted.key(self) -> (Text, Text, Text, Text) { (@team, @package, @release, @level.name) }

// `status` follows from the package's links and reviews. It's kept so that requests can be listed
// by it, and `settle` brings it up to date in the same change as whatever it follows from.
pub data AuditRequest { wanted: Wanted, at: Moment, status: Status = :open }

pub data RequestIndexes {
  wanted: store.Index<(Text, Text, Text, Text)>,
  package: store.Index<Text>,
  level: store.Index<(Text, Text)>,    // by package and level
  listing: store.Index<(Text, Text)>,  // by team and status, where "" stands for any
}

pub RequestIndexes is store.Indexes<Text, AuditRequest> {
  fn add_keys(edit self, _id: Text, request: AuditRequest) {
    @wanted.add_unique(request.wanted.key())
    @package.add(request.wanted.package)
    @level.add((request.wanted.package, request.wanted.level.name))
    @listing.add(("", ""))
    @listing.add(("", request.status.name))
    @listing.add((request.wanted.team, ""))
    @listing.add((request.wanted.team, request.status.name))
  }
}

pub type Note = Text where it.size <= 4000

// Who did something, and when.
pub data Signature { member: Text, name: Text, at: Moment }

pub data Withdrawal { reason: Note, signed: Signature }

// A withdrawn review counts for nothing, but stays on record.
pub data Review {
  package: Name,
  judgment: Judgment,
  note: Note,
  signed: Signature,
  withdrawal: Withdrawal? = none,
}

fn Review.verdict_key(self) -> (Text, Text) { (@package, @judgment.verdict.name) }

pub data ReviewIndexes {
  standing: store.Index<Text>,  // by package
  standing_link: store.Index<LinkKey>,
  standing_verdict: store.Index<(Text, Text)>,  // by package and verdict
  standing_finding: store.Index<(Text, Text)>,  // by package and the release that it's against
  listing: store.Index<(Text, Text)>,           // by package and member id, where "" stands for any
}

pub ReviewIndexes is store.Indexes<Text, Review> {
  fn add_keys(edit self, _id: Text, review: Review) {
    if review.withdrawal is none {
      @standing.add(review.package)
      @standing_link.add(link_key(review.package, review.judgment.link))
      @standing_verdict.add(review.verdict_key())
      if review.judgment.verdict is :finding {
        @standing_finding.add((review.package, review.judgment.link.to))
      }
    }

    @listing.add(("", ""))
    @listing.add(("", review.signed.member))
    @listing.add((review.package, ""))
    @listing.add((review.package, review.signed.member))
  }
}

// How many open requests at one level are missing a link.
pub data Need { level: Level, requests: Int }

// A missing link, with its needs from the lightest level up. `settle` keeps these up to date too.
// `fix_level` is that of the highest finding against the link's `from`, and every request needs the
// link at that level at least.
pub data Offer { lines: Lines, needs: List<Need> = [], fix_level: Level = :light }

pub spec fn Offer.suits(self, qualification: Level) -> Bool {
  any need in @needs { max(Int(need.level), Int(@fix_level)) <= Int(qualification) }
}

pub data OfferIndexes { qualification: store.Index<Text> }  // each that's enough for some need

pub OfferIndexes is store.Indexes<LinkKey, Offer> {
  fn add_keys(edit self, _key: LinkKey, offer: Offer) {
    claim every each: Level {
      @qualification.has(each.name) == ((old @qualification).has(each.name) or offer.suits(each))
    }

    for level in Level.all {
      if offer.needs.any(need => level.meets(need.level.at_least(offer.fix_level))) {
        @qualification.add(level.name)
      }
    }
  }
}

pub type Links = store.Table<LinkKey, Lines>
pub type Requests = store.Table<Text, AuditRequest, store.InMemory, RequestIndexes>
pub type Reviews = store.Table<Text, Review, store.InMemory, ReviewIndexes>

pub type State {
  pub roles: store.Table<Text, Role> = store.Table(),  // by member id
  pub readonly links: Links = store.Table(),
  pub readonly requests: Requests = store.Table(),
  pub readonly reviews: Reviews = store.Table(),
  pub readonly offers: store.Table<LinkKey, Offer, store.InMemory, OfferIndexes> = store.Table(),

  // Each member and package for which a request has succeeded. This outlasts requests and roles.
  pub readonly askers: store.Table<(Text, Name), ()> = store.Table(),
}

pub State is store.Tables

pub const database = saved_state.Database<State>.new()

pub fn State.new() -> State { State {} }

// The routes and the rules both ask these five, so a slip in one would fool both.
pub fn State.team_of(self, member: Str) -> Name? {
  claim every team: Name {
    (result == some(team)) == (@roles.row(member) == some(:requester(team)))
  }

  if @roles.get(member) is some(:requester(team)) { team } else { none }
}

// The closest scrutiny that the member is qualified for, if they're a reviewer.
pub fn State.qualification_of(self, member: Str) -> Level? {
  claim every level: Level {
    (result == some(level)) == (@roles.row(member) == some(:reviewer(level)))
  }

  if @roles.get(member) is some(:reviewer(up_to)) { up_to } else { none }
}

pub fn State.is_qualified(self, member: Str, level: Level) -> Bool {
  claim result == match @roles.row(member) {
    some(:reviewer(:deep)) => true
    some(:reviewer(:standard)) => level is not :deep
    some(:reviewer(:light)) => level is :light
    else => false
  }

  @qualification_of(member) is some(up_to) and up_to.meets(level)
}

pub fn State.has_asked(self, member: Text, package: Name) -> Bool {
  claim result == (@askers.row((member, package)) is not none)

  @askers.has((member, package))
}

// The review's level, if it's a standing finding against that release.
pub fn State.finding_level(self, package: Name, release: Name?, id: Text) -> Level? {
  claim result == match standing_judgment(@reviews.row(id), package) {
    some(found) if found.verdict is :finding and release == some(found.link.to) => some(found.level)
    else => none
  }

  review = try @reviews.get(id)
  Judgment { link, level, verdict, .. } = review.judgment
  is_standing = review.package == package and review.withdrawal is none
  if is_standing and verdict is :finding and release == link.to { level } else { none }
}

// The ids of the standing findings against the release, oldest first.
pub fn State.findings_against(self, package: Name, release: Name?) -> List<Text> {
  claim every id: Text {
    result.has(id) == (@finding_level(package, release, id) is not none)
  }

  @reviews.all_with_key(it => it.standing_finding, (package, release else return [])).keys()
}

fn State.is_reviewed(self, key: LinkKey) -> Bool {
  claim result == any id: Text {
    @reviews.row(id) is some(review)
      and review.withdrawal is none
      and link_key(review.package, review.judgment.link) == key
  }

  @reviews.count_by(it => it.standing_link, key) > 0
}

// True if the key is a whole release's, and that release is requested or a difference leads to it.
// So a request always has a chain, and no chain is longer than half of a package's links.
fn State.is_needed_whole(self, key: LinkKey) -> Bool {
  claim result
    == (key.2.is_empty()
      and ((any id: Text {
        @requests.row(id)?.wanted is some(wanted)
          and wanted.package == key.0
          and wanted.release == key.1
      }) or any from: Name { @links.row((key.0, key.1, from)) is not none }))

  (package, release, from) = key
  if not from.is_empty() { return false }
  requests = @requests.all_with_key(it => it.package, package).values()
  requests.any(request => request.wanted.release == release)
    or @links.all().under((package, release)).keys().any(other => not other.2.is_empty())
}

// The id of the request for this, if the team has made one.
pub fn State.request_for(self, wanted: Wanted) -> Text? {
  @requests.find(it => it.wanted, wanted.key())?.0
}

// How many links the request's package has, or 0 if there's no such request.
pub fn State.links_behind(self, id: Str) -> Int {
  @links.count_under(@requests.get(id)?.wanted.package else return 0)
}

pub State is saved_state.Stored {
  keeps_members = true

  // This runs after every change. If a rule is broken, nothing is saved.
  fn rules(before: State, after: State, edit tx: Tx) {
    // A new table won't compile until it's listed here.
    State { roles, links, requests, reviews, offers: _, askers } = after

    by_admin = roles.all_changes(before.roles, (_, _, _) => tx.role >= admin_role)
    kept_by_admin = tx.keeps_rule("only the admin changes a role", by_admin)
    proved require kept_by_admin

    needed_links_stay = links.all_changes(before.links, (key, _, lines) => {
      lines is not none or not (after.is_reviewed(key) or after.is_needed_whole(key))
    })

    kept_needed_links_stay =
      tx.keeps_rule("only a link that nothing needs is removed", needed_links_stay)
    proved require kept_needed_links_stay

    may_correct = before.is_qualified(tx.user_id, :light) or tx.role >= admin_role
    kept_by_reviewer_or_admin = tx.keeps_rule(
      "only a reviewer or the admin changes a size",
      links.all_old_rows(before.links, _ => may_correct),
    )
    proved require kept_by_reviewer_or_admin

    team = before.team_of(tx.user_id)
    by_its_team = requests.all_new_values(
      before.requests,
      request => request.wanted,
      wanted => team == wanted.team,
    )
    kept_by_its_team = tx.keeps_rule("a request is made by its own team", by_its_team)
    proved require kept_by_its_team

    asker_is_recorded = requests.all_new_values(
      before.requests,
      request => request.wanted,
      wanted => after.has_asked(tx.user_id, wanted.package),
    )
    kept_asker_is_recorded =
      tx.keeps_rule("whoever makes a request is recorded as an asker", asker_is_recorded)
    proved require kept_asker_is_recorded

    askers_stay = askers.all_changes(
      before.askers,
      ((member, _), _, now) => now is not none and member == tx.user_id,
    )
    kept_askers_stay =
      tx.keeps_rule("only the caller is recorded as an asker, and for good", askers_stay)
    proved require kept_askers_stay

    only_status_changes = requests.all_changes(before.requests, (_, was, now) => match (was, now) {
      (some(earlier), some(later)) => later == AuditRequest { ..earlier, status: later.status }
      else => true
    })

    kept_only_status_changes =
      tx.keeps_rule("nothing but its status changes in a request", only_status_changes)
    proved require kept_only_status_changes

    canceled_by_its_team = requests.all_changes(before.requests, (_, was, now) => {
      now is not none or was?.wanted.team == team or tx.role >= admin_role
    })

    kept_canceled_by_its_team =
      tx.keeps_rule("a request is canceled by its own team or the admin", canceled_by_its_team)
    proved require kept_canceled_by_its_team

    by_qualified = reviews.all_changes(before.reviews, (_, was, now) => match (was, now) {
      (none, some(added)) =>
        added.signed.member == tx.user_id and before.is_qualified(tx.user_id, added.judgment.level)
      else => true
    })

    kept_by_qualified = tx.keeps_rule(
      "a review is added by its reviewer, who is qualified for its level",
      by_qualified,
    )
    proved require kept_by_qualified

    not_by_asker = reviews.all_changes(before.reviews, (_, was, now) => match (was, now) {
      (none, some(added)) => added.judgment.verdict is :finding
        or not after.has_asked(added.signed.member, added.package)
      else => true
    })

    kept_not_by_asker =
      tx.keeps_rule("nobody passes a link of a package that they've asked for", not_by_asker)
    proved require kept_not_by_asker

    fixes_stand = reviews.all_changes(before.reviews, (_, was, now) => match (was, now) {
      (none, some(added)) => added.judgment.fixes.all(id => {
        before.finding_level(added.package, added.judgment.link.from, id) is some(needed)
          and added.judgment.level.meets(needed)
      })
      else => true
    })

    kept_fixes_stand = tx.keeps_rule(
      "a review fixes only standing findings against its `from`, up to its own level",
      fixes_stand,
    )
    proved require kept_fixes_stand

    only_withdrawn = reviews.all_changes(before.reviews, (_, was, now) => match (was, now) {
      (none, _) => true
      (some(_), none) => false
      (some(standing), some(withdrawn)) => standing.withdrawal is none
        and standing == Review { ..withdrawn, withdrawal: none }
    })

    kept_only_withdrawn =
      tx.keeps_rule("a review is never removed or rewritten, but only withdrawn", only_withdrawn)
    proved require kept_only_withdrawn

    is_reviewer = before.is_qualified(tx.user_id, :light)
    by_its_reviewer = reviews.all_old_rows(
      before.reviews,
      review => (is_reviewer and review.signed.member == tx.user_id) or tx.role >= admin_role,
    )
    kept_by_its_reviewer =
      tx.keeps_rule("a review is withdrawn by its reviewer or the admin", by_its_reviewer)
    proved require kept_by_its_reviewer

    still_qualified = reviews.all_old_rows(
      before.reviews,
      review => review.judgment.verdict is :pass
        or before.is_qualified(tx.user_id, review.judgment.level)
        or tx.role >= admin_role,
    )
    kept_still_qualified =
      tx.keeps_rule("withdrawing a finding takes its level, or the admin", still_qualified)
    proved require kept_still_qualified

    signed_by_caller = reviews.all_changes(before.reviews, (_, _, now) => {
      if now is some(review) and review.withdrawal is some(withdrawal) {
        withdrawal.signed.member == tx.user_id
      } else {
        true
      }
    })

    kept_signed_by_caller =
      tx.keeps_rule("a withdrawal is signed by whoever made it", signed_by_caller)
    proved require kept_signed_by_caller

    guard_limits(before, after, edit tx)

    // Only the tests that break a rule on purpose skip this.
    if not tx.skips_proof {
      proved require if before.is_valid() { after.is_valid() }
    }
  }
}

// A request may break these, so each has a message, which is sent with a 409.
fn guard_limits(before: State, after: State, edit tx: Tx) {
  State { links, requests, reviews, .. } = after

  links_fit = links.all_changes(
    before.links,
    ((package, _, _), _, _) => links.count_under(package) <= max_links,
  )
  tx.guard_rule(
    "a package's links are limited",
    links_fit,
    message: "This package has too many links. Remove those that are no longer needed.",
  )

  requests_fit = requests.all_new_values(
    before.requests,
    request => request.wanted.package,
    package => requests.count_by(it => it.package, package) <= max_requests,
  )
  tx.guard_rule(
    "a package's requests are limited",
    requests_fit,
    message: "This package has too many requests. Cancel one that's no longer needed.",
  )

  reviews_fit = reviews.all_new_values(
    before.reviews,
    review => review.verdict_key(),
    key => reviews.count_by(it => it.standing_verdict, key) <= max_reviews,
  )
  tx.guard_rule(
    "a package's reviews are limited",
    reviews_fit,
    message: "This package has too many reviews. Withdraw one that's no longer needed.",
  )
}
