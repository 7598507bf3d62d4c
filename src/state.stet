// The stored data, and the rules that every change to it follows.
part audit, table_rules, valid, proofs/offers, proofs/valid

import error
import server/saved_state { Tx }
import server/store
import ./chains { Lines, Link }
import ./dossier { Dossier, Judgment, Status, Survey }
import ./levels { Level }
import ./names { Name }
import ./refusals

// The member role that the server's settings give to the admin.
pub const admin_role = 1

// Every change reads its whole package while other writers wait, so a package's size is limited.
pub const max_links = 50_000
const max_requests = 10_000
const max_reviews = 10_000  // of each verdict, so that passes never use up the room for a finding

// A person has one role at a time, so they either ask for reviews or give them.
pub type Role = requester(team: Name) | reviewer(up_to: Level)

// A link's package, the release that it leads to, and the one that it's from. A key can't hold an
// optional, so a whole release is from "", which is no release's name.
pub type LinkKey = (Name, Name, Origin)
pub type Origin = Text where it.is_empty() or names.is_name(it)

pub fn link_key(package: Name, link: Link) -> LinkKey {
  claim result.0 == package and link_at(result) == link

  (package, link.to, link.from else "")
}

pub fn link_at(key: LinkKey) -> Link {
  claim result.to == key.1 and (result.from else "") == key.2

  Link { from: Name.of(key.2), to: key.1 }
}

// What a team asks for.
pub data Wanted { team: Name, package: Name, release: Name, level: Level }

fn Wanted.key(self) -> (Text, Text, Text, Text) { (@team, @package, @release, @level.name) }

// `status` follows from the package's links and reviews. It's kept so that requests can be listed
// by it, and `settle` brings it up to date in the same change as whatever it follows from.
pub data AuditRequest { wanted: Wanted, at: Moment, status: Status = :open }

pub data RequestIndexes {
  wanted: store.Index<(Text, Text, Text, Text)>,
  package: store.Index<Text>,
  level: store.Index<(Text, Text)>,    // by package and level
  listing: store.Index<(Text, Text)>,  // by team and status, where "" stands for any
}

pub RequestIndexes is store.Indexes<Text, AuditRequest> {
  fn add_keys(edit self, _id: Text, request: AuditRequest) {
    @wanted.add_unique(request.wanted.key())
    @package.add(request.wanted.package)
    @level.add((request.wanted.package, request.wanted.level.name))
    @listing.add(("", ""))
    @listing.add(("", request.status.name))
    @listing.add((request.wanted.team, ""))
    @listing.add((request.wanted.team, request.status.name))
  }
}

pub type Note = Text where it.size <= 4000

// Who did something, and when.
pub data Signature { member: Text, name: Text, at: Moment }

pub data Withdrawal { reason: Note, signed: Signature }

// A withdrawn review counts for nothing, but stays on record.
pub data Review {
  package: Name,
  judgment: Judgment,
  note: Note,
  signed: Signature,
  withdrawal: Withdrawal? = none,
}

fn Review.verdict_key(self) -> (Text, Text) { (@package, @judgment.verdict.name) }

pub data ReviewIndexes {
  standing: store.Index<Text>,  // by package
  standing_link: store.Index<LinkKey>,
  standing_verdict: store.Index<(Text, Text)>,  // by package and verdict
  standing_finding: store.Index<(Text, Text)>,  // by package and the release that it's against
  listing: store.Index<(Text, Text)>,           // by package and member id, where "" stands for any
}

pub ReviewIndexes is store.Indexes<Text, Review> {
  fn add_keys(edit self, _id: Text, review: Review) {
    if review.withdrawal is none {
      @standing.add(review.package)
      @standing_link.add(link_key(review.package, review.judgment.link))
      @standing_verdict.add(review.verdict_key())
      if review.judgment.verdict is :finding {
        @standing_finding.add((review.package, review.judgment.link.to))
      }
    }

    @listing.add(("", ""))
    @listing.add(("", review.signed.member))
    @listing.add((review.package, ""))
    @listing.add((review.package, review.signed.member))
  }
}

// How many open requests at one level are missing a link.
pub data Need { level: Level, requests: Int }

// A missing link, with its needs from the lightest level up. `settle` keeps these up to date too.
// `fix_level` is that of the highest finding against the link's `from`, and every request needs the
// link at that level at least.
pub data Offer { lines: Lines, needs: List<Need> = [], fix_level: Level = :light }

pub spec fn Offer.suits(self, qualification: Level) -> Bool {
  any need in @needs { max(Int(need.level), Int(@fix_level)) <= Int(qualification) }
}

pub data OfferIndexes { qualification: store.Index<Text> }  // each that's enough for some need

pub OfferIndexes is store.Indexes<LinkKey, Offer> {
  fn add_keys(edit self, _key: LinkKey, offer: Offer) {
    claim every each: Level {
      @qualification.has(each.name) == ((old @qualification).has(each.name) or offer.suits(each))
    }

    for level in Level.all {
      if offer.needs.any(need => level.meets(need.level.at_least(offer.fix_level))) {
        @qualification.add(level.name)
      }
    }
  }
}

pub type Links = store.Table<LinkKey, Lines>
pub type Requests = store.Table<Text, AuditRequest, store.InMemory, RequestIndexes>
pub type Reviews = store.Table<Text, Review, store.InMemory, ReviewIndexes>

pub type State {
  pub roles: store.Table<Text, Role> = store.Table(),  // by member id
  pub readonly links: Links = store.Table(),
  pub readonly requests: Requests = store.Table(),
  pub readonly reviews: Reviews = store.Table(),
  pub readonly offers: store.Table<LinkKey, Offer, store.InMemory, OfferIndexes> = store.Table(),

  // Each member and package for which a request has succeeded. This outlasts requests and roles.
  pub readonly askers: store.Table<(Text, Name), ()> = store.Table(),
}

pub State is store.Tables

pub const database = saved_state.Database<State>.new()

pub fn State.new() -> State { State {} }

// The routes and the rules both ask these five, so a slip in one would fool both.
pub fn State.team_of(self, member: Str) -> Name? {
  claim every team: Name {
    (result == some(team)) == (@roles.row(member) == some(:requester(team)))
  }

  if @roles.get(member) is some(:requester(team)) { team } else { none }
}

// The closest scrutiny that the member is qualified for, if they're a reviewer.
pub fn State.qualification_of(self, member: Str) -> Level? {
  claim every level: Level {
    (result == some(level)) == (@roles.row(member) == some(:reviewer(level)))
  }

  if @roles.get(member) is some(:reviewer(up_to)) { up_to } else { none }
}

pub fn State.is_qualified(self, member: Str, level: Level) -> Bool {
  claim result == match @roles.row(member) {
    some(:reviewer(:deep)) => true
    some(:reviewer(:standard)) => level is not :deep
    some(:reviewer(:light)) => level is :light
    else => false
  }

  @qualification_of(member) is some(up_to) and up_to.meets(level)
}

pub fn State.has_asked(self, member: Text, package: Name) -> Bool {
  claim result == (@askers.row((member, package)) is not none)

  @askers.has((member, package))
}

// The review's level, if it's a standing finding against that release.
pub fn State.finding_level(self, package: Name, release: Name?, id: Text) -> Level? {
  claim result == match standing_judgment(@reviews.row(id), package) {
    some(found) if found.verdict is :finding and release == some(found.link.to) => some(found.level)
    else => none
  }

  review = try @reviews.get(id)
  Judgment { link, level, verdict, .. } = review.judgment
  is_standing = review.package == package and review.withdrawal is none
  if is_standing and verdict is :finding and release == link.to { level } else { none }
}

// The ids of the standing findings against the release, oldest first.
pub fn State.findings_against(self, package: Name, release: Name?) -> List<Text> {
  claim every id: Text {
    result.has(id) == (@finding_level(package, release, id) is not none)
  }

  @reviews.all_with_key(it => it.standing_finding, (package, release else return [])).keys()
}

fn State.is_reviewed(self, key: LinkKey) -> Bool {
  claim result == any id: Text {
    @reviews.row(id) is some(review)
      and review.withdrawal is none
      and link_key(review.package, review.judgment.link) == key
  }

  @reviews.count_by(it => it.standing_link, key) > 0
}

// True if the key is a whole release's, and that release is requested or a difference leads to it.
// So a request always has a chain, and no chain is longer than half of a package's links.
fn State.is_needed_whole(self, key: LinkKey) -> Bool {
  claim result
    == (key.2.is_empty()
      and ((any id: Text {
        @requests.row(id)?.wanted is some(wanted)
          and wanted.package == key.0
          and wanted.release == key.1
      }) or any from: Name { @links.row((key.0, key.1, from)) is not none }))

  (package, release, from) = key
  if not from.is_empty() { return false }
  requests = @requests.all_with_key(it => it.package, package).values()
  requests.any(request => request.wanted.release == release)
    or @links.all().under((package, release)).keys().any(other => not other.2.is_empty())
}

// The id of the request for this, if the team has made one.
pub fn State.request_for(self, wanted: Wanted) -> Text? {
  @requests.find(it => it.wanted, wanted.key())?.0
}

// How many links the request's package has, or 0 if there's no such request.
pub fn State.count_links_in_package_of(self, request_id: Str) -> Int {
  @links.count_under(@requests.get(request_id)?.wanted.package else return 0)
}

pub State is saved_state.Stored {
  keeps_members = true

  // This runs after every change. If a rule is broken, nothing is saved.
  fn rules(before: State, after: State, edit tx: Tx) {
    // A new table won't compile until it's listed here.
    State { roles: _, links: _, requests: _, askers: _, reviews: _, offers: _ } = after

    guard_roles(before, after, edit tx)
    guard_links(before, after, edit tx)
    guard_requests(before, after, edit tx)
    guard_askers(before, after, edit tx)
    guard_new_reviews(before, after, edit tx)
    guard_withdrawals(before, after, edit tx)

    // This is all that guards the offers and the requests' statuses, which follow from the rest.
    // Only the tests that break a rule on purpose skip it.
    if not tx.skips_proof {
      proved require if before.is_valid() { after.is_valid() }
    }
  }
}
