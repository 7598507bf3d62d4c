// Decides whether a release is trusted, from what's known about its package.
part proofs/dossier

import json { Json }
import ./chains { Chains, Effort, Lines, Link, is_chain }
import ./levels { Level }
import ./names { Name }

pub type Verdict = pass | finding
pub Verdict is Json

pub const max_fixes = 20

// The ids of the findings against a link's `from` that its difference removes.
pub type Fixes = List<Text> where it.size <= max_fixes

// What a review says. A finding is against the release that its link leads to.
pub data Judgment { link: Link, level: Level, verdict: Verdict, fixes: Fixes = [] }

// One package's links, and its reviews that haven't been withdrawn, by id and oldest first.
pub data Dossier { sizes: Map<Link, Lines> = Map(), reviews: Map<Text, Judgment> = Map() }

pub type Status = open | trusted | blocked
pub Status is Json

// ## The rules, as the claims state them

// In these, `release` may be a link's `from`. A whole release's is none, which has no findings.
pub spec fn is_finding_against(review: Judgment, release: Name?) -> Bool {
  review.verdict is :finding and release == some(review.link.to)
}

pub spec fn is_pass_of(review: Judgment, link: Link, level: Level) -> Bool {
  review.verdict is :pass and review.link == link and review.level.meets(level)
}

pub spec fn Dossier.has_finding(self, release: Name?) -> Bool {
  any _, review in @reviews { is_finding_against(review, release) }
}

// Their ids, oldest first.
pub spec fn Dossier.findings_against(self, release: Name?) -> [Text] {
  @reviews.entry_list()
    .filter(entry => is_finding_against(entry.value, release))
    .map(entry => entry.key)
}

spec fn Dossier.has_finding_at(self, release: Name?, level: Level) -> Bool {
  any _, review in @reviews {
    is_finding_against(review, release) and review.level == level
  }
}

// The lowest level at which a pass can fix every finding against the release.
pub spec fn Dossier.fix_level(self, release: Name?) -> Level {
  if @has_finding_at(release, :deep) { return :deep }
  if @has_finding_at(release, :standard) { :standard } else { :light }
}

// True if this one pass fixes every finding against the link's `from`, at that finding's level.
pub spec fn Dossier.covers(self, pass: Judgment, link: Link, level: Level) -> Bool {
  is_pass_of(pass, link, level) and every id, review in @reviews {
    if is_finding_against(review, link.from) {
      pass.fixes.has(id) and pass.level.meets(review.level)
    }
  }
}

pub spec fn Dossier.is_covered(self, link: Link, level: Level) -> Bool {
  any _, review in @reviews { @covers(review, link, level) }
}

// True if the link may be on a chain. One from a faulty release to another probably carries the
// fault on, so it only may once a reviewer has said otherwise.
pub spec fn Dossier.is_usable(self, link: Link) -> Bool {
  @sizes.has(link)
    and @findings_against(link.from).size <= max_fixes
    and if @has_finding(link.from) and @has_finding(link.to) { @is_covered(link, :light) }
}

// A chain that could be proposed or, if the release has a finding, could be the start of one.
pub spec fn Dossier.allows(self, chain: [Link], release: Name) -> Bool {
  is_chain(chain, release) and every link in chain { @is_usable(link) }
}

pub spec fn Dossier.unread(self, chain: [Link], level: Level) -> Int {
  chain.sum(link => if @is_covered(link, level) { 0 } else { @sizes.get(link) else 0 })
}

pub spec fn Dossier.missing(self, chain: [Link], level: Level) -> Int {
  chain.sum(link => if @is_covered(link, level) { 0 } else { 1 })
}

// Chains are compared by unread lines, missing links, length, and where their last link starts.
pub spec fn Dossier.rank(self, chain: [Link], level: Level) -> (Int, Int, Int, Text) {
  (@unread(chain, level), @missing(chain, level), chain.size, chains.last_start(chain))
}

pub spec fn Dossier.is_best(self, chain: [Link], release: Name, level: Level) -> Bool {
  @allows(chain, release) and every other: [Link] {
    if @allows(other, release) { @rank(chain, level) <= @rank(other, level) }
  }
}

// The one chain that a team is shown, which takes a best way to every release on it.
pub spec fn Dossier.proposes(self, chain: [Link], release: Name, level: Level) -> Bool {
  is_chain(chain, release) and every at, link in chain { @is_best(chain[..at + 1], link.to, level) }
}

pub spec fn Dossier.is_missing_for(self, link: Link, release: Name, level: Level) -> Bool {
  not @is_covered(link, level)
    and any chain: [Link] { @proposes(chain, release, level) and chain.has(link) }
}

pub spec fn Dossier.is_evidence(self, chain: [Link], release: Name, level: Level) -> Bool {
  not @has_finding(release)
    and @allows(chain, release)
    and every link in chain { @is_covered(link, level) }
}

pub spec fn Dossier.has_evidence(self, release: Name, level: Level) -> Bool {
  any chain: [Link] { @is_evidence(chain, release, level) }
}

pub spec fn Dossier.status(self, release: Name, level: Level) -> Status {
  if @has_finding(release) { return :blocked }
  if @has_evidence(release, level) { :trusted } else { :open }
}

// True if the review confirms that a release fixes the finding, and that release is trusted.
spec fn Dossier.is_trusted_fix(self, review: Judgment, finding: Text, level: Level) -> Bool {
  review.verdict is :pass
    and review.fixes.has(finding)
    and @status(review.link.to, level) is :trusted
}

// True if what's named is the release of such a fix, or is none because there's no such fix.
pub spec fn Dossier.allows_instead(self, named: Name?, finding: Text, level: Level) -> Bool {
  match named {
    some(release) => any _, review in @reviews {
      review.link.to == release and @is_trusted_fix(review, finding, level)
    }
    none => every _, review in @reviews { not @is_trusted_fix(review, finding, level) }
  }
}

// ## Working them out

// The findings against one release: their ids, oldest first, and the highest of their levels.
data Faults { ids: List<Text> = [], level: Level = :light }

// A release that has no findings has no entry.
type Findings = Map<Name, Faults>

fn Dossier.findings(self) -> Findings {
  claim lists_findings(self, result)

  var findings = Map<Name, Faults>()
  spec var done = 0
  for id, review in @reviews {
    invariant 0 <= done <= @reviews.size and done + _rest.size() == @reviews.size
    invariant every release: Name {
      sums_up(findings.get(release), @reviews.entry_list()[..done], release)
    }

    prove @reviews.entry_list()[done].key == id
    spec done += 1
    if review.verdict is :pass { continue }
    edit faults = findings.get_or_insert(review.link.to, Faults {})
    faults.ids.push(id)
    faults.level = faults.level.at_least(review.level)
  }

  findings
}

// Each faulty release's `fix_level`.
pub fn Dossier.fix_levels(self) -> Map<Name?, Level> {
  claim every release: Name? { (result.get(release) else :light) == @fix_level(release) }

  var levels = Map<Name?, Level>()
  findings = @findings()
  for release, faults in findings {
    invariant not levels.has(none)
    invariant every other: Name {
      levels.get(other) == if _rest.has(other) { none } else { findings.get(other)?.level }
    }

    levels[release] = faults.level
  }

  levels
}

fn faults_of(findings: Findings, release: Name?) -> read Faults? { findings.get(try release) }

fn Judgment.fixes_all(self, findings: Findings) -> Bool {
  claim every dossier: Dossier {
    if lists_findings(dossier, findings) and @verdict is :pass {
      result == dossier.covers(self, @link, :light)
    }
  }

  faults = faults_of(findings, @link.from) else return true
  @level.meets(faults.level) and faults.ids.all(id => @fixes.has(id))
}

// The id of the oldest pass that covers each link at this level.
fn Dossier.passes(self, findings: Findings, level: Level) -> Map<Link, Text> {
  proved require lists_findings(self, findings)
  claim lists_passes(self, level, result)

  var passes = Map<Link, Text>()
  for id, review in @reviews {
    invariant every link, other in passes {
      @reviews.get(other) is some(pass) and @covers(pass, link, level)
    }

    invariant every other, pass in @reviews {
      if not _rest.has(other) and @covers(pass, pass.link, level) { passes.has(pass.link) }
    }

    if review.verdict is :finding or not review.level.meets(level) { continue }
    if not passes.has(review.link) and review.fixes_all(findings) { passes[review.link] = id }
  }

  passes
}

// Where all of a package's releases stand at one level.
pub type Survey {
  pub readonly dossier: Frozen<Dossier>,
  pub readonly level: Level,
  findings: Findings,
  passes: Map<Link, Text>,
  chains: Chains,
}
  claim lists_findings(@dossier, @findings) and lists_passes(@dossier, @level, @passes)
  claim lists_efforts(@dossier, @level, @chains.efforts)

pub fn Survey.new(take dossier: Frozen<Dossier>, level: Level) -> Survey {
  claim identical(result.dossier, old dossier) and result.level == level

  findings = dossier.findings()
  (passes, at_any_level) = (dossier.passes(findings, level), dossier.passes(findings, :light))
  var efforts = Map<Link, Effort>()
  for link, lines in dossier.sizes {
    if faults_of(findings, link.from) is some(faults) {
      if faults.ids.size > max_fixes { continue }
      if findings.has(link.to) and not at_any_level.has(link) { continue }
    }

    efforts[link] = if passes.has(link) { :passed } else { :missing(lines) }
  }

  Survey { dossier, level, findings, passes, chains: Chains(efforts) }
}

pub fn Survey.status(self, release: Name) -> Status {
  claim result == @dossier.status(release, @level)

  proof efforts_follow_the_dossier(self, release)
  if @findings.has(release) { return :blocked }
  if @chains.is_complete(release) { :trusted } else { :open }
}

// The release's evidence if it has any, and otherwise the chain to propose. A blocked release has
// neither, though a chain to another may go through it.
pub fn Survey.chain(self, release: Name) -> List<Link>? {
  claim every chain: [Link] {
    (@dossier.proposes(chain, release, @level) and not @dossier.has_finding(release))
      == (result is some(found) and found == chain)
  } by {
    proposed_means_preferred(self, chain, release)
  }

  claim if result is some(found) { @dossier.is_best(found, release, @level) }

  claim every other: [Link] {
    if @dossier.allows(other, release) and not @dossier.has_finding(release) {
      result is some(found) and @dossier.unread(found, @level) <= @dossier.unread(other, @level)
    }
  }

  claim if @dossier.has_evidence(release, @level) {
    result is some(found) and @dossier.is_evidence(found, release, @level)
  }

  proof efforts_follow_the_dossier(self, release)
  if @findings.has(release) { return none }
  @chains.cheapest(release)
}

// The links that are missing for these releases, and how many of them need each.
pub fn Survey.demand(self, releases: [Name]) -> Map<Link, Int> {
  claim every _, count in result { count > 0 }
  claim every link: Link {
    (result.get(link) else 0)
      == releases.count(release => @dossier.is_missing_for(link, release, @level))
  } by {
    prove every release in releases {
      @dossier.is_missing_for(link, release, @level)
        == chains.is_missing_for(@chains.efforts, link, release)
    } by {
      missing_means_the_same(self, link, release)
    }
  }

  @chains.demand(releases)
}

// The ids of the findings that block the release, oldest first.
pub fn Survey.findings_against(self, release: Name?) -> List<Text> {
  claim result == @dossier.findings_against(release)
  claim result.is_empty() == not @dossier.has_finding(release)
  claim every id in result {
    @dossier.reviews.get(id) is some(review) and is_finding_against(review, release)
  }

  faults_of(@findings, release)?.ids else []
}

// The id of a pass that covers the link at this level.
pub fn Survey.pass(self, link: Link) -> Text? {
  claim (result is not none) == @dossier.is_covered(link, @level)
  claim if result is some(id) {
    @dossier.reviews.get(id) is some(review) and @dossier.covers(review, link, @level)
  }

  @passes.get(link)
}

// The release to ship in place of one that has this finding. A team ships it without asking, so a
// fix only counts if its release is trusted at this level. Of those that are, the oldest decides.
pub fn Survey.use_instead(self, finding: Text) -> Name? {
  claim @dossier.allows_instead(result, finding, @level)

  for _, review in @dossier.reviews {
    is_fix = review.verdict is :pass and review.fixes.has(finding)
    if is_fix and @status(review.link.to) is :trusted { return review.link.to }
  }

  none
}

// So a request that isn't blocked always has a chain to propose.
pub proof fn a_whole_release_is_a_chain(dossier: Dossier, release: Name) {
  spec whole = Link { from: none, to: release }
  claim dossier.allows([whole], release) == dossier.sizes.has(whole)
}

pub spec fn Dossier.is_without_pass(self, before: Dossier, id: Text) -> Bool {
  before.reviews.get(id)?.verdict == some(:pass)
    and not @reviews.has(id)
    and (every other: Text {
      other == id or @reviews.get(other) == before.reviews.get(other)
    })
    and every link: Link { @sizes.get(link) == before.sizes.get(link) }
}

// Taking a review away can't make a release trusted, unless that review was a finding.
pub proof fn withdrawing_a_pass_grants_nothing(
  before: Dossier,
  after: Dossier,
  id: Text,
  release: Name,
  level: Level,
) {
  require after.is_without_pass(before, id)
  claim if after.status(release, level) is :trusted { before.status(release, level) is :trusted }

  prove every link: Link {
    (if after.is_usable(link) { before.is_usable(link) })
      and if after.is_covered(link, level) { before.is_covered(link, level) }
  } by {
    same_findings_are_as_many(before, after, link.from)
    fewer_passes_cover_no_more(before, after, id, link)
  }

  prove every chain: [Link] {
    if after.is_evidence(chain, release, level) { before.is_evidence(chain, release, level) }
  }
}

// Whatever sizes teams supply, a release is only trusted once a reviewer has passed a link to it,
// and has passed some release in full.
pub proof fn trust_takes_a_reviewer(dossier: Dossier, release: Name, level: Level) {
  require dossier.status(release, level) is :trusted
  claim any _, review in dossier.reviews {
    review.verdict is :pass and review.link.to == release and review.level.meets(level)
  }

  claim any _, review in dossier.reviews {
    review.verdict is :pass and review.link.from is none and review.level.meets(level)
  }
}
