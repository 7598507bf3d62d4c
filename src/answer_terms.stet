// What the claims in src/answers.stet mean. Nothing here runs.
part of answers

// True if the answer has the chain that the dossier proposes, a finding if there is one, and a
// trusted release that fixes it if there is one.
spec fn Answer.follows(self, found: Dossier, wanted: Wanted) -> Bool {
  Wanted { release, level, .. } = wanted
  has_right_chain = match @chain {
    some(steps) => not found.has_finding(release)
      and found.proposes(links_of(steps), release, level)
      and @unread_lines is some(lines)
      and lines == found.unread(links_of(steps), level)
      and every each in steps { each.follows(found, level) }
    none => @unread_lines is none
      and (found.has_finding(release) or not any chain: [Link] { found.allows(chain, release) })
  }

  has_right_chain and match @finding {
    some(shown) => shown.stands_in(found)
      and dossier.is_finding_against(shown.judgment(), release)
      and found.allows_instead(@use_instead, shown.id, level)
    none => not found.has_finding(release) and @use_instead is none
  }
}

spec fn Step.follows(self, found: Dossier, level: Level) -> Bool {
  has_right_lists =
    @must_fix == found.findings_against(@from) and @known == found.findings_against(@to)
  has_right_lists and found.sizes.get(@link()) == some(@lines) and match @review {
    some(shown) => shown.stands_in(found) and found.covers(shown.judgment(), @link(), level)
    none => not found.is_covered(@link(), level)
  }
}

// True if the link has a standing pass for this request, which fixes every standing finding against
// the link's `from`, at that finding's level or higher.
spec fn is_vouched_for(state: State, request: Summary, link: Link) -> Bool {
  any id: Text {
    standing_judgment(state.reviews.row(id), request.package) is some(judged)
      and judged.verdict is :pass
      and judged.link == link
      and Int(judged.level) >= Int(request.level)
      and every other: Text {
        if fault_in(state, other, request.package, link.from) is some(level) {
          judged.fixes.has(other) and Int(judged.level) >= Int(level)
        }
      }
  }
}

// True if a standing pass of a link to the release has the finding in its `fixes`.
spec fn is_confirmed_fix(state: State, package: Name, finding: Text, release: Name) -> Bool {
  any id: Text {
    standing_judgment(state.reviews.row(id), package) is some(judged)
      and judged.verdict is :pass
      and judged.link.to == release
      and judged.fixes.has(finding)
  }
}

// True if the release has no standing finding, and a chain that's vouched for at the request's
// level.
spec fn is_safe_to_ship(state: State, request: Summary, release: Name) -> Bool {
  (every id: Text { fault_in(state, id, request.package, release) is none }) and any chain: [Link] {
    chains.is_chain(chain, release) and every link in chain { is_vouched_for(state, request, link) }
  }
}

// The review's level, if it's a standing finding against the release.
spec fn fault_in(state: State, id: Text, package: Name, release: Name?) -> Level? {
  judged = try standing_judgment(state.reviews.row(id), package)
  if judged.verdict is :finding and release == some(judged.link.to) { judged.level } else { none }
}

spec fn Step.link(self) -> Link { Link { from: @from, to: @to } }
spec fn links_of(steps: [Step]) -> [Link] { steps.map(each => each.link()) }

spec fn Answer.is_complete(self) -> Bool {
  @chain is some(steps) and every each in steps { each.review is not none }
}
