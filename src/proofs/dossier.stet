// Ties what a Survey keeps, and the search's costs, to the dossier that they came from.
part of dossier

spec fn lists_findings(dossier: Dossier, findings: Findings) -> Bool {
  every release: Name {
    match findings.get(release) {
      none => not dossier.has_finding(release)
      some(faults) => faults.ids == dossier.findings_against(release)
        and faults.level == dossier.fix_level(release)
        and dossier.has_finding(release)
    }
  }
}

// What `Dossier.findings` has for a release once it has seen these reviews.
spec fn sums_up(row: Faults?, seen: [MapEntry<Text, Judgment>], release: Name) -> Bool {
  faults = row else return every entry in seen { not is_finding_against(entry.value, release) }
  faults.ids
      == seen.filter(entry => is_finding_against(entry.value, release)).map(entry => entry.key)
    and (any entry in seen {
      is_finding_against(entry.value, release) and entry.value.level == faults.level
    })
    and every entry in seen {
      if is_finding_against(entry.value, release) { faults.level.meets(entry.value.level) }
    }
}

pub proof fn ids_are_findings(dossier: Dossier, release: Name?) {
  claim dossier.findings_against(release).all_distinct(id => id)
  claim every id: Text {
    dossier.findings_against(release).has(id)
      == (dossier.reviews.get(id) is some(review) and is_finding_against(review, release))
  }
}

proof fn same_findings_are_as_many(one: Dossier, other: Dossier, release: Name?) {
  require every id: Text {
    (one.reviews.get(id) is some(review) and is_finding_against(review, release))
      == (other.reviews.get(id) is some(review) and is_finding_against(review, release))
  }

  claim one.findings_against(release).size == other.findings_against(release).size

  ids_are_findings(one, release)
  ids_are_findings(other, release)
  pigeonhole(one.findings_against(release), id => id, other.findings_against(release))
  pigeonhole(other.findings_against(release), id => id, one.findings_against(release))
}

proof fn fewer_passes_cover_no_more(before: Dossier, after: Dossier, id: Text, link: Link) {
  require after.is_without_pass(before, id)
  claim every release: Name? { after.has_finding(release) == before.has_finding(release) }
  claim every level: Level {
    if after.is_covered(link, level) { before.is_covered(link, level) }
  } by {
    prove every _, pass in after.reviews {
      if after.covers(pass, link, level) { before.covers(pass, link, level) }
    }
  }
}

spec fn lists_passes(dossier: Dossier, level: Level, passes: Map<Link, Text>) -> Bool {
  (every link, id in passes {
    dossier.reviews.get(id) is some(review) and dossier.covers(review, link, level)
  })
    and every _, review in dossier.reviews {
      if dossier.covers(review, review.link, level) { passes.has(review.link) }
    }
}

spec fn effort_of(dossier: Dossier, link: Link, level: Level) -> Effort? {
  lines = try dossier.sizes.get(link)
  if not dossier.is_usable(link) { return none }
  if dossier.is_covered(link, level) { :passed } else { :missing(lines) }
}

spec fn lists_efforts(dossier: Dossier, level: Level, efforts: Map<Link, Effort>) -> Bool {
  every link: Link { efforts.get(link) == effort_of(dossier, link, level) }
}

proof fn sums_follow_the_dossier(
  dossier: Dossier,
  level: Level,
  efforts: Map<Link, Effort>,
  chain: [Link],
) {
  require lists_efforts(dossier, level, efforts), chains.is_available(efforts, chain)
  claim dossier.unread(chain, level) == chains.unread_lines(efforts, chain)
  claim dossier.missing(chain, level) == chains.missing_links(efforts, chain)

  if chain.last() is some(last) {
    sums_follow_the_dossier(dossier, level, efforts, chain[..chain.size - 1])
    prove efforts.get(last) == effort_of(dossier, last, level)
  }
}

proof fn one_chain_follows_the_dossier(
  dossier: Dossier,
  level: Level,
  efforts: Map<Link, Effort>,
  chain: [Link],
  release: Name,
) {
  require lists_efforts(dossier, level, efforts), is_chain(chain, release)
  claim dossier.allows(chain, release) == chains.is_available(efforts, chain)
  claim dossier.is_evidence(chain, release, level)
    == (chains.is_passed(efforts, chain) and not dossier.has_finding(release))
  claim if dossier.allows(chain, release) {
    dossier.rank(chain, level) == chains.rank(efforts, chain)
  } by {
    sums_follow_the_dossier(dossier, level, efforts, chain)
  }
}

proof fn efforts_follow_the_dossier(survey: Survey, release: Name) {
  spec efforts = survey.chains.efforts
  claim every chain: [Link] {
    if is_chain(chain, release) {
      survey.dossier.allows(chain, release) == chains.is_available(efforts, chain)
        and survey.dossier.is_evidence(chain, release, survey.level)
          == (chains.is_passed(efforts, chain) and not survey.dossier.has_finding(release))
        and if chains.is_available(efforts, chain) {
          survey.dossier.rank(chain, survey.level) == chains.rank(efforts, chain)
        }
    }
  } by {
    one_chain_follows_the_dossier(survey.dossier, survey.level, efforts, chain, release)
  }
}

proof fn best_means_the_same(survey: Survey, chain: [Link], release: Name) {
  claim survey.dossier.is_best(chain, release, survey.level)
    == chains.is_best(survey.chains.efforts, chain, release)

  efforts_follow_the_dossier(survey, release)
}

proof fn proposed_means_preferred(survey: Survey, chain: [Link], release: Name) {
  claim survey.dossier.proposes(chain, release, survey.level)
    == chains.is_preferred(survey.chains.efforts, chain, release)

  prove every at, link in chain {
    survey.dossier.is_best(chain[..at + 1], link.to, survey.level)
      == chains.is_best(survey.chains.efforts, chain[..at + 1], link.to)
  } by {
    best_means_the_same(survey, chain[..at + 1], link.to)
  }
}

proof fn missing_means_the_same(survey: Survey, link: Link, release: Name) {
  spec efforts = survey.chains.efforts
  claim survey.dossier.is_missing_for(link, release, survey.level)
    == chains.is_missing_for(efforts, link, release)

  prove every chain: [Link] {
    survey.dossier.proposes(chain, release, survey.level)
      == chains.is_preferred(efforts, chain, release)
  } by {
    proposed_means_preferred(survey, chain, release)
  }
}

pub spec fn Dossier.has_same_entries(self, other: Dossier) -> Bool {
  (every link: Link { @sizes.get(link) == other.sizes.get(link) })
    and every id: Text { @reviews.get(id) == other.reviews.get(id) }
}

pub proof fn order_changes_no_finding(one: Dossier, other: Dossier, release: Name?) {
  require one.has_same_entries(other)
  claim one.has_finding(release) == other.has_finding(release)
  claim one.fix_level(release) == other.fix_level(release)
  claim one.findings_against(release).size == other.findings_against(release).size

  same_findings_are_as_many(one, other, release)
}

proof fn order_changes_no_cover(one: Dossier, other: Dossier, link: Link, level: Level) {
  require one.has_same_entries(other)
  claim one.is_covered(link, level) == other.is_covered(link, level)
}

proof fn order_changes_no_review(one: Dossier, other: Dossier) {
  require one.has_same_entries(other)
  claim every release: Name { one.has_finding(release) == other.has_finding(release) }
  claim every link: Link {
    every level: Level { one.is_covered(link, level) == other.is_covered(link, level) }
  } by {
    order_changes_no_cover(one, other, link, level)
  }

  claim every link: Link { one.is_usable(link) == other.is_usable(link) } by {
    order_changes_no_finding(one, other, link.from)
  }
}

pub proof fn order_changes_no_status(one: Dossier, other: Dossier) {
  require one.has_same_entries(other)
  claim every release: Name {
    every level: Level { one.status(release, level) == other.status(release, level) }
  }

  order_changes_no_review(one, other)
}

proof fn order_changes_no_rank(one: Dossier, other: Dossier, chain: [Link], level: Level) {
  require one.has_same_entries(other)
  claim one.rank(chain, level) == other.rank(chain, level)

  order_changes_no_review(one, other)
}

proof fn order_changes_no_best(
  one: Dossier,
  other: Dossier,
  chain: [Link],
  release: Name,
  level: Level,
) {
  require one.has_same_entries(other)
  claim one.is_best(chain, release, level) == other.is_best(chain, release, level)

  prove every each: [Link] {
    one.allows(each, release) == other.allows(each, release)
      and one.rank(each, level) == other.rank(each, level)
  } by {
    order_changes_no_review(one, other)
    order_changes_no_rank(one, other, each, level)
  }
}

proof fn order_changes_no_proposal(one: Dossier, other: Dossier, release: Name, level: Level) {
  require one.has_same_entries(other)
  claim every chain: [Link] {
    one.proposes(chain, release, level) == other.proposes(chain, release, level)
  } by {
    prove every at, link in chain {
      one.is_best(chain[..at + 1], link.to, level) == other.is_best(chain[..at + 1], link.to, level)
    } by {
      order_changes_no_best(one, other, chain[..at + 1], link.to, level)
    }
  }
}

pub proof fn order_changes_no_missing_link(one: Dossier, other: Dossier, link: Link) {
  require one.has_same_entries(other)
  claim every release: Name {
    every level: Level {
      one.is_missing_for(link, release, level) == other.is_missing_for(link, release, level)
    }
  } by {
    order_changes_no_review(one, other)
    order_changes_no_proposal(one, other, release, level)
  }
}
