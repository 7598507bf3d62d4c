// Ties the steps of an answer to the dossier, and the dossier to the stored reviews.
part of requests

proof fn complete_answer_is_evidence(told: Answer, found: Dossier, wanted: Wanted) {
  require told.follows(found, wanted)
  claim if told.chain is some(steps) and told.is_complete() {
    found.is_evidence(links_of(steps), wanted.release, wanted.level)
      and found.has_evidence(wanted.release, wanted.level)
  }

  if told.chain is some(steps) and told.is_complete() {
    chain = links_of(steps)
    prove chain[..chain.size] == chain
    prove found.is_best(chain, chain[chain.size - 1].to, wanted.level)
    prove every i in 0..chain.size {
      steps[i].follows(found, wanted.level) and found.has_pass(chain[i], wanted.level)
    }

    prove found.is_evidence(chain, wanted.release, wanted.level)
  }
}

proof fn passed_link_is_vouched_for(state: State, found: Dossier, request: Summary, link: Link) {
  require is_dossier_of(found, state.links, state.reviews, request.package)
  require found.has_pass(link, request.level), not found.has_finding(link.to)
  claim is_vouched_for(state, request, link)

  prove every id, judged in found.reviews {
    standing_judgment(state.reviews.row(id), request.package) == some(judged)
  }
}

proof fn complete_answer_is_vouched_for(state: State, found: Dossier, told: Answer) {
  spec request = told.request.value

  require is_dossier_of(found, state.links, state.reviews, request.package)

  claim if told.chain is some(steps)
      and found.is_evidence(links_of(steps), request.release, request.level) {
    every each in steps { is_vouched_for(state, request, each.link()) }
  }

  if told.chain is some(steps)
      and found.is_evidence(links_of(steps), request.release, request.level) {
    prove every i in 0..steps.size { is_vouched_for(state, request, steps[i].link()) } by {
      passed_link_is_vouched_for(state, found, request, links_of(steps)[i])
    }
  }
}
