// Ties the steps of an answer to the dossier, and the dossier to the stored reviews.
part of answers

proof fn complete_answer_is_evidence(told: Answer, found: Dossier, wanted: Wanted) {
  require told.follows(found, wanted)
  claim if told.chain is some(steps) and told.is_complete() {
    found.is_evidence(links_of(steps), wanted.release, wanted.level)
      and found.has_evidence(wanted.release, wanted.level)
  }

  if told.chain is some(steps) and told.is_complete() {
    chain = links_of(steps)
    prove every i in 0..chain.size {
      steps[i].follows(found, wanted.level) and found.is_covered(chain[i], wanted.level)
    }
  }
}

proof fn complete_answer_is_vouched_for(state: State, found: Dossier, told: Answer) {
  spec request = told.request.value

  require is_dossier_of(found, state.links, state.reviews, request.package)

  claim if told.chain is some(steps)
      and found.is_evidence(links_of(steps), request.release, request.level) {
    every each in steps { is_vouched_for(state, request, each.link()) }
  }
}

proof fn trusted_release_is_safe(state: State, found: Dossier, told: Answer) {
  spec request = told.request.value

  require is_dossier_of(found, state.links, state.reviews, request.package)

  claim if told.use_instead is some(release) and found.status(release, request.level) is :trusted {
    is_safe_to_ship(state, request, release)
  }
}
