// What a team is told about its request.
part answer_terms, proofs/answers

import error
import format
import json { Json }
import server/http { Request, SignedIn }
import server/saved_state
import ./access
import ./chains { Lines, Link }
import ./dossier { Dossier, Status, Survey }
import ./levels { Level }
import ./memory
import ./names { Name }
import ./reviews { ReviewView }
import ./state {
  AuditRequest, database, dossier_of, is_dossier_of, standing_judgment, State, Wanted,
}

// All that a list shows of a request, and the start of its answer.
pub data Summary is Json {
  id: Text,
  team: Name,
  package: Name,
  release: Name,
  level: Level,
  requested_at: Moment,
  status: Status,
}

pub fn summary(id: Text, request: AuditRequest) -> Summary {
  claim result.id == id and result.status == request.status
  claim request.wanted == Wanted {
    team: result.team,
    package: result.package,
    release: result.release,
    level: result.level,
  }

  Wanted { team, package, release, level } = request.wanted
  Summary { id, team, package, release, level, requested_at: request.at, status: request.status }
}

// `must_fix` has the findings against `from`, and `known` those against `to`. `review` is the pass
// that covers the link, and is null while the link is missing.
pub data Step {
  from: Name?,
  to: Name,
  lines: Lines,
  must_fix: List<Text>,
  known: List<Text>,
  review: ReviewView?,
}

// A blocked request has its finding and no chain. Any other has a chain, which is its evidence once
// no link is missing. `use_instead` is a trusted release that fixes the finding, if there is one.
pub data Answer {
  request: format.Flat<Summary>,
  unread_lines: Int?,
  chain: List<Step>?,
  finding: ReviewView?,
  use_instead: Name?,
}

pub Step is Json { writes_null = true }
pub Answer is Json { writes_null = true }

// The answer as things stand once its turn has come, for a caller who may read it then.
pub fn current(caller: SignedIn<Text>, request: Request, id: Str) -> Answer {
  memory.in_turn(database.state().count_links_in_package_of(id), () => {
    state = database.state()
    access.permit_reading(state, caller)
    read_answer(request, state, id)
  })
}

// The answer as things stood in this state, whatever has happened since to the request or to its
// sender's role.
pub fn as_of(state: Frozen<State>, request: Request, id: Str) -> Answer {
  memory.in_turn(state.count_links_in_package_of(id), () => read_answer(request, state, id))
}

// Working out a large package takes long, and a read of the store lets other requests run
// meanwhile.
fn read_answer(request: Request, take saved: Frozen<State>, id: Str) -> Answer {
  saved_state.read(request, saved, state => answer(state, id))
}

fn answer(state: State, id: Str) -> Answer {
  claim succeeds == (state.requests.row(id) is not none)
  claim if succeeds and state.requests.row(id) is some(request) {
    result.request.value == summary(id, request)
      and result.follows(
        dossier_of(state.links, state.reviews, request.wanted.package),
        request.wanted,
      )
  }

  // The stored status never contradicts the rest, and a team always gets a chain or a finding.
  claim if succeeds and state.is_valid() {
    match result.request.value.status {
      :blocked => result.finding is not none and result.chain is none
      :trusted => result.finding is none and result.is_complete() and result.unread_lines == some(0)
      :open => result.finding is none and result.chain is not none and not result.is_complete()
    }
  }

  // The harm, in terms of the stored reviews alone: nobody is told to trust what wasn't passed, or
  // what may still have a fault that was found.
  claim if succeeds and state.is_valid() and result.request.value.status is :trusted {
    result.chain is some(steps)
      and chains.is_chain(links_of(steps), result.request.value.release)
      and (every each in steps { is_vouched_for(state, result.request.value, each.link()) })
      and every other: Text {
        fault_in(state, other, result.request.value.package, result.request.value.release) is none
      }
  }

  // Only a blocked team is told of another release, and a standing pass confirms that it's a fix.
  claim if succeeds and state.is_valid() and result.use_instead is some(other) {
    result.request.value.status is :blocked
      and result.finding is some(shown)
      and is_confirmed_fix(state, result.request.value.package, shown.id, other)
  }

  // The same harm as above, since the team ships that release with no request of its own.
  claim if succeeds and result.use_instead is some(other) {
    is_safe_to_ship(state, result.request.value, other)
  }

  found = error.found(state.requests.get(id))
  Wanted { package, release, level, .. } = found.wanted
  survey = Survey(Frozen.of(dossier_of(state.links, state.reviews, package)), level)
  prove if state.is_valid() { found.status == survey.dossier.status(release, level) }
  proof dossier.a_whole_release_is_a_chain(survey.dossier, release)
  chain = survey.chain(release).map(links => steps_of(state, survey, links))
  finding = survey.findings_against(release).first()
  told = Answer {
    request: format.Flat(summary(id, found)),
    unread_lines: chain.map(steps => unread_lines(steps)),
    chain,
    finding: finding.map(shown => reviews.view(state, shown)),
    use_instead: if finding is some(shown) { survey.use_instead(shown) } else { none },
  }

  proof complete_answer_is_evidence(told, survey.dossier, found.wanted)
  proof complete_answer_is_vouched_for(state, survey.dossier, told)
  proof trusted_release_is_safe(state, survey.dossier, told)
  told
}

fn steps_of(state: State, survey: Survey, links: [Link]) -> List<Step> {
  claim if every id, _ in survey.dossier.reviews { state.reviews.row(id) is not none } { succeeds }
  claim if succeeds { links_of(result) == links }
  claim every package: Name {
    if succeeds and is_dossier_of(survey.dossier, state.links, state.reviews, package) {
      every each in result { each.follows(survey.dossier, survey.level) }
    }
  }

  links.map(link => step(state, survey, link))
}

fn step(state: State, survey: Survey, link: Link) -> Step {
  review = survey.pass(link).map(id => reviews.view(state, id))
  Step {
    from: link.from,
    to: link.to,
    lines: survey.dossier.sizes[link],
    must_fix: survey.findings_against(link.from),
    known: survey.findings_against(link.to),
    review,
  }
}

fn unread_lines(steps: [Step]) -> Int {
  claim every found: Dossier {
    every level: Level {
      if every each in steps { each.follows(found, level) } {
        result == found.unread(links_of(steps), level)
      }
    }
  }

  steps.sum(each => if each.review is none { Int(each.lines) } else { 0 })
}
