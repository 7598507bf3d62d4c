// The routes by which reviewers report what they've read. A finding or a withdrawal that's refused
// leaves a release trusted, so those may use the small reserve of a store that's full.
import error
import format
import json { Json }
import server/http { Created, Reply, Request, Response, SignedIn }
import server/verbs { Verbs }
import ./access
import ./chains { Link }
import ./dossier { Dossier, Fixes, Judgment, Verdict }
import ./levels { Level }
import ./links
import ./names { Name }
import ./pages { Listed, Paging }
import ./queries
import ./state { database, Note, Review, State, Withdrawal }

pub fn add_routes(edit router: http.Router<Text>) {
  router.write("POST /reviews", add)
  router.read("GET /reviews", list)
  router.read("GET /reviews/:id", show)
  router.write("POST /reviews/:id/withdrawal", withdraw)
}

data WithdrawalView is Json { reason: Text, by: Text, at: Moment }

pub data ReviewView {
  id: Text,
  package: Name,
  from: Name?,
  to: Name,
  level: Level,
  verdict: Verdict,
  fixes: Fixes,
  note: Text,
  reviewer: Text,
  reviewed_at: Moment,
  withdrawal: WithdrawalView?,
}

pub ReviewView is Json { writes_null = true }

pub spec fn ReviewView.judgment(self) -> Judgment {
  Judgment { link: Link { from: @from, to: @to }, level: @level, verdict: @verdict, fixes: @fixes }
}

pub spec fn ReviewView.stands_in(self, found: Dossier) -> Bool {
  found.reviews.get(@id) == some(@judgment())
}

pub fn view(state: State, id: Str) -> ReviewView {
  claim succeeds == (state.reviews.row(id) is not none)
  claim if succeeds and state.reviews.row(id) is some(stored) {
    result.id == id
      and result.package == stored.package
      and result.judgment() == stored.judgment
      and result.note == stored.note
      and result.reviewer == stored.signed.name
      and result.reviewed_at == stored.signed.at
      and result.withdrawal?.reason == stored.withdrawal?.reason
      and result.withdrawal?.by == stored.withdrawal?.signed.name
      and result.withdrawal?.at == stored.withdrawal?.signed.at
  }

  review = error.found(state.reviews.get(id))
  Judgment { link, level, verdict, fixes } = review.judgment
  ReviewView {
    id,
    package: review.package,
    from: link.from,
    to: link.to,
    level,
    verdict,
    fixes,
    note: review.note,
    reviewer: review.signed.name,
    reviewed_at: review.signed.at,
    withdrawal: review.withdrawal.map(each => WithdrawalView {
      reason: each.reason,
      by: each.signed.name,
      at: each.signed.at,
    }),
  }
}

data NewReview is Json {
  package: Name,
  from: Name??,
  to: Name,
  level: Level,
  verdict: Verdict,
  fixes: Fixes = [],
  note: Note = "",
}

fn add(caller: SignedIn<Text>, request: Request, new: NewReview) -> Response {
  link = links.sent_link(new.from, new.to)
  error.check(new.verdict is :pass or not new.note.is_blank(), "a finding needs a note")
  error.check(Set.of(new.fixes).size == new.fixes.size, "`fixes` has an id twice")
  error.check(
    new.fixes.is_empty() or (new.verdict is :pass and link.from is not none),
    "only a pass of a difference can fix a finding",
  )

  judgment = Judgment { link, level: new.level, verdict: new.verdict, fixes: new.fixes }
  database.write(request, caller, (state, tx) => {
    access.permit_review(state, tx, new.package, judgment)
    if judgment.verdict is :finding { tx.allow_when_full() }
    review = Review { package: new.package, judgment, note: new.note, signed: access.signature(tx) }
    id = tx.new_id()
    state.add_review(id, review)
    Created(view(state, id)).respond()
  })
}

data Filter is http.Query { package: Name?, reviewer: Text = "", paging: format.Flat<Paging> }

fn list(caller: SignedIn<Text>, request: Request, query: http.Later<Filter>) -> Listed<ReviewView> {
  filter = queries.read_refusing_unknown(request, query)
  Paging { cursor, limit } = filter.paging.value

  // This finds the account that the name logs in to. `by_name` would miss one with an @ in it.
  reviewer = database.members().any_by_name(filter.reviewer)
  database.read(request, state => {
    access.permit_reading(state, caller)
    if reviewer is none and not filter.reviewer.is_empty() {
      return Listed { items: [], next: none }
    }

    key: (Text, Text) = (filter.package else "", reviewer?.id else "")
    rows = state.reviews.all_with_key(it => it.listing, key)
    Listed.of(rows.page(cursor, limit, (id, _) => view(state, id)))
  })
}

fn show(caller: SignedIn<Text>, request: Request, id: Str) -> ReviewView {
  database.read(request, state => {
    access.permit_reading(state, caller)
    view(state, id)
  })
}

data NewWithdrawal is Json { reason: Note }
data Withdrawn is Json { review: ReviewView, reopened: List<Text> }

fn withdraw(caller: SignedIn<Text>, request: Request, id: Str, new: NewWithdrawal) -> Response {
  error.check(not new.reason.is_blank(), "a withdrawal needs a reason")
  database.write(request, caller, (state, tx) => {
    access.permit_reading(state, caller)
    access.permit_withdrawal(state, tx, error.found(state.reviews.get(id)))
    tx.allow_when_full()
    withdrawal = Withdrawal { reason: new.reason, signed: access.signature(tx) }
    reopened = state.withdraw_review(id, withdrawal)
    http.json_of(200, Withdrawn { review: view(state, id), reopened })
  })
}
