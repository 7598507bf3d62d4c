# Review Only the Difference

A software audit queue, as an HTTP service. A team requests a release at a level of scrutiny (`light`, `standard` or `deep`), and gives its size and the sizes of its differences from other releases. The service finds the chain from a full review that has the fewest unread lines, and offers the missing links to qualified reviewers. The team gets its chain of evidence, or the finding that blocks it, with the release to use instead once a trusted one fixes it. A chain may go through a release that has a finding, if its next link is confirmed to fix it. NOTES.md has the rules, and the choices made where SPEC.md is silent.

## Running it

    stet build
    ADMIN_NAME=boss ADMIN_PASSWORD='a long password' tmp/main

It listens on http://127.0.0.1:8080 and saves in data/. `HOST`, `PORT` and `DATA` change those. Anyone can join, but can do nothing until the admin puts them on a team or qualifies them to review. As the admin, get an account's id from the person, who is sent it on joining and on logging in. Don't pick it from `GET /people` by its name. In another shell:

    api() { curl -s -X "$2" "127.0.0.1:8080$3" ${1:+-H "Authorization: Bearer $1"} ${4:+--json "$4"}; echo; }
    field() { echo "$2" | python3 -c "import json, sys; print(json.load(sys.stdin)['$1'])"; }

    boss=$(field token "$(api '' POST /login '{"name":"boss","password":"a long password"}')")
    ann=$(api '' POST /join '{"name":"ann","password":"a long password"}')
    bo=$(api '' POST /join '{"name":"bo","password":"a long password"}')
    api $boss PUT /people/$(field id "$ann")/role '{"team":"cards"}'
    api $boss PUT /people/$(field id "$bo")/role '{"reviews_up_to":"deep"}'
    team=$(field token "$ann") reviewer=$(field token "$bo")

    # The first release has to be read in full.
    api $team POST /requests '{"package":"zlib","release":"1.2","level":"deep","lines":30000}'
    full=$(api $reviewer POST /reviews '{"package":"zlib","from":null,"to":"1.2","level":"deep","verdict":"pass"}')

    # The next takes 400 lines.
    next=$(api $team POST /requests '{"package":"zlib","release":"1.3","level":"standard","lines":30200,
      "differences":[{"from":"1.2","lines":400}]}')
    api $reviewer GET /queue
    api $reviewer POST /reviews '{"package":"zlib","from":"1.2","to":"1.3","level":"standard","verdict":"pass"}'
    api $team GET /requests/$(field id "$next")

    # 1.4 has a fault, which blocks it. The reviewer read to the end and found nothing else, so they pass it too.
    faulty=$(api $team POST /requests '{"package":"zlib","release":"1.4","level":"standard","lines":34000,
      "differences":[{"from":"1.3","lines":5000}]}')
    fault=$(field id "$(api $reviewer POST /reviews '{"package":"zlib","from":"1.3","to":"1.4","level":"deep",
      "verdict":"finding","note":"inflate reads past its buffer"}')")
    api $reviewer POST /reviews '{"package":"zlib","from":"1.3","to":"1.4","level":"deep","verdict":"pass"}'

    # 1.5 removes it in 12 lines. That link is offered at the finding's level, with its id in must_fix.
    fixed=$(api $team POST /requests '{"package":"zlib","release":"1.5","level":"standard","lines":34000,
      "differences":[{"from":"1.4","lines":12}]}')
    api $reviewer GET /queue
    api $reviewer POST /reviews '{"package":"zlib","from":"1.4","to":"1.5","level":"deep","verdict":"pass",
      "fixes":["'$fault'"]}'
    api $team GET /requests/$(field id "$fixed")   # trusted
    api $team GET /requests/$(field id "$faulty")  # still blocked, with "use_instead":"1.5"

    # 1.2, 1.3 and 1.5 all rest on the full review, so this reopens their requests.
    api $reviewer POST /reviews/$(field id "$full")/withdrawal '{"reason":"I read the wrong archive"}'

A reviewer who sees that the fault is still there gives a finding against the later release, and that link leaves the queue. So a fault that lasts several releases takes a difference straight from the first faulty one, or an earlier one, to the fixed one. The team can add it by asking again.

A blocked request's `use_instead` is a release that the team can ship with no request of its own. It's the `to` of the oldest standing pass that has the `finding` shown in its `fixes`, of those whose `to` is trusted at the request's level. So a fix isn't named while its release has a finding itself, or lacks a chain at that level. It's null if there's no release to name, and for every open or trusted request. It goes by the reviews as they stand now, whoever requested that release.

Back up the data before upgrading from a build that had no `fixes`. It opens with every status as it was, and its offers are worked out again at the start, but the older build refuses it afterwards.

### Replacing the admin

If the admin has left, or their password has leaked:

1. Stop the server, and start it with an `ADMIN_NAME` that no account has, and a new `ADMIN_PASSWORD`. An existing account is never made an admin, not even a former admin's, and its password is never changed.
2. Log in under that name, and call `GET /people`. If either is refused, the admin hasn't changed, and the log says why. Someone may have joined under the name already, or the password may be too short.
3. Take away any role that the former admin had. If their password leaked, check everyone's role and the withdrawals in `GET /reviews` too.

After a start whose `ADMIN_NAME` is an admin's, new or not, nobody else is an admin, even with an old token. A former admin keeps their account and any team or qualification, and their past withdrawals stand. Any other start changes no admin, so data in which an earlier build left several keeps them all until a start names one.

## Routes

| Route | Who | What it does |
|-|-|-|
| `POST /join`, `/login`, `/logout` | anyone | The first two take `name` and `password`, and return an `id` and a bearer `token` |
| `GET /people` | admin | Lists accounts and their roles |
| `PUT /people/:id/role` | admin | Takes `team` or `reviews_up_to`, in place of any earlier role. `DELETE` takes the role away |
| `POST /requests` | a team | Takes `package`, `release`, `level`, `lines` and optional `differences`. Answers as `GET /requests/:id` does. Asking again adds sizes to the same request, and gets 200 and not 201 |
| `GET /requests/:id` | any role | Its `status` is `open` or `trusted`, with a `chain` and its `unread_lines`, or `blocked`, with a `finding` and any release to `use_instead`. Each link has the `review` that covers it, or null if it's missing, and the ids of the standing findings against its `from` (`must_fix`) and its `to` (`known`) |
| `GET /requests?team=&status=` | any role | Lists requests, oldest first, with no `chain`, `finding` or `use_instead` |
| `DELETE /requests/:id` | its team, admin | Cancels it |
| `GET /queue` | a reviewer | Lists each missing link once, with the highest `level` needed that the caller can give, how many `requests` that would serve, and its `must_fix` and `known`. No request needs it at a level below that of a finding in `must_fix`. It leaves out the packages that the caller has asked for |
| `POST /reviews` | a reviewer, up to their level | Takes `package`, `from` (null for a full review), `to`, `level`, `verdict` (`pass` or `finding`) and a `note`, which a finding needs. A pass of a difference may have `fixes`, the ids of the findings against `from` that it removes, up to its own level. It only covers the link if it names them all. Someone who has asked for the package can't pass it |
| `GET /reviews/:id`, `GET /reviews?package=&reviewer=` | any role | Shows reviews, including withdrawn ones. `reviewer` is a name, matched as logging in does |
| `POST /reviews/:id/withdrawal` | its reviewer, admin | Takes a `reason`, and returns the ids of the requests that it `reopened`. A reviewer has to be qualified for a finding's level still |
| `GET /links?package=` | any role | Lists a package's recorded sizes |
| `PUT /links` | a reviewer, admin | Corrects a size. Takes `package`, `from`, `to` and `lines` |
| `DELETE /links?package=&from=&to=` | a reviewer, admin | Removes a link that has no standing review. An empty `from` is the whole release, which also stays while it has a request or a difference leads to it |

The admin may read whatever any role may. A list returns `items` and `next`, and takes `limit` (up to 200) and `cursor` (the last page's `next`). Every list, and `DELETE /links`, answers 400 `bad_request` to a query parameter that it doesn't take, even an empty one, and its message names it. A refusal has an `error` code and a `message`. A write that gets a 4xx has saved nothing, but one that gets a 5xx may have been saved, so repeat it under its key.

### Repeats

A write that repeats its sender's `Idempotency-Key` header within seven days isn't done again, and gets its first reply. The days count from the first write, by the server's clock, and outlast a restart or a new login. After them, the call is a new one. A repeat doesn't get its first reply in these cases either:

| Case | What the repeat gets |
|-|-|
| It's of `POST /requests` | The first status with the request as it stands now, or 404 if it's been canceled |
| Its method, path, query or body differs | 409 `key_reused` |
| The sender's role has since been set or taken away, even to the same one | 409 `already_done` |
| The sender has since been replaced as the admin | 403 for a change of role, and otherwise 409 `role_lowered` |
| The first reply was over 2,000 bytes while half of memory was in use, so it wasn't kept | 409 `already_done` |
| It's refused before its key is looked at, as when its token has ended or the server is busy | That refusal |
| The first call was refused, or failed without being saved | It's a new call |
| The first call was saved, but got a 5xx or no reply | The reply that it would have had |
| An earlier build, whose keys lasted a day, took the first call over a day ago | It's a new call |
| It's of `POST /join`, `/login` or `/logout`, which ignore the key | It's a new call |

An account may have 700,000 keys at a time, and a new one then gets 429. Once 70% of memory is in use, anyone but the admin who has 1,000 keys gets 507 for a write with a new one.

## Limits

Teams have no quota. One team can fill a package with 50 requests, or the share of memory that all requests have, and other teams are then refused.

The admin is trusted to know who holds each account. Anyone may choose any free name, and the service can't tell look-alike names apart, such as `Sen` with a Cyrillic `е`. Nor can it tell that one person has two accounts, who could then ask with one and pass with the other.

A pass may name 20 findings in `fixes`, and no chain goes through a release that has more than 20 standing findings.

A name is up to 200 printable ASCII characters with no spaces, a note 4,000 bytes, and a size a billion lines. A request may give 1,000 differences. A package may have 50,000 links, 10,000 requests, and 10,000 each of standing passes and findings. Each write works its whole package out again while other writes wait. That took about 50 ms with 50,000 links, and up to 1.4 s with every limit reached, the longest names and a chain of 25,000 releases, or 3.4 s on a busy server. A write is stopped after 10 s of CPU time. A page of the queue steps over the offers of its caller's own packages, which took 0.25 s for 200,000.

### Memory

`STET_MEMORY`, as in `STET_MEMORY=2G`, sets the server's memory limit, which is otherwise its container's or its machine's. Room is kept in it for findings and withdrawals, whatever teams store: `POST /requests` gets 507 `memory` if what's in use, with 4 KB more for each recorded link, would be over half of the limit. So 256M holds about 25,000 links in all, and a package can reach its own limits from 1G up. Removing links gives the room back. Answers about large packages take turns for an eighth of memory, and one that has waited 30 s gets 503. Nothing limits the memory that reviews or accounts take, and once three quarters is in use, only the smallest findings and withdrawals are taken.

The least memory depends on the data. It's 8 KB for each recorded link, so the limit under which this build took them is always enough. With less, as may happen after an upgrade or if the limit is lowered, the server starts only if its data and 200 MB more fit in three quarters of the limit. That's room to work out any package, though maybe not for all the offers that withdrawals can bring back. Otherwise it exits with 2, and says how much to give it.

## What's proved, and what's tested

The proofs assume that the store works, and that a call doesn't run out of time or memory. So they don't promise that a finding or a withdrawal is always taken. Those about stored statuses and offers, and what's shown from them, also assume that this build saved the data.

Proved of the search:
- A release counts as trusted exactly when it has an unbroken chain of recorded links from a full review, with every link covered, and has no standing finding itself. A link is covered by one standing pass, at the required level or higher, that fixes every standing finding against the link's `from`, at that finding's level or higher. A release counts as blocked exactly when it has a standing finding.
- The proposed chain is unbroken, goes through no release with more than 20 findings, and has no difference between two faulty releases that no pass has fixed. No other such chain over the package's recorded sizes has fewer unread lines. Ties go to the fewest missing links, then the shortest, then the names, so there's just one.

Proved of a new store and of every change to it, including any route that's added later:
- Every request has the status above, and its whole release has a recorded size.
- The stored offers are exactly the links that open requests are missing, once each, with the right size, the level of the highest finding against their `from`, and the right number of requests at each level.
- Nobody adds a review for someone else or above their qualification, or removes or rewrites one. Only its reviewer, while they still are one, or the admin withdraws it, and the withdrawal records their account. For a finding, that reviewer has to be qualified for its level still.
- A new review's `fixes` has only standing findings against its package's `from`, at its own level or lower.
- Whoever makes a request is recorded for good as having asked for its package, and nobody who's so recorded adds a pass of that package.
- Only the admin changes a role. A request is made by its own team, is canceled by it or the admin, and changes only in its status. Only a reviewer or the admin changes or removes a size, and none is removed that has a standing review, nor a whole release's that's requested or that a difference leads to.

The last four of those are also checked on every change, whichever build saved the data. The offers are worked out again at each start, in case an earlier build chose other chains. If that can't be saved, as when the disk is full, it's logged, and the package keeps its old offers until its next change or the next start.

Proved of the functions that the routes call:
- Each change to a package records what it's given and leaves the other sizes, requests and reviews alone, apart from that package's statuses. It refuses only a size that disagrees, a link, request or review that isn't there, a fix that breaks the rule above, a second withdrawal, or removing a link that's still needed. The route or the store may still refuse it, as for the caller's role or a limit.
- A request that's taken, even one that the team had already made, records its sender as an asker, and nobody else.
- A withdrawal reports exactly the requests that had evidence or a finding, and now have neither. Withdrawing a pass never makes a release trusted.
- A team's answer has a standing finding and no chain if it's blocked, and otherwise the proposed chain, with each link's recorded size, the findings against its two ends, a pass that covers it wherever there is one, and the right `unread_lines`. It says trusted exactly when no link is missing.
- Only a blocked request has a `use_instead`. It's a release of the same package that a standing pass confirms as fixing the finding shown, and it's trusted at the request's level, so it has no finding and an unbroken chain of passes. A blocked request has one whenever there's such a release. It may not fix the blocked release's other findings.
- A review is shown with its recorded judgment, fixes, note, name and time, and a withdrawal with its own recorded reason, name and time.
- A reviewer's queue has only offers that they're qualified for, and none of a package that they've asked for. Each item has the highest needed level that they can give, counts the requests up to that level, and lists the findings against its two ends.
- Each item of a queue has at most 20 ids in `must_fix`. A pass at its `level` that names them isn't refused for its fixes, and covers the link.

Checked on every change, and not proved: the limits on a package.

Only tested:
- That each route passes its input to those functions and sends their result as JSON, and that a caller who is allowed isn't refused.
- That a reviewer's queue has every offer that they may pass, just once, and that only its last page is short. The other lists are only tested too.
- That an unknown query parameter is refused.
- That `fixes` gets 400 where it should, and the order and codes of its other refusals.
- That an answer shows the oldest of several passes or findings, that the oldest of several trusted fixes gives `use_instead`, that `must_fix` and `known` are oldest first, and that `size_differs` names the first size that differs.
- That a review or a withdrawal is recorded with its account's name and the time that it was made, that `?reviewer=` finds the account that logging in would, and which accounts count as the admin, after any series of starts.
- That findings and withdrawals are still taken once teams have filled memory, and that a start refuses too little of it.
- That a repeated request gets the current answer and never a stored one, that a repeat gets `already_done` after a change of role, and that a key lasts seven days.
- That a write that's saved isn't refused, whatever it races with.
- Who may read, and that someone with no role can't tell what's been requested or reviewed.
- That a start replaces an earlier build's offers.
- That the search ends and nothing panics, and races, crashes and disk failures.

src/answers.tests compares answers, reopenings and each level's queue with a model that tries every chain, for one package and for two. src/scenes/largest.tests calls each route on a package with the longest chain. test/largest.py runs the built server on two large packages, one of them full of fixes, slow/largest.sh on the same at their limits, and test/ways_to_fill_memory.py and test/ways_to_take_trust_away.py with its memory full.

To read the code, start with src/dossier.stet, which states the rules, and src/chains.stet, the search. src/state.stet has the stored data, src/valid.stet what's always true of it, src/audit.stet the changes to it, and src/access.stet who may make them. The lemmas are in src/proofs/.
