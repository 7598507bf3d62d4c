# Review Only the Difference

A bank has outside software reviewed before it's used, but reading every release in full would take forever. This HTTP service finds the least reading that's needed to trust a release. If version 1.2 has been read in full, then 1.3 only needs someone to read what changed.

A team requests a release, and says how many lines it has and how many differ from other releases. The service offers what's still unread to the bank's reviewers. The team then gets the reviews that let it trust the release, or the fault that blocks it.

## The words that it uses

- A **level** is how closely something is read. It's `light`, `standard` or `deep`. A team requests a release at a level, and a reviewer is qualified up to one.
- A **link** is one piece of reading, and its **size** is its number of lines. It's either a whole release, or the difference `from` one release of a package `to` another. A difference counts in one direction, so reading the change from 1.0 to 1.1 says nothing for 1.0.
- A **chain** is a series of links that starts with a whole release, and goes on by differences to the release that's wanted.
- A **review** is a reviewer's verdict on one link, and is a pass or a finding. A **pass** says that the reviewer read the link and vouches for it. A pass of a whole release is called a **full review**.
- A **finding** reports a fault in the release that its link leads to. A later pass **fixes** it by confirming that a difference from that release removes the fault.
- A review is **standing** until it's withdrawn. After that it stays on record, but counts for nothing.
- A pass **covers** its link for a request if it's standing, is at the request's level or higher, and fixes every standing finding against the link's `from`. One pass has to do all of that. A link that no pass covers is **missing**, and all its lines are unread.
- An **offer** is a missing link that's waiting for a reviewer in the queue.

A request is **blocked** if its release has a standing finding. That holds at every level, whatever passes the release has, and even once a later release has fixed the fault. Otherwise it's **trusted** if there's a chain to its release with every link covered, and **open** if there isn't.

## Running it

Build the server, and start it with a name and a password for its admin:

    stet build
    ADMIN_NAME=boss ADMIN_PASSWORD='a long password' tmp/main

It listens on http://127.0.0.1:8080 and saves in data/. `HOST`, `PORT` and `DATA` change those.

This example takes a package from its first review through a fault and its fix. Run it in a second shell, while the server is new. It needs bash, curl and python3.

    api() { curl -s -X "$2" "127.0.0.1:8080$3" ${1:+-H "Authorization: Bearer $1"} ${4:+--json "$4"}; echo; }
    field() { echo "$2" | python3 -c "import json, sys; print(json.load(sys.stdin)['$1'])"; }

    boss=$(field token "$(api '' POST /login '{"name":"boss","password":"a long password"}')")
    ann=$(api '' POST /join '{"name":"ann","password":"a long password"}')
    bo=$(api '' POST /join '{"name":"bo","password":"a long password"}')
    api $boss PUT /people/$(field id "$ann")/role '{"team":"cards"}'
    api $boss PUT /people/$(field id "$bo")/role '{"reviews_up_to":"deep"}'
    team=$(field token "$ann") reviewer=$(field token "$bo")

    # The first release has to be read in full.
    api $team POST /requests '{"package":"zlib","release":"1.2","level":"deep","lines":30000}'
    full=$(api $reviewer POST /reviews '{"package":"zlib","from":null,"to":"1.2","level":"deep","verdict":"pass"}')

    # The next takes 400 lines.
    next=$(api $team POST /requests '{"package":"zlib","release":"1.3","level":"standard","lines":30200,
      "differences":[{"from":"1.2","lines":400}]}')
    api $reviewer GET /queue
    api $reviewer POST /reviews '{"package":"zlib","from":"1.2","to":"1.3","level":"standard","verdict":"pass"}'
    api $team GET /requests/$(field id "$next")

    # 1.4 has a fault, which blocks it. The reviewer read to the end and found nothing else, so they pass it too.
    faulty=$(api $team POST /requests '{"package":"zlib","release":"1.4","level":"standard","lines":34000,
      "differences":[{"from":"1.3","lines":5000}]}')
    fault=$(field id "$(api $reviewer POST /reviews '{"package":"zlib","from":"1.3","to":"1.4","level":"deep",
      "verdict":"finding","note":"inflate reads past its buffer"}')")
    api $reviewer POST /reviews '{"package":"zlib","from":"1.3","to":"1.4","level":"deep","verdict":"pass"}'

    # 1.5 removes it in 12 lines. That link is offered at the finding's level, with its id in must_fix.
    fixed=$(api $team POST /requests '{"package":"zlib","release":"1.5","level":"standard","lines":34000,
      "differences":[{"from":"1.4","lines":12}]}')
    api $reviewer GET /queue
    api $reviewer POST /reviews '{"package":"zlib","from":"1.4","to":"1.5","level":"deep","verdict":"pass",
      "fixes":["'$fault'"]}'
    api $team GET /requests/$(field id "$fixed")   # trusted
    api $team GET /requests/$(field id "$faulty")  # still blocked, with "use_instead":"1.5"

    # 1.2, 1.3 and 1.5 all rest on the full review, so this reopens their requests.
    api $reviewer POST /reviews/$(field id "$full")/withdrawal '{"reason":"I read the wrong archive"}'

## Routes

Bodies and replies are JSON. Every route but `/join`, `/login` and `/healthz` needs the header `Authorization: Bearer TOKEN`. The admin may read whatever any role may.

| Route | Who may call it | What it does |
|-|-|-|
| `POST /join` | anyone | Makes an account |
| `POST /login` | anyone | Gets a token |
| `POST /logout` | any account | Ends a token |
| `GET /people` | the admin | Lists accounts and their roles |
| `PUT /people/:id/role` | the admin | Gives a role |
| `DELETE /people/:id/role` | the admin | Takes a role away |
| `POST /requests` | a team | Requests a release |
| `GET /requests/:id` | any role | Shows where a request stands |
| `GET /requests?team=&status=` | any role | Lists requests |
| `DELETE /requests/:id` | its team, or the admin | Cancels a request |
| `GET /queue` | a reviewer | Lists the links to read |
| `POST /reviews` | a reviewer | Gives a pass or a finding |
| `GET /reviews/:id` | any role | Shows a review |
| `GET /reviews?package=&reviewer=` | any role | Lists reviews |
| `POST /reviews/:id/withdrawal` | its reviewer, or the admin | Withdraws a review |
| `GET /links?package=` | any role | Lists a package's links and their sizes |
| `PUT /links` | a reviewer, or the admin | Corrects a size |
| `DELETE /links?package=&from=&to=` | a reviewer, or the admin | Removes a link |
| `GET /healthz` | anyone | Says that the server is up |

NOTES.md has the finer rules, such as how ties are settled and which refusal comes first.

### Accounts and roles

Joining and logging in take a `name` and a `password`, and return the account's `id` and a `token`. Logging out ends only the token that it's sent with.

Anyone can join, but can do nothing until the admin gives them a role. The admin sends either a `team`, or the level that the person `reviews_up_to`, and that replaces any earlier role. As the admin, get the account's id from the person. Don't pick it from `GET /people` by its name, since anyone may choose any free name.

### Requesting a release

A request has a `package`, a `release`, a `level` and the `lines` of the whole release. It may also have `differences`, each with the release that it's `from` and its `lines`. A new request gets 201. Asking again adds sizes to the same request, and gets 200.

The reply is the request's answer, which `GET /requests/:id` also gives. An open or trusted request has the `chain` with the fewest `unread_lines`. Each link of it has the `review` that covers it, or null if it's missing. It also has the ids of the standing findings against its `from`, as `must_fix`, and of those against its `to`, as `known`. Both are oldest first.

A blocked request has its `finding` in place of a chain. If a trusted release fixes that finding, the answer names it in `use_instead`, and the team can ship it with no request of its own. Otherwise `use_instead` is null.

`GET /requests` lists the oldest first, and leaves out each one's `chain`, `finding` and `use_instead`.

### Reviewing

The queue lists each missing link once, with its `must_fix` and `known`. A request needs a link at its own level, or at that of the highest finding in `must_fix` if that's higher. An offer has the highest needed `level` that the caller can give, and the number of `requests` that a pass at that level would serve. Nobody may pass a link of a package that they've asked for, so their queue leaves those packages out.

A review has a `package`, a `from`, a `to`, a `level` and a `verdict`, which is `pass` or `finding`. `from` has to be sent, and is null for a whole release. A finding needs a `note`, and a pass may have one. A reviewer may review any link that a team has supplied, whether or not it's in the queue. Nobody reserves a link, so two reviewers can read the same one.

`GET /reviews` includes withdrawn reviews. Its `reviewer` is a name, which is matched as logging in does, whatever its case.

A withdrawal needs a `reason` that isn't blank. It returns the `review`, and the ids of the requests that it `reopened`. A reviewer can only withdraw their finding while they're qualified for its level.

### Fixing a finding

A chain may go through a release that has a finding. The link into that release needs a pass, since a finding alone covers nothing. The pass of the next link has to list the ids of all that release's findings in `fixes`, and be at their level or higher.

A reviewer who sees that the fault is still there gives a finding against the later release, and that link leaves the queue. A difference between two faulty releases is on no chain until a standing pass of it, at any level, fixes all the findings against its `from`. So a fault that lasts several releases takes a difference straight from the first faulty one, or an earlier one, to the fixed one. The team can add it by asking again.

### Correcting sizes

A size belongs to its package. It serves every team, and stays when the request that brought it is canceled. The first size that's supplied for a link counts, and a request that gives another gets 409 `size_differs`.

`PUT /links` corrects a size, and takes a `package`, a `from`, a `to` and the `lines`. `DELETE /links` removes a link that has no standing review. There an empty `from` means the whole release, which also has to stay while the release is requested or a difference leads to it.

### Lists and refusals

A list returns its `items`, and a `next` that's null on the last page. To get the next page, send that as `cursor`. A page has 50 items, unless you give a `limit` from 1 to 200. An optional filter that's empty filters nothing.

Every list, and `DELETE /links`, answers 400 `bad_request` to a query parameter that it doesn't take, even an empty one, and its message names the parameter.

A refusal has an `error` code and a `message`. A write that gets a 4xx has saved nothing. One that gets a 5xx may have been saved, so repeat it under its key, as follows.

### Repeating a write

A write that repeats its sender's `Idempotency-Key` header within seven days isn't done again, and gets its first reply. The days count from the first write, by the server's clock, and outlast a restart or a new login. After them, the call is a new one. A repeat doesn't get its first reply in these cases either:

| Case | What the repeat gets |
|-|-|
| It's of `POST /requests` | The first status with the request as it stands now, or 404 if it's been canceled |
| Its method, path, query or body differs | 409 `key_reused` |
| The sender's role has since been set or taken away, even to the same one | 409 `already_done` |
| The sender has since been replaced as the admin | 403 for a change of role, and otherwise 409 `role_lowered` |
| The first reply was over 2,000 bytes while half of memory was in use, so it wasn't kept | 409 `already_done` |
| It's refused before its key is looked at, as when its token has ended or the server is busy | That refusal |
| The first call was refused, or failed without being saved | It's a new call |
| The first call was saved, but got a 5xx or no reply | The reply that it would have had |
| It's of `POST /join`, `/login` or `/logout`, which ignore the key | It's a new call |

An account may have 700,000 keys at a time, and a new one then gets 429. Once 70% of memory is in use, anyone but the admin who has 1,000 keys gets 507 for a write with a new one.

## Replacing the admin

If the admin has left, or their password has leaked:

1. Stop the server, and start it with an `ADMIN_NAME` that no account has, and a new `ADMIN_PASSWORD`. An existing account is never made an admin, not even a former admin's, and its password is never changed.
2. Log in under that name, and call `GET /people`. If either is refused, the admin hasn't changed, and the log says why. Someone may have joined under the name already, or the password may be too short.
3. Take away any role that the former admin had. If their password leaked, check everyone's role and the withdrawals in `GET /reviews` too.

After a start whose `ADMIN_NAME` is an admin's, new or not, nobody else is an admin, even with an old token. A former admin keeps their account and any team or qualification, and their past withdrawals stand. Any other start changes no admin.

## Limits

These are the largest sizes:
- The name of a team, a package or a release may have 200 printable ASCII characters, with no spaces.
- A note or a reason may have 4,000 bytes, and a link a billion lines.
- A request may give 1,000 differences, in a body of 512 KB. Any other body may have 64 KB.
- A pass may name 20 findings in `fixes`, and no chain goes through a release that has more than 20 standing findings.
- A package may have 50,000 links, 10,000 requests, 10,000 standing passes and 10,000 standing findings. A write that would pass one of those gets 409.

The service doesn't guard against these:
- Teams have no quota. One team can fill a package with 50 requests, or fill the share of memory that all requests have, and other teams are then refused.
- One reviewer of any level can use up a package's 10,000 findings. Others' findings then get 409 until that reviewer or the admin withdraws one.
- Reviewers can fill memory for good, since reviews are never removed. In the end even a short finding gets 507.
- A finding needs a supplied link into its release. One against a release that teams have only given as a `from` gets 409 `unknown_link`.
- A corrected size leaves no trace of the old size, or of who changed it.
- A cursor that makes no sense may give the first page.
- The admin is trusted to know who holds each account. The service can't tell look-alike names apart, such as `Sen` with a Cyrillic `е`. Nor can it tell that one person has two accounts, who could then ask with one and pass with the other.

### Speed

Each write works its whole package out again while other writes wait. That took about 50 ms with 50,000 links. With every limit reached, the longest names and a chain of 25,000 releases, it took up to 1.4 s, or 3.4 s on a busy server. A write is stopped after 10 s of CPU time. A page of the queue steps over the offers of its caller's own packages, which took 0.25 s for 200,000.

### Memory

`STET_MEMORY`, as in `STET_MEMORY=2G`, sets the server's memory limit, which is otherwise its container's or its machine's. Room is kept in it for findings and withdrawals, whatever teams store. So `POST /requests` gets 507 `memory` if what's in use, with 4 KB more for each recorded link, would be over half of the limit. 256M holds about 25,000 links in all, and a package can reach its own limits from 1G up. Removing links gives the room back.

Answers about large packages take turns for an eighth of memory, and one that has waited 30 s gets 503. Nothing limits the memory that reviews or accounts take, and once three quarters is in use, only the smallest findings and withdrawals are taken.

To start, the server needs 8 KB for each recorded link, so the limit under which this build took them is always enough. With less, it starts only if its data and 200 MB more fit in three quarters of the limit. That's room to work out any package, though maybe not for all the offers that withdrawals can bring back. Otherwise it exits with 2, and says how much to give it.

## Upgrading

Back up the data first. Data that an earlier build saved opens with every status as it was, but a build that had no `fixes` refuses it afterwards.

- **Memory.** An earlier build may have taken more links than this one has room for under the same limit. The server may then exit with 2, and say how much to give it.
- **Offers.** They're worked out again at each start, in case an earlier build chose other chains. If that can't be saved, as when the disk is full, it's logged, and the package keeps its old offers until its next change or the next start.
- **Admins.** An earlier build may have left several. They all stay until a start names one of them, or a new one, in `ADMIN_NAME`.
- **Keys.** A key that was saved by a build whose keys lasted a day still ends after that day, and a repeat is then a new call.
- **Who has asked.** A request that was saved before the service recorded who asked doesn't stop its sender from passing that package.

## What's proved, and what's tested

What's proved holds for every input, and what's tested only for those that were tried. The proofs assume that the store works, and that a call doesn't run out of time or memory. So they don't promise that a finding or a withdrawal is always taken. Those about stored statuses and offers, and what's shown from them, also assume that this build saved the data.

These are proved of the search for a chain:
- A release counts as trusted exactly when it has an unbroken chain of recorded links from a full review, with every link covered, and has no standing finding itself. A link is covered by one standing pass, at the required level or higher, that fixes every standing finding against the link's `from`, at that finding's level or higher. A release counts as blocked exactly when it has a standing finding.
- The proposed chain is unbroken, goes through no release with more than 20 findings, and has no difference between two faulty releases that no pass has fixed. No other such chain over the package's recorded sizes has fewer unread lines. Ties go to the fewest missing links, then the shortest, then the names, so there's just one.

These are proved of a new store and of every change to it, including any route that's added later:
- Every request has the status above, and its whole release has a recorded size.
- The stored offers are exactly the links that open requests are missing, once each, with the right size, the level of the highest finding against their `from`, and the right number of requests at each level.
- Nobody adds a review for someone else or above their qualification, or removes or rewrites one. Only its reviewer, while they still are one, or the admin withdraws it, and the withdrawal records their account. For a finding, that reviewer has to be qualified for its level still.
- A new review's `fixes` has only standing findings against its package's `from`, at its own level or lower.
- Whoever makes a request is recorded for good as having asked for its package, and nobody who's so recorded adds a pass of that package.
- Only the admin changes a role. A request is made by its own team, is canceled by it or the admin, and changes only in its status. Only a reviewer or the admin changes or removes a size, and none is removed that has a standing review, nor a whole release's that's requested or that a difference leads to.

The last four of those are also checked on every change, whichever build saved the data.

These are proved of the functions that the routes call:
- Each change to a package records what it's given and leaves the other sizes, requests and reviews alone, apart from that package's statuses. It refuses only a size that disagrees, a link, request or review that isn't there, a fix that breaks the rule above, a second withdrawal, or removing a link that's still needed. The route or the store may still refuse it, as for the caller's role or a limit.
- A request that's taken, even one that the team had already made, records that its sender has asked for the package, and records nobody else.
- A withdrawal reports exactly the requests that had a covered chain or a finding, and now have neither. Withdrawing a pass never makes a release trusted.
- A team's answer has a standing finding and no chain if it's blocked, and otherwise the proposed chain, with each link's recorded size, the findings against its two ends, a pass that covers it wherever there is one, and the right `unread_lines`. It says trusted exactly when no link is missing.
- Only a blocked request has a `use_instead`. It's a release of the same package that a standing pass confirms as fixing the finding shown, and it's trusted at the request's level, so it has no finding and an unbroken chain of passes. A blocked request has one whenever there's such a release. It may not fix the blocked release's other findings.
- A review is shown with its recorded judgment, fixes, note, name and time, and a withdrawal with its own recorded reason, name and time.
- A reviewer's queue has only offers that they're qualified for, and none of a package that they've asked for. Each item has the highest needed level that they can give, counts the requests up to that level, and lists the findings against its two ends.
- Each item of a queue has at most 20 ids in `must_fix`. A pass at its `level` that names them isn't refused for its fixes, and covers the link.

The limits on a package are checked on every change, and aren't proved.

These are only tested:
- That each route passes its input to those functions and sends their result as JSON, and that a caller who is allowed isn't refused.
- That a reviewer's queue has every offer that they may pass, just once, and that only its last page is short. The other lists are only tested too.
- That an unknown query parameter is refused.
- That `fixes` gets 400 where it should, and the order and codes of its other refusals.
- That an answer shows the oldest of several passes or findings, that the oldest of several trusted fixes gives `use_instead`, that `must_fix` and `known` are oldest first, and that `size_differs` names the first size that differs.
- That a review or a withdrawal is recorded with its account's name and the time that it was made, that `?reviewer=` finds the account that logging in would, and which accounts count as the admin, after any series of starts.
- That findings and withdrawals are still taken once teams have filled memory, that a request then gets 507, and that a start refuses too little of it.
- That a repeated request gets the current answer and never a stored one, that a repeat gets `already_done` after a change of role, and that a key lasts seven days.
- That a write that's saved isn't refused, whatever it races with, even a request's own cancellation.
- That only those with a role may read, and that someone with no role can't tell what's been requested or reviewed.
- That a start replaces an earlier build's offers.
- That the search ends, that nothing panics, and that the data stays right through races, crashes and disk failures.

src/answers.tests compares answers, reopenings and each level's queue with a model that tries every chain, for one package and for two. The scenes in src/scenes/ run the real server on a simulated network, disk and clock. The scripts in test/ run the built server on large packages, with its memory full, and through real races. slow/largest.sh runs it on packages that are at every limit.

To run the proofs and the tests, apart from that slow one:

    stet prove --thorough
    stet test --thorough --scripts

To read the code, start with src/dossier.stet, which states the rules, and src/chains.stet, the search. AGENTS.md says where the rest is.
