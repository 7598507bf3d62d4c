# Notes

## Open questions about the spec
None.

## What must always hold
1. A release is trusted only through an unbroken chain from a full review, with every link passed at the required level or higher.
2. Each proposed chain has the fewest unread lines available, and a reviewer who is offered a link can cover it with one pass.
3. Withdrawing a review reopens exactly the requests left without a chain.
4. Nobody is told to trust a release that has a finding. Nor are they told to trust a chain through one, unless the next link's pass fixes every finding against it, at that finding's level or higher.
5. Only someone who is qualified for a level can give a review at that level.
6. A review is never lost or rewritten. It can only be withdrawn, by its reviewer or the admin.
7. Every link that an open request is missing is offered to each qualified reviewer who may pass it, and just once however many requests need it.
8. Nobody passes a link of a package that they've asked for.
9. A finding is withdrawn only by the admin, or by its reviewer while qualified for its level.
10. Only a blocked request has a `use_instead`. It's a release of the same package that a standing pass confirms as fixing the finding shown, and rules 1 and 4 hold for it at the request's level.
11. A `use_instead` changes no status, chain or offer, and makes no request. The blocked request stays blocked, with its finding.
12. A replaced admin can do nothing that needs the admin.
13. Nothing that teams have stored keeps a finding or a withdrawal from being taken for lack of memory.
14. A write that's repeated under its key within seven days isn't done again. A key that an earlier build saved keeps the one day that it was given.
15. A write that's refused with a 4xx saves nothing and bars nobody.

## Other rules
- A finding blocks its release at every level, and outweighs any pass, even once a later release has fixed it.
- A pass of a difference may list in `fixes` the findings against its `from` that it removes. More than 20 ids, an id twice, or any id in a finding or a review of a whole release gets 400. After the checks of the reviewer and the link, any id that isn't a standing finding against that package's `from` gets 409 `unknown_finding`, and after that, any finding above the pass's level gets 409 `level_too_low`. A package's limit on passes is only checked as the pass is saved, so it comes last.
- A link is covered only by a single standing pass, at the request's level or higher, whose `fixes` has every standing finding against the link's `from`. Otherwise all its lines are unread. A pass that names too few is still taken. A withdrawn finding needs no fix, and a pass that named it still counts, and still shows it.
- The link into a faulty release needs a pass too. A finding alone covers nothing.
- A difference between two releases that both have findings is on no chain, until a standing pass of it, at any level, fixes all of those against its `from`.
- No chain goes through a release with more than 20 standing findings.
- A request needs a missing link at its own level, or at that of the highest standing finding against the link's `from`, whichever is higher. Who is offered the link, and its `level` and `requests`, go by that.
- Each link in an answer or in the queue lists the standing findings against its `from` as `must_fix`, and those against its `to` as `known`, oldest first.
- The first size supplied for a link counts until a reviewer or the admin corrects it, and a request that gives another is refused.
- A difference counts in one direction. Reading the change from 1.0 to 1.1 says nothing for 1.0.
- Reviews outlast their reviewer's qualification. They stand until they're withdrawn.
- Teams have no quota.
- `ADMIN_NAME` is matched as logging in does. A start that can't save the other admins' removal fails.
- The admin is trusted to know who holds each account. The service can't tell look-alike names apart, or that one person has two accounts.
- A request has to give the size of the whole release, so one that isn't blocked always has a chain to propose.
- A size belongs to its package and not to the request that brought it. It serves every team, and stays when that request is canceled.
- 409 `size_differs` names the first size that differs: the whole release, and then the differences in the order sent. Its message is like `the whole of 2 is recorded as 1000 lines, not 999` or `the difference from 1.1 to 2 is recorded as 40 lines, not 41`. A difference that's sent twice with two sizes gets the second form, with the first size as the recorded one.
- A link of 0 lines is missing until a reviewer passes it.
- Of chains with equally few unread lines, the one with the fewest missing links is proposed, and then the shortest. If they still tie, their releases are compared from the last one back, and the name that sorts first wins. A link that's offered for another request still counts as unread.
- Of several passes that cover a link, or findings against a release, an answer shows the oldest.
- Of the standing passes that have the finding shown in their `fixes`, and whose `to` is trusted at the request's level, the oldest gives `use_instead`. With no such pass it's null, so a team hears only of a fix that it can ship. It goes by the reviews as they stand now, whoever requested that release, and whether or not they've canceled.
- A new finding, or the withdrawal of a fix, reopens just the requests that it leaves without a chain. Withdrawing a release's last finding leaves each request that it blocked either trusted or open, and only the open ones count as reopened.
- An account has asked for a package once its `POST /requests` has succeeded, with 201 or 200, and that outlasts the request and any change of role. Its passes of that package then get 403 `own_request`, after the check of its qualification and before that of the link. It may still give findings, and its teammates and earlier passes are unaffected.
- A reviewer's queue leaves out the packages that they've asked for. Only a queue's last page is short.
- A request that's saved gets its 201 or 200, with its answer as of just after the save, even if it's then canceled or its sender loses their role. If the server has no time or memory for that answer, it gets a 5xx, as any write that may have been saved does.
- A request that was saved before askers were recorded bars nobody.
- Otherwise a reviewer may review any link that a team has supplied, whether or not it's in the queue. Nobody reserves a link, so two reviewers can read the same one.
- A review can't be withdrawn twice, or restored. A reviewer who's been lowered may withdraw their own pass of any level, but gets 403 `not_qualified` for a finding above their level. One who has moved to a team gets 403 `not_yours` for either.
- Names are compared exactly, so `zlib` and `Zlib` are two packages, and `1.0` and `v1.0` two releases. But `?reviewer=` matches a person's name as logging in does, whatever its case, and a review shows the name as it was given on joining.
- A request's 507 `memory` counts all the links that it gives as new, and comes after the check of its sender's role and before that of its sizes.
- An unknown query parameter is refused ahead of any other fault in the query, and of several the first is named. Like any other 400 for an input, that comes before the check of a team or a qualification. Routes that read no query ignore one.
- Someone who has joined but has no role gets 403 whether or not a request or a review exists.
