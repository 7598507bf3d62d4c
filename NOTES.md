# Notes

README.md explains the words that these use.

## Open questions about the spec
None.

## What must always hold
1. A release is trusted only through an unbroken chain from a full review, with every link passed at the required level or higher.
2. Each proposed chain has the fewest unread lines available, and a reviewer who is offered a link can cover it with one pass.
3. Withdrawing a review reopens exactly the requests left without a chain.
4. Nobody is told to trust a release that has a finding. Nor are they told to trust a chain through one, unless the next link's pass fixes every finding against it, at that finding's level or higher.
5. Only someone who is qualified for a level can give a review at that level.
6. A review is never lost, rewritten or restored. It stands until it's withdrawn, just once, even if its reviewer has lost their qualification. The admin may withdraw any review. Its reviewer may withdraw it while they're still a reviewer, and a finding only while they're qualified for its level. A reviewer who has been lowered gets 403 `not_qualified` for such a finding, and one who has moved to a team gets 403 `not_yours`.
7. Every link that an open request is missing is offered to each qualified reviewer who may pass it, and just once however many requests need it.
8. Nobody passes a link of a package that they've asked for. An account has asked once its `POST /requests` has got 201 or 200, and that outlasts the request and any change of role. It may still give findings, its earlier passes still count, and its teammates aren't barred.
9. Only a blocked request has a `use_instead`, which changes no status, chain or offer, and makes no request. It's the `to` of the oldest standing pass that has the finding shown in its `fixes`, of those whose `to` is trusted at the request's level, so rules 1 and 4 hold for it. It goes by the reviews as they stand now, whoever requested that release, and whether or not they've canceled.
10. A replaced admin can do nothing that needs the admin. So a start that can't save the other admins' removal fails.
11. Nothing that teams have stored keeps a finding or a withdrawal from being taken for lack of memory.
12. A write that's repeated under its key within seven days isn't done again, unless the key is from a build whose keys lasted a day.
13. A write that's refused with a 4xx saves nothing and bars nobody. So a request that's saved gets its 201 or 200, with its answer as of just after the save, even if it's then canceled or its sender loses their role. If the server has no time or memory for that answer, it gets a 5xx.

## Other rules

### Chains and answers
- Of chains with equally few unread lines, the one with the fewest missing links is proposed, and then the shortest. If they still tie, their releases are compared from the last one back, and the name that sorts first wins. A link that's offered for another request still counts as unread.
- A link of 0 lines is missing until a reviewer passes it.
- Of several passes that cover a link, or findings against a release, an answer shows the oldest.
- A pass that names too few fixes to cover its link is still taken. A withdrawn finding needs no fix, and a pass that named it still counts, and still shows it.
- A new finding reopens just the requests that it leaves without a chain. Withdrawing a release's last finding leaves each request that it blocked either trusted or open, and only the open ones count as reopened.
- Only the last page of a queue is short, even if the caller's own packages are left out of it.

### Names
- The names of teams, packages and releases are compared exactly, so `zlib` and `Zlib` are two packages, and `1.0` and `v1.0` two releases.
- `ADMIN_NAME` is matched as logging in does. A review shows its reviewer's name as it was given on joining.

### Refusals
- A review is refused for the first of these: its form (400), its reviewer's qualification (403 `not_qualified`), a pass of a package that they've asked for (403 `own_request`), a link that nobody has supplied (409 `unknown_link`), an id in `fixes` that isn't a standing finding against that package's `from` (409 `unknown_finding`), one that's above the pass's level (409 `level_too_low`), and the package's limit (409). Its form is bad if `fixes` has more than 20 ids or an id twice, or has any id in a finding or a review of a whole release.
- A request's 507 `memory` counts all the links that it gives as new, and comes after the check of its sender's role and before that of its sizes.
- A difference from a release to itself gets 400.
- 409 `size_differs` names the first size that differs: the whole release, and then the differences in the order sent. Its message is like `the whole of 2 is recorded as 1000 lines, not 999` or `the difference from 1.1 to 2 is recorded as 40 lines, not 41`. A difference that's sent twice with two sizes gets the second form, with the first size as the recorded one.
- An unknown query parameter is refused ahead of any other fault in the query, and of several the first is named. Like any other 400 for an input, that comes before the check of a team or a qualification. Routes that read no query ignore one.
- Someone who has joined but has no role gets 403 whether or not a request or a review exists.
