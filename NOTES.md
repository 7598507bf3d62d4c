# Notes

## Open questions about the spec
None.

## What must always hold
1. A release is trusted only through an unbroken chain from a full review, with every link passed at the required level or higher.
2. Each proposed chain has the fewest unread lines available.
3. Withdrawing a review reopens exactly the requests left without a chain.
4. Nobody is told to trust a release that has a finding against it, or one whose chain goes through such a release.
5. Only someone who is qualified for a level can give a review at that level.
6. A review is never lost or rewritten. It can only be withdrawn, by its reviewer or the admin.
7. Every link that an open request is missing is offered to each qualified reviewer who may pass it, and just once however many requests need it.
8. Nobody passes a link of a package that they've asked for.
9. A finding is withdrawn only by the admin, or by its reviewer while qualified for its level.

## Other rules
- A finding is against its release at every level, and outweighs any pass. No chain goes through that release, so a later release needs a chain around it, even if its difference removes the fault.
- The first size supplied for a link counts until a reviewer or the admin corrects it, and a request that gives another is refused.
- A difference counts in one direction. Reading the change from 1.0 to 1.1 says nothing for 1.0.
- Reviews outlast their reviewer's qualification. They stand until they're withdrawn.
- Teams have no quota.
- The admin is trusted to know who holds each account. The service can't tell look-alike names apart, or that one person has two accounts.
- A request has to give the size of the whole release, so one that isn't blocked always has a chain to propose.
- A size belongs to its package and not to the request that brought it. It serves every team, and stays when that request is canceled.
- 409 `size_differs` names the first size that differs: the whole release, and then the differences in the order sent. Its message is like `the whole of 2 is recorded as 1000 lines, not 999` or `the difference from 1.1 to 2 is recorded as 40 lines, not 41`. A difference that's sent twice with two sizes gets the second form, with the first size as the recorded one.
- A link of 0 lines is missing until a reviewer passes it.
- Of chains with equally few unread lines, the one with the fewest missing links is proposed, and then the shortest. If they still tie, their releases are compared from the last one back, and the name that sorts first wins. A link that's offered for another request still counts as unread.
- Of several passes of a link, or findings against a release, an answer shows the oldest.
- A new finding reopens the requests whose only chains went through that release. Withdrawing the last one leaves each request that it blocked either trusted or open, and only the open ones count as reopened.
- An account has asked for a package once its `POST /requests` has succeeded, with 201 or 200, and that outlasts the request and any change of role. Its passes of that package then get 403 `own_request`, after the check of its qualification and before that of the link. It may still give findings, and its teammates and earlier passes are unaffected.
- A reviewer's queue leaves out the packages that they've asked for. Only a queue's last page is short.
- A refused request bars nobody, and nor does one that was saved before askers were recorded.
- Otherwise a reviewer may review any link that a team has supplied, whether or not it's in the queue. Nobody reserves a link, so two reviewers can read the same one.
- A review can't be withdrawn twice, or restored. A reviewer who's been lowered may withdraw their own pass of any level, but gets 403 `not_qualified` for a finding above their level. One who has moved to a team gets 403 `not_yours` for either.
- Names are compared exactly, so `zlib` and `Zlib` are two packages, and `1.0` and `v1.0` two releases. But `?reviewer=` matches a person's name as logging in does, whatever its case, and a review shows the name as it was given on joining.
- `POST /requests` gets 507 once 60% of the server's memory is in use, which keeps room for reviews and withdrawals.
- Someone who has joined but has no role gets 403 whether or not a request or a review exists.
