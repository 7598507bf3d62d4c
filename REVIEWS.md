# Reviews

## 2027-01-09, at 7eedbcc

Two bugs, both once teams have filled their share of memory. I found no wrong status, chain, offer, `reopened` or `use_instead`.

### What I tried
All on the built server, over HTTP:
- 103,000 random changes to about 1,500 small packages, with ties, cycles, empty links, fixes and 185 kills. After each, every answer, each level's queue and the paged lists of requests and links agreed with a separate model that tries every chain.
- Odd JSON, names, notes, sizes, queries, cursors and keys, the largest request, a stranger, and someone with no role.
- Eight writers at once through 12 kills and stops, with retries under their keys. None of 9,686 reviews was lost or doubled. A journal cut short and a second server on the same data were both refused.
- Upgrades of data saved by af5f405 and 26f64df, with repeats of their keys.
- Up to 300 readers of a package of 50,000 links while findings were given, and memory filled at 256M, 512M and 1G.

I didn't try a full disk, or a package with 10,000 requests or reviews.

### Bug 1. A team can keep a release trusted, by leaving no memory for a finding against it
Start with `STET_MEMORY=512M`. Ann and Cy are on different teams, and Bo reviews up to deep.
1. Cy requests zlib 1, and Bo passes the whole. It's trusted.
2. Ann requests 49 other releases of zlib, each with 999 differences. All those releases' names have 200 characters. Each request gets 201, and the package is within its limits.
3. Ann requests one new package after another, each with 1,000 such differences, until she gets 507 `memory`. That's about 1,100 requests, and steps 1 to 3 took 16 s.
4. With the server idle, Bo gives a finding against the whole of zlib 1.

**Right:** 201, and Cy's request is blocked. NOTES.md says that stopping requests at 60% "keeps room for reviews and withdrawals", and README.md that findings and withdrawals are still taken once teams have filled memory.

**Seen:** 503 `unavailable`, and `GET /requests?team=…&status=trusted` still lists Cy's request. The admin's withdrawal of the pass gets 503 too, and so do Cy's `GET /requests/:id`, and the admin's attempts to cancel one of Ann's requests for zlib or remove one of its links. The finding was still refused after canceling every request of step 3, and after a restart. It was taken after a restart with `STET_MEMORY=4G`. Findings in small packages were taken meanwhile.

The same happens at 256M, the size that test/full.py uses. There it also happens when the releases in step 2 have names of 40 characters, like commit hashes, though canceling step 3's requests and restarting then cleared it. It didn't happen at 256M with names of 10 characters, or at 1G with the packages that I tried. README.md gives no least size for memory.

### Bug 2. With memory filled, a repeat of a long write doesn't get its first reply
1. Cy requests release 0, and 70 releases that each have a difference from it. Bo passes the whole of 0 and every difference.
2. Ann fills memory as in step 3 above. I saw this at 256M, 512M and 1G.
3. Bo withdraws the full review under an `Idempotency-Key`, and gets 200 with 71 ids in `reopened`. He sends the same again, as he would if that reply had been lost.

**Right:** the first reply. README.md promises that unless the sender's role has changed, and it's the only record of which requests the withdrawal reopened.

**Seen:** 409 `already_done`. A finding with a note of 2,500 bytes does the same. With memory free, a withdrawal that reopened 2,500 requests was repeated correctly. This is the lesser bug, since the write is saved and isn't done twice.

### For the owner to decide
I saw each of these, and none breaks a written rule.
- **`use_instead` only speaks for the finding shown.** Release 2 has a full pass. Release 1 has findings A and B, and the pass from 1 to 2 fixes just A. The team blocked on 1 is told to use 2, and its answer doesn't mention B, which nobody has said is gone. 2 is trusted by the rules, so a request for it would say the same.
- **`use_instead` doesn't follow a second fix.** 2 fixes 1's finding and then gets its own, which 3 fixes. 3 is trusted, but the team blocked on 1 gets null. It also gets null when the fix starts from a release that nobody passed. The ticket would name 2 in both cases. That's the open question in NOTES.md, and I agree that naming it would be unsafe.
- **An admin can't be removed.** Start again with another `ADMIN_NAME`, and have the new admin call `DELETE /people/:id/role` on the old one. It gets 204, and `GET /people` shows no role, but the old admin can still withdraw any finding. Nor can a leaked password be changed: a new `ADMIN_PASSWORD` is ignored.
- **A finding needs a supplied link into its release.** One against a release that teams have only given as a `from` gets 409 `unknown_link`, so the reviewer has to come back once someone requests it.
- **A corrected size leaves no trace.** After a deep pass of a whole release of 10 lines, a light reviewer changed it to 90,000. The evidence then shows that pass beside 90,000 lines, with no sign of the change or of who made it.
- **The limits that README.md admits are easy to reach.** One team's 50 requests shut every other team out of new releases of a package, and links are removed one call at a time. A stranger could join as `ｂｏ` beside `bo`.

## 2027-01-09, second review, at f3b11da

Two more bugs: a late repeat is done again, and a refused request can be saved. The code hasn't changed since the review above, so its bugs are still open, and I've numbered on from them.

### What I tried
On the built server:
- A package with 10,000 requests and 10,000 passes in one chain, with the longest names and notes. Statuses and limits were right, and a withdrawal reopened all 10,000 in about a second, among 16 readers, and was repeated correctly. At 256M its 53 MB of evidence can't be sent, so reading it gets 507, and asking for it gets 500 `unsure` and is saved.
- 200,000 packages with open requests. The server started in 2.5 s, and their asker's queue worked under load.
- 400 requests at once against the 60% share of memory, 900 writers in a package of 49,000 links, and a flood of wrong logins. Findings in small packages were still taken. The server also started again with its memory full.
- Requests that race with a cancellation or a change of role, 30 reviews at once under one key, names such as `null` in queries, and README.md's example.
- The data folder copied while in use, reached through a link, and with each file missing. If it's replaced while in use, a write straight afterwards still gets 201 and isn't in the new folder. Three seconds later, writes got 503.

In scenes that I didn't commit, which run `main` on a simulated disk and clock: a full disk, a start on one, a clock set back, and repeats a day later. With the disk full, every write got 507, reads worked, and nothing was lost. That disk refuses all writes, so the store's reserve for findings is still untried.

### Bug 3. A repeat after a day is done again, and can make a release trusted
I saw this in a scene, with `wait` for the hours.
1. Ann requests zlib 1 at deep. Bo passes the whole under the `Idempotency-Key` k, and gets 201.
2. The admin withdraws that pass, and the request is open again.
3. 25 hours later, Bo's client sends the same pass under k again, as one might that lost the reply on a Friday and retries on Monday.

**Right:** the first reply, and the request stays open. README.md says that a write that repeats a key "isn't done again", and neither it nor NOTES.md gives a time limit. NOTES.md says that a withdrawn review can't be restored.

**Seen:** 201 with a new id, and the request is trusted, on the reading that the admin withdrew. After 23 hours the repeat was still right.

Roles go the same way. The admin makes Al a deep reviewer under a key, and then takes the role away. A repeat of the first call changes nothing after 23 hours, but after 25 Al is a reviewer again. If a day is long enough for the owner, clients need to be told of it.

### Bug 4. A request that's refused with 403 or 404 can be saved, and bar its sender
1. Al is on the team cards. At the same moment, on two connections, Al requests a new package, and the admin calls `DELETE /people/:id/role` on Al.
2. The admin makes Al a deep reviewer, and Al passes the whole of that release.

**Right:** either 201 for the request, or a refusal that saves nothing. NOTES.md says that an account has asked for a package once its request "has succeeded, with 201 or 200", and that "a refused request bars nobody".

**Seen:** in 100 of 300 tries, the request got 403 `no_role`, with nothing to say that it was saved. Yet its size was recorded, its link was offered to reviewers, and Al's pass got 403 `own_request`. That bar is for good.

It also happens when Al asks again for his team's request, with a new difference, just as a teammate cancels it. In 45 of 500 tries he got 404 `not_found`, with the difference saved and himself barred. That reply has an `x-partly-done` header, which README.md doesn't mention. This is the lesser bug, since it takes a race, and trusts nothing wrongly.

### For the owner to decide
I saw each of these, and none breaks a written rule.
- **One light reviewer can shut out every other finding.** 10,000 findings against an old release took 26 s, and used up the package's limit. A deep reviewer's finding against a trusted release then got 409, and it stayed trusted. The message says to withdraw a review, which that reviewer can't do. Only the admin or the light reviewer can.
- **A reviewer can fill memory for good.** Reviewers have no quota, and reviews are never removed. At 512M, once a team had filled its share, about 36,000 reviews filled the rest. A short finding in a small package then got 507, even after a restart.
- **A filter that doesn't exist is ignored.** `GET /requests?package=…` lists the requests of every package, and `GET /queue?package=…` every offer, though an unknown field in a body gets 400. A script that takes any item of `?package=zlib&status=trusted` as a yes would be misled. There's no way to list one package's requests.
