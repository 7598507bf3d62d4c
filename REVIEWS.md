# Reviews

## 2027-01-09, at 7eedbcc

Two bugs, both once teams have filled their share of memory. I found no wrong status, chain, offer, `reopened` or `use_instead`.

### What I tried
All on the built server, over HTTP:
- 103,000 random changes to about 1,500 small packages, with ties, cycles, empty links, fixes and 185 kills. After each, every answer, each level's queue and the paged lists of requests and links agreed with a separate model that tries every chain.
- Odd JSON, names, notes, sizes, queries, cursors and keys, the largest request, a stranger, and someone with no role.
- Eight writers at once through 12 kills and stops, with retries under their keys. None of 9,686 reviews was lost or doubled. A journal cut short and a second server on the same data were both refused.
- Upgrades of data saved by af5f405 and 26f64df, with repeats of their keys.
- Up to 300 readers of a package of 50,000 links while findings were given, and memory filled at 256M, 512M and 1G.

I didn't try a full disk, or a package with 10,000 requests or reviews.

### Bug 1. A team can keep a release trusted, by leaving no memory for a finding against it
Start with `STET_MEMORY=512M`. Ann and Cy are on different teams, and Bo reviews up to deep.
1. Cy requests zlib 1, and Bo passes the whole. It's trusted.
2. Ann requests 49 other releases of zlib, each with 999 differences. All those releases' names have 200 characters. Each request gets 201, and the package is within its limits.
3. Ann requests one new package after another, each with 1,000 such differences, until she gets 507 `memory`. That's about 1,100 requests, and steps 1 to 3 took 16 s.
4. With the server idle, Bo gives a finding against the whole of zlib 1.

**Right:** 201, and Cy's request is blocked. NOTES.md says that stopping requests at 60% "keeps room for reviews and withdrawals", and README.md that findings and withdrawals are still taken once teams have filled memory.

**Seen:** 503 `unavailable`, and `GET /requests?team=…&status=trusted` still lists Cy's request. The admin's withdrawal of the pass gets 503 too, and so do Cy's `GET /requests/:id`, and the admin's attempts to cancel one of Ann's requests for zlib or remove one of its links. The finding was still refused after canceling every request of step 3, and after a restart. It was taken after a restart with `STET_MEMORY=4G`. Findings in small packages were taken meanwhile.

The same happens at 256M, the size that test/full.py uses. There it also happens when the releases in step 2 have names of 40 characters, like commit hashes, though canceling step 3's requests and restarting then cleared it. It didn't happen at 256M with names of 10 characters, or at 1G with the packages that I tried. README.md gives no least size for memory.

### Bug 2. With memory filled, a repeat of a long write doesn't get its first reply
1. Cy requests release 0, and 70 releases that each have a difference from it. Bo passes the whole of 0 and every difference.
2. Ann fills memory as in step 3 above. I saw this at 256M, 512M and 1G.
3. Bo withdraws the full review under an `Idempotency-Key`, and gets 200 with 71 ids in `reopened`. He sends the same again, as he would if that reply had been lost.

**Right:** the first reply. README.md promises that unless the sender's role has changed, and it's the only record of which requests the withdrawal reopened.

**Seen:** 409 `already_done`. A finding with a note of 2,500 bytes does the same. With memory free, a withdrawal that reopened 2,500 requests was repeated correctly. This is the lesser bug, since the write is saved and isn't done twice.

### For the owner to decide
I saw each of these, and none breaks a written rule.
- **`use_instead` only speaks for the finding shown.** Release 2 has a full pass. Release 1 has findings A and B, and the pass from 1 to 2 fixes just A. The team blocked on 1 is told to use 2, and its answer doesn't mention B, which nobody has said is gone. 2 is trusted by the rules, so a request for it would say the same.
- **`use_instead` doesn't follow a second fix.** 2 fixes 1's finding and then gets its own, which 3 fixes. 3 is trusted, but the team blocked on 1 gets null. It also gets null when the fix starts from a release that nobody passed. The ticket would name 2 in both cases. That's the open question in NOTES.md, and I agree that naming it would be unsafe.
- **An admin can't be removed.** Start again with another `ADMIN_NAME`, and have the new admin call `DELETE /people/:id/role` on the old one. It gets 204, and `GET /people` shows no role, but the old admin can still withdraw any finding. Nor can a leaked password be changed: a new `ADMIN_PASSWORD` is ignored.
- **A finding needs a supplied link into its release.** One against a release that teams have only given as a `from` gets 409 `unknown_link`, so the reviewer has to come back once someone requests it.
- **A corrected size leaves no trace.** After a deep pass of a whole release of 10 lines, a light reviewer changed it to 90,000. The evidence then shows that pass beside 90,000 lines, with no sign of the change or of who made it.
- **The limits that README.md admits are easy to reach.** One team's 50 requests shut every other team out of new releases of a package, and links are removed one call at a time. A stranger could join as `ｂｏ` beside `bo`.
