#!/usr/bin/env python3
"""Fills two packages on the built server, and times each route on them.

The first's releases form one long chain, which is requested at every level, so that withdrawing the first
review reopens everything. A second package has as many fixes as its passes can name, and
its chain goes through faulty releases. Each always has as many links as are allowed. With --full it has as many
requests and reviews too, and the longest names and notes, which takes many minutes.
"""
import sys

from server import Server

FULL = "--full" in sys.argv
REQUESTS, REVIEWS = (10_000, 10_000) if FULL else (450, 200)
NAME_SIZE, NOTE = (200, "n" * 4000) if FULL else (10, "a note")
LINKS, DIFFERENCES, FIXES = 50_000, 1000, 20
LEVELS = ["light", "standard", "deep"]
PACKAGE = "p" * NAME_SIZE


def release(number):
    return str(number).rjust(NAME_SIZE, "0")


def exercise(server):
    call = server.call
    boss, team, reviewer = server.open_bank()

    def ask(number, level, sizes, status, label=None):
        body = {"package": PACKAGE, "release": release(number), "level": level, "lines": 10**9}
        body["differences"] = [{"from": release(start), "lines": lines} for start, lines in sizes]
        return call(team, "POST", "/requests", body, status, label)

    def review(number, verdict, status=201, label=None):
        body = {"package": PACKAGE, "to": release(number), "level": "deep", "verdict": verdict}
        body |= {"from": release(number - 1) if number else None, "note": NOTE}
        return call(reviewer, "POST", "/reviews", body, status, label)

    def withdraw(given, label):
        return call(boss, "POST", f"/reviews/{given['id']}/withdrawal", {"reason": NOTE}, 200, label)

    # The requests that are left over go on from the chain's end, and the first of them is faulty.
    length = (REQUESTS - 1) // 3
    for number in range(length):
        for level in LEVELS:
            last = ask(number, level, [(number - 1, 1)] if number else [], 201)
    for number in range(length, REQUESTS - 2 * length):
        spare = ask(number, "deep", [(number - 1, 1)], 201)
    links = 2 * (REQUESTS - 2 * length) - 1

    for number in range(REVIEWS - 1):
        review(1 + number % (length - 1), "pass")
        review(length, "finding")

    # Larger differences between the same releases, and then from unknown ones, up to the limit.
    for number in reversed(range(length)):
        starts = [start for start in range(length + 400) if start not in (number, number - 1)]
        sizes = [(start, 5000) for start in starts[: min(DIFFERENCES, LINKS - links)]]
        if sizes:
            links += len(sizes)
            ask(number, "deep", sizes, 200, "the last sizes" if links == LINKS else None)
    assert links == LINKS
    ask(1, "deep", [(10**6, 1)], 409)

    full = review(0, "pass", label="the full review, which completes every chain")
    finding = review(length // 2, "finding", label="a finding halfway along")
    if FULL:
        ask(10**6, "deep", [], 409)
        review(1, "pass", 409)
        review(1, "finding", 409)
    assert withdraw(finding, "withdrawing the finding")["reopened"] == []

    path = "/requests/" + last["id"]
    evidence = call(team, "GET", path, label="the longest evidence")
    assert evidence["status"] == "trusted" and len(evidence["chain"]) == length
    assert len(withdraw(full, "withdrawing the full review")["reopened"]) >= 3 * length
    correction = {"package": PACKAGE, "from": None, "to": release(0), "lines": 7}
    call(reviewer, "PUT", "/links", correction, 204, "a correction")
    unread = f"/links?package={PACKAGE}&from={release(0)}&to={release(length - 1)}"
    call(reviewer, "DELETE", unread, None, 204, "removing a difference")
    call(team, "DELETE", "/requests/" + spare["id"], None, 204, "a cancellation")
    for listing in ["/requests?status=open", "/reviews?", f"/links?package={PACKAGE}", "/queue?"]:
        call(reviewer, "GET", listing + "&limit=200", label="GET " + listing.split("?")[0])

    server.kill()
    server.start()
    assert call(team, "GET", path, label="the same request after a kill")["unread_lines"] == 7
    first_offer = call(reviewer, "GET", "/queue")["items"][0]
    assert first_offer["from"] is None and first_offer["requests"] >= 3 * length


def exercise_fixes(server):
    call = server.call
    boss, team, reviewer = server.open_bank()

    def ask(number, starts, level="deep", status=201, label=None):
        body = {"package": PACKAGE, "release": release(number), "level": level, "lines": 10**9}
        body["differences"] = [{"from": release(start), "lines": 1} for start in starts]
        return call(team, "POST", "/requests", body, status, label)

    def review(start, number, verdict, label=None):
        body = {"package": PACKAGE, "to": release(number), "level": "deep", "verdict": verdict}
        body |= {"from": None if start is None else release(start), "note": NOTE}
        body["fixes"] = findings.get(start, [])[::-1]
        return call(reviewer, "POST", "/reviews", body, 201, label)["id"]

    def withdraw(given, label):
        path = f"/reviews/{given}/withdrawal"
        return call(boss, "POST", path, {"reason": NOTE}, 200, label)["reopened"]

    # Each faulty release fixes the one before, and each sound one fixes all but the last of them.
    faulty = range(REVIEWS // FIXES - 1)
    sound = range(len(faulty), len(faulty) + FIXES - 1)
    findings = {}
    for number in faulty:
        ask(number, [number - 1] if number else [])
        findings[number] = [review(None, number, "finding") for _ in range(FIXES)]
    for number in faulty[1:]:
        last_fix = review(number - 1, number, "pass")
    for number in sound:
        for level in LEVELS:
            ask(number, faulty[:-1], level)
        for start in faulty[:-1]:
            review(start, number, "pass")

    # A release that's only reached through them all, and differences from unknown ones.
    path = "/requests/" + ask(sound.stop, [faulty[-1]])["id"]
    links = 2 * len(faulty) - 1 + len(sound) * len(faulty) + 2
    for first in range(links, LINKS, DIFFERENCES):
        ask(sound.stop, range(10**6 + first, 10**6 + min(first + DIFFERENCES, LINKS)), status=200)
    body = {"package": PACKAGE, "release": "one-more", "level": "deep", "lines": 1}
    call(team, "POST", "/requests", body, 409)

    # No fix is trusted yet, so this answer looks at every pass.
    blocked = ask(0, [], status=200, label="asking for a release with no trusted fix")
    assert blocked["status"] == "blocked" and blocked["use_instead"] is None

    review(None, 0, "pass", "the full review, under every fix")
    blocked = call(team, "GET", "/requests/" + blocked["id"], label="the release to use instead")
    assert blocked["use_instead"] == release(sound[0])
    offers = call(reviewer, "GET", "/queue?limit=200", label="GET /queue with fixes")["items"]
    assert [offer["must_fix"] for offer in offers] == [findings[faulty[-1]]]
    review(faulty[-1], sound.stop, "pass", "a fix of 20 findings")
    evidence = call(team, "GET", path, label="the evidence through every faulty release")
    assert evidence["status"] == "trusted" and len(evidence["chain"]) == len(faulty) + 1

    blocked = ask(faulty[-1], [], status=200, label="asking for a release that the newest pass fixes")
    assert blocked["use_instead"] == release(sound.stop)

    extra = review(None, 0, "finding", "a 21st finding, which ends every chain")
    assert call(team, "GET", path)["unread_lines"] == 10**9
    assert withdraw(extra, "withdrawing the 21st finding") == []
    assert withdraw(last_fix, "withdrawing a fix") == [evidence["id"]]


with Server() as server:
    exercise(server)
with Server(DATA="fixes") as server:
    exercise_fixes(server)
