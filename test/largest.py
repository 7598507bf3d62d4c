#!/usr/bin/env python3
"""Fills one package on the built server, and times each route on it.

Its releases form one long chain, which is requested at every level, so that withdrawing the first
review reopens everything. It always has as many links as are allowed. With --full it has as many
requests and reviews too, and the longest names and notes, which takes many minutes.
"""
import sys

from server import Server

FULL = "--full" in sys.argv
REQUESTS, REVIEWS = (10_000, 10_000) if FULL else (450, 200)
NAME_SIZE, NOTE = (200, "n" * 4000) if FULL else (10, "a note")
LINKS, DIFFERENCES = 50_000, 1000
LEVELS = ["light", "standard", "deep"]
PACKAGE = "p" * NAME_SIZE


def release(number):
    return str(number).rjust(NAME_SIZE, "0")


def exercise(server):
    call = server.call
    boss, team, reviewer = server.open_bank()

    def ask(number, level, sizes, status, label=None):
        body = {"package": PACKAGE, "release": release(number), "level": level, "lines": 10**9}
        body["differences"] = [{"from": release(start), "lines": lines} for start, lines in sizes]
        return call(team, "POST", "/requests", body, status, label)

    def review(number, verdict, status=201, label=None):
        body = {"package": PACKAGE, "to": release(number), "level": "deep", "verdict": verdict}
        body |= {"from": release(number - 1) if number else None, "note": NOTE}
        return call(reviewer, "POST", "/reviews", body, status, label)

    def withdraw(given, label):
        return call(boss, "POST", f"/reviews/{given['id']}/withdrawal", {"reason": NOTE}, 200, label)

    # The requests that are left over go on from the chain's end, and the first of them is faulty.
    length = (REQUESTS - 1) // 3
    for number in range(length):
        for level in LEVELS:
            last = ask(number, level, [(number - 1, 1)] if number else [], 201)
    for number in range(length, REQUESTS - 2 * length):
        spare = ask(number, "deep", [(number - 1, 1)], 201)
    links = 2 * (REQUESTS - 2 * length) - 1

    for number in range(REVIEWS - 1):
        review(1 + number % (length - 1), "pass")
        review(length, "finding")

    # Larger differences between the same releases, and then from unknown ones, up to the limit.
    for number in reversed(range(length)):
        starts = [start for start in range(length + 400) if start not in (number, number - 1)]
        sizes = [(start, 5000) for start in starts[: min(DIFFERENCES, LINKS - links)]]
        if sizes:
            links += len(sizes)
            ask(number, "deep", sizes, 200, "the last sizes" if links == LINKS else None)
    assert links == LINKS
    ask(1, "deep", [(10**6, 1)], 409)

    full = review(0, "pass", label="the full review, which completes every chain")
    finding = review(length // 2, "finding", label="a finding halfway along")
    if FULL:
        ask(10**6, "deep", [], 409)
        review(1, "pass", 409)
        review(1, "finding", 409)
    assert withdraw(finding, "withdrawing the finding")["reopened"] == []

    path = "/requests/" + last["id"]
    evidence = call(team, "GET", path, label="the longest evidence")
    assert evidence["status"] == "trusted" and len(evidence["chain"]) == length
    assert len(withdraw(full, "withdrawing the full review")["reopened"]) >= 3 * length
    correction = {"package": PACKAGE, "from": None, "to": release(0), "lines": 7}
    call(reviewer, "PUT", "/links", correction, 204, "a correction")
    unread = f"/links?package={PACKAGE}&from={release(0)}&to={release(length - 1)}"
    call(reviewer, "DELETE", unread, None, 204, "removing a difference")
    call(team, "DELETE", "/requests/" + spare["id"], None, 204, "a cancellation")
    for listing in ["/requests?status=open", "/reviews?", f"/links?package={PACKAGE}", "/queue?"]:
        call(reviewer, "GET", listing + "&limit=200", label="GET " + listing.split("?")[0])

    server.kill()
    server.start()
    assert call(team, "GET", path, label="the same request after a kill")["unread_lines"] == 7
    first_offer = call(reviewer, "GET", "/queue")["items"][0]
    assert first_offer["from"] is None and first_offer["requests"] >= 3 * length


with Server() as server:
    exercise(server)
