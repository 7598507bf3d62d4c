#!/usr/bin/env python3
"""Fills two packages on the built server, and times each route on them.

The first's releases form one long chain, which is requested at every level, so that withdrawing the
first review reopens everything. The second has as many fixes as its passes can name, and its chain
goes through faulty releases. Each always has as many links as are allowed. With --full it has as
many requests and reviews too, and the longest names and notes, which takes many minutes.
"""
import sys

from bank import LONGEST_NAME, LONGEST_NOTE, Bank
from server import Server

FULL = "--full" in sys.argv
REQUESTS, REVIEWS = (10_000, 10_000) if FULL else (450, 200)
NAME_SIZE, NOTE = (LONGEST_NAME, LONGEST_NOTE) if FULL else (10, "a note")
LINKS, DIFFERENCES, FIXES = 50_000, 1000, 20
LEVELS = ["light", "standard", "deep"]
PACKAGE = "p" * NAME_SIZE


def release(number):
    return str(number).rjust(NAME_SIZE, "0")


def before(number):
    """The releases that come just before this one in a chain, which is none for the first."""
    return [number - 1] if number else []


class OnePackage(Bank):
    """Makes the calls about PACKAGE, whose releases are given by their numbers."""

    def __init__(self, server):
        super().__init__(server, lines=10**9, note=NOTE)

    def ask_for(self, number, starts, level="deep", size=1, **options):
        sizes = {release(start): size for start in starts}
        return self.ask(PACKAGE, release(number), sizes, level, **options)

    def judge(self, start, number, verdict, **options):
        origin = None if start is None else release(start)
        return self.review(PACKAGE, origin, release(number), verdict, **options)


def exercise_long_chain(bank):
    server = bank.server

    # The requests that are left over go on from the chain's end, and the first of them is faulty.
    length = (REQUESTS - 1) // 3
    for number in range(length):
        for level in LEVELS:
            last = bank.ask_for(number, before(number), level)
    for number in range(length, REQUESTS - 2 * length):
        spare = bank.ask_for(number, before(number))
    links = 2 * (REQUESTS - 2 * length) - 1

    for number in range(REVIEWS - 1):
        start = number % (length - 1)
        bank.judge(start, start + 1, "pass")
        bank.judge(length - 1, length, "finding")

    # Larger differences between the same releases, and then from unknown ones, up to the limit.
    for number in reversed(range(length)):
        others = [start for start in range(length + 400) if start not in (number, number - 1)]
        if starts := others[: min(DIFFERENCES, LINKS - links)]:
            links += len(starts)
            label = "the last sizes" if links == LINKS else None
            bank.ask_for(number, starts, size=5000, status=200, label=label)
    assert links == LINKS
    bank.ask_for(1, [10**6], status=409)

    full = bank.judge(None, 0, "pass", label="the full review, which completes every chain")
    finding = bank.judge(length // 2 - 1, length // 2, "finding", label="a finding halfway along")
    if FULL:
        bank.ask_for(10**6, [], status=409)
        bank.judge(0, 1, "pass", status=409)
        bank.judge(0, 1, "finding", status=409)
    assert bank.withdraw(finding, label="withdrawing the finding") == []

    evidence = bank.look_up(last, label="the longest evidence")
    assert evidence["status"] == "trusted" and len(evidence["chain"]) == length
    assert len(bank.withdraw(full, label="withdrawing the full review")) >= 3 * length
    correction = {"package": PACKAGE, "from": None, "to": release(0), "lines": 7}
    server.call(bank.reviewer, "PUT", "/links", correction, 204, "a correction")
    bank.remove_link(PACKAGE, release(0), release(length - 1), label="removing a difference")
    bank.cancel(spare, label="a cancellation")
    for listing in ["/requests?status=open", "/reviews?", f"/links?package={PACKAGE}", "/queue?"]:
        server.call(bank.reviewer, "GET", listing + "&limit=200", label="GET " + listing.split("?")[0])

    server.kill()
    server.start()
    assert bank.look_up(last, label="the same request after a kill")["unread_lines"] == 7
    first_offer = server.call(bank.reviewer, "GET", "/queue")["items"][0]
    assert first_offer["from"] is None and first_offer["requests"] >= 3 * length


def exercise_fixes(bank):
    findings = {}  # by the release that they're against

    def fix(start, number, **options):
        return bank.judge(start, number, "pass", fixes=findings[start][::-1], **options)

    # Each faulty release fixes the one before, and each sound one fixes all but the last of them.
    faulty = range(REVIEWS // FIXES - 1)
    sound = range(len(faulty), len(faulty) + FIXES - 1)
    for number in faulty:
        bank.ask_for(number, before(number))
        findings[number] = [bank.judge(None, number, "finding") for _ in range(FIXES)]
    for number in faulty[1:]:
        last_fix = fix(number - 1, number)
    for number in sound:
        for level in LEVELS:
            bank.ask_for(number, faulty[:-1], level)
        for start in faulty[:-1]:
            fix(start, number)

    # A release that's only reached through them all, and differences from unknown ones.
    last = bank.ask_for(sound.stop, [faulty[-1]])
    links = 2 * len(faulty) - 1 + len(sound) * len(faulty) + 2
    for first in range(links, LINKS, DIFFERENCES):
        unknown = range(10**6 + first, 10**6 + min(first + DIFFERENCES, LINKS))
        bank.ask_for(sound.stop, unknown, status=200)
    bank.ask(PACKAGE, "one-more", lines=1, status=409)

    # No fix is trusted yet, so this answer looks at every pass.
    blocked = bank.ask_for(0, [], status=200, label="asking for a release with no trusted fix")
    assert blocked["status"] == "blocked" and blocked["use_instead"] is None

    bank.judge(None, 0, "pass", label="the full review, under every fix")
    blocked = bank.look_up(blocked, label="the release to use instead")
    assert blocked["use_instead"] == release(sound[0])
    queue = bank.server.call(bank.reviewer, "GET", "/queue?limit=200", label="GET /queue with fixes")
    [offer] = queue["items"]
    assert offer["must_fix"] == [finding["id"] for finding in findings[faulty[-1]]]
    fix(faulty[-1], sound.stop, label="a fix of 20 findings")
    evidence = bank.look_up(last, label="the evidence through every faulty release")
    assert evidence["status"] == "trusted" and len(evidence["chain"]) == len(faulty) + 1

    label = "asking for a release that the newest pass fixes"
    assert bank.ask_for(faulty[-1], [], status=200, label=label)["use_instead"] == release(sound.stop)

    extra = bank.judge(None, 0, "finding", label="a 21st finding, which ends every chain")
    assert bank.look_up(last)["unread_lines"] == 10**9
    assert bank.withdraw(extra, label="withdrawing the 21st finding") == []
    assert bank.withdraw(last_fix, label="withdrawing a fix") == [evidence["id"]]


with Server() as server:
    exercise_long_chain(OnePackage(server))
with Server(DATA="fixes") as server:
    exercise_fixes(OnePackage(server))
