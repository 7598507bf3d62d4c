#!/usr/bin/env python3
"""Checks where a request's 507 comes among its refusals, and that removing links ends it."""
import itertools

from bank import Bank
from server import Server

SIZES = {f"old-{number}": 1 for number in range(999)}

with Server(STET_MEMORY="256M") as server:
    bank = Bank(server)
    first = bank.ask("zlib", "1")
    packages = (f"package-{number}" for number in itertools.count())
    refused = next(package for package in packages if not bank.ask_if_room(package, "1", SIZES))
    assert bank.ask(refused, "1", SIZES, status=507)["error"] == "memory"
    assert server.call(bank.team, "GET", f"/links?package={refused}")["items"] == []

    # It comes after the check of the sender's role, and before that of the sizes.
    assert bank.ask(refused, "1", SIZES, by=bank.reviewer, status=403)["error"] == "not_requester"
    assert bank.ask("zlib", "1", SIZES, lines=999, status=507)["error"] == "memory"
    assert bank.look_up(first) == first

    for number, start in itertools.product(range(3), SIZES):
        bank.remove_link(f"package-{number}", start, "1")
    bank.ask(refused, "1", SIZES, status=201)
