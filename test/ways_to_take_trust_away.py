#!/usr/bin/env python3
"""Takes trust away in every way there is, each time that a team has filled the server's memory.

ways_to_fill_memory.py varies the filling instead.
"""
from bank import Bank
from server import Server

LENGTH = 100  # releases in a package's chain


def exercise(bank):
    def review(package, number, verdict, note=None):
        start = str(number - 1) if number else None
        return bank.review(package, start, str(number), verdict, note=note)

    def trust_chain(package):
        """Returns the last release's request, and each link's pass."""
        passes = []
        for number in range(LENGTH):
            last = bank.ask(package, str(number), {str(number - 1): 1} if number else {})
            passes.append(review(package, number, "pass"))
        return last, passes

    def withdraw(given, reason=None):
        bank.withdraw(given, reason, by=bank.reviewer)

    # Each has a package of its own, and leaves the last release with this status.
    ways = {
        "finding-at-the-end": ("blocked", lambda package, _: review(package, LENGTH - 1, "finding")),
        "finding-at-the-start": ("open", lambda package, _: review(package, 0, "finding")),
        "withdrawal-at-the-end": ("open", lambda _, passes: withdraw(passes[-1])),
        "withdrawal-at-the-start": ("open", lambda _, passes: withdraw(passes[0])),
        "withdrawal-by-the-admin": ("open", lambda _, passes: bank.withdraw(passes[0], by=bank.boss)),
    }
    chains = {package: trust_chain(package) for package in ways}
    spares = [bank.ask(f"spare-{number}", "1")["package"] for number in range(200)]
    for package, (status, take_trust_away) in ways.items():
        last, passes = chains[package]
        assert bank.look_up(last)["status"] == "trusted"

        # Ever smaller requests, until there's no room to save the smallest.
        for differences in [1000, 30, 0]:
            bank.fill_memory(differences)
        take_trust_away(package, passes)
        assert bank.look_up(last)["status"] == status, package

    # If passes then fill the rest, the store still takes a small change that takes trust away.
    assert any(
        "error" in bank.review(spares[number % len(spares)], None, "1", "pass", status=(201, 507))
        for number in range(100_000)
    )
    review("finding-at-the-start", 0, "finding", "n" * 200)
    withdraw(chains["finding-at-the-end"][1][-1], "n" * 200)

    # And the admin can still shut out whoever is to blame.
    call = bank.server.call
    for person in call(bank.boss, "GET", "/people")["items"]:
        call(bank.boss, "DELETE", f"/people/{person['id']}/role", None, 204)
    for token in [bank.team, bank.reviewer]:
        call(token, "GET", "/requests", None, 403)


with Server(STET_MEMORY="256M") as server:
    exercise(Bank(server))
