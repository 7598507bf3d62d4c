#!/usr/bin/env python3
"""Has a team fill the built server's memory, and then takes trust away in every way there is."""
import itertools

from server import Server

NOTE = "n" * 4000
LENGTH = 100  # releases in a package's chain

fillers = itertools.count()


def ask(package, release, starts=()):
    differences = [{"from": start, "lines": 1} for start in starts]
    body = {"package": package, "release": release, "level": "deep", "lines": 1000}
    return "POST", "/requests", body | {"differences": differences}


def fill(server, team):
    """Adds ever smaller requests, until there's no room to save the smallest."""
    for size in [1000, 30, 0]:
        starts = [str(start).ljust(200, "x") for start in range(size)]
        for _ in range(100_000):
            status, reply = server.send(team, *ask(f"filler-{next(fillers)}", "1", starts))
            if status != 201:
                break
    assert status == 507, (status, reply)


def exercise(server):
    call = server.call
    boss, team, reviewer = server.open_bank()

    def review(package, number, verdict, note=NOTE):
        body = {"package": package, "to": str(number), "level": "deep", "verdict": verdict}
        body |= {"from": str(number - 1) if number else None, "note": note}
        return call(reviewer, "POST", "/reviews", body, 201)["id"]

    def trust_chain(package):
        """Returns the path of the last release's request, and the id of each link's pass."""
        passes = []
        for number in range(LENGTH):
            last = call(team, *ask(package, str(number), [str(number - 1)] if number else []), 201)
            passes.append(review(package, number, "pass"))
        return "/requests/" + last["id"], passes

    def withdraw(token, given, reason=NOTE):
        call(token, "POST", f"/reviews/{given}/withdrawal", {"reason": reason})

    # Each has a package of its own, and leaves the last release with this status.
    ways = {
        "finding-at-the-end": ("blocked", lambda package, _: review(package, LENGTH - 1, "finding")),
        "finding-at-the-start": ("open", lambda package, _: review(package, 0, "finding")),
        "withdrawal-at-the-end": ("open", lambda _, passes: withdraw(reviewer, passes[-1])),
        "withdrawal-at-the-start": ("open", lambda _, passes: withdraw(reviewer, passes[0])),
        "withdrawal-by-the-admin": ("open", lambda _, passes: withdraw(boss, passes[0])),
    }
    chains = {package: trust_chain(package) for package in ways}
    spares = [call(team, *ask(f"spare-{number}", "1"), 201)["package"] for number in range(200)]
    for package, (status, take_trust_away) in ways.items():
        path, passes = chains[package]
        assert call(team, "GET", path)["status"] == "trusted"
        fill(server, team)
        take_trust_away(package, passes)
        assert call(team, "GET", path)["status"] == status, package

    # If passes then fill the rest, the store still takes a small change that takes trust away.
    for number in range(100_000):
        body = {"package": spares[number % len(spares)], "from": None, "to": "1", "level": "deep"}
        body |= {"verdict": "pass", "note": NOTE}
        status, reply = server.send(reviewer, "POST", "/reviews", body)
        if status != 201:
            break
    assert status == 507, (status, reply)
    review("finding-at-the-start", 0, "finding", "n" * 200)
    withdraw(reviewer, chains["finding-at-the-end"][1][-1], "n" * 200)

    # And the admin can still shut out whoever is to blame.
    for person in call(boss, "GET", "/people")["items"]:
        call(boss, "DELETE", f"/people/{person['id']}/role", None, 204)
    for token in [team, reviewer]:
        call(token, "GET", "/requests", None, 403)


with Server(STET_MEMORY="256M") as server:
    exercise(server)
