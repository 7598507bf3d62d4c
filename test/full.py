#!/usr/bin/env python3
"""Has a team fill the built server's memory, and then takes trust away."""
from server import Server

NOTE = "n" * 4000


def ask(package, release, starts=()):
    differences = [{"from": start, "lines": 1} for start in starts]
    body = {"package": package, "release": release, "level": "deep", "lines": 1000}
    return "POST", "/requests", body | {"differences": differences}


def fill(server, team):
    """Adds ever smaller requests, until there's no room to save the smallest."""
    for size in [1000, 30, 0]:
        starts = [str(start).ljust(200, "x") for start in range(size)]
        for number in range(100_000):
            status, reply = server.send(team, *ask(f"filler-{size}-{number}", "1", starts))
            if status != 201:
                break
    assert status == 507, (status, reply)


def exercise(server):
    call = server.call
    boss, team, reviewer = server.open_bank()

    def review(start, to, verdict):
        body = {"package": "zlib", "from": start, "to": to, "level": "deep", "verdict": verdict}
        return call(reviewer, "POST", "/reviews", body | {"note": NOTE}, 201)

    path = "/requests/" + call(team, *ask("zlib", "1"), 201)["id"]
    review(None, "1", "pass")
    fill(server, team)
    review(None, "1", "finding")
    assert call(team, "GET", path)["status"] == "blocked"


with Server(STET_MEMORY="256M") as server:
    exercise(server)
