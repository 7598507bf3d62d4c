#!/usr/bin/env python3
"""Has a team store all that it can on the built server, and then takes another's trust away."""
import itertools

from server import Server

NOTE = "n" * 4000

folders = (f"data-{number}" for number in itertools.count())


def name(text, size=200):
    return str(text).ljust(size, "x")


def request(package, release, starts=(), lines=1000):
    differences = [{"from": start, "lines": 0} for start in starts]
    body = {"package": package, "release": release, "level": "light", "lines": lines}
    return body | {"differences": differences}


class Bank:
    def __init__(self, server):
        self.server = server
        self.boss, self.cy, self.bo = server.open_bank()
        self.ann = server.appoint(self.boss, "ann", {"team": "loans"})
        self.trusted = []  # each release with its package, Cy's request and its pass

    def is_taken(self, body):
        status, reply = self.server.send(self.ann, "POST", "/requests", body)
        assert status in (201, 507), (status, reply[:200])
        return status == 201

    def review(self, package, release, verdict):
        body = {"package": package, "from": None, "to": release, "level": "deep"}
        body |= {"verdict": verdict, "note": NOTE}
        return self.server.call(self.bo, "POST", "/reviews", body, 201)["id"]

    def trust(self, package, release):
        asked = self.server.call(self.cy, "POST", "/requests", request(package, release), 201)
        passed = self.review(package, release, "pass")
        self.trusted.append((package, release, "/requests/" + asked["id"], passed))

    def withdraw(self, given):
        self.server.call(self.boss, "POST", f"/reviews/{given}/withdrawal", {"reason": NOTE})

    def take_trust_away(self):
        for package, release, path, passed in self.trusted:
            assert self.server.call(self.cy, "GET", path)["status"] == "trusted"
            finding = self.review(package, release, "finding")
            assert self.server.call(self.cy, "GET", path)["status"] == "blocked"
            self.withdraw(passed)
            self.withdraw(finding)
            assert self.server.call(self.cy, "GET", path)["status"] == "open"


def fill_with_packages(bank, size=200, differences=1000):
    starts = [name(start, size) for start in range(differences)]
    for number in itertools.count():
        if not bank.is_taken(request(f"filler-{number}", name("r", size), starts)):
            return


def crowd_zlib(bank):
    bank.trust("zlib", "1")
    starts = [name(start) for start in range(999)]
    for number in range(49):
        bank.is_taken(request("zlib", name(f"r{number}"), starts))
    fill_with_packages(bank)


def check(memory, fill, restarts):
    with Server(STET_MEMORY=memory, DATA=next(folders)) as server:
        bank = Bank(server)
        fill(bank)
        if restarts:
            server.kill()
            server.start()
        bank.take_trust_away()


for memory, restarts in itertools.product(["256M", "512M"], [False, True]):
    check(memory, crowd_zlib, restarts)
