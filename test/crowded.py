#!/usr/bin/env python3
"""Has a team store all that it can on the built server, and then takes another's trust away.

Each way of filling memory is followed by the same check, which every reading, finding and withdrawal
has to pass.
"""
import concurrent.futures
import copy
import itertools
import json
import re

from server import Server

NOTE = "n" * 4000

fillers = itertools.count()
folders = (f"data-{number}" for number in itertools.count())


def name(text, size=200):
    return str(text).ljust(size, "x")


def request(package, release, starts=(), lines=1000):
    differences = [{"from": start, "lines": 0} for start in starts]
    body = {"package": package, "release": release, "level": "light", "lines": lines}
    return body | {"differences": differences}


class Bank:
    def __init__(self, server):
        self.server = server
        self.boss, self.cy, self.bo = server.open_bank()
        self.ann = server.appoint(self.boss, "ann", {"team": "loans"})
        self.trusted = []  # each release with its package, Cy's request and its pass

    def on_new_connection(self):
        other = copy.copy(self)
        other.server = copy.copy(self.server)
        other.server.connect()
        return other

    def ask(self, body):
        """Returns the id of Ann's request, or None if there's no room for it."""
        status, reply = self.server.send(self.ann, "POST", "/requests", body)
        assert status in (201, 507), (status, reply[:200])
        return json.loads(reply)["id"] if status == 201 else None

    def review(self, package, release, verdict):
        body = {"package": package, "from": None, "to": release, "level": "deep"}
        body |= {"verdict": verdict, "note": NOTE}
        return self.server.call(self.bo, "POST", "/reviews", body, 201)["id"]

    def trust(self, package, release):
        asked = self.server.call(self.cy, "POST", "/requests", request(package, release), 201)
        passed = self.review(package, release, "pass")
        self.trusted.append((package, release, "/requests/" + asked["id"], passed))

    def withdraw(self, given):
        self.server.call(self.boss, "POST", f"/reviews/{given}/withdrawal", {"reason": NOTE})

    def take_trust_away(self):
        for package, release, path, passed in self.trusted:
            assert self.server.call(self.cy, "GET", path)["status"] == "trusted"
            finding = self.review(package, release, "finding")
            assert self.server.call(self.cy, "GET", path)["status"] == "blocked"
            self.withdraw(passed)
            self.withdraw(finding)
            assert self.server.call(self.cy, "GET", path)["status"] == "open"


def fill_with_packages(bank, size=200):
    starts = [name(start, size) for start in range(1000)]
    while bank.ask(request(name(next(fillers), size), name("r", size), starts)):
        pass


def crowd_zlib(bank):
    bank.trust("zlib", "1")
    starts = [name(start) for start in range(999)]
    for number in range(49):
        bank.ask(request("zlib", name(f"r{number}"), starts))
    fill_with_packages(bank)


def crowd_one_package(bank, size=200):
    package = name("p", size)
    bank.trust(package, name("trusted", size))
    starts = [name(start, size) for start in range(999)]
    for number in range(49):
        bank.ask(request(package, name(f"r{number}", size), starts))
    fill_with_packages(bank, size)


def crowd_with_short_names(bank):
    crowd_one_package(bank, size=4)


def crowd_from_many_connections(bank):
    package = name("p")
    bank.trust(package, name("trusted"))
    starts = [name(start) for start in range(999)]

    def ask(number):
        body = request(package if number < 49 else name(number), name(f"r{number}"), starts)
        return bank.on_new_connection().ask(body)

    with concurrent.futures.ThreadPoolExecutor(32) as pool:
        assert any(list(pool.map(ask, range(100))))
    fill_with_packages(bank)


def hide_offers(bank):
    """Leads a chain of empty links to each of Cy's releases, to be offered once its pass goes."""
    packages = [name(number) for number in range(400)]
    chain = [name(f"r{number}") for number in range(100)]
    for package in packages:
        bank.trust(package, chain[-1])
    for package in packages:
        bank.ask(request(package, chain[0], lines=0))
        for start, release in itertools.pairwise(chain):
            if not (asked := bank.ask(request(package, release, [start]))):
                return
            bank.server.call(bank.ann, "DELETE", "/requests/" + asked, None, 204)


def check(memory, fill, restarts=False):
    with Server(STET_MEMORY=memory, DATA=next(folders)) as server:
        bank = Bank(server)
        fill(bank)
        if restarts:
            server.kill()
            server.start()
        bank.take_trust_away()


def check_among_readers():
    with Server(STET_MEMORY="256M", DATA=next(folders)) as server:
        bank = Bank(server)
        crowd_one_package(bank)
        [(package, release, path, _)] = bank.trusted
        with concurrent.futures.ThreadPoolExecutor(16) as pool:
            read = lambda _: bank.on_new_connection().server.call(bank.ann, "GET", path)
            answers = pool.map(read, range(80))
            for _ in range(10):
                bank.withdraw(bank.review(package, release, "finding"))
            assert {answer["status"] for answer in answers} <= {"trusted", "blocked"}


def check_with_less_memory():
    """Data that was saved with more memory doesn't start unless a finding has room."""
    with Server(STET_MEMORY="512M", DATA=next(folders)) as server:
        bank = Bank(server)
        crowd_one_package(bank)
        server.kill()
        server.settings["STET_MEMORY"] = "128M"
        advice = re.search(r"STET_MEMORY.* at least (\d+M)", server.fail_to_start())
        server.settings["STET_MEMORY"] = advice[1]
        server.start()
        bank.take_trust_away()


for memory, restarts in itertools.product(["256M", "512M"], [False, True]):
    check(memory, crowd_zlib, restarts)
for memory in ["64M", "256M", "1G"]:
    check(memory, crowd_one_package)
check("64M", crowd_with_short_names)
check("256M", crowd_from_many_connections)
check("64M", hide_offers)
check_among_readers()
check_with_less_memory()
