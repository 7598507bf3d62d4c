#!/usr/bin/env python3
"""Has a team fill the server's memory in every way that we know, and takes another's trust away.

Each way is followed by the same check, which every reading, finding and withdrawal has to pass.
ways_to_take_trust_away.py varies the findings and withdrawals instead.
"""
import concurrent.futures
import contextlib
import functools
import itertools
import re

from bank import LONGEST_NAME, Bank, padded
from server import Server

folders = (f"data-{number}" for number in itertools.count())


class TwoTeams(Bank):
    """The usual team fills memory, and Cy's has the releases that are trusted."""

    def __init__(self, server):
        super().__init__(server, level="light")
        self.cy = self.appoint("cy", {"team": "loans"})
        self.trusted = []  # each of Cy's requests, with its pass

    def trust(self, package, release):
        asked = self.ask(package, release, by=self.cy)
        self.trusted.append((asked, self.review(package, None, release, "pass")))

    def find_fault(self, asked):
        return self.review(asked["package"], None, asked["release"], "finding")

    def take_trust_away(self):
        for asked, passed in self.trusted:
            assert self.look_up(asked, by=self.cy)["status"] == "trusted"
            finding = self.find_fault(asked)
            assert self.look_up(asked, by=self.cy)["status"] == "blocked"
            self.withdraw(passed)
            self.withdraw(finding)
            assert self.look_up(asked, by=self.cy)["status"] == "open"


@contextlib.contextmanager
def open_bank(memory):
    with Server(STET_MEMORY=memory, DATA=next(folders)) as server:
        yield TwoTeams(server)


# The ways to fill memory


def crowd_package(bank, package=padded("p"), trusted=padded("trusted"), name_size=LONGEST_NAME):
    """Gives the package of Cy's release all the links that fit, and then requests others."""
    bank.trust(package, trusted)
    sizes = {padded(start, name_size): 0 for start in range(999)}
    for number in range(49):
        bank.ask_if_room(package, padded(f"r{number}", name_size), sizes)
    bank.fill_memory(name_size=name_size)


def crowd_from_many_connections(bank):
    package = padded("p")
    bank.trust(package, padded("trusted"))
    sizes = {padded(start): 0 for start in range(999)}

    def ask(number):
        target = package if number < 49 else padded(number)
        return bank.on_new_connection().ask_if_room(target, padded(f"r{number}"), sizes)

    with concurrent.futures.ThreadPoolExecutor(32) as pool:
        assert any(list(pool.map(ask, range(100))))
    bank.fill_memory()


def hide_offers(bank):
    """Leads a chain of empty links to each of Cy's releases, to be offered once its pass goes."""
    packages = [padded(number) for number in range(400)]
    chain = [padded(f"r{number}") for number in range(100)]
    for package in packages:
        bank.trust(package, chain[-1])
    for package in packages:
        bank.ask_if_room(package, chain[0], lines=0)
        for start, release in itertools.pairwise(chain):
            if not (asked := bank.ask_if_room(package, release, {start: 0})):
                return
            bank.cancel(asked)


# The checks


def check(memory, fill, restarts=False):
    with open_bank(memory) as bank:
        fill(bank)
        if restarts:
            bank.server.kill()
            bank.server.start()
        bank.take_trust_away()


def check_among_readers():
    with open_bank("256M") as bank:
        crowd_package(bank)
        [(asked, _)] = bank.trusted
        with concurrent.futures.ThreadPoolExecutor(16) as pool:
            answers = pool.map(lambda _: bank.on_new_connection().look_up(asked), range(80))
            for _ in range(10):
                bank.withdraw(bank.find_fault(asked))
            assert {answer["status"] for answer in answers} <= {"trusted", "blocked"}


def check_with_less_memory():
    """Data that was saved with more memory doesn't start unless a finding has room."""
    with open_bank("512M") as bank:
        crowd_package(bank)
        server = bank.server
        server.kill()
        server.settings["STET_MEMORY"] = "128M"
        advice = re.search(r"STET_MEMORY.* at least (\d+M)", server.fail_to_start())
        server.settings["STET_MEMORY"] = advice[1]
        server.start()
        bank.take_trust_away()


for memory, restarts in itertools.product(["256M", "512M"], [False, True]):
    check(memory, functools.partial(crowd_package, package="zlib", trusted="1"), restarts)
for memory in ["64M", "256M", "1G"]:
    check(memory, crowd_package)
check("64M", functools.partial(crowd_package, package="pxxx", trusted="trusted", name_size=4))
check("256M", crowd_from_many_connections)
check("64M", hide_offers)
check_among_readers()
check_with_less_memory()
