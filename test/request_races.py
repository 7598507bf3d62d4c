#!/usr/bin/env python3
"""Races a request with a teammate's cancellation of it, on the built server.

Unless the two take turns, the request can be saved and then get 404.
"""
import concurrent.futures
import functools

from bank import Bank
from server import Server

RACES = 4000

with Server() as server, concurrent.futures.ThreadPoolExecutor(2) as pool:
    bank = Bank(server)
    al = bank.appoint("al", {"team": "cards"})
    other = bank.on_new_connection()
    for number in range(RACES):
        package = f"package-{number}"
        first = bank.ask(package, "1", by=al)
        calls = [
            functools.partial(other.cancel, first, by=al),
            functools.partial(bank.ask, package, "1", {"0": 10}, status=(200, 201)),
        ]
        for sent in [pool.submit(call) for call in (calls if number % 2 else calls[::-1])]:
            sent.result()
