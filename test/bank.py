"""The requests, reviews and withdrawals that the scripts make on the built server."""
import copy
import itertools

from server import PASSWORD

LONGEST_NAME = 200
LONGEST_NOTE = "n" * 4000


def padded(text, size=LONGEST_NAME):
    return str(text).ljust(size, "x")


class Bank:
    """The admin, a member of the team cards and a deep reviewer, each of whom is a token.

    `level`, `lines` and `note` are used for any call that doesn't give its own. A call is made by
    whoever's job it is, unless it's `by` another. Its other options are those of `Server.call`.
    """

    def __init__(self, server, level="deep", lines=1000, note=LONGEST_NOTE):
        self.server, self.level, self.lines, self.note = server, level, lines, note
        login = {"name": "boss", "password": PASSWORD}
        self.boss = server.call(None, "POST", "/login", login)["token"]
        self.team = self.appoint("ann", {"team": "cards"})
        self.reviewer = self.appoint("bo", {"reviews_up_to": "deep"})
        self.fillers = itertools.count()

    def appoint(self, name, role):
        joined = self.server.call(None, "POST", "/join", {"name": name, "password": PASSWORD})
        self.server.call(self.boss, "PUT", f"/people/{joined['id']}/role", role, 204)
        return joined["token"]

    def on_new_connection(self):
        other = copy.copy(self)
        other.server = copy.copy(self.server)
        other.server.connect()
        return other

    def ask(self, package, release, differences={}, level=None, lines=None, by=None, status=201,
            **options):
        """`differences` has the size of the difference from each of some other releases."""
        body = {
            "package": package,
            "release": release,
            "level": level or self.level,
            "lines": self.lines if lines is None else lines,
            "differences": [{"from": start, "lines": size} for start, size in differences.items()],
        }
        return self.server.call(by or self.team, "POST", "/requests", body, status, **options)

    def ask_if_room(self, *request, **options):
        """Returns None if the request is refused with 507."""
        reply = self.ask(*request, status=(201, 507), **options)
        return None if "error" in reply else reply

    def look_up(self, asked, by=None, **options):
        return self.server.call(by or self.team, "GET", "/requests/" + asked["id"], **options)

    def cancel(self, asked, by=None, **options):
        self.server.call(by or self.team, "DELETE", "/requests/" + asked["id"], None, 204, **options)

    def review(self, package, start, release, verdict, fixes=(), note=None, status=201, **options):
        """`start` is None for a full review, and `fixes` has findings as this returned them."""
        body = {
            "package": package,
            "from": start,
            "to": release,
            "level": "deep",
            "verdict": verdict,
            "fixes": [finding["id"] for finding in fixes],
            "note": note or self.note,
        }
        return self.server.call(self.reviewer, "POST", "/reviews", body, status, **options)

    def withdraw(self, given, reason=None, by=None, **options):
        """Returns the ids of the requests that this reopened. It's the admin's job."""
        path, body = f"/reviews/{given['id']}/withdrawal", {"reason": reason or self.note}
        return self.server.call(by or self.boss, "POST", path, body, **options)["reopened"]

    def remove_link(self, package, start, release, **options):
        path = f"/links?package={package}&from={start}&to={release}"
        self.server.call(self.reviewer, "DELETE", path, None, 204, **options)

    def fill_memory(self, differences=1000, name_size=LONGEST_NAME):
        """Requests one new package after another, each with that many differences, until a 507."""
        release = padded("r", name_size)
        sizes = {padded(start, name_size): 0 for start in range(differences)}
        for _ in range(100_000):
            if not self.ask_if_room(padded(f"f{next(self.fillers)}", name_size), release, sizes):
                return
        raise AssertionError("memory never filled")
