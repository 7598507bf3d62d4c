"""Runs and calls the built server, for the scripts in this folder and in slow/."""
import http.client
import json
import os
import subprocess
import time

PASSWORD = "a long password"


class Server:
    def __init__(self, **settings):
        self.settings = {"ADMIN_NAME": "boss", "ADMIN_PASSWORD": PASSWORD} | settings

    def __enter__(self):
        self.start()
        return self

    def __exit__(self, *_):
        self.kill()

    def start(self):
        self.process = subprocess.Popen(
            [os.environ["PROGRAM"]], env=os.environ | self.settings, stdout=subprocess.PIPE
        )
        assert self.process.stdout.readline(), "the server didn't start"
        self.connect()

    def fail_to_start(self):
        """Returns what the server logged before it exited for a bad setting."""
        ended = subprocess.run(
            [os.environ["PROGRAM"]], env=os.environ | self.settings, capture_output=True, timeout=20
        )
        assert ended.returncode == 2, ended
        return ended.stderr.decode()

    def connect(self):
        self.connection = http.client.HTTPConnection("127.0.0.1", int(os.environ["PORT"]), timeout=60)

    def kill(self):
        self.process.kill()
        self.process.wait()

    def send(self, token, method, path, body=None):
        headers = {"content-type": "application/json"} if body else {}
        if token:
            headers["authorization"] = "Bearer " + token
        self.connection.request(method, path, body and json.dumps(body), headers)
        response = self.connection.getresponse()
        return response.status, response.read()

    def call(self, token, method, path, body=None, status=200, label=None):
        began = time.monotonic()
        got, reply = self.send(token, method, path, body)
        if label:
            print(f"{label}: {time.monotonic() - began:.3f} s, {len(reply)} bytes", flush=True)
        assert got == status, (method, path[:40], got, reply[:200])
        return json.loads(reply) if reply else None

    def appoint(self, boss, name, role):
        joined = self.call(None, "POST", "/join", {"name": name, "password": PASSWORD})
        self.call(boss, "PUT", f"/people/{joined['id']}/role", role, 204)
        return joined["token"]

    def open_bank(self):
        """Returns the tokens of the admin, a team's member and a deep reviewer."""
        boss = self.call(None, "POST", "/login", {"name": "boss", "password": PASSWORD})["token"]
        team = self.appoint(boss, "cat", {"team": "cards"})
        return boss, team, self.appoint(boss, "sen", {"reviews_up_to": "deep"})
