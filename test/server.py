"""Runs and calls the built server, for the scripts in this folder and in slow/."""
import http.client
import json
import os
import subprocess
import time

PASSWORD = "a long password"


class Server:
    def __init__(self, **settings):
        self.settings = {"ADMIN_NAME": "boss", "ADMIN_PASSWORD": PASSWORD} | settings

    def __enter__(self):
        self.start()
        return self

    def __exit__(self, *_):
        self.kill()

    def start(self):
        self.process = subprocess.Popen(
            [os.environ["PROGRAM"]], env=os.environ | self.settings, stdout=subprocess.PIPE
        )
        assert self.process.stdout.readline(), "the server didn't start"
        self.connect()

    def fail_to_start(self):
        """Returns what the server logged before it exited for a bad setting."""
        ended = subprocess.run(
            [os.environ["PROGRAM"]], env=os.environ | self.settings, capture_output=True, timeout=20
        )
        assert ended.returncode == 2, ended
        return ended.stderr.decode()

    def connect(self):
        self.connection = http.client.HTTPConnection("127.0.0.1", int(os.environ["PORT"]), timeout=60)

    def kill(self):
        self.process.kill()
        self.process.wait()

    def call(self, token, method, path, body=None, status=200, label=None):
        """Returns the reply's JSON. Its status has to be `status`, which may be a tuple of them.

        With a label, this prints how long the call took.
        """
        began = time.monotonic()
        headers = {"content-type": "application/json"} if body else {}
        if token:
            headers["authorization"] = "Bearer " + token
        self.connection.request(method, path, body and json.dumps(body), headers)
        response = self.connection.getresponse()
        got, reply = response.status, response.read()
        if label:
            print(f"{label}: {time.monotonic() - began:.3f} s, {len(reply)} bytes", flush=True)
        allowed = status if isinstance(status, tuple) else (status,)
        assert got in allowed, (method, path[:40], got, reply[:200])
        return json.loads(reply) if reply else None
