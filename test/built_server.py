"""Runs the built server and calls it, for the Python scripts here and in slow/."""
import gzip
import http.client
import json
import os
import subprocess
import time
from pathlib import Path

TOP = Path(__file__).resolve().parent.parent
README = (TOP / "README.md").read_text(encoding="utf-8")
PROGRAM = os.environ.get("PROGRAM", TOP / "tmp/main")
ADMIN = {"ADMIN_NAME": "ann", "ADMIN_PASSWORD": "a long password"}


class Server:
    """Runs for the length of a `with` block. `settings` are added to this script's environment.

    If the calls accept gzip, each reply of 1,024 bytes or more has to be compressed.
    """

    def __init__(self, settings, timeout=60, accepts_gzip=False):
        self.env = {**os.environ, **settings}
        self.address = "127.0.0.1:" + self.env["PORT"]
        self.timeout = timeout
        self.accepts_gzip = accepts_gzip

    def __enter__(self):
        self.start()
        return self

    def __exit__(self, *_):
        self.kill()

    def start(self):
        self.process = subprocess.Popen([PROGRAM], env=self.env, stdout=subprocess.PIPE)
        if not self.process.stdout.readline().startswith(b"ready"):
            self.kill()
            raise AssertionError("the server didn't start")

    def kill(self):
        self.process.kill()
        self.process.wait()

    def call(self, method, path, body=None, token=None, headers=()):
        """Returns the reply's JSON. Its status has to be 200 or 201."""
        headers = {"content-type": "application/json", **dict(headers)}
        if token:
            headers["authorization"] = "Bearer " + token
        if self.accepts_gzip:
            headers["accept-encoding"] = "gzip"

        connection = http.client.HTTPConnection(self.address, timeout=self.timeout)
        connection.request(method, path, body, headers)
        reply = connection.getresponse()
        content = reply.read()
        connection.close()

        assert reply.status in (200, 201), (path, reply.status, content)
        if self.accepts_gzip:
            if reply.getheader("content-encoding") == "gzip":
                return json.loads(gzip.decompress(content))
            assert len(content) < 1024, f"{path} wasn't compressed"
        return json.loads(content)

    def make_key(self):
        """Logs in as ADMIN, and returns a new key for a build job."""
        name, password = ADMIN["ADMIN_NAME"], ADMIN["ADMIN_PASSWORD"]
        token = self.call("POST", "/login", json.dumps({"name": name, "password": password}))["token"]
        return self.call("POST", "/keys", json.dumps({"label": "CI", "password": password}), token)["key"]

    def upload(self, pages, key):
        """Returns the new build's id. `pages` has each page's HTML by its path."""
        start = '--B\r\nContent-Disposition: form-data; name="{}"; filename="page"\r\n\r\n'
        form = ("".join(f"{start.format(path)}{html}\r\n" for path, html in pages.items()) + "--B--\r\n").encode()
        began = time.monotonic()
        summary = self.call("PUT", "/pages", form, key, {"content-type": "multipart/form-data; boundary=B"})
        print(f"{len(form) >> 20} MiB in {time.monotonic() - began:.1f} s: {summary}", flush=True)
        assert summary["pages"] == len(pages)
        return summary["build"]

    def shard_for(self, term, headers=()):
        return self.call("GET", "/shards/" + term[:3], headers=headers)


def links_in(shard, term):
    """Returns the links that a term finds, best first."""
    places = [shard["places"][number] for number in shard["terms"][term]]
    return [shard["pages"][place["page"]]["path"] + "#" + place["anchor"] for place in places]
