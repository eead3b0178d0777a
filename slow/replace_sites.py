#!/usr/bin/env python3
"""Keeps replacing README.md's large sites, on a server with the memory that it says to allow.

This takes minutes, so the gate doesn't run it. Run it after `stet build`.
"""
import http.client
import itertools
import json
import os
import random
import re
import socket
import string
import subprocess
import tempfile
import time
from pathlib import Path

TOP = Path(__file__).resolve().parent.parent
LOGIN = {"name": "ann", "password": "a long password"}
WEIGHTS = list(itertools.accumulate(1 / rank for rank in range(10, 30_010)))


def setting_for(site):
    readme = (TOP / "README.md").read_text(encoding="utf-8")
    return re.search(f"For {site}, set `STET_MEMORY=(.+?)`", readme)[1]


def draw_vocabulary(rng, shortest, longest):
    return ["".join(rng.choices(string.ascii_lowercase, k=rng.randint(shortest, longest))) for _ in WEIGHTS]


def draw_prose(rng):
    """Returns each page's HTML. As in prose, a few words are most of the text."""
    vocabulary = draw_vocabulary(rng, 2, 9)

    def words(count):
        return " ".join(rng.choices(vocabulary, cum_weights=WEIGHTS, k=count))

    return [
        f"<title>{words(3)}</title>" + "".join(f'<h2 id="s{n}">{words(3)}</h2><p>{words(122)}</p>' for n in range(8))
        for _ in range(10_000)
    ]


def draw_names(rng):
    """Returns each page's HTML, with 100,000 different names among them and about 60 MiB of text."""
    parts = draw_vocabulary(rng, 3, 8)
    drawn = (rng.choices(parts, cum_weights=WEIGHTS, k=rng.randint(2, 4)) for _ in range(100_000))
    vocabulary = [first + "".join(part.title() for part in rest) for first, *rest in drawn]

    def names(count):
        return " ".join(rng.choices(vocabulary, k=count))

    return [f'<title>{names(1)}</title><h2 id="s">{names(1)}</h2><p>{names(34)}</p>' for _ in range(100_000)]


class Server:
    def __init__(self, setting, data):
        self.setting, self.data = setting, data

    def start(self):
        with socket.socket() as probe:
            probe.bind(("127.0.0.1", 0))
            self.port = probe.getsockname()[1]
        env = dict(os.environ, PORT=str(self.port), DATA=self.data, STET_MEMORY=self.setting)
        env.update(ADMIN_NAME=LOGIN["name"], ADMIN_PASSWORD=LOGIN["password"])
        self.process = subprocess.Popen([os.environ.get("PROGRAM", TOP / "tmp/main")], env=env, stdout=subprocess.PIPE)
        assert self.process.stdout.readline().startswith(b"ready"), "the server didn't start"

    def kill(self):
        self.process.kill()
        self.process.wait()

    def call(self, method, path, body, token=None, content_type="application/json"):
        headers = {"content-type": content_type}
        if token:
            headers["authorization"] = "Bearer " + token
        connection = http.client.HTTPConnection("127.0.0.1", self.port, timeout=300)
        connection.request(method, path, body, headers)
        reply = connection.getresponse()
        content = reply.read()
        connection.close()
        assert reply.status in (200, 201), (self.setting, reply.status, content)
        return json.loads(content)

    def upload(self, pages, key):
        start = '--B\r\nContent-Disposition: form-data; name="/{}.html"; filename="page"\r\n\r\n'
        body = "".join(f"{start.format(number)}{html}\r\n" for number, html in enumerate(pages)) + "--B--\r\n"
        began = time.monotonic()
        summary = self.call("PUT", "/pages", body.encode(), key, "multipart/form-data; boundary=B")
        print(f"{self.setting}: {time.monotonic() - began:.0f} s: {summary}", flush=True)
        assert summary["pages"] == len(pages)


def keep_replacing(site, draw):
    rng = random.Random(1)
    with tempfile.TemporaryDirectory() as data:
        server = Server(setting_for(site), data)
        try:
            server.start()
            token = server.call("POST", "/login", json.dumps(LOGIN))["token"]
            key = server.call("POST", "/keys", json.dumps({"label": "CI", "password": LOGIN["password"]}), token)["key"]
            pages = draw(rng)
            for removed in range(3):
                server.upload(pages[: len(pages) - removed], key)

            # Changing every page takes more memory, and so does an upload just after a start.
            for restarts in [False, False, True, False, True]:
                if restarts:
                    server.kill()
                    server.start()
                server.upload(draw(rng), key)
        finally:
            server.kill()


keep_replacing("10,000 pages of 1,000 words", draw_prose)
keep_replacing("100,000 pages with nothing but camelCase names", draw_names)
