#!/usr/bin/env python3
"""Runs the built server on a site that's near the quota for text, with readers during a rebuild."""
import gzip
import http.client
import itertools
import json
import os
import random
import subprocess
import time
from concurrent.futures import ThreadPoolExecutor

PAGES, SECTIONS, SECTION_WORDS = 8000, 8, 140
LOGIN = {"name": "ann", "password": "a long password"}


def start():
    env = dict(os.environ, ADMIN_NAME=LOGIN["name"], ADMIN_PASSWORD=LOGIN["password"])
    server = subprocess.Popen([os.environ["PROGRAM"]], env=env, stdout=subprocess.PIPE)
    assert server.stdout.readline().startswith(b"ready"), "the server didn't start"
    return server


def call(method, path, body=None, token=None, content_type="application/json"):
    headers = {"content-type": content_type, "accept-encoding": "gzip"}
    if token:
        headers["authorization"] = "Bearer " + token
    connection = http.client.HTTPConnection("127.0.0.1", int(os.environ["PORT"]), timeout=300)
    connection.request(method, path, body, headers)
    reply = connection.getresponse()
    content = reply.read()
    connection.close()
    assert reply.status in (200, 201), (path, reply.status, content)
    if reply.getheader("content-encoding") == "gzip":
        return json.loads(gzip.decompress(content))
    assert len(content) < 1024, f"{path} wasn't compressed"
    return json.loads(content)


def make_site():
    """Returns each page's sections, as lists of words. As in prose, a few words are most of the text."""
    rng = random.Random(1)
    vocabulary = ["".join(rng.choices("etaoinshrdlucmpf", k=rng.randint(2, 10))) for _ in range(30_000)]
    weights = list(itertools.accumulate(1 / rank for rank in range(10, 10 + len(vocabulary))))
    return {
        f"/docs/{page}.html": [rng.choices(vocabulary, cum_weights=weights, k=SECTION_WORDS) for _ in range(SECTIONS)]
        for page in range(PAGES)
    }


def upload(site, key):
    parts = []
    for path, sections in site.items():
        html = "".join(f'<h2 id="s{n}">{words[0]}</h2><p>{" ".join(words[1:])}</p>' for n, words in enumerate(sections))
        parts.append(f'--B\r\nContent-Disposition: form-data; name="{path}"; filename="page"\r\n\r\n{html}\r\n')
    body = ("".join(parts) + "--B--\r\n").encode()
    began = time.monotonic()
    summary = call("PUT", "/pages", body, key, "multipart/form-data; boundary=B")
    print(f"{len(body) >> 20} MiB in {time.monotonic() - began:.1f} s: {summary}")
    assert summary["pages"] == len(site)
    return summary["build"]


def scan(site, key):
    """Returns the links that each term of a shard should find, worked out without an index."""
    links = {}
    for path, sections in site.items():
        for n, words in enumerate(sections):
            for word in [word for word in words if word[:3] == key]:
                for size in range(3, len(word) + 1):
                    links.setdefault(word[:size], set()).add(f"{path}#s{n}")
    return {term: sorted(found) for term, found in links.items()}


def fetch(key):
    """Returns the build that a shard names, and the links that each of its terms finds."""
    shard = call("GET", "/shards/" + key)
    assert shard["scores"].keys() == shard["terms"].keys()
    for term, scores in shard["scores"].items():
        assert len(scores) == len(shard["terms"][term]) and scores == sorted(scores, reverse=True)
    links = [shard["pages"][place["page"]]["path"] + "#" + place["anchor"] for place in shard["places"]]
    return shard["build"], {term: sorted(links[n] for n in found) for term, found in shard["terms"].items()}


def main():
    whole = make_site()
    half = dict(list(whole.items())[::2])
    of_whole, of_half = scan(whole, "eta"), scan(half, "eta")
    assert of_half and of_half != of_whole

    server = start()
    try:
        token = call("POST", "/login", json.dumps(LOGIN))["token"]
        key = call("POST", "/keys", json.dumps({"label": "CI", "password": LOGIN["password"]}), token)["key"]
        first = (upload(whole, key), of_whole)
        assert fetch("eta") == first

        # The pages are really on the disk, and give the same build.
        server.kill()
        server.wait()
        server = start()
        assert fetch("eta") == first

        with ThreadPoolExecutor(5) as pool:
            uploading = pool.submit(upload, half, key)

            def read():
                seen = []
                while not uploading.done():
                    shard = fetch("eta")
                    if shard not in seen:
                        seen.append(shard)
                return seen

            readers = [pool.submit(read) for _ in range(4)]
            second = (uploading.result(), of_half)
            for reader in readers:
                assert reader.result() in ([first], [first, second]), "a reader got a mixed or an older shard"

        assert fetch("eta") == second
        server.terminate()
        assert server.wait(30) == 0, "the server didn't stop cleanly"
    finally:
        server.kill()


main()
