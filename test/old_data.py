#!/usr/bin/env python3
"""Starts the built server on a data folder that was saved before shards had parts or scores."""
import json
import os
import subprocess
import tarfile
from pathlib import Path
from urllib.request import ProxyHandler, Request, build_opener

# It has the `files_site` of src/scenes/ranking.tests. That server sent the shard `fil` with this tag.
OLD_DATA = Path(__file__).resolve().parent / "data" / "before_scores.tgz"
OLD_TAG = 'W/"a3026da3ab99533417dc421f"'


def fetch(key):
    request = Request(f"{os.environ['URL']}/shards/{key}", headers={"if-none-match": OLD_TAG})
    with build_opener(ProxyHandler({})).open(request, timeout=60) as reply:
        return json.load(reply)


def scored(term):
    shard = fetch(term[:3])
    links = [shard["pages"][place["page"]]["path"] + "#" + place["anchor"] for place in shard["places"]]
    return [f"{links[number]} {score}" for number, score in zip(shard["terms"][term], shard["scores"][term])]


def main():
    with tarfile.open(OLD_DATA) as archive:
        archive.extractall("data")

    server = subprocess.Popen([os.environ["PROGRAM"]], stdout=subprocess.PIPE)
    try:
        assert server.stdout.readline().startswith(b"ready"), "the server didn't start"
        assert scored("file") == ["/a# 699", "/a#file 599", "/a#read 449", "/b# 209"]
        assert scored("fil") == ["/a# 699", "/a#file 399", "/a#read 349", "/b# 9"]
        assert scored("readfile") == ["/a#read 549"]
        assert fetch("zzz")["scores"] == {}
    finally:
        server.kill()


main()
