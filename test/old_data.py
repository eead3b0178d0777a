#!/usr/bin/env python3
"""Starts the built server on a data folder that was saved before shards had parts or scores."""
import tarfile

from built_server import TOP, Server, links_in

# It has the `files_site` of src/scenes/ranking.tests. That server sent the shard `fil` with this tag.
OLD_DATA = TOP / "test/data/before_scores.tgz"
OLD_TAG = {"if-none-match": 'W/"a3026da3ab99533417dc421f"'}


def scored(server, term):
    shard = server.shard_for(term, OLD_TAG)
    return [f"{link} {score}" for link, score in zip(links_in(shard, term), shard["scores"][term])]


def main():
    with tarfile.open(OLD_DATA) as archive:
        archive.extractall("data")

    with Server(settings={}) as server:
        assert scored(server, "file") == ["/a# 699", "/a#file 599", "/a#read 449", "/b# 209"]
        assert scored(server, "fil") == ["/a# 699", "/a#file 399", "/a#read 349", "/b# 9"]
        assert scored(server, "readfile") == ["/a#read 549"]
        assert server.shard_for("zzz", OLD_TAG)["scores"] == {}


main()
