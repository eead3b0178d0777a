#!/usr/bin/env python3
"""Runs the built server on a site that's near the quota for text, with readers during a rebuild."""
import itertools
import random
from concurrent.futures import ThreadPoolExecutor

from built_server import ADMIN, Server, links_in

PAGES, SECTIONS, SECTION_WORDS = 8000, 8, 140


def make_site():
    """Returns each page's sections, as lists of words. As in prose, a few words are most of the text."""
    rng = random.Random(1)
    vocabulary = ["".join(rng.choices("etaoinshrdlucmpf", k=rng.randint(2, 10))) for _ in range(30_000)]
    weights = list(itertools.accumulate(1 / rank for rank in range(10, 10 + len(vocabulary))))
    return {
        f"/docs/{page}.html": [rng.choices(vocabulary, cum_weights=weights, k=SECTION_WORDS) for _ in range(SECTIONS)]
        for page in range(PAGES)
    }


def pages_of(site):
    """Returns each page's HTML by its path."""
    return {
        path: "".join(f'<h2 id="s{n}">{words[0]}</h2><p>{" ".join(words[1:])}</p>' for n, words in enumerate(sections))
        for path, sections in site.items()
    }


def scan(site, key):
    """Returns the links that each term of a shard should find, worked out without an index."""
    links = {}
    for path, sections in site.items():
        for n, words in enumerate(sections):
            for word in [word for word in words if word[:3] == key]:
                for size in range(3, len(word) + 1):
                    links.setdefault(word[:size], set()).add(f"{path}#s{n}")
    return {term: sorted(found) for term, found in links.items()}


def fetch(server, key):
    """Returns the build that a shard names, and the links that each of its terms finds."""
    shard = server.shard_for(key)
    assert shard["scores"].keys() == shard["terms"].keys()
    for term, scores in shard["scores"].items():
        assert len(scores) == len(shard["terms"][term]) and scores == sorted(scores, reverse=True)
    return shard["build"], {term: sorted(links_in(shard, term)) for term in shard["terms"]}


def main():
    whole = make_site()
    half = dict(list(whole.items())[::2])
    of_whole, of_half = scan(whole, "eta"), scan(half, "eta")
    assert of_half and of_half != of_whole

    with Server(ADMIN, timeout=300, accepts_gzip=True) as server:
        key = server.make_key()
        first = (server.upload(pages_of(whole), key), of_whole)
        assert fetch(server, "eta") == first

        # The pages are really on the disk, and give the same build.
        server.kill()
        server.start()
        assert fetch(server, "eta") == first

        with ThreadPoolExecutor(5) as pool:
            uploading = pool.submit(server.upload, pages_of(half), key)

            def read():
                seen = []
                while not uploading.done():
                    shard = fetch(server, "eta")
                    if shard not in seen:
                        seen.append(shard)
                return seen

            readers = [pool.submit(read) for _ in range(4)]
            second = (uploading.result(), of_half)
            for reader in readers:
                assert reader.result() in ([first], [first, second]), "a reader got a mixed or an older shard"

        assert fetch(server, "eta") == second
        server.process.terminate()
        assert server.process.wait(30) == 0, "the server didn't stop cleanly"


main()
