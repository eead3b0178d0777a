#!/usr/bin/env python3
"""Keeps replacing README.md's large sites, on a server with the memory that it says to allow.

This takes minutes, so the gate doesn't run it. Run it after `stet build`.
"""
import itertools
import random
import re
import socket
import string
import sys
import tempfile
from pathlib import Path

sys.path.append(str(Path(__file__).resolve().parent.parent / "test"))
from built_server import ADMIN, README, Server

WEIGHTS = list(itertools.accumulate(1 / rank for rank in range(10, 30_010)))


def setting_for(site):
    return re.search(f"For {site}, set `STET_MEMORY=(.+?)`", README)[1]


def draw_vocabulary(rng, shortest, longest):
    return ["".join(rng.choices(string.ascii_lowercase, k=rng.randint(shortest, longest))) for _ in WEIGHTS]


def draw_prose(rng):
    """Returns each page's HTML. As in prose, a few words are most of the text."""
    vocabulary = draw_vocabulary(rng, 2, 9)

    def words(count):
        return " ".join(rng.choices(vocabulary, cum_weights=WEIGHTS, k=count))

    return [
        f"<title>{words(3)}</title>" + "".join(f'<h2 id="s{n}">{words(3)}</h2><p>{words(122)}</p>' for n in range(8))
        for _ in range(10_000)
    ]


def draw_names(rng):
    """Returns each page's HTML, with 100,000 different names among them and about 60 MiB of text."""
    parts = draw_vocabulary(rng, 3, 8)
    drawn = (rng.choices(parts, cum_weights=WEIGHTS, k=rng.randint(2, 4)) for _ in range(100_000))
    vocabulary = [first + "".join(part.title() for part in rest) for first, *rest in drawn]

    def names(count):
        return " ".join(rng.choices(vocabulary, k=count))

    return [f'<title>{names(1)}</title><h2 id="s">{names(1)}</h2><p>{names(34)}</p>' for _ in range(100_000)]


def free_port():
    with socket.socket() as probe:
        probe.bind(("127.0.0.1", 0))
        return probe.getsockname()[1]


def by_path(pages):
    return {f"/{number}.html": html for number, html in enumerate(pages)}


def keep_replacing(site, draw):
    rng, memory = random.Random(1), setting_for(site)
    print(f"{site}, with {memory}:", flush=True)
    with tempfile.TemporaryDirectory() as data:
        settings = dict(ADMIN, PORT=str(free_port()), DATA=data, STET_MEMORY=memory)
        with Server(settings, timeout=300) as server:
            key = server.make_key()
            pages = draw(rng)
            for removed in range(3):
                server.upload(by_path(pages[: len(pages) - removed]), key)

            # Changing every page takes more memory, and so does an upload just after a start.
            for restarts in [False, False, True, False, True]:
                if restarts:
                    server.kill()
                    server.start()
                server.upload(by_path(draw(rng)), key)


keep_replacing("10,000 pages of 1,000 words", draw_prose)
keep_replacing("100,000 pages with nothing but camelCase names", draw_names)
