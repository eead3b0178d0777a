#!/usr/bin/env python3
"""Runs README.md's command for uploading a folder, as it's written there, against the built server."""
import itertools
import json
import os
import random
import shutil
import string
import subprocess
import sys
import tempfile
import textwrap
from pathlib import Path
from urllib.parse import unquote, urlsplit

from built_server import ADMIN, README, Server

# Root can read any file, unless it gives up that power.
SHELL = ["setpriv", "--bounding-set=-dac_override,-dac_read_search", "bash"] if os.geteuid() == 0 else ["bash"]


def readme_command(address):
    paragraphs = README.split("\n\n")
    at = paragraphs.index("To upload every page below the current folder, in bash:")
    return textwrap.dedent(paragraphs[at + 1]).replace("127.0.0.1:8080", address)


def make_site(names, links=()):
    """Returns a new folder with these files, titled by their positions, and these links to their targets."""
    site = Path(tempfile.mkdtemp(dir="."), "site")
    site.mkdir()
    for number, name in enumerate(names):
        (site / name).parent.mkdir(parents=True, exist_ok=True)
        (site / name).write_text(f"<title>{number}</title><p>alpha</p>")
    for name, target in links:
        (site / name).symlink_to(target)
    return site


def run_command(site, server, key):
    env = dict(os.environ, KEY=key, no_proxy="*")
    command = [*SHELL, "-c", readme_command(server.address)]
    return subprocess.run(command, cwd=site, env=env, capture_output=True, timeout=120)


def upload_site(site, server, key):
    """Returns each path that a search then finds, with the position of its file."""
    done = run_command(site, server, key)
    assert done.returncode == 0, (done.stdout, done.stderr[:300])

    shard = server.shard_for("alpha")
    found = [shard["pages"][shard["places"][place]["page"]] for place in shard["terms"]["alpha"]]
    assert json.loads(done.stdout)["pages"] == len(found), done.stdout
    return {page["path"]: int(page["title"]) for page in found}


def expect_failure(site, server, key):
    before = server.call("GET", "/build")
    done = run_command(site, server, key)
    assert done.returncode != 0 and server.call("GET", "/build") == before, (done.stdout, done.stderr[:300])


def upload(names, server, key):
    """Uploads a folder of these files, and returns the path that a search gives for each."""
    found = upload_site(make_site(names), server, key)
    assert len(found) == len(names), (len(found), len(names))
    return {names[number]: path for path, number in found.items()}


def check_examples(server, key):
    names = ["guide/setup.html", "c#.html", "what?.html", "100%.html", "a,b.html", "a=b.html", 'a b;"c".html']
    paths = upload(names, server, key)
    assert [paths[name] for name in names[:4]] == ["/guide/setup.html", "/c%23.html", "/what%3F.html", "/100%25.html"]
    assert [unquote(paths[name]) for name in names] == ["/" + name for name in names], paths


def check_dots_and_links(server, key):
    names = ["index.html", ".NET/intro.html", "Widget/.ctor.html", "old.html/c.html", "../v2/a.html", "../v2/sub/b.html"]
    found = upload_site(make_site(names, [("Widget/up", ".."), ("latest", "../v2")]), server, key)
    assert list(found) == [
        "/.NET/intro.html",
        "/Widget/.ctor.html",
        "/index.html",
        "/latest/a.html",
        "/latest/sub/b.html",
        "/old.html/c.html",
    ], found


def check_links_above_and_to_nothing(server, key):
    site = make_site(["index.html", "../other.html"], [("top", ".."), ("latest", "nothing")])
    found = upload_site(site, server, key)
    assert list(found) == ["/index.html", "/top/other.html"], found


def check_missing_pages(server, key):
    expect_failure(make_site([]), server, key)
    expect_failure(make_site(["index.html"], [("lost.html", "nothing")]), server, key)


def check_any_names(server, key):
    """Tries each pair of signs at the start, middle and end of a name, and in a folder's."""
    special = '%?#,;=" '
    # No path may have a backslash. The longer ones mean something to curl, or in a form.
    signs = [sign for sign in string.punctuation + " é" if sign not in "/\\"] + ["%22", "%0A", "%2F", ";type=", "=@"]
    pairs = [first + second for first, second in itertools.product(signs, repeat=2)]
    names = [name for it in pairs for name in [f"{it}a.html", f"a{it}b{it}.html", f"{it}d{it}/a.html"]]

    paths = upload(names, server, key)
    for name in names:
        link = urlsplit(paths[name] + "#anchor")
        assert (unquote(link.path), link.query, link.fragment) == ("/" + name, "", "anchor"), (name, paths[name])
        assert paths[name] == "/" + name or any(sign in name for sign in special), (name, paths[name])


def draw_folder(rng, path, depth, folders):
    """Makes a folder, and returns its entries by name. A file is True, and a folder is its own entries."""
    path.mkdir()
    entries = {}
    folders.append((path, entries))
    for name in rng.sample(["a", ".b", "..c", "a.html", ".b.html", ".html", "-d.html", "*.html", "e.htm"], rng.randint(0, 4)):
        if depth < 2 and rng.random() < 0.4:
            entries[name] = draw_folder(rng, path / name, depth + 1, folders)
        else:
            (path / name).write_text("<title>0</title><p>alpha</p>")
            entries[name] = True
    return entries


def add_obstacle(rng, folder, locked):
    """Adds a page or a folder that can't be uploaded."""
    kind = rng.choice(["lost", "loop", "pipe", "name", "page", "folder", "behind"])
    if kind in ("lost", "loop"):
        (folder / "x.html").symlink_to("nothing" if kind == "lost" else "x.html")
    elif kind == "pipe":
        os.mkfifo(folder / "x.html")
    elif kind == "name":
        (folder / rng.choice(["x\\y.html", "x\ny.html", "x\ry.html", "x\ty.html"])).write_text("alpha")
    elif kind == "page":
        (folder / "x.html").touch(mode=0)
    elif kind == "folder":
        (folder / "x").mkdir(mode=rng.choice([0, 0o100, 0o400]))
    else:
        (folder / "x").symlink_to(locked / "inner")


def paths_below(entries, prefix, around):
    """Lists the path of each page below a folder, and None for each obstacle. A link to one `around` it is skipped."""
    if any(entries is outer for outer in around):
        return []
    paths = []
    for name, entry in entries.items():
        if isinstance(entry, dict):
            paths += paths_below(entry, f"{prefix}/{name}", around + [entries])
        elif entry is None:
            paths.append(None)
        elif name.endswith(".html"):
            paths.append(f"{prefix}/{name}")
    return paths


def check_any_folders(server, key):
    """Draws a site and a folder beside it, with links between them, and sometimes an obstacle in either."""
    for seed in range(150):
        rng, top, folders = random.Random(seed), Path(tempfile.mkdtemp(dir=".")).resolve(), []
        site = draw_folder(rng, top / "site", 0, folders)
        draw_folder(rng, top / "beside", 1, folders)
        (top / "page").write_text("<title>0</title><p>alpha</p>")
        (top / "locked/inner").mkdir(parents=True)
        (top / "locked").chmod(0)

        for name in rng.sample(["up", ".up", "link.html", "latest"], rng.randint(0, 4)):
            path, entries = rng.choice(folders)
            target, entries[name] = rng.choice(folders + [(top / "page", True)])
            (path / name).symlink_to(os.path.relpath(target, path))
        (rng.choice(folders)[0] / "lost.png").symlink_to("nothing")
        if rng.random() < 0.4:
            path, entries = rng.choice(folders)
            add_obstacle(rng, path, top / "locked")
            entries["x"] = None

        expected = paths_below(site, "", [])
        try:
            if not expected or None in expected:
                expect_failure(top / "site", server, key)
            else:
                found = upload_site(top / "site", server, key)
                assert sorted(found) == sorted(expected), (found, expected)
        except AssertionError as problem:
            raise AssertionError(f"seed {seed}: {problem}") from None
        finally:
            subprocess.run(["chmod", "-R", "u+rwx", top], check=True)


def main():
    if not all(shutil.which(it) for it in [SHELL[0], "bash", "curl"]):
        Path(os.environ["SKIP_FILE"]).write_text("README.md's command needs bash and curl, and as root this needs setpriv")
        sys.exit(0)

    with Server(ADMIN) as server:
        key = server.make_key()
        check_any_folders(server, key)
        check_any_names(server, key)
        check_examples(server, key)
        check_dots_and_links(server, key)
        check_links_above_and_to_nothing(server, key)
        check_missing_pages(server, key)


main()
