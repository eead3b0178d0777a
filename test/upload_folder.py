#!/usr/bin/env python3
"""Runs README.md's command for uploading a folder, as it's written there, against the built server."""
import itertools
import json
import os
import shutil
import string
import subprocess
import sys
import tempfile
import textwrap
from pathlib import Path
from urllib.parse import unquote, urlsplit
from urllib.request import ProxyHandler, Request, build_opener

README = Path(__file__).resolve().parent.parent / "README.md"
ADDRESS = "127.0.0.1:" + os.environ["PORT"]
LOGIN = {"name": "ann", "password": "a long password"}


def call(path, body=None, token=None):
    headers = {"content-type": "application/json"}
    if token:
        headers["authorization"] = "Bearer " + token
    request = Request(f"http://{ADDRESS}{path}", body and json.dumps(body).encode(), headers)
    with build_opener(ProxyHandler({})).open(request, timeout=60) as reply:
        return json.load(reply)


def readme_command():
    paragraphs = README.read_text(encoding="utf-8").split("\n\n")
    at = paragraphs.index("To upload every page below the current folder, in bash:")
    return textwrap.dedent(paragraphs[at + 1]).replace("127.0.0.1:8080", ADDRESS)


def make_site(names, links=()):
    """Returns a new folder with these files, titled by their positions, and these links to their targets."""
    site = Path(tempfile.mkdtemp(dir="."), "site")
    site.mkdir()
    for number, name in enumerate(names):
        (site / name).parent.mkdir(parents=True, exist_ok=True)
        (site / name).write_text(f"<title>{number}</title><p>alpha</p>")
    for name, target in links:
        (site / name).symlink_to(target)
    return site


def run_command(site, key):
    env = dict(os.environ, KEY=key, no_proxy="*")
    return subprocess.run(["bash", "-c", readme_command()], cwd=site, env=env, capture_output=True, timeout=120)


def upload_site(site, key):
    """Returns each path that a search then finds, with the position of its file."""
    done = run_command(site, key)
    assert done.returncode == 0, (done.stdout, done.stderr[:300])

    shard = call("/shards/alp")
    found = [shard["pages"][shard["places"][place]["page"]] for place in shard["terms"]["alpha"]]
    assert json.loads(done.stdout)["pages"] == len(found), done.stdout
    return {page["path"]: int(page["title"]) for page in found}


def expect_failure(site, key):
    before = call("/build")
    done = run_command(site, key)
    assert done.returncode != 0 and call("/build") == before, (done.stdout, done.stderr[:300])


def upload(names, key):
    """Uploads a folder of these files, and returns the path that a search gives for each."""
    found = upload_site(make_site(names), key)
    assert len(found) == len(names), (len(found), len(names))
    return {names[number]: path for path, number in found.items()}


def check_examples(key):
    names = ["guide/setup.html", "c#.html", "what?.html", "100%.html", "a,b.html", "a=b.html", 'a b;"c".html']
    paths = upload(names, key)
    assert [paths[name] for name in names[:4]] == ["/guide/setup.html", "/c%23.html", "/what%3F.html", "/100%25.html"]
    assert [unquote(paths[name]) for name in names] == ["/" + name for name in names], paths


def check_dots_and_links(key):
    names = ["index.html", ".NET/intro.html", "Widget/.ctor.html", "old.html/c.html", "../v2/a.html", "../v2/sub/b.html"]
    found = upload_site(make_site(names, [("Widget/up", ".."), ("latest", "../v2")]), key)
    assert list(found) == [
        "/.NET/intro.html",
        "/Widget/.ctor.html",
        "/index.html",
        "/latest/a.html",
        "/latest/sub/b.html",
        "/old.html/c.html",
    ], found


def check_missing_pages(key):
    expect_failure(make_site([]), key)
    expect_failure(make_site(["index.html"], [("lost.html", "nothing")]), key)


def check_any_names(key):
    """Tries each pair of signs at the start, middle and end of a name, and in a folder's."""
    special = '%?#,;=" '
    # No path may have a backslash. The longer ones mean something to curl, or in a form.
    signs = [sign for sign in string.punctuation + " é" if sign not in "/\\"] + ["%22", "%0A", "%2F", ";type=", "=@"]
    pairs = [first + second for first, second in itertools.product(signs, repeat=2)]
    names = [name for it in pairs for name in [f"{it}a.html", f"a{it}b{it}.html", f"{it}d{it}/a.html"]]
    names = [name for name in names if not name.startswith(".")]  # As in any glob, those are hidden.

    paths = upload(names, key)
    for name in names:
        link = urlsplit(paths[name] + "#anchor")
        assert (unquote(link.path), link.query, link.fragment) == ("/" + name, "", "anchor"), (name, paths[name])
        assert paths[name] == "/" + name or any(sign in name for sign in special), (name, paths[name])


def main():
    if not shutil.which("bash") or not shutil.which("curl"):
        Path(os.environ["SKIP_FILE"]).write_text("README.md's command needs bash and curl")
        sys.exit(0)

    env = dict(os.environ, ADMIN_NAME=LOGIN["name"], ADMIN_PASSWORD=LOGIN["password"])
    server = subprocess.Popen([os.environ["PROGRAM"]], env=env, stdout=subprocess.PIPE)
    try:
        assert server.stdout.readline().startswith(b"ready"), "the server didn't start"
        token = call("/login", LOGIN)["token"]
        key = call("/keys", {"label": "CI", "password": LOGIN["password"]}, token)["key"]
        check_any_names(key)
        check_examples(key)
        check_dots_and_links(key)
        check_missing_pages(key)
    finally:
        server.kill()


main()
