#!/usr/bin/env python3
"""Runs README.md's command for uploading a folder, as it's written there, against the built server."""
import itertools
import json
import os
import shutil
import string
import subprocess
import sys
import textwrap
from pathlib import Path
from urllib.parse import unquote, urlsplit
from urllib.request import ProxyHandler, Request, build_opener

README = Path(__file__).resolve().parent.parent / "README.md"
ADDRESS = "127.0.0.1:" + os.environ["PORT"]
LOGIN = {"name": "ann", "password": "a long password"}


def call(path, body=None, token=None):
    headers = {"content-type": "application/json"}
    if token:
        headers["authorization"] = "Bearer " + token
    request = Request(f"http://{ADDRESS}{path}", body and json.dumps(body).encode(), headers)
    with build_opener(ProxyHandler({})).open(request, timeout=60) as reply:
        return json.load(reply)


def readme_command():
    paragraphs = README.read_text(encoding="utf-8").split("\n\n")
    at = paragraphs.index("To upload every page below the current folder, in bash:")
    return textwrap.dedent(paragraphs[at + 1]).replace("127.0.0.1:8080", ADDRESS)


def upload(names, key):
    """Uploads a folder of these files, and returns the path that a search gives for each."""
    shutil.rmtree("site", ignore_errors=True)
    for number, name in enumerate(names):
        file = Path("site", name)
        file.parent.mkdir(parents=True, exist_ok=True)
        file.write_text(f"<title>{number}</title><p>alpha</p>")

    env = dict(os.environ, KEY=key, no_proxy="*")
    done = subprocess.run(["bash", "-c", readme_command()], cwd="site", env=env, capture_output=True, timeout=120)
    assert done.returncode == 0, (done.stdout, done.stderr[:300])
    assert json.loads(done.stdout)["pages"] == len(names), done.stdout

    shard = call("/shards/alp")
    found = [shard["pages"][shard["places"][place]["page"]] for place in shard["terms"]["alpha"]]
    return {names[int(page["title"])]: page["path"] for page in found}


def check_examples(key):
    names = ["guide/setup.html", "c#.html", "what?.html", "100%.html", "a,b.html", "a=b.html", 'a b;"c".html']
    paths = upload(names, key)
    assert [paths[name] for name in names[:4]] == ["/guide/setup.html", "/c%23.html", "/what%3F.html", "/100%25.html"]
    assert [unquote(paths[name]) for name in names] == ["/" + name for name in names], paths


def check_any_names(key):
    """Tries each pair of signs at the start, middle and end of a name, and in a folder's."""
    special = '%?#,;=" '
    # No path may have a backslash. The longer ones mean something to curl, or in a form.
    signs = [sign for sign in string.punctuation + " é" if sign not in "/\\"] + ["%22", "%0A", "%2F", ";type=", "=@"]
    pairs = [first + second for first, second in itertools.product(signs, repeat=2)]
    names = [name for it in pairs for name in [f"{it}a.html", f"a{it}b{it}.html", f"{it}d{it}/a.html"]]
    names = [name for name in names if not name.startswith(".")]  # As in any glob, those are hidden.

    paths = upload(names, key)
    for name in names:
        link = urlsplit(paths[name] + "#anchor")
        assert (unquote(link.path), link.query, link.fragment) == ("/" + name, "", "anchor"), (name, paths[name])
        assert paths[name] == "/" + name or any(sign in name for sign in special), (name, paths[name])


def main():
    if not shutil.which("bash") or not shutil.which("curl"):
        Path(os.environ["SKIP_FILE"]).write_text("README.md's command needs bash and curl")
        sys.exit(0)

    env = dict(os.environ, ADMIN_NAME=LOGIN["name"], ADMIN_PASSWORD=LOGIN["password"])
    server = subprocess.Popen([os.environ["PROGRAM"]], env=env, stdout=subprocess.PIPE)
    try:
        assert server.stdout.readline().startswith(b"ready"), "the server didn't start"
        token = call("/login", LOGIN)["token"]
        key = call("/keys", {"label": "CI", "password": LOGIN["password"]}, token)["key"]
        check_any_names(key)
        check_examples(key)
    finally:
        server.kill()


main()
