#!/usr/bin/env python3
"""Runs README.md's first example as it's written there, but on a free port and with the server already built."""
import json
import os
import re
import shutil
import subprocess
import sys
from pathlib import Path

from built_server import README

# This stands in for `stet build`, and stops the server as README.md says to.
PRELUDE = """
stet() { [[ $* == build ]] && mkdir -p tmp && ln -s "$PROGRAM" tmp/main; }
trap 'kill $!' EXIT
"""


def first_block(language):
    return re.search(f"```{language}\n(.*?)```", README, re.DOTALL)[1]


def main():
    if not all(shutil.which(it) for it in ["bash", "curl", "jq"]):
        Path(os.environ["SKIP_FILE"]).write_text("README.md's first example needs bash, curl and jq")
        sys.exit(0)

    example = first_block("sh").replace("127.0.0.1:8080", "127.0.0.1:" + os.environ["PORT"])
    command = ["bash", "-euo", "pipefail", "-c", PRELUDE + example]
    done = subprocess.run(command, env=dict(os.environ, no_proxy="*"), stdout=subprocess.PIPE, timeout=120)
    assert done.returncode == 0, done.stdout
    assert json.loads(done.stdout.splitlines()[-1]) == json.loads(first_block("json")), done.stdout


main()
