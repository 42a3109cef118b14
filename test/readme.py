#!/usr/bin/env python3
"""Runs README.md's example, and checks that it prints what its comments say."""
import os, pathlib, shutil, subprocess, sys
from server import ADMIN, URL, pin_to_noon, serving

if not (shutil.which("curl") and shutil.which("jq")):
    pathlib.Path(os.environ["SKIP_FILE"]).write_text("the example needs curl and jq")
    sys.exit()

readme = (pathlib.Path(__file__).resolve().parent.parent / "README.md").read_text()
example = readme.split("```sh\n")[1].split("```")[0]
shown = [line[3:] for line in example.splitlines() if line.startswith("#> ")]

pin_to_noon()
with serving():
    printed = subprocess.check_output(
        ["sh", "-ec", example.replace("http://127.0.0.1:8080", URL)],
        env={**os.environ, "ADMIN_TOKEN": ADMIN}, text=True)

assert shown and printed.splitlines() == shown, printed
