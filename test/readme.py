#!/usr/bin/env python3
# Runs the example at the top of README.md, and expects the receipt that it shows.
import os
import pathlib
import re
import subprocess

readme = (pathlib.Path(__file__).resolve().parent.parent / "README.md").read_text(encoding="utf-8")
_build, commands = re.findall(r"```sh\n(.*?)```", readme, re.DOTALL)
[receipt] = re.findall(r"```text\n(.*?)```", readme, re.DOTALL)

os.chdir(os.environ["DATA"])  # An empty folder.
os.mkdir("tmp")
os.symlink(os.environ["PROGRAM"], "tmp/nailprice")  # It's built already.

printed = subprocess.run(["sh", "-ec", commands], stdout=subprocess.PIPE, check=True, timeout=60)
assert printed.stdout.decode() == receipt, printed.stdout.decode()
