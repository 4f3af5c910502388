#!/usr/bin/env python3
# Runs the first example of README.md with the built tool, and expects it to print what's shown.
import os
import pathlib
import re
import subprocess

from harness import expect

project = pathlib.Path(__file__).resolve().parent.parent
commands, shown = re.findall(r"^```\w*\n(.*?)^```", (project / "README.md").read_text(), re.M | re.S)[:2]

os.symlink(project / "demo", "demo")
script = commands.replace("tmp/main", '"$PROGRAM"').replace("8080", os.environ["PORT"])
env = os.environ | {"TMPDIR": os.getcwd()}
run = subprocess.run(["sh", "-c", script], env=env, stdout=subprocess.PIPE, stderr=subprocess.STDOUT, text=True, timeout=60)

# On a slow machine, some of the wait has passed by the time that it's printed.
expect(re.sub(r"waiting [12]s", "waiting 3s", run.stdout), shown)
