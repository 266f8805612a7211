#!/usr/bin/env python3
# Runs the commands that README.md shows after a `$`, and compares what they print with the page.
import os
import pathlib
import re
import signal
import subprocess

from helpers import PROGRAM

project = pathlib.Path(__file__).resolve().parent.parent
os.symlink(project / "example", "example")

examples = re.findall(r"^    \$ (.*)\n((?:    [^$].*\n)*)", (project / "README.md").read_text(), re.MULTILINE)
script = "\n".join(command for command, _ in examples)
script = script.replace("out/workout-sync", f"'{PROGRAM}'").replace("8321", os.environ["PORT"])
shown = [line.removeprefix("    ") for _, output in examples for line in output.splitlines()]
assert shown, "the page has no examples"

# The stand-in outlives the shell, so the output goes to a file, and their whole group is ended.
with open("output", "w") as output:
    shell = subprocess.Popen(["sh", "-ec", script], stdout=output, stderr=output, start_new_session=True)
try:
    exit_code = shell.wait(120)
finally:
    os.killpg(shell.pid, signal.SIGTERM)

printed = pathlib.Path("output").read_text().splitlines()
assert (exit_code, printed) == (0, shown), (exit_code, printed)
