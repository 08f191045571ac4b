#!/usr/bin/env python3
# Runs the commands that README.md shows on the built program, $PROGRAM, and checks that each prints
# what's shown below it. It runs in an empty folder.
import os
import re
import subprocess
import textwrap

PROJECT = os.path.abspath(os.path.join(os.path.dirname(__file__), ".."))

os.mkdir("out")
os.symlink(os.environ["PROGRAM"], "out/parcels")
os.symlink(f"{PROJECT}/example", "example")

with open(f"{PROJECT}/README.md", encoding="utf-8") as readme:
    examples = re.findall(r"^    \$ (.*)\n((?:    (?!\$ ).*\n)*)", readme.read(), re.MULTILINE)

assert examples, "README.md shows no commands"
for command, shown in examples:
    printed = subprocess.check_output(command, shell=True, stderr=subprocess.STDOUT, encoding="utf-8")
    assert printed == textwrap.dedent(shown), f"{command} printed:\n{printed}"
