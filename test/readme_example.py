#!/usr/bin/env python3
"""Each command in README.md's example prints exactly what's shown under it."""
import os
import re
import subprocess
from pathlib import Path
from textwrap import dedent

from helpers import PROGRAM

project = Path(__file__).resolve().parent.parent
os.symlink(PROGRAM, "muster")
os.symlink(project / "examples", "examples")

readme = (project / "README.md").read_text(encoding="utf-8")
steps = re.findall(r"^    \$ (.*)\n((?:    [^$].*\n)*)", readme, re.MULTILINE)
assert steps
for command, shown in steps:
    printed = subprocess.check_output(command, shell=True, encoding="utf-8", timeout=60)
    assert printed == dedent(shown), command
