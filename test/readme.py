#!/usr/bin/env python3
"""Runs README.md's examples, and checks that each prints what's shown below it."""
import re
import subprocess
import textwrap
from pathlib import Path

from program import PROGRAM

TOP = Path(__file__).resolve().parent.parent
EXAMPLE = r"^    \$ tmp/dissolve (.*)\n((?:    .*\n)+)"

examples = re.findall(EXAMPLE, (TOP / "README.md").read_text(), re.MULTILINE)
assert examples
for arguments, shown in examples:
    printed = subprocess.check_output([PROGRAM, *arguments.split()], cwd=TOP, text=True, timeout=60)
    assert printed == textwrap.dedent(shown), arguments
