#!/usr/bin/env python3
# Runs each example in README.md with the built program, and expects the output that's shown there.
import os
import pathlib
import re
import subprocess
import textwrap

project = pathlib.Path(__file__).resolve().parent.parent
readme = (project / "README.md").read_text()
assert textwrap.indent((project / "demo" / "rooms.json").read_text(), "    ") in readme

examples = re.findall(r"^    \$ (.*)\n((?:\n?    .*\n)*)", readme, re.MULTILINE)
assert len(examples) == 2, examples
for command, shown in examples:
    words = [os.environ["PROGRAM"] if word == "tmp/main" else word for word in command.split()]
    result = subprocess.run(words, cwd=project, capture_output=True, text=True)
    assert result.returncode == 0 and result.stderr == "", result
    assert result.stdout == textwrap.dedent(shown), result.stdout
