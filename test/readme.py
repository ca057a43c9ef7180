#!/usr/bin/env python3
# Runs the example in README.md with the built program, and expects the output that's shown there.
import os
import pathlib
import subprocess
import textwrap

project = pathlib.Path(__file__).resolve().parent.parent
example = (project / "README.md").read_text().split("    $ ")[1].split("\nTo run it by itself")[0]
command, shown = example.split("\n", 1)
words = [os.environ["PROGRAM"] if word == "tmp/main" else word for word in command.split()]

result = subprocess.run(words, cwd=project, capture_output=True, text=True)
assert result.returncode == 0 and result.stderr == "", result
assert result.stdout == textwrap.dedent(shown), result.stdout
