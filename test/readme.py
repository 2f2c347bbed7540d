#!/usr/bin/env python3
"""Runs each example in README.md, and compares what it prints with what's shown."""
import re
import subprocess
import textwrap
from pathlib import Path

readme = (Path(__file__).parent.parent / "README.md").read_text(encoding="utf-8")

# A command goes on after a line that ends with a pipe. Its output is indented as far as its `$` is.
EXAMPLE = r"^( +)\$ ((?:.*\|\n)*.*)\n((?:\n*\1(?!\$ ).*\n)+)"
examples = re.findall(EXAMPLE, readme, flags=re.MULTILINE)
assert 0 < len(examples) == readme.count("$ out/spacing"), "an example has no output"
for indent, command, shown in examples:
    script = command.replace("out/spacing", '"$PROGRAM"')
    ran = subprocess.run(script, shell=True, check=True, capture_output=True, encoding="utf-8")
    assert textwrap.indent(ran.stdout, indent) == shown, f"{command} printed:\n{ran.stdout}"
print(f"{len(examples)} examples run as shown")
