#!/usr/bin/env python3
# Runs README.md's examples on the demo event. Each section of a report that it shows has to be
# printed, whole, by the command before it.
import json
import re
import textwrap
from pathlib import Path

from program import printed_by

PROJECT = Path(__file__).resolve().parent.parent
results, notes = (json.loads((PROJECT / "demo/events/spring" / name).read_bytes()) for name in ("results", "notes"))
readme = (PROJECT / "README.md").read_text(encoding="utf-8").replace("\\\n", " ")

# An example is a command, a paragraph, and the indented block after that.
examples = re.findall(r"(?m)^    tmp/main (.*)\n\n(?:\S.*\n)+\n((?:    .*\n|\n)+)", readme)
assert examples and len(examples) == readme.count("    tmp/main "), examples
for command, shown in examples:
    report = printed_by(command.split(), results, notes)
    for section in textwrap.dedent(shown).strip().split("\n\n"):
        assert section in report.strip().split("\n\n"), f"{command}: expected\n{section}\nin\n{report}"
