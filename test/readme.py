#!/usr/bin/env python3
"""Runs README.md's examples in order, and checks that they print what it shows."""
import re
import subprocess
from pathlib import Path

readme = (Path(__file__).parent.parent / "README.md").read_text(encoding="utf-8")
commands, outputs = (re.findall(f"```{kind}\n(.*?)```", readme, re.S) for kind in ("sh", "text"))
assert commands and len(commands) == len(outputs)

script = 'oldmodel() { "$PROGRAM" "$@"; }\n' + "".join(commands)
done = subprocess.run(["sh", "-ec", script], capture_output=True, text=True, timeout=20)
assert (done.returncode, done.stderr) == (0, ""), done
assert done.stdout == "".join(outputs), done.stdout
