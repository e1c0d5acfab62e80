#!/usr/bin/env python3
"""README.md's example prints what it shows, and rescues what it says."""
import json
import os
import pathlib
import re
import subprocess

import sample
from harness import serve

readme = (pathlib.Path(__file__).parent.parent / "README.md").read_text()
commands, shown = re.findall(r"^```\n(.*?)^```$", readme, re.MULTILINE | re.DOTALL)[:2]
arguments = commands.split("tmp/main")[1].replace("\\\n", "").replace("http://127.0.0.1:8003", serve())

os.mkdir("tmp")
run = subprocess.run([os.environ["PROGRAM"], *arguments.split()], capture_output=True, text=True, timeout=60)
assert (run.returncode, run.stdout) == (0, shown), run

out = pathlib.Path("tmp/rescued")
assert (out / "site/moth.example/dust.zip").read_bytes() == sample.dust
[gap] = json.loads((out / "manifest.json").read_bytes())["gaps"]
assert gap["url"].endswith("/crew.html")
