#!/usr/bin/env python3
"""Corrects the furniture plan's stock every five seconds for two hours, on two bad networks."""
import json
import os
import pathlib
import subprocess

plan = json.loads((pathlib.Path(__file__).parent.parent / "examples/furniture.json").read_text())
plan["revisions"] = [{"at_seconds": at, "changes": {"stock": [["leg", at]]}}
                     for at in range(5, 7201, 5)]
pathlib.Path("plan.json").write_text(json.dumps(plan))

for options in ["--workers=16", "--loss=30"], ["--delay=10000"]:
    command = [os.environ["PROGRAM"], "plan.json", *options]
    output = subprocess.run(command, check=True, capture_output=True, text=True).stdout
    first = output.splitlines()[0]
    assert first.split()[-1] <= "0:45:00", f"{options}: {first}"
