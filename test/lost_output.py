#!/usr/bin/env python3
"""Checks that the built program exits with 3 if its plan can't be written."""
import json
import os
import subprocess

request = {
    "forecast": {"max_step_minutes": 60, "readings": []},
    "site": {"places": [], "travel_minutes": 10},
    "crews": [],
    "jobs": [],
}

reader, writer = os.pipe()
os.close(reader)
run = subprocess.run(
    [os.environ["PROGRAM"]],
    input=json.dumps(request).encode(),
    stdout=writer,
    stderr=subprocess.PIPE,
    timeout=60,
)
assert run.returncode == 3, run
assert run.stderr.startswith(b"windplan: the output is incomplete: "), run
