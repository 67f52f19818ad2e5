"""Runs the built program for the other scripts."""
import json
import os
import subprocess
from pathlib import Path


def run(roster, *options, agreed=None, seconds=None):
    """Returns what it prints. `agreed` is the text of a file of agreed stays, and `seconds` is a time limit."""
    Path("roster.json").write_text(json.dumps(roster))
    command = [os.environ["PROGRAM"], "roster.json", *options]
    if agreed is not None:
        Path("agreed.json").write_text(agreed)
        command += ["--agreed", "agreed.json"]
    return subprocess.check_output(command, text=True, timeout=seconds)
