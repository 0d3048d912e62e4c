"""Runs the built program for the scripts."""
import json
import os
import subprocess
from pathlib import Path


def preflight(rules):
    """Checks the folder drafts against the folder records, under these rounding rules."""
    Path("rules.json").write_text(json.dumps(rules))
    command = [os.environ["PROGRAM"], "--rules", "rules.json", "--records", "records", "drafts"]
    return subprocess.run(command, capture_output=True, text=True)
