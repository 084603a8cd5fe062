"""What the scripts that draw or cross their own suites have in common.

SEED and SCALE in the environment draw other and more tests.
"""
import json
import os
import random
import subprocess
import sys


def seeded_random():
    return random.Random(int(os.environ.get("SEED", 1)))


def scaled(count):
    return int(count * float(os.environ.get("SCALE", 1)))


def exit_if_any(faults, shown=3):
    """The shortest faults are the easiest to read, so those are shown."""
    if faults:
        sys.exit("\n\n".join(sorted(faults, key=len)[:shown] + [f"{len(faults)} faults in all"]))


def listings_for(files):
    """Writes out a suite, and returns what the built program says of it."""
    for path, text in files.items():
        os.makedirs(os.path.dirname(path) or ".", exist_ok=True)
        with open(path, "w", encoding="utf-8", newline="") as file:
            file.write(text)
    run = subprocess.run([os.environ["PROGRAM"], "--json", *files], capture_output=True)
    assert run.returncode == 1, run.stderr
    return [json.loads(line) for line in run.stdout.splitlines()]


def describe(fault, listed, first_line, lines):
    shown = [f"{at:6} {line}" for at, line in enumerate(lines, first_line)]
    shown += [f"{remark['line']:6} {remark['text']}" for remark in listed["path"] + listed["notes"]]
    return "\n".join(shown + [f"is {listed['verdict']}, but {fault}"])
