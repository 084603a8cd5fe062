#!/usr/bin/env python3
"""Runs the built program on suites in which a file has more than one name."""
import json
import os
import subprocess
import tempfile


def verdicts(links, make_link=os.symlink):
    """Each link is a new name and the file that it's for."""
    with tempfile.TemporaryDirectory(dir=".") as top:
        os.makedirs(f"{top}/tests/api")
        os.makedirs(f"{top}/tests/web")
        for path, text in [
            ("tests/checks.py", "def check(a): assert a"),
            ("tests/test_cart.py", "from checks import check\ndef test_a(): check(f())"),
        ]:
            with open(f"{top}/{path}", "w") as file:
                file.write(text)
        for name, target in links:
            if make_link is os.symlink:
                os.symlink(os.path.relpath(target, os.path.dirname(name)), f"{top}/{name}")
            else:
                make_link(f"{top}/{target}", f"{top}/{name}")
        run = subprocess.run([os.environ["PROGRAM"], "--json", "tests"], cwd=top, capture_output=True)
    return [(listed["file"], listed["verdict"]) for listed in map(json.loads, run.stdout.splitlines())]


alone = [("tests/test_cart.py", "effective")]
assert verdicts([]) == alone
assert verdicts([("tests/api/checks.py", "tests/checks.py")]) == alone
assert verdicts([("tests/latest.py", "tests/test_cart.py")]) == alone

# No other name for a file changes what's said, wherever it sorts. The runner collects a test under
# each name that's a test file's, so the listing may have either.
for target in ["tests/checks.py", "tests/test_cart.py"]:
    for folder in ["tests", "tests/api", "tests/web"]:
        for name in ["a.py", "z.py", "test_a.py", "test_z.py"]:
            link = f"{folder}/{name}"
            assert verdicts([(link, target)]) == alone, (link, target)
            hard = verdicts([(link, target)], os.link)
            is_collected = name.startswith("test_") and target == "tests/test_cart.py"
            assert hard == alone or (is_collected and hard == [(link, "effective")]), (link, target)
