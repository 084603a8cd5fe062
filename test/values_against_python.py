#!/usr/bin/env python3
"""Checks against a real interpreter what the built program makes of conditions on plain values.

The checker may leave a condition open, but if it says which way one goes, Python has to agree.
"""
import itertools
import sys

sys.dont_write_bytecode = True
from harness import exit_if_any, listings_for

VALUES = r"""None; False; True; 0; 1; 1.0; ""; "}"; "{"; "}}"; "{}"; f"}}"; f"{{"; f"{{}}"; rf"}}}}"
    f"}}" "}"; f"{1}}}"; f"{1}" "}}"; b"}"; "\x7d"; []; [0]; [0, 1]; (); (0,); set(); {0}; {1, 0}; {}
    {0: 0}; range(0); range(1, 1); range(1); range(2)[:1]; range(200); list(range(1)); {}.keys()
    {0: 1}.keys(); {}.values(); {1: 0}.values(); {}.items(); {0: 0}.items(); [(0, 0)]; {(0, 0)}
    reversed([]); zip([0]); [range(0)]; [[]]"""

# Pieces of an f-string, in which `a` is an empty text from outside.
PIECES = ["{a}", "{a!s}", "{a:{a}}", "{{", "}}", "x", '" "{" f"', '" "}" f"']


def conditions():
    values = [value.strip() for value in VALUES.replace("\n", ";").split(";")]
    for left, right in itertools.product(values, repeat=2):
        yield f"{left} == {right}"
        yield f"{left} in [{right}]"


def check_conditions():
    """Returns a fault for each condition that's taken to go the wrong way."""
    # Each of these tests passes without reaching its check.
    bodies = [f"if {'not ' * eval(c)}({c}): assert f()" for c in conditions()]
    return [body for body, verdict in judged(bodies) if verdict == "effective"]


def check_texts():
    """An f-string is a check just if the code under test can make it empty."""
    drawn = (pieces for size in (1, 2, 3) for pieces in itertools.product(PIECES, repeat=size))
    texts = [f'f"{"".join(pieces)}"' for pieces in drawn]
    verdicts = judged([f"assert {text}" for text in texts])
    return [
        body
        for text, (body, verdict) in zip(texts, verdicts)
        if verdict != ("suspect" if eval(text, {"a": ""}) else "effective")
    ]


def judged(bodies):
    source = "".join(f"def test_{at}():\n {body}\n" for at, body in enumerate(bodies))
    listings = listings_for({"tests/test_plain.py": source})
    return [(body, listed["verdict"]) for body, listed in zip(bodies, listings, strict=True)]


exit_if_any(check_conditions() + check_texts(), shown=20)
