#!/bin/sh
# Runs the example in README.md, and checks that the output there is the real one.
set -e
project=$(cd "$(dirname "$0")/.." && pwd)
out=$PWD/out
code=0
(cd "$project" && "$PROGRAM" example/tests) > "$out" || code=$?
test "$code" = 1

sed -n '/^    effective /,/^$/s/^    //p' "$project/README.md" > shown
test -s shown
head -n "$(wc -l < shown)" "$out" | diff shown -
test "$(tail -n 1 "$out")" = "8 tests: 2 effective, 4 suspect, 1 never run, 1 not understood"
