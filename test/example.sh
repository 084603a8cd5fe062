#!/bin/sh
# Runs the example in README.md, and checks that the output there is the whole real one.
set -e
project=$(cd "$(dirname "$0")/.." && pwd)
out=$PWD/out
code=0
(cd "$project" && "$PROGRAM" example/tests) > "$out" || code=$?
test "$code" = 1

sed -n '/^    effective /,/^    [0-9]* tests: /{s/^    //;p;}' "$project/README.md" | diff - "$out"
test "$(tail -n 1 "$out")" = "8 tests: 2 effective, 4 suspect, 1 never run, 1 not understood"
