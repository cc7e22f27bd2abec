#!/bin/sh
# Tests the built program's command line. It runs in an empty folder.
set -eu

"$PROGRAM" --help | grep -q usage

code=0
"$PROGRAM" --out results missing.json 2> err || code=$?
[ "$code" = 2 ]
grep -q 'missing.json' err
