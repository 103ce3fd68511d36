#!/bin/sh
# Runs the built program, $PROGRAM, on the example.
set -eu
example=$PWD/example
scratch=$(mktemp -d)
trap 'rm -rf "$scratch"' EXIT
cd "$scratch"

"$PROGRAM" "$example/rules.json" "$example/history.csv" --as-of 2026-12-14 --orders > out
diff "$example/statement.txt" out
"$PROGRAM" --help | grep -q usage
