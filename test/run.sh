#!/bin/sh
# Runs the built program, $PROGRAM, on the example.
set -eu
example=$(dirname "$0")/../example

"$PROGRAM" "$example/rules.json" "$example/history.csv" --orders > out
diff "$example/statement.txt" out
"$PROGRAM" --help | grep -q usage
