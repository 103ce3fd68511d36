#!/bin/sh
# Runs the built program, $PROGRAM, on the example.
set -eu
example=$(dirname "$0")/../example

"$PROGRAM" "$example/rules.json" "$example/history.csv" | grep -q fern-pottery
"$PROGRAM" --help | grep -q usage
