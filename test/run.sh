#!/bin/sh
# Runs the built program, $PROGRAM, on the example.
. test/common.sh

"$PROGRAM" "$example/rules.json" "$example/history.csv" --as-of 2026-12-14 --orders > out
diff "$example/statement.txt" out
"$PROGRAM" --help | grep -q usage

# README.md's command prints just what it shows.
arguments=$(readme_block sh | sed -n 's|^tmp/earnings ||p')
(cd "$project" && "$PROGRAM" $arguments) > out
{ readme_block text; echo; } | diff - out

# A statement that can't be written, as on a full disk, is reported.
status=0
"$PROGRAM" "$example/rules.json" "$example/history.csv" --as-of 2026-12-14 > /dev/full 2> errors \
  || status=$?
test $status = 101
grep -qF "couldn't write its standard output" errors
