#!/bin/sh
# Adds the library to a new project, and runs README.md's example there.
set -eu
library=$PWD
scratch=$(mktemp -d)
trap 'rm -rf "$scratch"' EXIT

stet new "$scratch/app" tool empty
cd "$scratch/app"
stet add "$library" market/earnings

cp "$library/example/rules.json" "$library/example/history.csv" src/
sed -n '/^```stet$/,/^```$/p' "$library/README.md" | grep -v '^```' > src/main.stet
stet run > printed
diff - printed <<END
fern-pottery has 191.67 held
  and gets 22.44 on 2026-12-23
oak-loom has 0.00 held
END

sed 's|^import earnings|import market/earnings|' "$library/test/caller.tests" > src/main.tests
stet test src/main.tests
