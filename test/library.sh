#!/bin/sh
# Adds the library to a new project, and runs README.md's example there.
. test/common.sh

stet new app tool empty
cd app
stet add "$project" market/earnings

cp "$example/rules.json" "$example/history.csv" src/
readme_block stet > src/main.stet
stet run > printed
diff - printed <<END
fern-pottery has 191.67 held
  and gets 22.44 on 2026-12-23
oak-loom has 0.00 held
END

sed 's|^import earnings|import market/earnings|' "$project/test/caller.tests" > src/main.tests
stet test src/main.tests
