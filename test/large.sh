#!/bin/sh
# Replays a large history of the largest sales, and then the longest periods on the last date.
. test/common.sh

# One shop has 200,000 orders, and 1,000 others have 100 each. Half of them ship late.
make_history '
  for (i = 0; i < 300000; i++) {
    shop = i < 200000 ? "big" : "small-" i % 1000
    month = sprintf("2026-%02d", 1 + i % 12)
    day = 1 + i % 19
    printf "%s-%02d,%s,%d,ordered,1000000000,0.01,\n", month, day, shop, i
    printf "%s-%02d,%s,%d,shipped,,,\n", month, day + i % 8, shop, i
  }
' > history.csv

"$PROGRAM" "$example/rules.json" history.csv --as-of 8999-12-31 --orders > out
test "$(grep -c ', at the end of 8999-12-31' out)" = 1001
grep -qF '200,000,000,000,000.00 sold: 199,999,999,998,000.00 released, 0.00 held' out

sed -E 's/("[a-z_]*days[a-z_]*": )[0-9]+/\136500/g' "$example/rules.json" > century.json
printf '%s\n' $header 8999-12-30,elm,1,ordered,5,,8999-12-30 8999-12-30,elm,2,ordered,5,,8999-12-30 \
  | "$PROGRAM" century.json - --as-of 8999-12-31 > out
grep -qF 'The reserve ends for sales from 9199-11-' out
