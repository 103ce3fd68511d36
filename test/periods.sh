#!/bin/sh
# Checks that long periods, and a statement that's far off, take no longer than short ones.
. test/common.sh
tenth_held > usual.json

# usage: is_as_quick RULES HISTORY DATE OUTPUT
# The replay has to end within twice the time that the history takes with the usual rules, as of
# 2026-12-31. It gets five tries, so that a busy machine doesn't decide. Its statements are written
# to OUTPUT.
is_as_quick() {
  for _ in 1 2 3 4 5; do
    usual=$(time_replay usual.json "$2" 2026-12-31 discarded) || return
    if time_replay "$@" $((usual * 2)) > /dev/null; then return; fi
  done
  echo "$2 with $1, as of $3, didn't succeed within $((usual * 2)) ms"
  return 1
}

# Each of $1 shops has an order every 30 days. The first ships after five days, and the others after
# one.
steady_shops() {
  make_history '
    for (i = 0; i < 10; i++) {
      ordered[i] = date(2026, 30 * i)
      shipped[i] = date(2026, 30 * i + (i ? 1 : 5))
    }
    for (shop = 0; shop < '"$1"'; shop++)
      for (i = 0; i < 10; i++)
        printf "%s,s%d,o%d,ordered,100,,\n%s,s%d,o%d,shipped,,,\n", \
          ordered[i], shop, i, shipped[i], shop, i
  '
}

steady_shops 10000 > steady.csv
sed -E 's/("window_days": )7,/\136500,/; s/("baseline_days": )28/\136500/' usual.json > growth.json
is_as_quick growth.json steady.csv 2026-12-31 steady.out

# These shops' reserves never end, since nothing ships.
make_history '
  for (i = 0; i < 20000; i++) printf "2026-03-01,s%d,o%d,ordered,100,,\n", i / 2, i
' > unshipped.csv
is_as_quick usual.json unshipped.csv 8999-12-31 unshipped.out
test "$(grep -cF '9000-01-07  The reserve ends' unshipped.out)" = 10000

steady_shops 100000 > million.csv
sed -E 's/("window_days": )14/\136500/' usual.json > late.json
is_as_quick late.json million.csv 2026-12-31 million.out
"$PROGRAM" usual.json million.csv --as-of 2026-12-31 | cmp - million.out

# These shops have a jump in sales, and orders that are in time, late, never shipped or due in 8999.
make_history '
  for (shop = 0; shop < 4000; shop++)
    for (i = 0; i < 10; i++) {
      row = sprintf("2026-%02d-%%02d,s%d,o%d,%%s\n", i < 6 ? i + 1 : 7, shop, i)
      fate = (shop + i * int(shop / 4)) % 4
      printf row, 1 + i, "ordered,200,," (fate == 3 ? "8999-01-01" : "")
      if (fate < 2) printf row, 2 + i + fate * 10, "shipped,,,"
    }
' > mixed.csv

# usage: check_century NAME PATTERN
# Makes a century of each period that matches PATTERN, in NAME.json, and times a near and a far
# statement. A baseline can't be shorter than its window, so it's always a century too.
is_slow=
check_century() {
  sed -E "s/(\"($2|baseline_days)\": )[0-9]+/\136500/g" usual.json > "$1.json"
  for as_of in 2026-12-31 8999-12-31; do
    is_as_quick "$1.json" mixed.csv $as_of mixed.out || is_slow=yes
  done
}

any_period='[a-z_]*days[a-z_]*'
for period in $(grep -o "$any_period\": [0-9]" usual.json | cut -d'"' -f1 | sort -u); do
  check_century "$period" "$period"
done
check_century every_period "$any_period"
test -z "$is_slow"
