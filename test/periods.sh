#!/bin/sh
# Checks that long periods, and a statement that's far off, take no longer than short ones.
set -eu
example=$PWD/example
scratch=$(mktemp -d)
trap 'rm -rf "$scratch"' EXIT
cd "$scratch"
header=date,shop,order,event,amount,fee,promised
sed 's/"base_percent": 0/"base_percent": 10/' "$example/rules.json" > usual.json

now() { echo $(($(date +%s%N) / 1000000)); }

# Takes a history, rules and a date. The replay has to end within twice the time that it takes with
# the usual rules as of 2026-12-31. It gets five tries, so that a busy machine doesn't decide.
is_as_quick() {
  for _ in 1 2 3 4 5; do
    start=$(now)
    "$PROGRAM" usual.json "$1" --as-of 2026-12-31 > usual.out
    limit=$((($(now) - start) * 2))
    if timeout "${limit}e-3" "$PROGRAM" "$2" "$1" --as-of "$3" > long.out; then return; fi
  done
  echo "$1 with $2, as of $3, didn't succeed within $limit ms"
  return 1
}

# Each shop has an order every 30 days. The first ships after five days, and the others after one.
steady_shops() {
  awk -v header=$header -v shops="$1" '
    function date(day, month) {
      for (month = 1; day >= days_in[month]; month++) day -= days_in[month]
      return sprintf("2026-%02d-%02d", month, day + 1)
    }
    BEGIN {
      print header
      split("31 28 31 30 31 30 31 31 30 31 30 31", days_in)
      for (i = 0; i < 10; i++) {
        ordered[i] = date(30 * i)
        shipped[i] = date(30 * i + (i ? 1 : 5))
      }
      for (shop = 0; shop < shops; shop++)
        for (i = 0; i < 10; i++)
          printf "%s,s%d,o%d,ordered,100,,\n%s,s%d,o%d,shipped,,,\n", \
            ordered[i], shop, i, shipped[i], shop, i
    }'
}

steady_shops 10000 > steady.csv
sed -E 's/("window_days": )7,/\136500,/; s/("baseline_days": )28/\136500/' usual.json > growth.json
is_as_quick steady.csv growth.json 2026-12-31

# These shops' reserves never end, since nothing ships.
awk -v header=$header 'BEGIN {
  print header
  for (i = 0; i < 20000; i++) printf "2026-03-01,s%d,o%d,ordered,100,,\n", i / 2, i
}' > unshipped.csv
is_as_quick unshipped.csv usual.json 8999-12-31
test "$(grep -cF '9000-01-07  The reserve ends' long.out)" = 10000

steady_shops 100000 > million.csv
sed -E 's/("window_days": )14/\136500/' usual.json > late.json
is_as_quick million.csv late.json 2026-12-31
cmp usual.out long.out

# These shops have a jump in sales, and orders that are in time, late, never shipped or due in 8999.
awk -v header=$header 'BEGIN {
  print header
  for (shop = 0; shop < 4000; shop++)
    for (i = 0; i < 10; i++) {
      row = sprintf("2026-%02d-%%02d,s%d,o%d,%%s\n", i < 6 ? i + 1 : 7, shop, i)
      fate = (shop + i * int(shop / 4)) % 4
      printf row, 1 + i, "ordered,200,," (fate == 3 ? "8999-01-01" : "")
      if (fate < 2) printf row, 2 + i + fate * 10, "shipped,,,"
    }
}' > mixed.csv

# Each period in the rules is a century in turn, and then all of them are. A baseline can't be
# shorter than its window.
is_slow=
for period in $(grep -o '[a-z_]*days[a-z_]*": [0-9]' usual.json | cut -d'"' -f1 | sort -u) \
  '[a-z_]*days[a-z_]*'; do
  sed -E "s/(\"($period|baseline_days)\": )[0-9]+/\136500/g" usual.json > "$period.json"
  for as_of in 2026-12-31 8999-12-31; do
    is_as_quick mixed.csv "$period.json" $as_of || is_slow=yes
  done
done
test -z "$is_slow"
