#!/bin/sh
# Changes the base under a year of weekly payouts, and then changes it on every day of a century.
. test/common.sh

# Prints the example's rules, with the changes on standard input.
rules_with() {
  printf '{ "base_changes": [%s],\n' "$(paste -sd, -)"
  tail -n +2 "$example/rules.json"
}

# Each of 300 shops sells 100 a week. Until July, it's paid all of that on the next day.
make_history '
  for (shop = 0; shop < 300; shop++)
    for (month = 1; month <= 12; month++)
      for (day = 1; day < 28; day += 7) {
        row = sprintf("2026-%02d-%%02d,%d,%d-%d,%%s\n", month, shop, month, day)
        printf row, day, "ordered,100,,2027-06-01"
        printf row, day + 1, "paid_out," (month < 7 ? 100 : 95) ",,"
      }
' > history.csv

echo '{ "date": "2026-06-29", "percent": 5 }' | rules_with > rules.json
"$PROGRAM" rules.json history.csv --as-of 2026-12-31 > out
test "$(grep -cF '4,800.00 sold: 4,680.00 released, 120.00 held' out)" = 300
test "$(grep -cF '2026-06-29  The reserve grows to 5% for sales from 2026-07-01.' out)" = 300

# The base goes back and forth on the first 28 days of each month, up to the last year.
awk 'BEGIN {
  for (year = 8900; year <= 8999; year++)
    for (month = 1; month <= 12; month++)
      for (day = 1; day <= 28; day++)
        printf "{ \"date\": \"%d-%02d-%02d\", \"percent\": %d }\n", year, month, day, 1 + day % 2
}' | rules_with > century.json
for as_of in 2026-12-31 8999-12-31; do
  printf '%s\n' $header 2026-03-01,elm,a,ordered,5,, \
    | "$PROGRAM" century.json - --as-of $as_of > out
  test "$(grep -c 'The standard reserve changed' out)" = 33600
done
