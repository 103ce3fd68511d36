#!/bin/sh
# Replays three years with a payout on every day, and then payouts that are larger than any sale.
set -eu
example=$PWD/example
scratch=$(mktemp -d)
trap 'rm -rf "$scratch"' EXIT
cd "$scratch"
header=date,shop,order,event,amount,fee,promised
sed 's/"base_percent": 0/"base_percent": 10/' "$example/rules.json" > rules.json

# One shop has 200,000 orders. Each day but the first pays out 1,000.
awk -v header=$header 'BEGIN {
  print header
  split("31 28 31 30 31 30 31 31 30 31 30 31", days_in)
  for (year = 2025; year <= 2027; year++)
    for (month = 1; month <= 12; month++)
      for (day = 1; day <= days_in[month]; day++)
        dates[count++] = sprintf("%d-%02d-%02d", year, month, day)
  for (i = 0; i < 200000; i++) {
    date = dates[int(i * count / 200000)]
    printf "%s,elm,%d,ordered,10,,\n%s,elm,%d,shipped,,,\n", date, i, date, i
  }
  for (i = 1; i < count; i++) printf "%s,elm,%d,paid_out,1000,,\n", dates[i], i
}' > with.csv
grep -v paid_out with.csv > without.csv

# Prints the milliseconds that a replay takes.
time_of() {
  start=$(date +%s%N)
  "$PROGRAM" rules.json "$1.csv" --as-of 2027-12-31 > "$1.out"
  echo $((($(date +%s%N) - start) / 1000000))
}

# The best of five runs counts, so that a busy machine doesn't decide.
for _ in 1 2 3 4 5; do
  time_of with >> with.ms
  time_of without >> without.ms
done
with=$(sort -n with.ms | head -n 1)
without=$(sort -n without.ms | head -n 1)
echo "$with ms with payouts, and $without ms without"
grep -qF '0.00 owed, 1,094,000.00 paid out' with.out
test "$with" -le $((without * 3 / 2))

# An expected payout is accepted when it's recorded, however large it is.
printf '%s\n' $header 2026-03-01,elm,a,ordered,1000000000,, 2026-03-01,elm,b,ordered,1000000000,, \
  > history.csv
"$PROGRAM" rules.json history.csv --as-of 2026-03-01 > out
grep -qF '2026-03-02  1,800,000,000.00  arrives 2026-03-04' out
echo 2026-03-02,elm,p,paid_out,1800000000,, >> history.csv
"$PROGRAM" rules.json history.csv --as-of 2026-03-02 > out
grep -qF '0.00 available, 0.00 owed, 1,800,000,000.00 paid out' out
