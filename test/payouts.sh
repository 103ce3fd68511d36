#!/bin/sh
# Replays three years with a payout on every day, and then payouts that are larger than any sale.
. test/common.sh
tenth_held > rules.json

# One shop has 200,000 orders. Each day but the first pays out 1,000.
make_history '
  count = 3 * 365
  for (i = 0; i < count; i++) dates[i] = date(2025, i)
  for (i = 0; i < 200000; i++) {
    day = dates[int(i * count / 200000)]
    printf "%s,elm,%d,ordered,10,,\n%s,elm,%d,shipped,,,\n", day, i, day, i
  }
  for (i = 1; i < count; i++) printf "%s,elm,%d,paid_out,1000,,\n", dates[i], i
' > with.csv
grep -v paid_out with.csv > without.csv

# The best of five runs counts, so that a busy machine doesn't decide.
for _ in 1 2 3 4 5; do
  time_replay rules.json with.csv 2027-12-31 with.out >> with.ms
  time_replay rules.json without.csv 2027-12-31 without.out >> without.ms
done
with=$(sort -n with.ms | head -n 1)
without=$(sort -n without.ms | head -n 1)
echo "$with ms with payouts, and $without ms without"
grep -qF '0.00 owed, 1,094,000.00 paid out' with.out
test "$with" -le $((without * 3 / 2))

# An expected payout is accepted when it's recorded, however large it is.
printf '%s\n' $header 2026-03-01,elm,a,ordered,1000000000,, 2026-03-01,elm,b,ordered,1000000000,, \
  > history.csv
"$PROGRAM" rules.json history.csv --as-of 2026-03-01 > out
grep -qF '2026-03-02  1,800,000,000.00  arrives 2026-03-04' out
echo 2026-03-02,elm,p,paid_out,1800000000,, >> history.csv
"$PROGRAM" rules.json history.csv --as-of 2026-03-02 > out
grep -qF '0.00 available, 0.00 owed, 1,800,000,000.00 paid out' out
