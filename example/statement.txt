fern-pottery, at the end of 2026-12-14
  970.00 sold: 695.28 released, 191.67 held, 20.00 refunded, 63.05 in fees.
  0.00 available, 0.00 owed, 695.28 paid out, 0.00 repaid.
  The reserve on a sale the next day is 50%.

Payouts on their way
  pay-3  2026-12-14  194.12  arrives 2026-12-16

Payouts to expect
  no date  22.44  left, under the minimum

Reserve notices
  2026-12-02  The reserve starts at 20% for sales from 2026-12-04.
              Sales jumped to 320.00 in 7 days, from a usual 35.00.
  2026-12-06  The reserve grows to 50% for sales from 2026-12-08.
              2 of 2 orders due in the last 14 days didn't ship in time.

Notices to expect, if open orders ship in time and nothing more is sold
  2026-12-21  The reserve shrinks to 30% for sales from 2026-12-22.
              Sales have settled.
  2026-12-26  The reserve ends for sales from 2026-12-27.
              Late orders are back under the limit.

Release calendar
  2026-12-23   22.44  mug-7
  no date     127.16  not shipped yet
  no date      42.07  in dispute

To free money sooner, on 2026-12-15
  Ship urn-8 (due 2027-01-20)       93.50  on 2026-12-29
  Win the dispute over jug-6        42.07  on 2026-12-23
  Ship bowl-9 (was due 2026-12-13)  33.66  on 2026-12-29
  Confirm delivery of mug-7         22.44  on 2026-12-18, not 2026-12-23

Orders
  order     date          sold  reserve  released   held  refunded    fee  status
  mug-1     2026-11-02   48.00       0%     44.88   0.00      0.00   3.12  shipped
  bowl-2    2026-11-17   72.00       0%     67.32   0.00      0.00   4.68  shipped
  plates-3  2026-12-01  180.00       0%    168.30   0.00      0.00  11.70  delivered, late
  teapot-4  2026-12-02  140.00       0%    110.90   0.00     20.00   9.10  shipped, late
  vase-5    2026-12-04  120.00      20%    112.20   0.00      0.00   7.80  delivered
  jug-6     2026-12-08   90.00      50%     42.08  42.07      0.00   5.85  disputed
  mug-7     2026-12-08   48.00      50%     22.44  22.44      0.00   3.12  shipped
  urn-8     2026-12-09  200.00      50%     93.50  93.50      0.00  13.00  due 2027-01-20
  bowl-9    2026-12-10   72.00      50%     33.66  33.66      0.00   4.68  due 2026-12-13, late

Payouts and repayments
  pay-1  2026-11-23  112.20  paid out
  pay-2  2026-12-07  388.96  paid out
  pay-3  2026-12-14  194.12  paid out

oak-loom, at the end of 2026-12-14
  520.00 sold: 486.20 released, 0.00 held, 0.00 refunded, 33.80 in fees.
  486.20 available, 0.00 owed, 0.00 paid out, 0.00 repaid.
  The reserve on a sale the next day is 0%.

Payouts to expect
  2026-12-21  486.20  arrives 2026-12-23

Orders
  order  date          sold  reserve  released  held  refunded    fee  status
  rug-1  2026-11-05  280.00       0%    261.80  0.00      0.00  18.20  due 2027-01-15
  rug-2  2026-11-06  240.00       0%    224.40  0.00      0.00  15.60  due 2027-01-29

