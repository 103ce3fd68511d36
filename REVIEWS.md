# Reviews

## 2027-01-09, at d0f1e92

**No bug was found.**

### What was tried
- 3,000 random rule sets, each with three shops and shuffled days, against a separate model. They
  had up to 40 changes of the base and `notice_days` up to 30. Every sale, balance, dated release,
  expected payout, and notice given or expected (its dates, kind, percentage and causes) agreed.
- Odd files: a byte-order mark, CR and CRLF, a repeated header, row or key, rows cut short, stray
  quotes, odd numbers and dates, and control characters in names. Each was read rightly or refused,
  apart from what's under 4 below.
- Limits: 1970 and 8999 with century-long periods, a payout of 1.8 trillion, 200,000 orders on one
  day, 200,000 disputes on one order, and 100,000 shops with 24 changes. None took 4 seconds.
- A caller in another project: no events, 200,000 events on one day, and JSON written and read back.

### For the owner to decide
These follow README.md and NOTES.md, but could hurt a maker. Each was seen with the example's rules
and `base_percent` 10. Every order is for 100.00, and dates are in 2026.

1. **Should a payout that was really made refuse its shop for good?** An order is made and shipped
   on 03-02, and all of it is paid out on 03-17. Then a dispute is reported late, with its true date
   of 03-15. The shop is refused ("that would pay out more than is available"), and still is a year
   after winning the dispute. She could be shown as owing 10.00 instead. Raising
   `days_after_shipping` to 21 also refuses her, since only the base can be changed from a date.
2. **Nothing warns that a row or a change is backdated.** Adding a change to 25% dated 02-20 makes a
   sale of 03-02 hold 25.00 instead of 10.00, under a notice that nobody sent. If she was paid her
   90.00, she's refused. Without the payout, the late dispute in 1 makes released money held again.
3. **A change of the base isn't always "for sales from the next day", as its ticket says.** A rise
   waits for `notice_days`, which is the open question in NOTES.md. A cut can wait too. With
   `notice_days` 14, take the ticket's case 5 and add an order on 03-11. It holds the old 10.00,
   while another shop's order that day holds 4.00. Her notice reads "shrinks to 34% for sales from
   2026-03-19", the day on which what her sales hold goes up from 10%.
4. **Some mistakes in a history give wrong money and exit code 0.**
   - A refund of 20.00 that's listed twice refunds 40.00.
   - A payout of 90.00 that's misdated 2062 is left out, so it's expected to be paid again.
   - With a `currency` column, 100 USD and 100 JPY make 200.00 sold.
   - A no-break space after a shop's name makes a second shop, whose name prints the same.
   - If `amount` is the last column, a file that's cut just before a partial refund's amount refunds
     the whole sale. In README.md's order of columns, a cut row is refused.
5. **Some histories that could really happen refuse their shop.** One is a full refund followed by a
   lost dispute for 100.00, where the buyer got her money twice. Another is a file with the newest
   row first, in which a dispute is opened and won on one day.
6. **A late-shipping reserve ends even if nothing ships.** Two orders of 03-01 never ship. On 03-25
   the reserve ends with "Late orders are back under the limit.", and the same statement lists both
   as unshipped and late. Their own reserves stay held.

## 2027-01-09, second review, at f93d46b

**One bug was found, of speed, and it needs an unusual rule. No wrong answer was found.**

Every case below uses the example's rules with `base_percent` 10.

### Bug: a very long late-shipping window takes minutes where seconds would do
- **Input:** `late_shipping.window_days` is 36500. NOTES.md allows that, and a very long window is
  the only way to judge a shop on its whole record. The history has 100,000 shops with ten orders
  each, of which one shipped late, and is run with `--as-of 2026-12-31`. This prints it:

      import datetime
      day = lambda n: datetime.date(2026, 1, 1) + datetime.timedelta(n)
      print("date,shop,order,event,amount,fee,promised")
      for s in range(100000):
          for i in range(10):
              print(f"{day(30 * i)},s{s},o{i},ordered,100,,")
              print(f"{day(30 * i + (1 if i else 5))},s{s},o{i},shipped,,,")

- **The right answer:** the statements in a few seconds. README.md gives 2 to 4 for a million
  orders. The history is under a year long, no shop gets or expects a notice, and the output is the
  same, byte for byte, with a window of 14, 365, 3650 or 36500 days.
- **What it did:** those four took 2, 3, 17 and **115 seconds**. With 36500, asking for just
  `--shop s1` took 165. Growth's window does the same: on another history, of 10,000 shops, setting
  it and `baseline_days` to 36500 took 19 seconds instead of 0.2.

### What was tried
- 4,000 random rule sets, each with five shops, against a new day-by-day model of what the last
  review's left out: refusals (all twelve reasons, with their lines and exit codes), actions, the
  figures in notices' reasons, arrival dates, and every word and row of the printed statement. All
  13,068 statements and 4,585 refusals agreed.
- The 2,000 of those with no `base_changes`, against the program from before that ticket (335794c).
  The text, the JSON and the errors were the same.
- Links, named and slow pipes, a folder, swapped arguments, the program's own output as its history,
  and a full disk. Line numbers after blank rows and cells with line breaks, names such as `null`
  and `007`, and odd numbers in the rules.
- Most periods at their limit, to compare times. Also 300,000 refused shops, and a printed statement
  with 300,000 orders or 900,000 transfers, which each took under 2 seconds.
- A caller in another project, which wrote rules as JSON and read them back, and read statements
  that had been altered or cut. An altered sale is refused, but an altered balance is accepted.

### For the owner to decide
These follow README.md and NOTES.md, or aren't covered by them. The first review's six still stand.

1. **Should a bounced payout that's sent again the same day refuse its shop?** An order for 100.00
   on 03-01 has 90.00 paid out on 03-02. On 03-04 the bank returns it, and a new payout of 90.00
   follows in the file. A day's payouts come first, so the shop is refused, and still is a year on.
2. **Should an order that's canceled with the fee kept count as late?** Two orders of 03-01, each
   for 100.00 with a fee of 5.00, are refunded 95.00 on 03-02. Only a full refund cancels an order,
   so on 03-05 the reserve starts at 40%, since "2 of 2 orders" didn't ship in time.
3. **Should a buyer be able to raise a maker's reserve for free?** Two orders for 500.00 in a new
   shop are refunded in full on their own day. The reserve still starts at 30%, for 12 days.
4. **More mistakes give a wrong answer and exit code 0.**
   - A file that's cut just before its last row's promised date is accepted, and that made-to-order
     item is "late" after its handling time. So the first review was wrong that a cut row is always
     refused in README.md's order of columns.
   - With an extra `note` column, a ditto mark (`"`) on two rows in a row is read as one quoted
     cell, which swallows the second row. Three orders for 100.00 showed 200.00 sold.
   - `--shop elm --shop oak` prints only oak.
5. **Output that can't be written, as on a full disk, exits with 101.** There's a message, but
   README.md lists only 1 and 2.
