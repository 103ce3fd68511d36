# Reviews

## 2027-01-09, at d0f1e92

**No bug was found.**

### What was tried
- 3,000 random rule sets, each with three shops and shuffled days, against a separate model. They
  had up to 40 changes of the base and `notice_days` up to 30. Every sale, balance, dated release,
  expected payout, and notice given or expected (its dates, kind, percentage and causes) agreed.
- Odd files: a byte-order mark, CR and CRLF, a repeated header, row or key, rows cut short, stray
  quotes, odd numbers and dates, and control characters in names. Each was read rightly or refused,
  apart from what's under 4 below.
- Limits: 1970 and 8999 with century-long periods, a payout of 1.8 trillion, 200,000 orders on one
  day, 200,000 disputes on one order, and 100,000 shops with 24 changes. None took 4 seconds.
- A caller in another project: no events, 200,000 events on one day, and JSON written and read back.

### For the owner to decide
These follow README.md and NOTES.md, but could hurt a maker. Each was seen with the example's rules
and `base_percent` 10. Every order is for 100.00, and dates are in 2026.

1. **Should a payout that was really made refuse its shop for good?** An order is made and shipped
   on 03-02, and all of it is paid out on 03-17. Then a dispute is reported late, with its true date
   of 03-15. The shop is refused ("that would pay out more than is available"), and still is a year
   after winning the dispute. She could be shown as owing 10.00 instead. Raising
   `days_after_shipping` to 21 also refuses her, since only the base can be changed from a date.
2. **Nothing warns that a row or a change is backdated.** Adding a change to 25% dated 02-20 makes a
   sale of 03-02 hold 25.00 instead of 10.00, under a notice that nobody sent. If she was paid her
   90.00, she's refused. Without the payout, the late dispute in 1 makes released money held again.
3. **A change of the base isn't always "for sales from the next day", as its ticket says.** A rise
   waits for `notice_days`, which is the open question in NOTES.md. A cut can wait too. With
   `notice_days` 14, take the ticket's case 5 and add an order on 03-11. It holds the old 10.00,
   while another shop's order that day holds 4.00. Her notice reads "shrinks to 34% for sales from
   2026-03-19", the day on which what her sales hold goes up from 10%.
4. **Some mistakes in a history give wrong money and exit code 0.**
   - A refund of 20.00 that's listed twice refunds 40.00.
   - A payout of 90.00 that's misdated 2062 is left out, so it's expected to be paid again.
   - With a `currency` column, 100 USD and 100 JPY make 200.00 sold.
   - A no-break space after a shop's name makes a second shop, whose name prints the same.
   - If `amount` is the last column, a file that's cut just before a partial refund's amount refunds
     the whole sale. In README.md's order of columns, a cut row is refused.
5. **Some histories that could really happen refuse their shop.** One is a full refund followed by a
   lost dispute for 100.00, where the buyer got her money twice. Another is a file with the newest
   row first, in which a dispute is opened and won on one day.
6. **A late-shipping reserve ends even if nothing ships.** Two orders of 03-01 never ship. On 03-25
   the reserve ends with "Late orders are back under the limit.", and the same statement lists both
   as unshipped and late. Their own reserves stay held.
