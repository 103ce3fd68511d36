# Notes

## Rules that must always hold
1. Every cent of a sale is held, released, refunded or taken as a fee, and none of those is ever
   negative.
2. A made-to-order item isn't late before its promised date has passed.
3. A higher reserve, even a new shop's or one from a change of the base, applies only to sales made
   after the shop was told and its notice period has passed. No sale holds more than the shop's
   latest notice before it gave.
4. No more is held from a sale than the reserve on the day it was made. Released money is never
   held again, and only a refund takes it back.
5. Held money is released when its order proves safe: not before, and not later.
6. The calendar accounts for all that's held, and its dates come true unless a refund or a dispute
   gets in the way.
7. An action frees what it says it will, and sooner than doing nothing.
8. Every shop with an event by the statement's date gets either a statement or a refusal, never
   both. No other shop's well-formed events change which, or what its statement says.
9. No payout, recorded or expected, takes more than is available, so held money is never paid out.
   A day's payouts together take at most what the previous day's statement had available, plus what
   comes back that day from earlier days' payouts, once that has cleared any debt.
10. Released plus repaid plus owed always equals paid out plus available. Money that's released
    later clears a debt first, and a debt never takes held money.
11. Expected payouts come true: recording them, with nothing else happening, is accepted and leaves
    what the statement said.
12. In a shop that isn't refused, payouts, returns and repayments change no sale, notice, release or
    action.
13. A change of the base alters no sale that was made on or before its date, and no payout made by
    then.
14. A shop is never told that late orders are back under the limit while, counting those that are
    still overdue, they aren't.

## Other rules that a user would notice

### Sales and refunds
- The part of a sale that isn't held is released at once. The held part is rounded down to a cent.
- A refund or a lost dispute comes from that sale's held money, then its released money, and last
  its fee. Other sales are never touched, and no more can be refunded than the buyer paid.
- A sale that's all fee isn't canceled until it has a refund or a lost dispute, even one of 0.
- An order has at most one open dispute at a time.
- A delivery with no shipment counts as shipped that day. If either is repeated, the first counts.

### The reserve
- A lower reserve, whether a cause has gone or the base has fallen, calls off any higher one that's
  still waiting for its date. It applies from the next day, unless it's still above what sales hold.
  Then it takes the date of the first waiting rise that's at least as high, and until that date
  sales hold what they did.
- A reserve "starts" with its first cause and "ends" with its last, even if a change of the base on
  that day moves it the other way. So an end that leaves a higher reserve waits like any rise.
  Otherwise it grows, shrinks or continues from the shop's previous notice, and a new base is
  compared with the one before it, even if that one's rise is still waiting.
- A cause whose `adds_percent` is 0 is switched off, and gives no notices.
- Growth is measured on what buyers paid, before fees and refunds, and a free order counts as an
  order. Days before a shop's first sale aren't part of its baseline, even if it had a repayment.
- A shop is new for two growth windows less a day from its first sale. After that, only the usual
  comparison finds growth. Both are one cause, so growth that goes on gives no second notice.
- An order is late from the day after its last day to ship, and shipping or refunding it then
  doesn't undo that. One that's canceled by that last day, unshipped, is neither late nor on time.
- While late shipping is in force, which includes its `calm_days`, every overdue order counts, even
  one that had left the window before the cause started.

### Payouts
- A payout can be returned on its own day, or long after it was due to arrive. Its id stays used.
- A payout with a reused id is refused for that, whatever its amount. The return of a repayment's id
  is the return of an unknown payout.
- A payout on a Saturday or a Sunday has Monday as its first working day. With `bank_days` 0, any
  payout arrives on its own date.
- A schedule needs at least one weekday, and one that's listed twice counts once.

### Statements
- A refusal names the shop's first impossible event in the order of the replay. Events after the
  statement's date only have to be well formed.
- Actions are dated as if they were taken on the day after the statement. So an order whose last day
  is the statement's date "was due" in its action, though it isn't listed as late yet.
- Money for an order that's both unshipped and disputed is shown as in dispute.
- The JSON always has `available`, `owed`, `paid_out`, `repaid`, `payouts` and `repayments`, even
  for a shop whose printed statement leaves them out.
- Only with a schedule does the JSON have `arrives_on`, `expected_payouts` and `left_over`, which is
  negative if it's owed. A change of the base is a reason of type `base_changed`, with
  `from_percent` and `to_percent`.
- `--shop`, and the names in events that are built as values, are taken just as they're given.
- Payouts and repayments are listed in the order of the replay.
