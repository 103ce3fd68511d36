# Notes

## Open questions
- **When is a shop told?** The history has no event for it, so a shop counts as told on the date of
  the notice that the library writes. The marketplace has to send each notice on that date, or set
  `notice_days` high enough to cover its delay.
- **Is the promised date for shipping or for arrival?** It's taken as the last day to ship.
- **Is a new shop's first rush sudden growth?** Not here. Growth is only measured once there's a
  full window of earlier trading to compare with. Until then, only `base_percent` covers the shop.
- **Should money for an order that never ships be held for ever?** It is, until the order ships or
  is refunded, since it never proves safe.
- **Who calls the library?** Only a module in this project's src/ can. It isn't a package, so
  `stet add` refuses it, and it exports nothing to other languages.
- **Is a rare, large sale sudden growth?** It is here. With the example's rules, a maker who sells
  one 400.00 piece every six weeks is told each time that sales jumped "from a usual 0.00". The rule
  could also ask for a number of orders.
- **Should the command's date default to the history's last?** It does, over all shops. So one row
  dated 2062 for 2026 moves every statement to 2062, where shipped orders are released and open
  made-to-order ones are late. `--as-of` could be required.
- **Should one shop's impossible event stop every shop's statement?** It does, even with `--shop`.
  Real cases are a chargeback of an order that was already refunded, and a file sorted newest first
  in which a dispute opens and closes on one day.
- **Can a row be repeated, or a name misspelled?** Events have no ids, so a repeated partial refund
  counts twice. Names are compared exactly, so an order for "elm " starts a second shop beside
  "elm". Other columns, such as a currency, are ignored. None of those gives a warning.

## Rules that must always hold
1. Every cent of a sale is held, released, refunded or taken as a fee, and none of those is ever
   negative.
2. A made-to-order item isn't late before its promised date has passed.
3. A higher reserve applies only to sales made after the shop was told, and no sale holds more than
   the shop's latest notice before it gave.
4. No more is held from a sale than the reserve on the day it was made. Released money is never
   held again, and only a refund takes it back.
5. Held money is released when its order proves safe: not before, and not later.
6. The calendar accounts for all that's held, and its dates come true unless a refund or a dispute
   gets in the way.
7. An action frees what it says it will, and sooner than doing nothing.

## Other rules that a user would notice
- Time goes by whole days. A day's orders come first, then its other events in the order given, and
  then its releases and its notice. So a dispute opened on the day of a release still stops it.
- The part of a sale that isn't held is released at once. The held part is rounded down to a cent.
- A reserve's end doesn't release what it held. Each order's money still waits until it's safe.
- A lower reserve applies from the next day, and calls off any higher one that's still waiting for
  its date. If it's still above what sales hold, it takes the date of the first waiting rise that's
  at least as high.
- A cause whose `adds_percent` is 0 is switched off, and gives no notices.
- A refund or a lost dispute comes from that sale's held money, then its released money, and last
  its fee. Other sales are never touched, and no more can be refunded than the buyer paid.
- Disputes and refunds don't raise the reserve. An order has at most one open dispute at a time.
- Growth is measured on what buyers paid, before fees and refunds. Days before a shop's first sale
  aren't part of its baseline.
- An order is late from the day after its date, and shipping or refunding it then doesn't undo
  that. One that's refunded in full by its date, unshipped, counts as neither late nor on time.
- A delivery with no shipment counts as shipped that day. If either is repeated, the first counts.
- Actions are dated as if they were taken on the day after the statement. So an order whose last day
  is the statement's date "was due" in its action, though it isn't listed as late yet.
- An order has at most one action, which is its next step. Confirming delivery is only suggested
  once it has shipped and isn't disputed.
- Money for an order that's both unshipped and disputed is shown as in dispute.
- An event that can't have happened refuses the whole history, and its line is named. Events after
  the statement's date only have to be well formed.
- All amounts are in one currency with two decimal places. A sale is at most 1,000,000,000, dates
  are in the years 1970 to 8999, and a rule's period is at most 36,500 days.
