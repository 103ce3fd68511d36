# Notes

## Open questions
- **When is a shop told?** The history has no event for it, so a shop counts as told on the date of
  the notice that the library writes. The marketplace has to send each notice on that date, or set
  `notice_days` high enough to cover its delay.
- **Is the promised date for shipping or for arrival?** It's taken as the last day to ship.
- **Is a new shop's first rush sudden growth?** Not here. Growth is only measured once there's a
  full window of earlier trading to compare with. Until then, only `base_percent` covers the shop.
- **Should money for an order that never ships be held for ever?** It is, until the order ships or
  is refunded, since it never proves safe.

## Rules that must always hold
1. Every cent of a sale is held, released, refunded or taken as a fee, and none of those is ever
   negative.
2. A made-to-order item isn't late before its promised date has passed.
3. A higher reserve applies only to sales made after the shop was told.
4. No more is held from a sale than the reserve on the day it was made. Released money is never
   held again, and only a refund takes it back.
5. Held money is released when its order proves safe: not before, and not later.
6. The calendar accounts for all that's held, and its dates come true unless a refund or a dispute
   gets in the way.
7. An action frees what it says it will, and sooner than doing nothing.
