# When Shop Earnings Unlock

This library, and the small command that drives it, tell the makers on a marketplace when they can
spend their earnings.

A marketplace may hold back a share of each sale until the order proves safe, in case the buyer has
to be refunded. That share is called the **reserve**. Every shop has the same standard reserve, or
**base**, and two **causes** can raise it for one shop: sudden growth in its sales, and late
shipping. The shop is told of each change in a **notice**.

The program replays the marketplace's rules and its history of orders. Each shop gets a statement
that shows where its money is, why some is held, when that will be released, and what would free it
sooner.

## Running it

From this folder, build the command and run it on the example:

```sh
stet build src/earnings/main.stet -o tmp/earnings
tmp/earnings example/rules.json example/history.csv --as-of 2026-12-14 --shop fern-pottery
```

It prints this:

```text
fern-pottery, at the end of 2026-12-14
  970.00 sold: 695.28 released, 191.67 held, 20.00 refunded, 63.05 in fees.
  0.00 available, 0.00 owed, 695.28 paid out, 0.00 repaid.
  The reserve on a sale the next day is 50%.

Payouts on their way
  pay-3  2026-12-14  194.12  arrives 2026-12-16

Payouts to expect
  no date  22.44  left, under the minimum

Reserve notices
  2026-12-02  The reserve starts at 20% for sales from 2026-12-04.
              Sales jumped to 320.00 in 7 days, from a usual 35.00.
  2026-12-06  The reserve grows to 50% for sales from 2026-12-08.
              2 of 2 orders due in the last 14 days didn't ship in time.

Notices to expect, if open orders ship in time and nothing more is sold
  2026-12-21  The reserve shrinks to 30% for sales from 2026-12-22.
              Sales have settled.
  2026-12-26  The reserve ends for sales from 2026-12-27.
              Late orders are back under the limit.

Release calendar
  2026-12-23   22.44  mug-7
  no date     127.16  not shipped yet
  no date      42.07  in dispute

To free money sooner, on 2026-12-15
  Ship urn-8 (due 2027-01-20)       93.50  on 2026-12-29
  Win the dispute over jug-6        42.07  on 2026-12-23
  Ship bowl-9 (was due 2026-12-13)  33.66  on 2026-12-29
  Confirm delivery of mug-7         22.44  on 2026-12-18, not 2026-12-23
```

"Released" is a lifetime total. What a maker can spend now is what's **available**, which is what
has been released or repaid, less what has been paid out. If a refund makes that negative, she
**owes** that much. A shop with no payout schedule, payouts or repayments isn't shown that line.

The statements are for the end of the `--as-of` date, which is required. `--shop` picks one shop,
`--orders` also lists each order, payout, return and repayment, and `--json` prints each statement
as a line of JSON. The history may be `-`, for standard input.

A shop with an event that can't have happened is refused, and the others still get their statements.
It has a line on standard error, unless `--shop` picks another:

    earnings: history.csv: line 6: elm: that would refund more than the buyer paid

Malformed rules or a malformed row refuse everything. The exit code is 1 after either kind of
refusal. It's 2 for a wrong or missing option, a second `--as-of` or `--shop`, or a file that can't
be read, and 101 if the output can't be written, as on a full disk.

## The history

The history is a CSV file with the columns `date,shop,order,event,amount,fee,promised`. The columns
and the dates may be in any order.

| `event` | Other cells |
|-|-|
| `ordered` | `amount`, an optional `fee` that comes out of it, and a `promised` date if it's made to order |
| `shipped`, `delivered`, `disputed`, `dispute_won` | None |
| `refunded`, `dispute_lost` | `amount`, or none for all that's left of the sale |
| `paid_out` | `amount`, which was sent to the maker |
| `payout_returned` | None. The whole payout came back, and no longer counts as paid out |
| `repaid` | `amount`, which the maker paid the marketplace |

A refund or a lost dispute cancels the order if it leaves no more than the fee. The order's status
is then "refunded", and what's left of the fee can still be refunded.

The last three events have their own id in the `order` column. A shop's payouts and repayments share
one set of ids, separate from its orders'. A shop is refused for a payout of more than is available,
a payout or a repayment of 0, a reused id, or the return of an unknown or already returned payout. A
repayment may be more than was owed.

Each day begins with the returns of earlier days' payouts, so a bounced payout can be sent again at
once, less any debt. Then come the day's payouts, its orders and its other events, each in the order
given. Its releases and its notice come last, so a dispute on the day of a release still stops it.

## The rules

The rules are a JSON file, such as [example/rules.json](example/rules.json). All are required except
`base_percent`, `base_changes`, `growth.min_orders`, `growth.new_shop_sales` and `payouts`.

**Holding and releasing.** The reserve is taken from each sale after its fee, and is released when
the order is safe. That's once `days_after_delivery` or `days_after_shipping` have passed, whichever
is sooner, but not while the order is disputed.

**Raising the reserve.** Each cause adds its own `adds_percent` to the base. Any base plus both of
those must be at most 100. A rise applies to sales from `notice_days` after its notice, which has to
be at least one day. A cause is lifted once it has been gone for `calm_days`.

**Growth** is found if a shop's sales in the last `window_days` are more than `factor` times its
rate in the `baseline_days` before. That window needs at least `min_sales` and `min_orders`, which
counts refunded orders and is 1 by default. A new shop has no full window of earlier trading to
compare with, so its sales have to reach `new_shop_sales` in place of the comparison. Without that
rule, no growth is found in a new shop.

**Late shipping** is found if, of the orders that came due in the last `window_days`, at least
`min_orders` and at least `min_percent` were late. An order is due on its promised date, or else
`handling_days` after the sale. While the cause is in force, an order that has left the window still
counts as due and late, until the day on which it's shipped or canceled. Such orders can't start the
cause, and aren't in its notice's figures.

**The base** is `base_percent`, or 0 without it. Editing that rewrites every past sale, so to change
the base, add to `base_changes`, as in `[{ "date": "2026-03-10", "percent": 4 }]`. The dates must be
strictly increasing. At the end of each, every shop gets a notice, and even one that opens later
lists it. A cut usually applies from the next day, but a rise waits for `notice_days`. If a cause
comes or goes on the same day, one notice gives both reasons, with the base last. A change to the
base that's already in force does nothing.

**The payout schedule** needs all three of its rules. Each of its `weekdays`, from `"monday"` to
`"sunday"`, pays all that was available at the end of the day before, if that's above 0 and at least
`minimum`. The money arrives `bank_days` working days later, counting Monday to Friday and ignoring
holidays. The schedule only says which payouts to expect, if nothing happens but the calendar's
releases. Money counts as paid out once the history records it, which may be on any day.

## The library

In another Stet project, add the library by the path of this folder:

    stet add PATH market/earnings

`earnings.replay` takes plain values, and uses no files or clock. With the example's rules.json and
history.csv beside it, this src/main.stet prints that fern-pottery has 191.67 held, and gets 22.44
on 2026-12-23:

```stet
import market/earnings { Day, History, HistoryDay, Rules }

const rules_json: Str = embed "rules.json"
const history_csv: Str = embed "history.csv"

fn main() {
  day = Day.read("2026-12-14") else panic("that's a date")
  events = History.parse(history_csv).events
  outcome = earnings.replay(Rules.parse(rules_json), events, HistoryDay(day))
  for refused in outcome.refused {
    Log.line("{refused.shop} has no statement: {refused.refusal.message}")
  }

  for statement in outcome.statements {
    Console.print("{statement.shop} has {statement.balance.held} held")
    for release in statement.calendar.releases {
      Console.print("  and gets {release.amount} on {release.day}")
    }
  }
}
```

A refused shop's `index` is the position of its first impossible event, and `History` has the
`lines` that go with its `events`. [earnings.stet](earnings.stet) lists all the types.
[test/caller.tests](test/caller.tests) builds its own rules and events, and reads every part of a
statement.

## What's proved, and what's only tested

These are proved for any rules and any history:
- Each shop with an event by the date gets one statement or one refusal. No other shop's events can
  change it.
- A statement has just its shop's orders, payouts, returns and repayments, as the history gives
  them.
- Every cent of a sale is held, released, refunded or a fee, and the balance adds up.
- A sale holds the reserve that its shop's notices had set for that day, less refunds. That's held
  until the first day on which the order is safe, and no longer.
- A higher reserve applies only once `notice_days` have passed since the shop was told. No sale
  holds more than the shop's last notice before it said.
- Each notice that's been given has the right percentage for the causes that the notices name. Every
  change that moves the base has a notice, given or expected.
- A notice that's been given is true if it blames late shipping, or says that late orders are back
  under the limit. A made-to-order item isn't counted or printed as late until its promised date has
  passed.
- The calendar accounts for all that's held, and has the right dates as things stand.
- Each action has the right amount and dates, and beats doing nothing. An order's next step is
  listed whenever it would help.
- No payout takes more than is available, and a shop never owes more than it has refunded, counting
  lost disputes.
- The payouts to expect have the dates and amounts that the schedule and the calendar give.

The exact claims begin at `replay` in [earnings.stet](earnings.stet), and
`stet prove --list-claims` lists them all.

These are only tested, and the first three are compared with a slow, plain version on random
histories:
- The days on which a cause is found and lifted, whether a notice says that the reserve starts,
  grows, shrinks, continues or ends, and the figures for growth.
- Which shops are refused, at which event and why, and the order of one day's events.
- The order of a statement's lists, and the days on which payouts arrive.
- That the calendar, the actions and the notices and payouts to expect come true when that future is
  replayed, and that a payout can take all that's available.
- That a change of the base alters no sale or payout made by its date, and that payouts, returns and
  repayments change no notice, later sale, release or action.
- Reading the files, the command's options and errors, the JSON, and the statement's other words.
- The two examples on this page.

## Limits

**The past is worked out afresh on each run,** and the proofs hold for one history and one set of
rules. So a backdated row or change of the base, or an edit to another rule, can rewrite notices,
hold money that was released, or refuse a shop for a payout that was really made. For that reason,
date a dispute that's reported late on the day when the marketplace learned of it.

**A notice counts as given on its date.** The library sends nothing, so the marketplace has to send
it then, or allow for its delay in `notice_days`. A shop that opens later counts as told of earlier
changes of the base.

**The proofs leave some faults to the tests.** They'd also hold of a replay that refused every shop,
never found or never lifted a cause, blamed growth that didn't happen, listed an action twice, or
stopped with a panic.

**An order's only action is its next step.** Confirming delivery isn't suggested while it's
unshipped or disputed, though doing that as well may beat the date that's shown.

**The history has to be written with care,** and some mistakes give no warning:
- One day's events for an order must be listed oldest first.
- A dispute that's lost after a full refund should have no amount. That second loss isn't tracked.
- Refunds have no ids, so a repeated partial refund counts twice.
- Other columns, including a currency, are ignored.
- Plain spaces at either end of a name in the file are ignored. Otherwise names are compared
  exactly, so a tab or a no-break space makes another shop or order.
- A row that's misdated beyond the statement's date is left out.
- A file that's cut short, or a lone `"` in an extra column, can lose data.

**Amounts, dates and periods have ranges,** which are checked as they're read:
- Amounts are in one currency, with two decimal places. Each is at most 1,000,000,000, except that a
  payout is limited only by what's available.
- Dates are in the years 1970 to 8999, so a payout that's expected after that can't be recorded. A
  period in the rules is at most 36,500 days.
- A total that overflowed would stop the program with a panic, for every shop. That takes some 90
  million of the largest sales or repayments in one shop.

**The whole history is kept in memory.** A million orders in three million rows took 2 to 4 seconds
and 0.6 to 1.1 GB. A shop with 200,000 orders over three years took 0.3 seconds, with or without a
payout on every day. Every shop lists every change of the base, so their cost grows with shops times
changes. One shop with a change on each of 2.5 million days took 5 seconds and 1.7 GB. The time
doesn't grow with the length of any period, or with how far off `--as-of` is, even for a reserve
that never ends.
