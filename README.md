# When Shop Earnings Unlock

A library, with a small command, that tells makers when they can spend their earnings. It replays a
marketplace's reserve rules and order history, and gives each shop its balance, the notices that
explain its reserve, a release calendar, the actions that would free money sooner, and its payouts.

## Running it

    stet build src/earnings/main.stet -o tmp/earnings
    tmp/earnings example/rules.json example/history.csv --as-of 2026-12-14

Part of what that prints ([all of it](example/statement.txt), with `--orders`):

    fern-pottery, at the end of 2026-12-14
      970.00 sold: 695.28 released, 191.67 held, 20.00 refunded, 63.05 in fees.
      0.00 available, 0.00 owed, 695.28 paid out, 0.00 repaid.
      The reserve on a sale the next day is 50%.

    Payouts on their way
      pay-3  2026-12-14  194.12  arrives 2026-12-16

    Payouts to expect
      no date  22.44  left, under the minimum

    Reserve notices
      2026-12-02  The reserve starts at 20% for sales from 2026-12-04.
                  Sales jumped to 320.00 in 7 days, from a usual 35.00.
      2026-12-06  The reserve grows to 50% for sales from 2026-12-08.
                  2 of 2 orders due in the last 14 days didn't ship in time.

    Release calendar
      2026-12-23   22.44  mug-7
      no date     127.16  not shipped yet
      no date      42.07  in dispute

    To free money sooner, on 2026-12-15
      Ship urn-8 (due 2027-01-20)       93.50  on 2026-12-29
      Win the dispute over jug-6        42.07  on 2026-12-23
      Ship bowl-9 (was due 2026-12-13)  33.66  on 2026-12-29
      Confirm delivery of mug-7         22.44  on 2026-12-18, not 2026-12-23

`--as-of DATE` is required, and the statements are for the end of that day. `--shop NAME` picks one
shop, `--orders` lists each order, payout, return and repayment, and `--json` prints each whole
statement as a line of JSON. Giving `--as-of` or `--shop` twice is a wrong option. The history may
be `-`, for standard input.

"Released" is a lifetime total. What a maker can spend now is what's **available**: released plus
repaid, less paid out. If a refund makes that negative, she **owes** that much, and money that's
released later clears the debt first. That line isn't printed for a shop with no schedule, no
payouts and no repayments.

A shop with an event that can't have happened is refused, and the others still get their statements.
Each refused shop has a line on standard error, unless `--shop` picks another:

    earnings: history.csv: line 6: elm: that would refund more than the buyer paid

Malformed rules or a malformed row refuse everything. The exit code is 1 after either kind of
refusal, and 2 for a wrong or missing option or a file that can't be read. It's 101 if the output
can't be written, as on a full disk.

## The library

In another Stet project, add it by the path of this folder:

    stet add PATH market/earnings

`earnings.replay` takes plain values, and uses no files or clock. With the example's rules.json and
history.csv beside it, this src/main.stet prints that fern-pottery has 191.67 held, and gets 22.44
on 2026-12-23:

```stet
import market/earnings { Day, History, HistoryDay, Rules }

const rules_json: Str = embed "rules.json"
const history_csv: Str = embed "history.csv"

fn main() {
  day = Day.read("2026-12-14") else panic("that's a date")
  events = History.parse(history_csv).events
  outcome = earnings.replay(Rules.parse(rules_json), events, HistoryDay(day))
  for refused in outcome.refused {
    Log.line("{refused.shop} has no statement: {refused.refusal.message}")
  }

  for statement in outcome.statements {
    Console.print("{statement.shop} has {statement.balance.held} held")
    for release in statement.calendar.releases {
      Console.print("  and gets {release.amount} on {release.day}")
    }
  }
}
```

A refused shop's `index` is the position of its first impossible event, and `History` has the
`lines` that go with its `events`.

A statement's `payouts` and `repayments` are the recorded ones, in the order of the replay. A payout
that came back has a `returned_on`. With a schedule, each payout also has an `arrives_on`, and the
statement has `expected_payouts` and `left_over`, which is negative if it's owed. Without one, those
three are none, and are left out of the JSON.

You can also build `Rules` and `Event` values yourself. [test/caller.tests](test/caller.tests) does
that, and reads every part of a statement. [earnings.stet](earnings.stet) lists all the types.

## The rules

See [example/rules.json](example/rules.json). All are required but `base_percent`, `base_changes`,
`growth.min_orders`, `growth.new_shop_sales` and `payouts`, which needs all three of its own if it's
there.

| Rule | Meaning |
|-|-|
| `base_percent` | The share of each sale, after its fee, that's always held, until the first of `base_changes` |
| `base_changes` | Later bases, such as `[{ "date": "2026-03-10", "percent": 4 }]`. The dates must be strictly increasing. Any base, plus the two `adds_percent`, is at most 100 |
| `handling_days` | The time to ship an order that has no promised date |
| `notice_days` | A rise applies to sales from this many days after its notice. At least 1 |
| `calm_days` | A cause is lifted once it's been gone for this many days |
| `release` | An order is safe `days_after_delivery` or `days_after_shipping`, whichever is sooner, but not while it's disputed |
| `growth` | Adds `adds_percent` if sales in the last `window_days` are at least `min_sales`, and more than `factor` times the rate in the `baseline_days` before |
| `growth.min_orders` | Growth is found only if the window has at least this many orders, refunded ones included. By default 1 |
| `growth.new_shop_sales` | While a shop has no full window of earlier trading to compare with, growth is found if the window's sales are at least this, and `min_sales` and `min_orders` are met. Without it, none is found on those days |
| `late_shipping` | Adds `adds_percent` if, of the orders due in the last `window_days`, at least `min_orders` and at least `min_percent` were late. While it's in force, an order that has left the window still counts as due and late, until the day on which it's shipped or canceled. Starting it, and the figures in its notice, go by the window alone |
| `payouts.weekdays` | The scheduled days: one or more of `"monday"` to `"sunday"` |
| `payouts.minimum` | A scheduled day pays all that was available at the end of the day before, if that's above 0 and at least this |
| `payouts.bank_days` | A payout arrives this many working days after its date, counting Monday to Friday and ignoring holidays. With 0, it arrives on its date |

To change the standard reserve, add to `base_changes`. Editing `base_percent` rewrites every past
sale, while a change alters no sale or payout that was made by its date. At the end of that date,
every shop gets a notice of the new base plus the shares of its causes:

    2026-03-10  The reserve shrinks to 4% for sales from 2026-03-11.
                The standard reserve changed from 10% to 4%.

That's for sales from the next day, except that **a rise waits for `notice_days`**, as any other
does. A cut also waits if an earlier rise is waiting, and the new reserve is still more than her
sales hold. A shop that opens later lists the notice too, and until its date it's among the notices
to expect. If a cause comes or goes on the same day, there's one notice, with the change as its last
reason. In the JSON, that reason's type is `base_changed`, with `from_percent` and `to_percent`. A
change to the base that's already in force does nothing.

The schedule only says which payouts to expect, if nothing else happens but the calendar's dated
releases. Money counts as paid out once the history records it, which may be on any day.

## The history

A CSV file with the columns `date,shop,order,event,amount,fee,promised`, in any order of dates.
Spaces at either end of a shop's or an order's name are ignored. Otherwise names are compared
exactly.

| `event` | Other cells |
|-|-|
| `ordered` | `amount`, an optional `fee` that comes out of it, and a `promised` date if it's made to order |
| `shipped`, `delivered`, `disputed`, `dispute_won` | None |
| `refunded`, `dispute_lost` | `amount`, or none for all that's left of the sale |
| `paid_out` | `amount`, which was sent to the maker |
| `payout_returned` | None. The bank sent that whole payout back, so it no longer counts as paid out |
| `repaid` | `amount`, which the maker paid the marketplace. It may be more than she owed |

The last three have a payout's or a repayment's id in the `order` column. A shop's payouts and
repayments share one set of ids, separate from its orders'. A shop is refused for a payout of more
than is available, a payout or a repayment of 0, a reused id, or the return of an unknown or already
returned payout. A day's payouts come before its other events, except for the returns of payouts
that were made on earlier days. So a bounced payout can be sent again on the day that it comes back,
less any debt.

A refund or a lost dispute that leaves nothing of a sale, or only some or all of its fee, cancels
the order. Its status is then "refunded", and what's left of the fee can still be refunded.

The history has these limits:
- One day's events for an order must be listed oldest first.
- A dispute that's reported late should be dated on the day when the marketplace learned of it. An
  earlier date can hold money again that was released, and refuse a payout that was really made.
- A dispute that's lost after a full refund should have no amount. That second loss isn't tracked.

Some mistakes give no warning:
- Refunds have no ids, so a repeated partial refund counts twice.
- Other columns, including a currency, are ignored.
- A row that's misdated beyond the statement's date is left out.
- A file that's cut short, or a lone `"` in an extra column, can lose data.

## What's proved, and what's tested

Proved of `earnings.replay`, for any rules and any history, even if some shops are refused:
- Each shop with an event by the date has one statement or one refusal, and never both. No other
  shop's events can change it.
- A statement has each of its shop's orders up to its date and no other, with the amount, fee, dates
  and refunds that the order's own events give it. It's canceled from the first refund or lost
  dispute that leaves no more than its fee.
- Every cent of a sale is held, released, refunded or a fee, and the balance is the total of the
  sales.
- A sale's whole reserve, less refunds, is held until the first day on which the history shows its
  order to be safe. From that day on, none of it is.
- A sale's reserve is that of the latest notice that was given before its day and had taken effect.
  If there's none, it's `base_percent`.
- A higher reserve applies only once `notice_days` have passed since its notice. No sale holds more
  than the shop's last notice before it said, even if that notice hadn't taken effect.
- Each notice that's been given has the right percentage: the base at the end of its day, plus the
  share of each cause that the notices have named and not lifted.
- Every change that moves the base has a notice on its date, whose last reason gives the old base
  and the new. If that date is still to come, it's a notice to expect. No notice tells of a change
  that isn't in the rules.
- A notice that's been given for late shipping has the true numbers of due and late orders, and they
  meet the rule's limits. No order counts until its promised date, or its handling time, has passed.
- A notice that's been given says that late orders are back under the limit only if they are on its
  day, counting those that have left the window and are still overdue.
- The calendar adds up to what's held. Each date is the first on which its order is safe as things
  stand, and the rest is rightly split between disputed and unshipped orders.
- Each action has the right amount and dates, and beats doing nothing. Each order's next step is
  listed if it would free money sooner. Confirming delivery isn't a next step while an order is
  unshipped or disputed, though doing that as well may beat the date that's shown.
- A statement lists each of its shop's payouts, returns and repayments up to its date and no other,
  with the history's ids, dates and amounts. Paid out is the total of the unreturned payouts, and
  repaid is the total of the repayments.
- Released plus repaid, less paid out, is what's available. If that's negative, it's owed, and
  nothing is available.
- A shop never owes more than it has refunded, counting lost disputes.
- The payouts to expect follow the schedule and the calendar. Each scheduled day pays all that would
  be available at the end of the day before, if that's above 0 and at least the minimum. No other
  day pays, and the rest is left over.

Also proved, of each event as it's replayed:
- A payout takes no more than was available at the end of the day before, plus what has come back
  that day from earlier days' payouts, less any debt and its own day's earlier payouts.
- A payout, a return or a repayment leaves every sale as it was.
- What a sale holds never goes up, and only a refund or a lost dispute takes released money back.

In the printed statement, it's proved that a made-to-order item isn't marked "late" until its
promised date has passed, and that an action says "was due" only once the order's last day has
ended. The other words, and the layout, are only tested.

Where the proofs stop:
- **They hold for one history and one set of rules.** Each run works out the past afresh. So a row
  or a change of the base that's added with a past date, or an edit to another rule, can rewrite
  notices, hold money that was released, or get a shop refused for a payout that was really made.
- **A notice counts as given on its date.** The marketplace has to send it then, since the library
  sends nothing. A shop that opens later counts as told of earlier changes of the base.
- They'd also hold of a replay that refused every shop, never found or never lifted a cause for a
  reserve, blamed growth that didn't happen, listed an action twice, or stopped with a panic. The
  tests cover those.

The claims about a whole replay are in earnings.stet, in the terms of src/guarantees.stet and of
`is_consistent` in src/statement.stet.

Only tested:
- On which days a cause is found and lifted, a notice's kind, and the figures for growth. That
  includes `growth.min_orders` and `growth.new_shop_sales`, and that no day that matters is skipped.
- Which shops are refused, at which event and why, and the order of one day's events.
- The order of the calendar, the actions, the payouts and the repayments, and the days on which
  payouts arrive.
- That calendars, actions and the notices to expect come true, by replaying that future. That
  includes each expected notice's percentage and the day from which it applies, even for a change of
  the base.
- That adding a change of the base alters no sale or payout made by its date, and that one to the
  base in force changes no answer.
- That expected payouts are accepted when they're recorded, and leave what the statement said. That
  a payout can take all that the previous day's statement had available, and what has come back.
- That payouts, returns and repayments change no notice, and no later sale, release or action.
- Reading the files, the command's options and error lines, and the JSON.
- That another project can add the library, and run the example above.

The first three are compared with a slow, plain version, on random histories of up to three shops
that may be unsorted or impossible.

The ranges of amounts, dates and periods are checked as they're read. Totals are checked for
overflow as the program runs, and would stop it with a panic, for every shop. That takes some 90
million of the largest sales or repayments in one shop. A history is kept in memory: a million
orders in three million rows took 2 to 4 seconds and 0.6 to 1.1 GB. A shop with 200,000 orders over
three years took 0.3 seconds, with or without a payout on every day. Every shop lists every change
of the base, so their cost grows with shops times changes. One shop with a change on each of 2.5
million days took 5 seconds and 1.7 GB.

A shop's reserve is reviewed only on the days when something could change it. So the time doesn't
grow with the length of a window or any other period, or with how far off `--as-of` is, even for a
reserve that never ends. [test/periods.sh](test/periods.sh) times that.
