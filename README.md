# When Shop Earnings Unlock

A library, with a small command, that tells makers when they can spend their earnings. It replays a
marketplace's reserve rules and order history, and gives each shop its balance, the notices that
explain its reserve, a release calendar and the actions that would free money sooner.

## Running it

    stet build
    tmp/main example/rules.json example/history.csv

Part of what that prints ([all of it](example/statement.txt), with `--orders`):

    Reserve notices
      2026-12-02  The reserve starts at 20% for sales from 2026-12-04.
                  Sales jumped to 320.00 in 7 days, from a usual 35.00.
      2026-12-06  The reserve grows to 50% for sales from 2026-12-08.
                  2 of 2 orders due in the last 14 days didn't ship in time.

    Release calendar
      2026-12-23   22.44  mug-7
      no date     127.16  not shipped yet
      no date      42.07  in dispute

    To free money sooner, on 2026-12-15
      Ship urn-8 (due 2027-01-20)       93.50  on 2026-12-29
      Win the dispute over jug-6        42.07  on 2026-12-23
      Ship bowl-9 (was due 2026-12-13)  33.66  on 2026-12-29
      Confirm delivery of mug-7         22.44  on 2026-12-18, not 2026-12-23

`--as-of DATE` reports at the end of another day than the history's last, `--shop NAME` picks one
shop, `--orders` lists each order and `--json` prints each whole statement as a line of JSON. The
history may be `-`, for standard input. The exit code is 1 if the input is refused, and 2 for a
wrong option or a file that can't be read.

## The library

`earnings.replay` takes plain values and uses no files or clock. From a module in src/:

```stet
import ./earnings
import ./history { History }
import ./rules { Rules }
import ./units { HistoryDay }

fn print_calendars(rules_json: Str, history_csv: Str, as_of: HistoryDay) {
  events = History.parse(history_csv).events
  for statement in earnings.replay(Rules.parse(rules_json), events, as_of) {
    for release in statement.calendar.releases {
      Console.print("{statement.shop} gets {release.amount} on {release.day}")
    }
  }
}
```

You can also build `Rules` and `earnings.Event` values yourself. src/statement.stet has what comes
back.

## The rules

See [example/rules.json](example/rules.json). All but `base_percent` are required.

| Rule | Meaning |
|-|-|
| `base_percent` | The share of each sale, after its fee, that's always held |
| `handling_days` | The time to ship an order that has no promised date |
| `notice_days` | A rise applies to sales from this many days after its notice. At least 1 |
| `calm_days` | A cause is lifted once it's been gone for this many days |
| `release` | An order is safe `days_after_delivery` or `days_after_shipping`, whichever is sooner, but not while it's disputed |
| `growth` | Adds `adds_percent` if sales in the last `window_days` are at least `min_sales`, and more than `factor` times the rate in the `baseline_days` before |
| `late_shipping` | Adds `adds_percent` if, of the orders due in the last `window_days`, at least `min_orders` and at least `min_percent` were late |

## The history

A CSV file with the columns `date,shop,order,event,amount,fee,promised`, in any order of dates.

| `event` | Other cells |
|-|-|
| `ordered` | `amount`, an optional `fee` that comes out of it, and a `promised` date if it's made to order |
| `shipped`, `delivered`, `disputed`, `dispute_won` | None |
| `refunded`, `dispute_lost` | `amount`, or none for all that's left of the sale |

## What's proved, and what's tested

Proved, for every call that returns:
- Every cent of a sale is held, released, refunded or a fee, and so is every cent of a shop's total.
- A made-to-order item isn't called late until its promised date has passed. Counting late orders
  toward a reserve is only tested.
- Each sale has the reserve from the latest notice that was given before its day and had taken
  effect, or else the base. A notice that raises the reserve waits the whole notice period.
- A sale never holds more than that share, and what it holds never goes up.
- A release moves a sale's held money exactly if its order is safe on the day that's asked about,
  and no statement shows money held for a safe order. That a replay never asks about a day too soon
  is only tested.
- The calendar adds up to what's held, and each date in it is the first on which its order is safe.
- An action's step makes its order safe by the date given, which it otherwise wouldn't be.

Only tested:
- When a reserve starts, grows and ends, by comparing random histories with a slow, plain version.
- That calendars, actions and the forecast of a reserve's end come true, by replaying that future.
- Reading the files, putting events in order, and the printed text and JSON.

The ranges of amounts, dates and periods are checked as they're read. A history is kept in memory: a
million orders in three million rows took 3 to 7 seconds and about 1 GB.
