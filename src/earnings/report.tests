// The words and the layout of a printed statement.
import earnings { Event, HistoryDay, Lateness, Order, Release, Schedule, replay }
import server/scenarios { CommandResult }
import ./command { printed_on, run_with }
import ./payouts { half_held, mondays, overpaid, repaid, returned }
import ../samples { sold, updated, with_base }

const example_statement: Str = embed "../../example/statement.txt"

test "the example is put into words" with scenarios {
  arguments = "rules.json history.csv --as-of 2026-12-14"
  expect run_with("{arguments} --orders") == CommandResult { stdout: example_statement }
  expect not run_with(arguments).stdout.contains("Orders")
}

test "names can't send control characters to the terminal" with scenarios {
  rows: List<Text> = ["2027-01-01,a\u{1b},b\u{1b},ordered,5,,"]
  output = run_with("rules.json - --as-of 2027-01-01 --orders", rows).stdout
  expect output.count("\u{fffd}") == 2 and not output.contains("\u{1b}")
}

test "a reserve that ends says what is still held from each sale" {
  notice = Notice { told_on: 0, change: :ends, percent: 7.5, applies_from: 1, reasons: [] }
  expect announcement(notice)
    == "The reserve ends, leaving the standard 7.5%, for sales from 1970-01-02."
}

test "a reserve whose cause changes is said to continue" {
  notice = Notice { told_on: 0, change: :continues, percent: 30, applies_from: 1, reasons: [] }
  expect announcement(notice) == "The reserve continues at 30% for sales from 1970-01-02."
}

test "a notice says how many orders were late, out of how many" {
  expect explanation(:late_shipping(Lateness { days: 14, due: 8, late: 2 }))
    == "2 of 8 orders due in the last 14 days didn't ship in time."
}

test "an order that was refunded in time is never listed as late" {
  var sale = Sale(Order { amount: 100, promised: 9 }, 0, 10, 3)
  sale.update(:refunded(none), 9)
  expect status(sale, 99) == "refunded"
}

test "the calendar has one row for each day" {
  releases = ["mug", "jug"].map(order => Release { day: 0, order, amount: 600 })
  expect calendar_rows(Calendar { releases, unshipped: 0, disputed: 0 })
    == [["1970-01-01", "1,200.00", "mug, jug"]]
}

// The whole statement for a quilt that's promised for 1970-01-10, and hasn't shipped.
fn quilt_text(as_of: HistoryDay, is_disputed: Bool = false) -> Text {
  var events: List<Event> = [sold(0, "quilt", promised: 9)]
  if is_disputed { events.push(updated(0, "quilt", :disputed)) }
  text(replay(with_base(10), events, as_of).statements[0], lists_orders: true)
}

test "an order is listed as late only after its promised date" {
  expect not quilt_text(each(8, 9), each(false, true)).contains("late")
  expect quilt_text(10).ends_with(" due 1970-01-10, late\n")
  expect quilt_text(10, is_disputed: true).ends_with(" disputed, late\n")
}

test "an action says that an order was due only once its last day has ended" {
  expect quilt_text(8).contains("Ship quilt (due 1970-01-10)  ")
  expect quilt_text(9).contains("Ship quilt (was due 1970-01-10)  ")
  expect quilt_text(8, is_disputed: true)
    .contains("Ship quilt (due 1970-01-10) and win its dispute")
}

test "every payout, return and repayment is listed with the orders, by date" with scenarios {
  rows = overpaid + repaid + returned + ["2026-02-27,elm,r0,repaid,5,,"]
  expect printed_on("2026-03-03", rows, half_held(), "--orders").ends_with(
    """
      Payouts and repayments
        r0  2026-02-27   5.00  repaid
        p1  2026-03-02  80.00  paid out
        p1  2026-03-03  80.00  returned
        r1  2026-03-03  40.00  repaid
      """
      + "\n\n"
  )
}

test "a schedule shows what's available even with nothing to pay" with scenarios {
  rules = half_held(Schedule { ..mondays, minimum: 0 })
  printed = printed_on("2026-03-03", ["2026-03-01,elm,a,ordered,0,,"], rules)
  expect printed.contains("0.00 available,") and not printed.contains("Payouts")
}
