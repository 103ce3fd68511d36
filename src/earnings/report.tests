// The words and the layout of a printed statement.
import earnings { Event, HistoryDay, Lateness, Order, Release, replay }
import ../samples { sold, updated, with_base }

test "a reserve that ends says what is still held from each sale" {
  notice = Notice { told_on: 0, change: :ends, percent: 7.5, applies_from: 1, reasons: [] }
  expect announcement(notice)
    == "The reserve ends, leaving the standard 7.5%, for sales from 1970-01-02."
}

test "a reserve whose cause changes is said to continue" {
  notice = Notice { told_on: 0, change: :continues, percent: 30, applies_from: 1, reasons: [] }
  expect announcement(notice) == "The reserve continues at 30% for sales from 1970-01-02."
}

test "a notice says how many orders were late, out of how many" {
  expect explanation(:late_shipping(Lateness { days: 14, due: 8, late: 2 }))
    == "2 of 8 orders due in the last 14 days didn't ship in time."
}

test "an order that was refunded in time is never listed as late" {
  var sale = Sale(Order { amount: 100, promised: 9 }, 0, 10, 3)
  sale.update(:refunded(none), 9)
  expect status(sale, 99) == "refunded"
}

test "the calendar has one row for each day" {
  releases = ["mug", "jug"].map(order => Release { day: 0, order, amount: 600 })
  expect calendar_rows(Calendar { releases, unshipped: 0, disputed: 0 })
    == [["1970-01-01", "1,200.00", "mug, jug"]]
}

// The whole statement for a quilt that's promised for 1970-01-10, and hasn't shipped.
fn quilt_text(as_of: HistoryDay, is_disputed: Bool = false) -> Text {
  var events: List<Event> = [sold(0, "quilt", promised: 9)]
  if is_disputed { events.push(updated(0, "quilt", :disputed)) }
  text(replay(with_base(10), events, as_of).statements[0], lists_orders: true)
}

test "an order is listed as late only after its promised date" {
  expect not quilt_text(each(8, 9), each(false, true)).contains("late")
  expect quilt_text(10).ends_with(" due 1970-01-10, late\n")
  expect quilt_text(10, is_disputed: true).ends_with(" disputed, late\n")
}

test "an action says that an order was due only once its last day has ended" {
  expect quilt_text(8).contains("Ship quilt (due 1970-01-10)  ")
  expect quilt_text(9).contains("Ship quilt (was due 1970-01-10)  ")
  expect quilt_text(8, is_disputed: true)
    .contains("Ship quilt (due 1970-01-10) and win its dispute")
}
