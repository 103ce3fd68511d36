import earnings { Event, History, HistoryDay, Lateness, Order, Release, Rules, replay }
import json
import ../samples { date, example_rules, sold, updated, with_base }

test "a reserve that ends says what is still held from each sale" {
  notice = Notice { told_on: 0, change: :ends, percent: 7.5, applies_from: 1, reasons: [] }
  expect announcement(notice)
    == "The reserve ends, leaving the standard 7.5%, for sales from 1970-01-02."
}

test "a reserve whose cause changes is said to continue" {
  notice = Notice { told_on: 0, change: :continues, percent: 30, applies_from: 1, reasons: [] }
  expect announcement(notice) == "The reserve continues at 30% for sales from 1970-01-02."
}

test "a notice says how many orders were late, out of how many" {
  expect explanation(:late_shipping(Lateness { days: 14, due: 8, late: 2 }))
    == "2 of 8 orders due in the last 14 days didn't ship in time."
}

test "an order that was refunded in time is never listed as late" {
  var sale = Sale(Order { amount: 100, promised: 9 }, 0, 10, 3)
  sale.update(:refunded(none), 9)
  expect status(sale, 99) == "refunded"
}

test "the calendar has one row for each day" {
  releases = ["mug", "jug"].map(order => Release { day: 0, order, amount: 600 })
  expect calendar_rows(Calendar { releases, unshipped: 0, disputed: 0 })
    == [["1970-01-01", "1,200.00", "mug, jug"]]
}

// The whole statement for a quilt that's promised for 1970-01-10, and hasn't shipped.
fn quilt_text(as_of: HistoryDay, is_disputed: Bool = false) -> Text {
  var events: List<Event> = [sold(0, "quilt", promised: 9)]
  if is_disputed { events.push(updated(0, "quilt", :disputed)) }
  text(replay(with_base(10), events, as_of).statements[0], lists_orders: true)
}

test "an order is listed as late only after its promised date" {
  expect not quilt_text(each(8, 9), each(false, true)).contains("late")
  expect quilt_text(10).ends_with(" due 1970-01-10, late\n")
  expect quilt_text(10, is_disputed: true).ends_with(" disputed, late\n")
}

test "an action says that an order was due only once its last day has ended" {
  expect quilt_text(8).contains("Ship quilt (due 1970-01-10)  ")
  expect quilt_text(9).contains("Ship quilt (was due 1970-01-10)  ")
  expect quilt_text(8, is_disputed: true)
    .contains("Ship quilt (due 1970-01-10) and win its dispute")
}

// The words of one shop's notices, with a line for each announcement and each reason.
fn notices_by(as_of: Str, rows: Str, rules: Rules = example_rules()) -> List<Text> {
  words_of(statement_by(as_of, rows, rules).notices)
}

fn words_of(notices: [Notice]) -> List<Text> {
  notice_rows(notices).map(row => Text(row.join(" ").trim()))
}

fn statement_by(as_of: Str, rows: Str, rules: Rules = example_rules()) -> Statement {
  events = History.parse("date,shop,order,event,amount,fee,promised\n" + rows).events
  replay(rules, events, HistoryDay(date(as_of))).statements[0]
}

const rare_sales = """
  2026-01-01,elm,a,ordered,400,,2026-06-01
  2026-02-12,elm,b,ordered,400,,2026-06-01
  """

test "a rare, large sale is growth only with a second order in its window" {
  second = "\n2026-02-18,elm,c,ordered,10,,2026-06-01"
  refund = each("", "\n2026-02-13,elm,b,refunded,,,")
  expect notices_by("2026-02-20", rare_sales).is_empty()
  expect notices_by("2026-02-20", rare_sales + second + refund) == [
    "2026-02-18 The reserve starts at 20% for sales from 2026-02-20.",
    "Sales jumped to 410.00 in 7 days, from a usual 0.00.",
  ]
  expect notices_by("2026-02-20", rare_sales + second.replace("02-18", "02-19")).is_empty()
}

const first_rush = """
  2026-01-01,elm,a,ordered,20,,2026-06-01
  2026-01-05,elm,b,ordered,980,,2026-06-01
  2026-01-06,elm,c,ordered,100,,2026-06-01
  2026-01-07,elm,d,ordered,100,,2026-06-01
  """

test "a new shop's rush starts a reserve, for sales after the notice period" {
  expect notices_by("2026-02-01", first_rush) == [
    "2026-01-05 The reserve starts at 20% for sales from 2026-01-07.",
    "Sales reached 1,000.00 in 7 days, in a new shop.",
    "2026-01-18 The reserve ends for sales from 2026-01-19.",
    "Sales have settled.",
  ]

  statement = statement_by("2026-02-01", first_rush)
  expect statement.orders.values().map(sale => sale.held) == [0, 0, 0, 20]
  expect json.encode(statement).contains(`"reasons":[{"type":"new_shop","days":7,"sold":1000.00}]`)
}

test "a cent less puts the notice off until the next sale" {
  rows = first_rush.replace("980", "979.99")
  expect notices_by("2026-02-01", rows)[..2] == [
    "2026-01-06 The reserve starts at 20% for sales from 2026-01-08.",
    "Sales reached 1,099.99 in 7 days, in a new shop.",
  ]
  expect statement_by("2026-02-01", rows).balance.held == 0
}

test "without new_shop_sales, a new shop's rush gives no notice" {
  var rules = example_rules()
  rules.growth.new_shop_sales = none
  expect notices_by("2026-02-01", first_rush, rules).is_empty()
}

test "growth that goes on once a shop is no longer new adds no second share" {
  rows = first_rush
    + "\n2026-01-14,elm,e,ordered,9000,,2026-06-01\n2026-01-14,elm,f,ordered,5,,2026-06-01"
  statement = statement_by("2026-01-26", rows)
  expect statement.notices.size == 1 and statement.reserve_percent == 20
}

const paid_early = """
  2026-03-02,elm,a,ordered,100,,2026-04-30
  2026-03-03,elm,p1,paid_out,90,,
  2026-03-10,elm,b,ordered,100,,2026-04-30
  2026-03-11,elm,c,ordered,100,,2026-04-30
  """

const fall_to_4: List<Text> = [
  "2026-03-10 The reserve shrinks to 4% for sales from 2026-03-11.",
  "The standard reserve changed from 10% to 4%.",
]

test "a lower base is for sales from the day after its date" {
  rules = with_base(10, [(date("2026-03-10"), 4)])
  statement = statement_by("2026-03-11", paid_early, rules)
  expect statement.orders.values().map(sale => sale.held) == [10, 10, 4]
  expect statement.balance.held == 24 and statement.balance.available == 186
  expect notices_by("2026-03-11", paid_early, rules) == fall_to_4
  expect json.encode(statement)
    .contains(`"reasons":[{"type":"base_changed","from_percent":10.00,"to_percent":4.00}]`)
}

test "a later change is a notice to expect, however far off it is" {
  (day, next_day) =
    each(("2026-03-10", "2026-03-11"), ("2030-01-01", "2030-01-02"), ("8999-12-31", "9000-01-01"))
  statement = statement_by("2026-03-05", paid_early, with_base(10, [(date(day), 4)]))
  expect statement.notices.is_empty() and statement.reserve_percent == 10
  expect words_of(statement.outlook) == [
    "{day} The reserve shrinks to 4% for sales from {next_day}.",
    "The standard reserve changed from 10% to 4%.",
  ]
}

test "a higher base leaves earlier sales and payouts as they were" {
  rules = Rules { ..with_base(10, [(date("2026-03-10"), 25)]), notice_days: 1 }
  statement = statement_by("2026-03-11", paid_early, rules)
  expect statement.orders.values().map(sale => sale.held) == [10, 10, 25]
  expect statement.balance.paid_out == 90 and statement.balance.available == 165
  expect notices_by("2026-03-11", paid_early, rules) == [
    "2026-03-10 The reserve grows to 25% for sales from 2026-03-11.",
    "The standard reserve changed from 10% to 25%.",
  ]
}

test "a higher base waits for the notice period, even in a shop that opens during it" {
  rules = with_base(10, [(date("2026-03-10"), 25)])
  rows = each(paid_early, "2026-03-11,elm,c,ordered,100,,") + "\n2026-03-12,elm,d,ordered,100,,"
  statement = statement_by("2026-03-12", rows, rules)
  expect statement.orders["c"].held == 10 and statement.orders["d"].held == 25
  expect notices_by("2026-03-12", rows, rules)[0]
    == "2026-03-10 The reserve grows to 25% for sales from 2026-03-12."
}

const shipped_late = """
  2026-03-01,elm,a,ordered,100,,
  2026-03-01,elm,b,ordered,100,,
  2026-03-06,elm,a,shipped,,,
  2026-03-06,elm,b,shipped,,,
  """

test "a cause's share is added to the new base, which is left when the reserve ends" {
  expect notices_by("2026-03-31", shipped_late, with_base(10, [(date("2026-03-10"), 4)])) == [
    "2026-03-05 The reserve starts at 40% for sales from 2026-03-07.",
    "2 of 2 orders due in the last 14 days didn't ship in time.",
    "2026-03-10 The reserve shrinks to 34% for sales from 2026-03-11.",
    "The standard reserve changed from 10% to 4%.",
    "2026-03-25 The reserve ends, leaving the standard 4%, for sales from 2026-03-26.",
    "Late orders are back under the limit.",
  ]
}

test "a change on the day that a cause goes is the last reason in its notice" {
  expect notices_by("2026-03-31", shipped_late, with_base(10, [(date("2026-03-25"), 4)])) == [
    "2026-03-05 The reserve starts at 40% for sales from 2026-03-07.",
    "2 of 2 orders due in the last 14 days didn't ship in time.",
    "2026-03-25 The reserve ends, leaving the standard 4%, for sales from 2026-03-26.",
    "Late orders are back under the limit.",
    "The standard reserve changed from 10% to 4%.",
  ]
}
