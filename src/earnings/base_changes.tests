// Changes of the base, through the command.
import earnings { Rules }
import server/scenarios
import ./command { notices, outlook, printed_on, section_on, statement_on }
import ../samples { date, with_base }

const paid_early: List<Text> = [
  "2026-03-02,elm,a,ordered,100,,2026-04-30",
  "2026-03-03,elm,p1,paid_out,90,,",
  "2026-03-10,elm,b,ordered,100,,2026-04-30",
  "2026-03-11,elm,c,ordered,100,,2026-04-30",
]

test "a lower base is for sales from the day after its date" with scenarios {
  rules = with_base(10, [(date("2026-03-10"), 4)])
  statement = statement_on("2026-03-11", paid_early, rules)
  expect statement.orders.values().map(sale => sale.held) == [10, 10, 4]
  expect statement.balance.held == 24 and statement.balance.available == 186
  expect section_on("2026-03-11", notices, paid_early, rules) == [
    "2026-03-10  The reserve shrinks to 4% for sales from 2026-03-11.",
    "The standard reserve changed from 10% to 4%.",
  ]
  expect printed_on("2026-03-11", paid_early, rules, "--json")
    .contains(`"reasons":[{"type":"base_changed","from_percent":10.00,"to_percent":4.00}]`)
}

test "a later change of the base is a notice to expect, however far off it is" with scenarios {
  (day, next_day) =
    each(("2026-03-10", "2026-03-11"), ("2030-01-01", "2030-01-02"), ("8999-12-31", "9000-01-01"))
  rules = with_base(10, [(date(day), 4)])
  statement = statement_on("2026-03-05", paid_early, rules)
  expect statement.notices.is_empty() and statement.reserve_percent == 10
  expect section_on("2026-03-05", outlook, paid_early, rules) == [
    "{day}  The reserve shrinks to 4% for sales from {next_day}.",
    "The standard reserve changed from 10% to 4%.",
  ]
}

test "every shop lists the changes of the base so far, and expects the rest" with scenarios {
  rules = with_base(10, [(date("2026-03-10"), 4), (date("2026-03-15"), 4), (date("2026-03-25"), 0)])

  // Oak opens after the first change.
  rows = paid_early + ["2026-03-20,oak,a,ordered,50,,"]
  expect printed_on("2026-03-20", rows, rules, "--shop oak").contains(" 48.00 released, 2.00 held,")
  expect printed_on("2026-03-20", rows, rules, each("--shop elm", "--shop oak")).contains("""
    Reserve notices
      2026-03-10  The reserve shrinks to 4% for sales from 2026-03-11.
                  The standard reserve changed from 10% to 4%.

    Notices to expect, if open orders ship in time and nothing more is sold
      2026-03-25  The reserve shrinks to 0% for sales from 2026-03-26.
                  The standard reserve changed from 4% to 0%.

    Release calendar
    """)
}

test "a higher base leaves earlier sales and payouts as they were" with scenarios {
  rules = Rules { ..with_base(10, [(date("2026-03-10"), 25)]), notice_days: 1 }
  statement = statement_on("2026-03-11", paid_early, rules)
  expect statement.orders.values().map(sale => sale.held) == [10, 10, 25]
  expect statement.balance.paid_out == 90 and statement.balance.available == 165
  expect section_on("2026-03-11", notices, paid_early, rules) == [
    "2026-03-10  The reserve grows to 25% for sales from 2026-03-11.",
    "The standard reserve changed from 10% to 25%.",
  ]
}

test "a higher base waits for the notice period, even in a shop that opens in it" with scenarios {
  rules = with_base(10, [(date("2026-03-10"), 25)])
  rows = each<List<Text>>(paid_early, ["2026-03-11,elm,c,ordered,100,,"])
    + ["2026-03-12,elm,d,ordered,100,,"]
  statement = statement_on("2026-03-12", rows, rules)
  expect statement.orders["c"].held == 10 and statement.orders["d"].held == 25
  expect section_on("2026-03-12", notices, rows, rules)[0]
    == "2026-03-10  The reserve grows to 25% for sales from 2026-03-12."
}

const shipped_late: List<Text> = [
  "2026-03-01,elm,a,ordered,100,,",
  "2026-03-01,elm,b,ordered,100,,",
  "2026-03-06,elm,a,shipped,,,",
  "2026-03-06,elm,b,shipped,,,",
]

test "a cause's share is added to the new base, which is left when the cause goes" with scenarios {
  rules = with_base(10, [(date("2026-03-10"), 4)])
  expect section_on("2026-03-31", notices, shipped_late, rules) == [
    "2026-03-05  The reserve starts at 40% for sales from 2026-03-07.",
    "2 of 2 orders due in the last 14 days didn't ship in time.",
    "2026-03-10  The reserve shrinks to 34% for sales from 2026-03-11.",
    "The standard reserve changed from 10% to 4%.",
    "2026-03-25  The reserve ends, leaving the standard 4%, for sales from 2026-03-26.",
    "Late orders are back under the limit.",
  ]
}

test "a change on the day that a cause goes is the last reason in its notice" with scenarios {
  rules = with_base(10, [(date("2026-03-25"), 4)])
  expect section_on("2026-03-31", notices, shipped_late, rules) == [
    "2026-03-05  The reserve starts at 40% for sales from 2026-03-07.",
    "2 of 2 orders due in the last 14 days didn't ship in time.",
    "2026-03-25  The reserve ends, leaving the standard 4%, for sales from 2026-03-26.",
    "Late orders are back under the limit.",
    "The standard reserve changed from 10% to 4%.",
  ]
}
