// When sudden growth starts a reserve, through the command.
import server/scenarios
import ./command { notices, outlook, printed_on, section_on, statement_on }
import ../samples { example_rules }

const rules = example_rules()

const rare_sales: List<Text> = [
  "2026-01-01,elm,a,ordered,400,,2026-06-01",
  "2026-02-12,elm,b,ordered,400,,2026-06-01",
]

test "a rare, large sale is growth only with a second order in its window" with scenarios {
  expect section_on("2026-02-20", notices, rare_sales, rules).is_empty()

  refund = each<List<Text>>([], ["2026-02-13,elm,b,refunded,,,"])
  in_window = rare_sales + ["2026-02-18,elm,c,ordered,10,,2026-06-01"] + refund
  expect section_on("2026-02-20", notices, in_window, rules) == [
    "2026-02-18  The reserve starts at 20% for sales from 2026-02-20.",
    "Sales jumped to 410.00 in 7 days, from a usual 0.00.",
  ]

  a_day_later = rare_sales + ["2026-02-19,elm,c,ordered,10,,2026-06-01"]
  expect section_on("2026-02-20", notices, a_day_later, rules).is_empty()
}

const first_rush: List<Text> = [
  "2026-01-01,elm,a,ordered,20,,2026-06-01",
  "2026-01-05,elm,b,ordered,980,,2026-06-01",
  "2026-01-06,elm,c,ordered,100,,2026-06-01",
  "2026-01-07,elm,d,ordered,100,,2026-06-01",
]

test "a new shop's rush starts a reserve, for sales after the notice period" with scenarios {
  expect section_on("2026-02-01", notices, first_rush, rules) == [
    "2026-01-05  The reserve starts at 20% for sales from 2026-01-07.",
    "Sales reached 1,000.00 in 7 days, in a new shop.",
    "2026-01-18  The reserve ends for sales from 2026-01-19.",
    "Sales have settled.",
  ]

  statement = statement_on("2026-02-01", first_rush, rules)
  expect statement.orders.values().map(sale => sale.held) == [0, 0, 0, 20]
  expect printed_on("2026-02-01", first_rush, rules, "--json")
    .contains(`"reasons":[{"type":"new_shop","days":7,"sold":1000.00}]`)
}

test "a new shop that's a cent short of the limit gets its notice at the next sale" with scenarios {
  rows = first_rush.map(row => row.replace("980", "979.99"))
  expect section_on("2026-02-01", notices, rows, rules)[..2] == [
    "2026-01-06  The reserve starts at 20% for sales from 2026-01-08.",
    "Sales reached 1,099.99 in 7 days, in a new shop.",
  ]
  expect statement_on("2026-02-01", rows, rules).balance.held == 0
}

test "without new_shop_sales, a new shop's rush gives no notice" with scenarios {
  var without = example_rules()
  without.growth.new_shop_sales = none
  expect section_on("2026-02-01", notices, first_rush, without).is_empty()
}

test "growth that goes on once a shop is no longer new adds no second share" with scenarios {
  rows = first_rush
    + ["2026-01-14,elm,e,ordered,9000,,2026-06-01", "2026-01-14,elm,f,ordered,5,,2026-06-01"]
  statement = statement_on("2026-01-26", rows, rules)
  expect statement.notices.size == 1 and statement.reserve_percent == 20
}

test "a repayment doesn't make a shop any older" with scenarios {
  rush: List<Text> = [
    "2026-03-01,elm,a,ordered,200,,2026-06-01",
    "2026-03-01,elm,b,ordered,200,,2026-06-01",
  ]
  after_repayment = ["2026-01-01,elm,r1,repaid,5,,"] + rush
  expect section_on("2026-03-01", each(notices, outlook), after_repayment).is_empty()

  after_order = ["2026-01-01,elm,z,ordered,0,,2026-06-01"] + rush
  expect section_on("2026-03-01", notices, after_order) == [
    "2026-03-01  The reserve starts at 30% for sales from 2026-03-03.",
    "Sales jumped to 400.00 in 7 days, from a usual 0.00.",
  ]
}
