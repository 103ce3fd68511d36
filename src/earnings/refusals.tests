// What the command does with an event that can't have happened, or with malformed input.
import earnings { Rules, Statement }
import json
import server/scenarios { CommandResult }
import ./command { failure, printed_on, run_on, run_with }
import ./payouts { half_held, overpaid, returned, two_sales }
import ../samples { example_rules, example_rules_json }

// Elm loses a dispute over an order that it has already refunded.
const chargeback: List<Text> = [
  "2026-03-01,elm,a,ordered,50,,",
  "2026-03-01,oak,b,ordered,80,5,",
  "2026-03-02,elm,a,refunded,,,",
  "2026-03-03,elm,a,disputed,,,",
  "2026-03-04,elm,a,dispute_lost,50,,",
]

const elm_refusal = "earnings: -: line 6: elm: that would refund more than the buyer paid\n"

// With these rules, a shop that has had no transfers is shown nothing about payouts.
const no_schedule = Rules { ..example_rules(), payouts: none }

const oak_statement = """
  oak, at the end of 2026-03-04
    80.00 sold: 75.00 released, 0.00 held, 0.00 refunded, 5.00 in fees.
    The reserve on a sale the next day is 0%.
  """
  + "\n\n"

test "an impossible event refuses only its own shop" with scenarios {
  expect run_on("2026-03-04", chargeback, no_schedule)
    == CommandResult { exit_code: 1, stdout: oak_statement, stderr: elm_refusal }

  result = run_on("2026-03-04", chargeback, no_schedule, "--json")
  expect result.exit_code == 1 and result.stderr == elm_refusal
  expect json.decode<Statement>(result.stdout).shop == "oak"
}

test "a shop that's picked hears only of its own impossible event" with scenarios {
  expect run_on("2026-03-04", chargeback, no_schedule, "--shop oak")
    == CommandResult { stdout: oak_statement }
  expect run_on("2026-03-04", chargeback, no_schedule, "--shop elm")
    == CommandResult { exit_code: 1, stderr: elm_refusal }
  expect run_on("2026-03-04", chargeback, no_schedule, "--shop yew")
    == failure(1, "yew has no orders by that date")
}

test "an impossible event refuses nothing before its date" with scenarios {
  printed = printed_on("2026-03-03", chargeback, example_rules(), "--json")
  expect printed.lines().map(line => json.decode<Statement>(line).shop) == ["elm", "oak"]
}

test "each refused shop has one line, in order of name" with scenarios {
  rows: List<Text> = [
    "2026-03-02,yew,a,shipped,,,",
    "2026-03-01,yew,a,delivered,,,",
    "2026-03-03,\"ash\ntree\",a,ordered,5,6,",
  ]
  expect run_on("2026-03-04", rows) == CommandResult {
    exit_code: 1,
    stderr: "earnings: -: line 4: ash\\x0atree: the fee is more than the sale\n"
      + "earnings: -: line 3: yew: the shop has no order with that id by that date\n",
  }
}

test "one day's events for an order are taken as they're listed" with scenarios {
  ordered = "2026-03-01,elm,a,ordered,100,,"
  won = "2026-03-02,elm,a,dispute_won,,,"
  disputed = "2026-03-02,elm,a,disputed,,,"
  expect run_on("2026-03-02", [ordered, won, disputed])
    == failure(1, "-: line 3: elm: the order has no open dispute")
  expect printed_on("2026-03-02", [ordered, disputed, won])
    .contains("Release calendar\n  no date  10.00  not shipped yet\n\n")
}

const oak_sale: List<Text> = ["2026-03-01,oak,a,ordered,80,,"]

test "an impossible payout or return refuses only its own shop" with scenarios {
  too_large = "line 6: elm: that would pay out more than is available"
  (rows, complaint) = each(
    (two_sales + ["2026-03-02,elm,p1,paid_out,80.01,,"], too_large),
    (two_sales + ["2026-03-01,elm,p1,paid_out,80,,"], too_large),
    (
      two_sales + ["2026-03-02,elm,p1,paid_out,0,,"],
      "line 6: elm: a payout or a repayment can't be for 0",
    ),
    (overpaid + returned + returned, "line 8: elm: the payout has already been returned"),
  )
  result = run_on("2026-03-03", rows + oak_sale, half_held(), "--json")
  expect result.exit_code == 1 and result.stderr == "earnings: -: {complaint}\n"
  expect json.decode<Statement>(result.stdout).shop == "oak"
}

test "a payout's reused id is named before its wrong amount" with scenarios {
  rows: List<Text> = [
    "2026-03-01,elm,a,ordered,100,,",
    "2026-03-02,elm,p1,paid_out,40,,",
    "2026-03-03,elm,p1,paid_out,{each(0, 999)},,",
  ]
  expect run_on("2026-03-03", rows)
    == failure(1, "-: line 4: elm: the shop already has a payout or a repayment with that id")
}

test "a malformed row refuses every shop, whatever its date" with scenarios {
  rows = chargeback + ["2099-01-01,elm,c,ordered,,,"]
  expect run_on("2026-03-04", rows, options: each("", "--shop oak"))
    == failure(1, "-: line 7: an order needs an amount")
}

test "a payout with no amount refuses every shop" with scenarios {
  expect run_on("2026-03-03", two_sales + ["2026-03-02,elm,p1,paid_out,,,"] + oak_sale)
    == failure(1, "-: line 6: a payout needs an amount")
}

fn change(date: Str, percent: Str) -> Text { "\{ \"date\": \"{date}\", \"percent\": {percent} }" }

test "a malformed change of the base refuses every shop" with scenarios {
  out_of_order = `"base_changes": must have strictly increasing dates`
  (changes, complaint) = each<(List<Text>, Text)>(
    ([change("2026-03-10", "4"), change("2026-03-10", "5")], out_of_order),
    ([change("2026-03-10", "4"), change("2026-03-09", "5")], out_of_order),
    ([`{ "percent": 4 }`], `"base_changes[0].date": is needed`),
    ([change("2026-02-30", "4")], `"base_changes[0].date": must be a date such as 2027-01-09`),
    (
      [change("2026-03-10", "50.01")],
      "the percentages held must add up to at most 100 after each of base_changes",
    ),
  )
  base = `"base_percent": 10, "base_changes": [` + changes.join(", ") + "]"
  rules_json = example_rules_json.replace(`"base_percent": 0`, base)
  expect run_with("rules.json - --as-of 2026-03-20", two_sales + oak_sale, rules_json)
    == failure(1, "rules.json: {complaint}")
}
