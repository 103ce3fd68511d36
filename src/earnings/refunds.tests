// Refunds and disputes, and when they cancel an order, through the command.
import server/scenarios
import ./command { notices, outlook, printed_on, section_on }

// Two orders with a fee of 5.00, which are both refunded that much on that day.
fn both_refunded(day: Str, amount: Str) -> List<Text> {
  ["a", "b"].flat_map(id => [
    "2026-03-01,elm,{id},ordered,100,5,",
    "{day},elm,{id},refunded,{amount},,",
  ])
}

const late_start = "2026-03-05  The reserve starts at 40% for sales from 2026-03-07."

test "an order that's refunded but for its fee is canceled, and isn't late" with scenarios {
  printed = printed_on("2026-03-05", both_refunded("2026-03-02", "95"), options: "--orders")
  expect printed.contains(" 190.00 refunded, 10.00 in fees.")
  expect printed.contains("the next day is 10%.") and not printed.contains("The reserve starts")
  expect printed.count("  5.00  refunded\n") == 2 and not printed.contains("late")
}

test "a refund that's a cent short, or a day late, doesn't stop a reserve" with scenarios {
  rows = each(both_refunded("2026-03-02", "94.99"), both_refunded("2026-03-05", "95"))
  expect section_on("2026-03-05", notices, rows)[0] == late_start
}

test "orders that were canceled late stop counting when they leave the window" with scenarios {
  printed = printed_on("2026-03-31", both_refunded("2026-03-05", "95"))
  expect printed.contains("2026-03-25  The reserve ends,") and printed.contains("next day is 10%.")
}

test "a sale that's all fee stays open until it has a refund" with scenarios {
  all_fee: List<Text> = ["2026-03-01,elm,a,ordered,5,5,", "2026-03-01,elm,b,ordered,5,5,"]
  expect printed_on("2026-03-05", all_fee, options: "--orders").count(" 2026-03-04, late\n") == 2
  expect section_on("2026-03-05", notices, all_fee)[0] == late_start

  rows = all_fee + ["2026-03-02,elm,a,refunded,0,,"]
  printed = printed_on("2026-03-05", rows, options: "--orders")
  expect printed.contains("  5.00  refunded\n  b ") and printed.ends_with(", late\n\n")
  expect printed.contains(" 10.00 in fees.")
  expect section_on("2026-03-05", each(notices, outlook), rows).is_empty()
}

test "a dispute that's lost after a full refund, with no amount, moves no money" with scenarios {
  rows: List<Text> = [
    "2026-03-01,elm,a,ordered,50,,",
    "2026-03-02,elm,a,refunded,,,",
    "2026-03-03,elm,a,disputed,,,",
    "2026-03-04,elm,a,dispute_lost,,,",
  ]
  (as_of, status) = each(("2026-03-03", "disputed"), ("2026-03-04", "refunded"))
  printed = printed_on(as_of, rows, options: "--orders")
  expect printed.ends_with("  {status}\n\n")
  expect printed.contains(" 0.00 held, 50.00 refunded,")
  expect printed.contains(" 0.00 available, 0.00 owed,")
}
