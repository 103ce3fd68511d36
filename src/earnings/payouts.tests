// Payouts, returns, repayments and debts, through the command.
import earnings { Rules, Schedule }
import server/scenarios { CommandResult }
import ./command { failure, printed_on, run_on, section_on }
import ../samples { with_base }

pub const mondays = Schedule { weekdays: [:monday], minimum: 25, bank_days: 2 }

pub fn half_held(payouts: Schedule? = mondays) -> Rules { Rules { ..with_base(50), payouts } }

// With half of each sale held, elm has 80.00 available on Monday, 03-02. She refunds b that day.
pub const two_sales: List<Text> = [
  "2026-03-01,elm,a,ordered,100,,",
  "2026-03-01,elm,a,shipped,,,",
  "2026-03-01,elm,b,ordered,60,,",
  "2026-03-02,elm,b,refunded,,,",
]

pub const overpaid: List<Text> = two_sales + ["2026-03-02,elm,p1,paid_out,80,,"]
pub const returned: List<Text> = ["2026-03-03,elm,p1,payout_returned,,,"]
pub const repaid: List<Text> = ["2026-03-03,elm,r1,repaid,40,,"]
const new_sale: List<Text> = ["2026-03-03,elm,c,ordered,100,,"]

// Debts.

test "a refund after a payout leaves a debt, which doesn't take held money" with scenarios {
  rows = two_sales + ["2026-03-02,elm,{each("p1", "a")},paid_out,80,,"]
  expect printed_on("2026-03-03", rows, half_held(none))
    == """
      elm, at the end of 2026-03-03
        160.00 sold: 50.00 released, 50.00 held, 60.00 refunded, 0.00 in fees.
        0.00 available, 30.00 owed, 80.00 paid out, 0.00 repaid.
        The reserve on a sale the next day is 50%.

      Release calendar
        2026-03-15  50.00  a

      To free money sooner, on 2026-03-04
        Confirm delivery of a  50.00  on 2026-03-07, not 2026-03-15
      """
      + "\n\n"
}

test "a repayment, a new sale or a return clears a debt first" with scenarios {
  expect printed_on("2026-03-03", overpaid + repaid, half_held())
    .contains("10.00 available, 0.00 owed, 80.00 paid out, 40.00 repaid.")
  expect printed_on("2026-03-03", overpaid + returned, half_held())
    .contains("50.00 available, 0.00 owed, 0.00 paid out, 0.00 repaid.")
  expect printed_on("2026-03-03", overpaid + new_sale, half_held())
    .contains("100.00 held, 60.00 refunded, 0.00 in fees.\n  20.00 available, 0.00 owed,")
}

test "a shop with only a repayment has it available" with scenarios {
  expect printed_on("2026-03-03", repaid, half_held()).contains("  40.00 available, 0.00 owed,")
}

// Payouts to come.

test "a payout is on its way until the day that it arrives, unless it's returned" with scenarios {
  expect printed_on("2026-03-03", overpaid, half_held())
    .contains("\nPayouts on their way\n  p1  2026-03-02  80.00  arrives 2026-03-04\n\n")
  expect not printed_on("2026-03-03", overpaid + returned, half_held()).contains("on their way")

  quicker = half_held(Schedule { ..mondays, bank_days: each(0, 1) })
  expect not printed_on("2026-03-03", overpaid, quicker).contains("on their way")
}

fn to_expect(rows: [Text], payouts: Schedule = mondays) -> List<Text> {
  section_on("2026-03-03", "Payouts to expect", rows, half_held(payouts))
}

test "a release pays off a debt, and the rest is expected if it meets the minimum" with scenarios {
  expect to_expect(overpaid) == ["no date  20.00  left, under the minimum"]
  expect to_expect(overpaid, Schedule { ..mondays, minimum: 20 })
    == ["2026-03-16  20.00  arrives 2026-03-18"]
}

const unshipped = overpaid.filter(row => not row.contains("shipped"))

test "money that's released on a scheduled day waits for the next one" with scenarios {
  expect to_expect(unshipped + ["2026-03-02,elm,a,shipped,,,"], Schedule { ..mondays, minimum: 20 })
    == ["2026-03-23  20.00  arrives 2026-03-25"]
}

test "held money with no date is never expected, and clears no debt" with scenarios {
  expect to_expect(unshipped, Schedule { ..mondays, minimum: 20 }) == ["no date  30.00  still owed"]
  expect printed_on("2026-03-03", unshipped, half_held()).contains(" 50.00 held,")
}

test "an amount under the minimum joins a later payout" with scenarios {
  expect to_expect(overpaid + repaid) == ["2026-03-16  60.00  arrives 2026-03-18"]
  expect to_expect(overpaid + new_sale) == ["2026-03-16  70.00  arrives 2026-03-18"]
}

test "a returned payout is expected again, from the day after the statement" with scenarios {
  expect to_expect(overpaid + returned)
    == ["2026-03-09  50.00  arrives 2026-03-11", "2026-03-16  50.00  arrives 2026-03-18"]
  expect to_expect(overpaid + returned, Schedule { ..mondays, weekdays: [:tuesday, :friday] })
    == ["2026-03-06  50.00  arrives 2026-03-10", "2026-03-17  50.00  arrives 2026-03-19"]
}

// Payouts that bounce.

const paid_once: List<Text> = ["2026-03-01,elm,a,ordered,100,,", "2026-03-02,elm,p1,paid_out,90,,"]

// p1 comes back on that day, and p2 is sent. Either row may be first.
fn bounced(day: Str, resent: Str) -> List<Text> {
  rows: List<Text> = ["{day},elm,p1,payout_returned,,,", "{day},elm,p2,paid_out,{resent},,"]
  each(rows, rows.reversed())
}

fn refusal_of_p2(rows: [Text]) -> CommandResult {
  index = rows.find_where(row => row.contains(",p2,")) else panic("there's a p2")
  failure(1, "-: line {index + 2}: elm: that would pay out more than is available")
}

test "a bounced payout can be sent again on the day that it comes back" with scenarios {
  printed = printed_on("2026-03-04", paid_once + bounced("2026-03-04", "90"), options: "--orders")
  expect printed.contains(" 10.00 held,")
  expect printed.contains(" 0.00 available, 0.00 owed, 90.00 paid out,")
  expect printed.contains("  p1  2026-03-04  90.00  returned\n")
  expect printed.contains("their way\n  p2  2026-03-04  90.00  arrives 2026-03-06\n\n")
}

test "a bounced payout can't be sent again for a cent more, or on its own day" with scenarios {
  (day, resent) = each(("2026-03-04", "90.01"), ("2026-03-02", "90"))
  rows = paid_once + bounced(day, resent)
  expect run_on("2026-03-04", rows) == refusal_of_p2(rows)
}

test "a bounced payout clears a debt before it's sent again" with scenarios {
  in_debt = paid_once + ["2026-03-03,elm,a,refunded,30,,"]
  expect printed_on("2026-03-03", in_debt).contains(" 0.00 available, 20.00 owed,")
  expect printed_on("2026-03-04", in_debt + bounced("2026-03-04", "70"))
    .contains(" 0.00 available, 0.00 owed, 70.00 paid out,")

  too_much = in_debt + bounced("2026-03-04", "70.01")
  expect run_on("2026-03-04", too_much) == refusal_of_p2(too_much)
}
