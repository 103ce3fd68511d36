// How long a reserve for late shipping lasts, through the command.
import server/scenarios
import ./command { notices, outlook, printed_on, section_on }

const never_shipped: List<Text> = [
  "2026-03-01,elm,a,ordered,100,,",
  "2026-03-01,elm,b,ordered,100,,",
]

const start: List<Text> = [
  "2026-03-05  The reserve starts at 40% for sales from 2026-03-07.",
  "2 of 2 orders due in the last 14 days didn't ship in time.",
]

fn end(told_on: Str, applies_from: Str) -> List<Text> {
  [
    "{told_on}  The reserve ends, leaving the standard 10%, for sales from {applies_from}.",
    "Late orders are back under the limit.",
  ]
}

test "a late-shipping reserve lasts for as long as nothing ships" with scenarios {
  (as_of, expected) = each(
    ("2026-03-25", end("2026-04-01", "2026-04-02")),
    ("2026-12-31", end("2027-01-07", "2027-01-08")),
  )
  expect section_on(as_of, notices, never_shipped) == start
  expect section_on(as_of, outlook, never_shipped) == expected
  expect printed_on(as_of, never_shipped).contains("the next day is 40%.")
}

test "a late-shipping reserve ends once too few orders are overdue" with scenarios {
  rows = never_shipped + ["2026-04-10,elm,a,{each("shipped", "refunded")},,,"]
  expect section_on("2026-04-30", notices, rows) == start + end("2026-04-16", "2026-04-17")
  expect section_on("2026-04-30", outlook, rows).is_empty()
}

fn shipped_in_time(count: Size) -> List<Text> {
  List
    .filled_by(count, id => id)
    .flat_map(id => ["2026-03-20,elm,{id},ordered,10,,", "2026-03-21,elm,{id},shipped,,,"])
}

test "enough orders in time end a reserve, and overdue ones don't start it again" with scenarios {
  enough = never_shipped + shipped_in_time(7)
  expect section_on("2026-04-30", notices, enough) == start + end("2026-03-30", "2026-03-31")
  expect section_on("2026-04-30", outlook, enough).is_empty()

  too_few = never_shipped + shipped_in_time(6)
  expect section_on("2026-04-30", notices, too_few) == start
  expect section_on("2026-04-30", outlook, too_few) == end("2026-05-07", "2026-05-08")
}

test "overdue orders still count on the last of the calm days" with scenarios {
  calming = never_shipped + ["2026-04-10,elm,a,shipped,,,"]
  late_on_last_day = calming + ["2026-04-12,elm,c,ordered,100,,"]
  expect section_on("2026-04-30", notices, late_on_last_day) == start
  expect printed_on("2026-04-30", late_on_last_day).contains("the next day is 40%.")

  late_next_day = calming + ["2026-04-13,elm,c,ordered,100,,"]
  expect section_on("2026-04-30", notices, late_next_day) == start + end("2026-04-16", "2026-04-17")
  expect section_on("2026-04-30", outlook, late_next_day).is_empty()
}
