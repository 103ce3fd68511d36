type SmallDay = Day where 0 <= it <= 9

test "a total is the sum of what was added on those days" (
  added: List<(SmallDay, u8)>,
  days: u8,
  last: SmallDay,
) {
  var totals = DayTotals()
  for (day, number) in added.sorted() { totals.add(day, number) }

  within_days = added.filter(((day, _)) => 0 <= Int(last) - Int(day) < days)
  expect totals.total(days, last) == within_days.sum(((_, number)) => Int(number))
}
