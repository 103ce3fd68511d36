type SmallDay = Day where 0 <= it <= 9

test "the total is the sum of what was added for the days that have ended" (
  steps: List<(SmallDay, i8, Bool)>,
) {
  var running = RunningTotal(0), added = List<(Day, Int)>()
  for (day, number, is_wait) in steps {
    if is_wait {
      running.advance_to(max(day, running.today))
    } else {
      running.add(day, number)
      added.push((day, number))
    }

    expect running.total == added.filter(it => it.0 < running.today).sum(it => it.1)
  }
}
