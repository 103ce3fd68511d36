// Adds up numbers by day, so that the total for any run of days takes two binary searches.
import ./units { Day }

pub type DayTotals { entries: List<Entry> = [] }

// `running_total` includes every earlier day.
type Entry { day: Day, running_total: Int }

pub fn DayTotals.new() -> DayTotals { DayTotals {} }

pub fn DayTotals.first_day(self) -> Day? { @entries.first()?.day }

// Days have to be added in order.
pub fn DayTotals.add(edit self, day: Day, number: Int) {
  require (@entries.last()?.day else day) <= day

  running_total = (@entries.last()?.running_total else 0) + number
  if @entries.last()?.day == day { _ = @entries.pop() }
  @entries.push(Entry { day, running_total })
}

// Returns the total for the `days` days that end with `last`.
pub fn DayTotals.total(self, days: Int, last: Day) -> Int {
  @total_through(last) - @total_through(last.plus(-days))
}

fn DayTotals.total_through(self, day: Day) -> Int {
  count = @entries.partition_point(entry => entry.day <= day)
  if count == 0 { 0 } else { @entries[count - 1].running_total }
}
