// Adds up numbers by day, so that the total for any run of days takes two binary searches.
import ./units { Day, PositiveDays }

pub type DayTotals { entries: List<Entry> = [] }
  claim every j in 0..@entries.size {
    every i in 0..j { @entries[i].day < @entries[j].day }
  }

// `running_total` includes every earlier day.
type Entry { day: Day, running_total: Int }

// What has been added on the `days` days that end with `last`.
pub spec fn DayTotals.added(self, days: Int, last: Day) -> Int {
  opaque
  added_through(@entries, Int(last)) - added_through(@entries, Int(last) - days)
}

spec fn added_through(entries: [Entry], day: Int) -> Int {
  last = entries.last() else return 0
  if Int(last.day) <= day {
    last.running_total
  } else {
    added_through(entries[..entries.size - 1], day)
  }
}

pub spec fn is_in_window(day: Int, days: Int, last: Day) -> Bool { 0 <= Int(last) - day < days }

pub fn DayTotals.new() -> DayTotals {
  claim every days: PositiveDays {
    every last: Day { result.added(days, last) == 0 }
  }

  DayTotals {}
}

pub fn DayTotals.first_day(self) -> Day? { @entries.first()?.day }

// Days have to be added in order.
pub fn DayTotals.add(edit self, day: Day, number: Int) {
  require (@entries.last()?.day else day) <= day

  claim every days: PositiveDays {
    every last: Day {
      @added(days, last)
        == (old self).added(days, last)
          + if is_in_window(Int(day), days, last) { number } else { 0 }
    }
  }

  running_total = (@entries.last()?.running_total else 0) + number
  if @entries.last()?.day == day { _ = @entries.pop() }
  @entries.push(Entry { day, running_total })
}

// Returns the total for the `days` days that end with `last`.
pub fn DayTotals.total(self, days: Int, last: Day) -> Int {
  claim result == @added(days, last)

  @total_through(last) - @total_through(last.plus(-days))
}

// Returns the first day after `last` on which a number leaves a window of `days` days.
pub fn DayTotals.next_exit(self, days: Int, last: Day) -> Day? {
  (try @entries.get(@count_through(last.plus(-days)))).day.plus(days)
}

fn DayTotals.total_through(self, day: Day) -> Int {
  claim result == added_through(@entries, Int(day))

  count = @count_through(day)
  if count == 0 { 0 } else { @entries[count - 1].running_total }
}

fn DayTotals.count_through(self, day: Day) -> Size {
  @entries.partition_point(entry => entry.day <= day)
}
