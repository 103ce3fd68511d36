// A total that moves forward in time, and takes each number in once that number's day has ended.
import sorted { SortedMap }
import ./units { Day }

pub type RunningTotal {
  pub readonly total: Int = 0,  // this leaves out what's due at the end of today
  pub readonly today: Day,
  coming: SortedMap<Day, Int> = SortedMap(),  // what each day from today on will add
}
  claim @coming.is_valid() and every entry in @coming.entries() { entry.key >= @today }

// What the total will be once `day` has ended.
pub spec fn RunningTotal.after(self, day: Day) -> Int {
  opaque
  @total + @coming.entries().sum(it => if it.key <= day { it.value } else { 0 })
}

pub proof fn RunningTotal.total_is_to_yesterday(self, yesterday: Day) {
  require yesterday < @today

  claim @total == @after(yesterday)
}

pub fn RunningTotal.new(today: Day) -> RunningTotal {
  claim result.today == today and every day: Day { result.after(day) == 0 }

  RunningTotal { today }
}

// Adds `number` at the end of `day`, or at once if that has passed.
pub fn RunningTotal.add(edit self, day: Day, number: Int) {
  claim @today == old @today and every later: Day {
    if Int(later) >= Int(@today) - 1 {
      @after(later) == (old self).after(later) + if day <= later { number } else { 0 }
    }
  }

  if day < @today { @total += number } else { @coming.get_or_insert(day, 0) += number }
}

// Ends each day before `day`.
pub fn RunningTotal.advance_to(edit self, day: Day) {
  require day >= @today

  claim @today == day and every later: Day {
    if Int(later) >= Int(day) - 1 { @after(later) == (old self).after(later) }
  }

  while @coming.first() is some(next) and next.key < day {
    @total += next.value
    _ = @coming.pop_first()
  }

  @today = day
}
