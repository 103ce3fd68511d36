// When payouts are made, and when they arrive.
import ./rules { Schedule }
import ./units { Day }

// Day 0 was a Thursday.
fn days_since_monday(day: Day) -> Int { (Int(day) + 3).floor_mod(7) }

// Returns the day on which a payout that's made on `day` reaches the bank.
pub fn arrival(day: Day, schedule: Schedule) -> Day {
  if schedule.bank_days == 0 { return day }

  // Working days are counted from the week's Monday, and a weekend is as far along as its Friday.
  weekday = days_since_monday(day)
  working_days = min(weekday, 4) + schedule.bank_days
  day.plus(working_days / 5 * 7 + working_days % 5 - weekday)
}
