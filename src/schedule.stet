// When payouts are made, and when they arrive.
import ./rules { Schedule }
import ./statement { Release }
import ./units { Day, Money }

pub data ExpectedPayout { day: Day, amount: Money, arrives_on: Day }

// `left_over` is what no payout would take. It's negative if the shop would still owe money.
pub data Forecast { payouts: List<ExpectedPayout>, left_over: Money }

// Returns the payouts after `as_of`, if the shop has `funds` then and gets only these releases.
pub fn forecast(funds: Money, releases: [Release], as_of: Day, schedule: Schedule) -> Forecast {
  var forecast = Forecast { payouts: [], left_over: funds }
  var payday = payday_after(as_of, schedule)
  for release in releases {
    // A release comes at the end of its day, which is too late for that day's payout.
    if release.day >= payday {
      forecast.pay(payday, schedule)
      payday = payday_after(release.day, schedule)
    }

    forecast.left_over += release.amount
  }

  forecast.pay(payday, schedule)
  forecast
}

fn Forecast.pay(edit self, day: Day, schedule: Schedule) {
  if @left_over > 0 and @left_over >= schedule.minimum {
    @payouts.push(ExpectedPayout { day, amount: @left_over, arrives_on: arrival(day, schedule) })
    @left_over = 0
  }
}

fn payday_after(day: Day, schedule: Schedule) -> Day {
  var payday = day + 1
  while not schedule.weekdays.any(weekday => Int(weekday) == days_since_monday(payday)) {
    payday += 1
  }

  payday
}

// Day 0 was a Thursday.
fn days_since_monday(day: Day) -> Int { (Int(day) + 3).floor_mod(7) }

// Returns the day on which a payout that's made on `day` reaches the bank.
pub fn arrival(day: Day, schedule: Schedule) -> Day {
  if schedule.bank_days == 0 { return day }

  // Working days are counted from the week's Monday, and a weekend is as far along as its Friday.
  weekday = days_since_monday(day)
  working_days = min(weekday, 4) + schedule.bank_days
  day.plus(working_days / 5 * 7 + working_days % 5 - weekday)
}
