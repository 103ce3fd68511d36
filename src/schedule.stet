// When payouts are made, and when they arrive.
part proofs/schedule

import ./calendar { Release, are_by_date }
import ./rules { Schedule }
import ./units { Day, Money }

pub data ExpectedPayout { day: Day, amount: Money, arrives_on: Day }

// `left_over` is what no payout would take. It's negative if the shop would still owe money.
pub data Forecast { payouts: List<ExpectedPayout>, left_over: Money }

// Each scheduled day after `as_of` pays all that's available at the end of the day before, if
// that's enough. Nothing is paid on any other day.
pub spec fn is_true_forecast(
  payouts: [ExpectedPayout],
  left_over: Money,
  funds: Int,
  releases: [Release],
  as_of: Day,
  schedule: Schedule,
) -> Bool {
  opaque
  are_well_formed(payouts, as_of)
    and every day: Day {
      if day > as_of { pays_rightly(day, payouts, funds, releases, schedule) }
    }
    and left_over.units
      == funds + releases.sum(it => it.amount.units) - payouts.sum(it => it.amount.units)
    and not is_enough(left_over.units, schedule)
}

spec fn are_well_formed(payouts: [ExpectedPayout], as_of: Day) -> Bool {
  every at in 1..payouts.size { payouts[at - 1].day < payouts[at].day }
    and every payout in payouts { payout.day > as_of and payout.amount > 0 }
}

spec fn pays_rightly(
  day: Day,
  payouts: [ExpectedPayout],
  funds: Int,
  releases: [Release],
  schedule: Schedule,
) -> Bool {
  available = funds + released_before(releases, day) - paid_before(payouts, day)
  paid_on(payouts, day)
    == if is_payday(day, schedule) and is_enough(available, schedule) { available } else { 0 }
}

spec fn released_before(releases: [Release], day: Day) -> Int {
  releases.sum(it => if it.day < day { it.amount.units } else { 0 })
}

spec fn paid_before(payouts: [ExpectedPayout], day: Day) -> Int {
  payouts.sum(it => if it.day < day { it.amount.units } else { 0 })
}

spec fn paid_on(payouts: [ExpectedPayout], day: Day) -> Int {
  payouts.sum(it => if it.day == day { it.amount.units } else { 0 })
}

// Day 4 was a Monday.
spec fn is_payday(day: Day, schedule: Schedule) -> Bool {
  any weekday in schedule.weekdays { (Int(day) - 4).floor_mod(7) == Int(weekday) }
}

spec fn is_enough(cents: Int, schedule: Schedule) -> Bool {
  cents > 0 and cents >= schedule.minimum.units
}

// Returns the payouts after `as_of`, if the shop has `funds` then and gets only these releases.
pub fn forecast(funds: Money, releases: [Release], as_of: Day, schedule: Schedule) -> Forecast {
  proved require are_by_date(releases)

  claim is_true_forecast(result.payouts, result.left_over, funds.units, releases, as_of, schedule)

  var forecast = Forecast { payouts: [], left_over: funds }
  var payday = payday_after(as_of, schedule)
  for at, release in releases {
    // What's left is the funds and the releases so far, less the payouts so far.
    invariant forecast.left_over.units
      == funds.units
        + releases[..at].sum(it => it.amount.units)
        - forecast.payouts.sum(it => it.amount.units)

    // The days that were skipped had nothing to pay. The lemmas are in proofs/schedule.stet.
    invariant is_right_before(payday, forecast.payouts, funds.units, releases, as_of, schedule)

    // A release comes at the end of its day, which is too late for that day's payout.
    if release.day >= payday {
      spec earlier = forecast
      spec last_payday = payday
      forecast.pay(payday, schedule)
      payday = payday_after(release.day, schedule)
      proof pay_is_right(forecast, earlier, last_payday, funds.units, releases, at, as_of, schedule)
      proof wait_is_right(
        forecast, last_payday, release.day, payday, funds.units, releases, at, as_of, schedule,
      )
    }

    forecast.left_over += release.amount
  }

  spec before = forecast
  forecast.pay(payday, schedule)
  proof pay_is_right(
    forecast, before, payday, funds.units, releases, releases.size, as_of, schedule,
  )
  proof rest_is_right(forecast, payday, funds.units, releases, as_of, schedule)
  forecast
}

fn Forecast.pay(edit self, day: Day, schedule: Schedule) {
  if @left_over > 0 and @left_over >= schedule.minimum {
    @payouts.push(ExpectedPayout { day, amount: @left_over, arrives_on: arrival(day, schedule) })
    @left_over = 0
  }
}

fn payday_after(day: Day, schedule: Schedule) -> Day {
  claim result > day and is_payday(result, schedule)
  claim every other: Day {
    if day < other < result { not is_payday(other, schedule) }
  }

  var payday = day + 1
  while not schedule.weekdays.any(weekday => Int(weekday) == days_since_monday(payday)) {
    payday += 1
  }

  payday
}

// Day 0 was a Thursday.
fn days_since_monday(day: Day) -> Int { (Int(day) + 3).floor_mod(7) }

// Returns the day on which a payout that's made on `day` reaches the bank.
pub fn arrival(day: Day, schedule: Schedule) -> Day {
  if schedule.bank_days == 0 { return day }

  // Working days are counted from the week's Monday, and a weekend is as far along as its Friday.
  weekday = days_since_monday(day)
  working_days = min(weekday, 4) + schedule.bank_days
  day.plus(working_days / 5 * 7 + working_days % 5 - weekday)
}
