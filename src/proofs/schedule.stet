// Why a forecast that only visits some days is right about all of them.
part of schedule

// The payouts are the right ones for the days before `limit`, and there are none after those.
spec fn is_right_before(
  limit: Day,
  payouts: [ExpectedPayout],
  funds: Int,
  releases: [Release],
  as_of: Day,
  schedule: Schedule,
) -> Bool {
  opaque
  are_well_formed(payouts, as_of)
    and every payout in payouts { payout.day < limit }
    and every day: Day {
      if as_of < day < limit { pays_rightly(day, payouts, funds, releases, schedule) }
    }
}

// The forecast has taken in the first `count` releases.
spec fn has_taken(forecast: Forecast, funds: Int, releases: [Release], count: Int) -> Bool {
  0 <= count <= releases.size
    and forecast.left_over.units
      == funds
        + releases[..count].sum(it => it.amount.units)
        - forecast.payouts.sum(it => it.amount.units)
}

// The first `count` releases are those before `day`.
spec fn splits_at(releases: [Release], count: Int, day: Day) -> Bool {
  every at, release in releases { (release.day < day) == (at < count) }
}

proof fn left_over_is_available(
  forecast: Forecast,
  funds: Int,
  releases: [Release],
  count: Int,
  day: Day,
) {
  require has_taken(forecast, funds, releases, count), splits_at(releases, count, day)
  require every payout in forecast.payouts { payout.day < day }

  claim forecast.left_over.units
    == funds + released_before(releases, day) - paid_before(forecast.payouts, day)
  claim paid_on(forecast.payouts, day) == 0
}

proof fn pay_is_right(
  forecast: Forecast,
  before: Forecast,
  day: Day,
  funds: Int,
  releases: [Release],
  count: Int,
  as_of: Day,
  schedule: Schedule,
) {
  require day > as_of, is_payday(day, schedule)
  require has_taken(before, funds, releases, count), splits_at(releases, count, day)
  require is_right_before(day, before.payouts, funds, releases, as_of, schedule)
  require if is_enough(before.left_over.units, schedule) {
    forecast.payouts.last() is some(payout)
      and forecast.payouts == before.payouts + [payout]
      and payout.day == day
      and payout.amount == before.left_over
  } else {
    forecast.payouts == before.payouts
  }

  claim is_right_through(day, forecast.payouts, funds, releases, as_of, schedule)

  left_over_is_available(before, funds, releases, count, day)
}

spec fn is_right_through(
  last: Day,
  payouts: [ExpectedPayout],
  funds: Int,
  releases: [Release],
  as_of: Day,
  schedule: Schedule,
) -> Bool {
  opaque
  are_well_formed(payouts, as_of)
    and every payout in payouts { payout.day <= last }
    and every day: Day {
      if as_of < day <= last { pays_rightly(day, payouts, funds, releases, schedule) }
    }
}

// What one payday leaves isn't enough for another, until the first one after the next release.
proof fn wait_is_right(
  forecast: Forecast,
  last: Day,
  released_on: Day,
  next: Day,
  funds: Int,
  releases: [Release],
  count: Int,
  as_of: Day,
  schedule: Schedule,
) {
  require has_taken(forecast, funds, releases, count),
    not is_enough(forecast.left_over.units, schedule)
  require last <= released_on < next,
    splits_at(releases, count, last),
    splits_at(releases, count, released_on)
  require every day: Day {
    if released_on < day < next { not is_payday(day, schedule) }
  }

  require is_right_through(last, forecast.payouts, funds, releases, as_of, schedule)

  claim is_right_before(next, forecast.payouts, funds, releases, as_of, schedule)
}

proof fn rest_is_right(
  forecast: Forecast,
  last: Day,
  funds: Int,
  releases: [Release],
  as_of: Day,
  schedule: Schedule,
) {
  require has_taken(forecast, funds, releases, releases.size),
    not is_enough(forecast.left_over.units, schedule)
  require splits_at(releases, releases.size, last)
  require is_right_through(last, forecast.payouts, funds, releases, as_of, schedule)

  claim is_true_forecast(forecast.payouts, forecast.left_over, funds, releases, as_of, schedule)
}
