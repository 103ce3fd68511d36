// Money, percentages and days. Their limits are there so that arithmetic can't overflow.
import time

pub type Money = Decimal(2)

// The most that one sale can be for is a billion.
pub type Amount = Money where 0 <= it <= 1_000_000_000

// A payout may be for many sales, so only what's available limits it.
pub type PayoutAmount = Money where it >= 0

pub type Hundredths = Decimal(2)
pub type Percent = Hundredths where 0 <= it <= 100

// Rounds down, so that a fraction of a cent goes to the shop.
pub fn share_of(amount: Amount, percent: Percent) -> Amount {
  claim result.units * 10_000 <= amount.units * percent.units < (result.units + 1) * 10_000

  Money.units(amount.units * percent.units / 10_000)
}

// A calendar day, counted from 1970-01-01, and written as 2027-01-09.
pub type Day = distinct Int

// A day that a history may name: 1970-01-01 to 8999-12-31. That leaves room to add any rule's
// periods to it, and still have a four-digit year.
pub type HistoryDay = Day where 0 <= it <= 2_567_654, "must be in the years 1970 to 8999"

// The length of a period in the rules, which is at most a century.
pub type Days = Int where 0 <= it <= 36_500
pub type PositiveDays = Int where 1 <= it <= 36_500

pub fn Day.plus(self, days: Int) -> Day { self + Day(days) }

// Returns the earlier of two days, either of which may never come.
pub fn sooner(a: Day?, b: Day?) -> Day? {
  first = a else return b
  min(first, b else first)
}

pub Day is Shown {
  fn text(self) -> Text { "{time.Date.from_day_number(Int(self))}" }
}

pub Day is FromText {
  misfit = "must be a date such as 2027-01-09"

  fn read(text: Str) -> Day? { Day((try time.Date.parse(text)).day_number()) }
}
