// The marketplace's reserve rules and payout schedule.
import json { Json }
import ./units { Amount, Day, Days, HistoryDay, Hundredths, Percent, PositiveDays }

pub data Rules {
  base_percent: Percent = 0,       // held from every sale, even with no reserve in force
  base_changes: BaseChanges = [],  // each replaces the base at the end of its date
  handling_days: Days,             // the time to ship an order that has no promised date
  notice_days: PositiveDays,       // the time from telling a shop to holding more
  calm_days: PositiveDays,         // the time for which a cause must be gone before it's lifted
  release: ReleaseRule,
  growth: GrowthRule,
  late_shipping: LateShippingRule,
  payouts: Schedule? = none,
}
  where base_percent + growth.adds_percent + late_shipping.adds_percent <= 100,
    "the percentages held must add up to at most 100",
    base_changes.all(it => it.percent + growth.adds_percent + late_shipping.adds_percent <= 100),
    "the percentages held must add up to at most 100 after each of base_changes"

// The base becomes `percent` at the end of `date`.
pub data BaseChange { date: HistoryDay, percent: Percent }

pub type BaseChanges = List<BaseChange>
  where every at in 1..it.size { it[at - 1].date < it[at].date },
    "must have strictly increasing dates"

// An order is safe once either period has passed.
pub data ReleaseRule { days_after_delivery: Days, days_after_shipping: Days }

pub type Factor = Hundredths where 1 <= it <= 1_000_000
pub type Count = Int where it >= 1

// Growth is sudden if the window has at least `min_orders` and `min_sales`, and its sales are more
// than `factor` times what was usual in the `baseline_days` before it. A shop that's too new to
// compare has to reach `new_shop_sales` instead, if that's set.
pub data GrowthRule {
  adds_percent: Percent,
  window_days: PositiveDays,
  baseline_days: PositiveDays,
  factor: Factor,
  min_sales: Amount,
  min_orders: Count = 1,
  new_shop_sales: Amount? = none,
} where baseline_days >= window_days, "baseline_days must be at least window_days"

// Shipping is late if, of the orders that came due in the window, at least `min_orders` and at
// least `min_percent` missed their date.
pub data LateShippingRule {
  adds_percent: Percent,
  window_days: PositiveDays,
  min_orders: Count,
  min_percent: Percent,
}

pub type Weekday = monday | tuesday | wednesday | thursday | friday | saturday | sunday
pub type Weekdays = List<Weekday> where it.size > 0, "must have at least one day"

// Each of the `weekdays` pays out all that's available, if that's at least `minimum`. The money
// arrives `bank_days` working days later.
pub data Schedule { weekdays: Weekdays, minimum: Amount, bank_days: Days }

pub Rules is Json

// An unknown name is refused, since a misspelled rule would otherwise be silently left out.
pub fn Rules.parse(source: [u8]) -> Rules fails json.Error { json.decode_strict<Rules>(source) }

// The percentage in the latest change that's dated `day` or earlier, or else the first base.
pub spec fn base_set_by(changes: [BaseChange], first: Percent, day: Int) -> Percent {
  last = changes.last() else return first
  if Int(last.date) <= day { return last.percent }
  base_set_by(changes[..changes.size - 1], first, day)
}

// Returns the base once `day` has ended.
pub fn Rules.base_after(self, day: Day) -> Percent {
  claim result == base_set_by(@base_changes, @base_percent, Int(day))

  count = @count_changes_by(day)
  if count == 0 { @base_percent } else { @base_changes[count - 1].percent }
}

// Returns the date of the first change of the base that's later than `day`.
pub fn Rules.next_base_change(self, day: Day) -> Day? {
  claim every change in @base_changes {
    if change.date > day { result is some(next) and next <= change.date }
  }

  @base_changes.get(@count_changes_by(day))?.date
}

fn Rules.count_changes_by(self, day: Day) -> Size {
  @base_changes.partition_point(change => change.date <= day)
}
