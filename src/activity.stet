// Measures a shop's recent sales, to find sudden growth.
import ./day_totals { DayTotals }
import ./rules { GrowthRule }
import ./units { Amount, Day, Money, sooner }

// `usual` is what the shop used to sell in that many days, rounded down to a cent.
pub data Growth { days: Int, sold: Money, usual: Money }

// What a shop sold in that many days, when it had too little earlier trading to compare with.
pub data NewShopSales { days: Int, sold: Money }

// The two ways in which growth is found, which are one cause for a reserve.
pub type Surge = above_usual(Growth) | new_shop(NewShopSales)

pub type Activity { orders: DayTotals, cents_sold: DayTotals }

pub fn Activity.new() -> Activity { Activity { orders: DayTotals(), cents_sold: DayTotals() } }

pub fn Activity.add_sale(edit self, day: Day, amount: Amount) {
  @orders.add(day, 1)
  @cents_sold.add(day, amount.units)
}

// Returns the figures, if growth is sudden at the end of `day`.
pub fn Activity.sudden_growth(self, day: Day, rule: GrowthRule) -> Surge? {
  if rule.adds_percent == 0 or not @has_enough_sales(day, rule) { return none }

  sold = @cents_sold.total(rule.window_days, day)
  baseline_end = day.plus(-rule.window_days)
  baseline_days = try @baseline_days(day, rule)
  if baseline_days < rule.window_days {
    if sold < (try rule.new_shop_sales).units { return none }
    return :new_shop(NewShopSales { days: rule.window_days, sold: Money.units(sold) })
  }

  // The two daily rates are compared without dividing, so that rounding can't decide.
  baseline = i128(@cents_sold.total(baseline_days, baseline_end)) * rule.window_days
  if i128(sold) * baseline_days * 100 <= baseline * rule.factor.units { return none }

  :above_usual(Growth {
    days: rule.window_days,
    sold: Money.units(sold),
    usual: Money.units(Int(baseline / baseline_days)),
  })
}

fn Activity.has_enough_sales(self, day: Day, rule: GrowthRule) -> Bool {
  @cents_sold.total(rule.window_days, day) >= rule.min_sales.units
    and @orders.total(rule.window_days, day) >= rule.min_orders
}

// The days before a shop's first sale aren't part of its baseline, or steady sales would look like
// growth in every young shop. The result is negative while that sale is well inside the window.
fn Activity.baseline_days(self, day: Day, rule: GrowthRule) -> Int? {
  min(rule.baseline_days, Int(day - try @cents_sold.first_day()) - rule.window_days + 1)
}

// Returns the first day after `day` on which growth could come or go, if no order is made.
pub fn Activity.next_review(self, day: Day, rule: GrowthRule) -> Day? {
  // The window can only lose sales.
  if not @has_enough_sales(day, rule) { return none }

  leaves_window = @cents_sold.next_exit(rule.window_days, day)
  leaves_baseline = @cents_sold.next_exit(rule.window_days + rule.baseline_days, day)
  sooner(sooner(leaves_window, leaves_baseline), @next_review_with_age(day, rule))
}

// A young shop's baseline gets longer each day, even if no sale enters it. That matters when the
// shop stops being new, and when its usual rate has fallen far enough for growth to be found.
fn Activity.next_review_with_age(self, day: Day, rule: GrowthRule) -> Day? {
  baseline_days = try @baseline_days(day, rule)
  if baseline_days < rule.window_days { return day.plus(rule.window_days - baseline_days) }

  sold = @cents_sold.total(rule.window_days, day)
  if sold == 0 { return none }

  // This is the comparison in `sudden_growth`, solved for the baseline's length.
  baseline = i128(@cents_sold.total(baseline_days, day.plus(-rule.window_days))) * rule.window_days
  days_needed = baseline * rule.factor.units / (i128(sold) * 100) + 1
  if not baseline_days < days_needed <= rule.baseline_days { return none }

  day.plus(Int(days_needed) - baseline_days)
}
