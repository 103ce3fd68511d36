// Measures a shop's recent sales, to find sudden growth.
import ./day_totals { DayTotals }
import ./rules { Factor, GrowthRule }
import ./units { Amount, Day, Money, PositiveDays, sooner }

// `usual` is what the shop used to sell in that many days, rounded down to a cent.
pub data Growth { days: Int, sold: Money, usual: Money }

// What a shop sold in that many days, when it had too little earlier trading to compare with.
pub data NewShopSales { days: Int, sold: Money }

// The two ways in which growth is found, which are one cause for a reserve.
pub type Surge = above_usual(Growth) | new_shop(NewShopSales)

pub type Activity { orders: DayTotals, cents_sold: DayTotals }

pub fn Activity.new() -> Activity { Activity { orders: DayTotals(), cents_sold: DayTotals() } }

pub fn Activity.add_sale(edit self, day: Day, amount: Amount) {
  @orders.add(day, 1)
  @cents_sold.add(day, amount.units)
}

// Returns the figures, if growth is sudden at the end of `day`.
pub fn Activity.sudden_growth(self, day: Day, rule: GrowthRule) -> Surge? {
  if rule.adds_percent == 0 or not @has_enough_sales(day, rule) { return none }

  baseline_days = try @baseline_days(day, rule)
  if baseline_days < rule.window_days {
    sold = @sold_in_window(day, rule)
    if sold < (try rule.new_shop_sales).units { return none }
    return :new_shop(NewShopSales { days: rule.window_days, sold: Money.units(sold) })
  }

  comparison = @compare(day, baseline_days, rule)
  if not comparison.is_growth_over(baseline_days) { return none }

  :above_usual(Growth {
    days: rule.window_days,
    sold: Money.units(comparison.sold),
    usual: Money.units(Int(comparison.scaled_baseline() / baseline_days)),
  })
}

fn Activity.sold_in_window(self, day: Day, rule: GrowthRule) -> Int {
  @cents_sold.total(rule.window_days, day)
}

fn Activity.has_enough_sales(self, day: Day, rule: GrowthRule) -> Bool {
  @sold_in_window(day, rule) >= rule.min_sales.units
    and @orders.total(rule.window_days, day) >= rule.min_orders
}

// The days before a shop's first sale aren't part of its baseline, or steady sales would look like
// growth in every young shop. The result is negative while that sale is well inside the window.
fn Activity.baseline_days(self, day: Day, rule: GrowthRule) -> Int? {
  min(rule.baseline_days, Int(day - try @cents_sold.first_day()) - rule.window_days + 1)
}

// The cents that were sold in the window, and in the baseline before it.
type Comparison { sold: Int, baseline: Int, window_days: PositiveDays, factor: Factor }

fn Activity.compare(self, day: Day, baseline_days: Int, rule: GrowthRule) -> Comparison {
  Comparison {
    sold: @sold_in_window(day, rule),
    baseline: @cents_sold.total(baseline_days, day.plus(-rule.window_days)),
    window_days: rule.window_days,
    factor: rule.factor,
  }
}

// The two daily rates are compared without dividing, so that rounding can't decide.
fn Comparison.scaled_baseline(self) -> i128 { i128(@baseline) * @window_days }

// Says whether the window's sales are growth, if the baseline's were spread over that many days.
fn Comparison.is_growth_over(self, baseline_days: Int) -> Bool {
  i128(@sold) * baseline_days * 100 > @scaled_baseline() * @factor.units
}

// Returns the shortest baseline over which they are, or none if the window has no sales.
fn Comparison.days_needed(self) -> i128? {
  // If the two disagreed, a day on which growth is found could be skipped.
  claim if @sold >= 0 and @baseline >= 0 {
    every days: PositiveDays {
      @is_growth_over(days) == (result is some(needed) and days >= needed)
    }
  }

  if @sold == 0 { return none }

  @scaled_baseline() * @factor.units / (i128(@sold) * 100) + 1
}

// Returns the first day after `day` on which growth could come or go, if no order is made.
pub fn Activity.next_review(self, day: Day, rule: GrowthRule) -> Day? {
  // The window can only lose sales.
  if not @has_enough_sales(day, rule) { return none }

  leaves_window = @cents_sold.next_exit(rule.window_days, day)
  leaves_baseline = @cents_sold.next_exit(rule.window_days + rule.baseline_days, day)
  sooner(sooner(leaves_window, leaves_baseline), @next_review_with_age(day, rule))
}

// A young shop's baseline gets longer each day, even if no sale enters it. That matters when the
// shop stops being new, and when its usual rate has fallen far enough for growth to be found.
fn Activity.next_review_with_age(self, day: Day, rule: GrowthRule) -> Day? {
  baseline_days = try @baseline_days(day, rule)
  if baseline_days < rule.window_days { return day.plus(rule.window_days - baseline_days) }

  days_needed = try @compare(day, baseline_days, rule).days_needed()
  if not baseline_days < days_needed <= rule.baseline_days { return none }

  day.plus(Int(days_needed) - baseline_days)
}
