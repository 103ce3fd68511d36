// Measures a shop's recent sales and shipping, to find the causes for a reserve.
import ./day_totals { DayTotals, is_in_window }
import ./rules { GrowthRule, LateShippingRule, Rules }
import ./units { Amount, Day, Money, PositiveDays, sooner }
import ./sale { Sale, is_by }

// `usual` is what the shop used to sell in that many days, rounded down to a cent.
pub data Growth { days: Int, sold: Money, usual: Money }

// What a shop sold in that many days, when it had too little earlier trading to compare with.
pub data NewShopSales { days: Int, sold: Money }

// The two ways in which growth is found, which are one cause for a reserve.
pub type Surge = above_usual(Growth) | new_shop(NewShopSales)

// Of the orders that came due in that many days, `late` missed their date.
pub data Lateness { days: Int, due: Int, late: Int }

// An order counts in `due` and `late` on the day after its date, when its outcome is known.
pub type Activity { orders: DayTotals, cents_sold: DayTotals, due: DayTotals, late: DayTotals }

pub type Figure = due | late

// Says whether an order belongs in that figure for the `days` days that end with `last`. It never
// does until its date has passed.
pub spec fn belongs_in(sale: Sale, figure: Figure, days: Int, last: Day) -> Bool {
  is_on_time = is_by(sale.shipped_on, sale.ship_by)
  is_late = not is_on_time and not is_by(sale.canceled_on, sale.ship_by)
  1 <= Int(last) - Int(sale.ship_by) <= days and (is_late or (is_on_time and figure is :due))
}

// The figures are those of the shop's orders on `day`, and are enough for a reserve.
pub spec fn is_true_lateness(
  figures: Lateness,
  sales: Map<Text, Sale>,
  day: Day,
  rule: LateShippingRule,
) -> Bool {
  figures.days == rule.window_days
    and figures.due == sales.values().count(sale => belongs_in(sale, :due, rule.window_days, day))
    and figures.late == sales.values().count(sale => belongs_in(sale, :late, rule.window_days, day))
    and is_too_late(figures.due, figures.late, rule)
}

// The shop's late orders are under the rule's limits at the end of `day`, even counting those that
// have left the window and are still overdue.
pub spec fn has_recovered(sales: Map<Text, Sale>, day: Day, rule: LateShippingRule) -> Bool {
  due = sales.values().count(sale => belongs_in(sale, :due, rule.window_days, day))
  late = sales.values().count(sale => belongs_in(sale, :late, rule.window_days, day))
  overdue = sales.values().count(sale => is_long_overdue(sale, rule.window_days, day))
  not is_too_late(due + overdue, late + overdue, rule)
}

// The order has left the `days` days that end with `last`, and is neither shipped nor canceled by
// the end of them.
pub spec fn is_long_overdue(sale: Sale, days: Int, last: Day) -> Bool {
  Int(last) - Int(sale.ship_by) > days
    and not is_by(sale.shipped_on, last)
    and not is_by(sale.canceled_on, last)
}

spec fn is_too_late(due: Int, late: Int, rule: LateShippingRule) -> Bool {
  late >= rule.min_orders and late * 10_000 >= due * rule.min_percent.units
}

pub spec fn Activity.counted(self, figure: Figure, days: Int, last: Day) -> Int {
  if figure is :due { @due.added(days, last) } else { @late.added(days, last) }
}

pub fn Activity.new() -> Activity {
  claim every figure: Figure {
    every days: PositiveDays {
      every last: Day { result.counted(figure, days, last) == 0 }
    }
  }

  Activity { orders: DayTotals(), cents_sold: DayTotals(), due: DayTotals(), late: DayTotals() }
}

pub fn Activity.add_sale(edit self, day: Day, amount: Amount) {
  @orders.add(day, 1)
  @cents_sold.add(day, amount.units)
}

pub fn Activity.add_due_order(edit self, day: Day, is_late: Bool) {
  claim every figure: Figure {
    every days: PositiveDays {
      every last: Day {
        is_added = is_in_window(Int(day), days, last) and (is_late or figure is :due)
        @counted(figure, days, last) == (old self).counted(figure, days, last) + Int(is_added)
      }
    }
  }

  @due.add(day, 1)
  if is_late { @late.add(day, 1) }
}

// Returns the figures, if growth is sudden at the end of `day`.
pub fn Activity.sudden_growth(self, day: Day, rule: GrowthRule) -> Surge? {
  if rule.adds_percent == 0 or not @has_enough_sales(day, rule) { return none }

  sold = @cents_sold.total(rule.window_days, day)
  baseline_end = day.plus(-rule.window_days)
  baseline_days = try @baseline_days(day, rule)
  if baseline_days < rule.window_days {
    if sold < (try rule.new_shop_sales).units { return none }
    return :new_shop(NewShopSales { days: rule.window_days, sold: Money.units(sold) })
  }

  // The two daily rates are compared without dividing, so that rounding can't decide.
  baseline = i128(@cents_sold.total(baseline_days, baseline_end)) * rule.window_days
  if i128(sold) * baseline_days * 100 <= baseline * rule.factor.units { return none }

  :above_usual(Growth {
    days: rule.window_days,
    sold: Money.units(sold),
    usual: Money.units(Int(baseline / baseline_days)),
  })
}

fn Activity.has_enough_sales(self, day: Day, rule: GrowthRule) -> Bool {
  @cents_sold.total(rule.window_days, day) >= rule.min_sales.units
    and @orders.total(rule.window_days, day) >= rule.min_orders
}

// The days before a shop's first sale aren't part of its baseline, or steady sales would look like
// growth in every young shop. The result is negative while that sale is well inside the window.
fn Activity.baseline_days(self, day: Day, rule: GrowthRule) -> Int? {
  min(rule.baseline_days, Int(day - try @cents_sold.first_day()) - rule.window_days + 1)
}

// Returns the figures, if too many orders are late at the end of `day`. Besides the window's
// orders, `overdue` more count as due and late.
pub fn Activity.late_shipping(self, day: Day, rule: LateShippingRule, overdue: Int) -> Lateness? {
  spec due_count = @counted(:due, rule.window_days, day) + overdue
  spec late_count = @counted(:late, rule.window_days, day) + overdue

  claim (result is not none) == (rule.adds_percent > 0 and is_too_late(due_count, late_count, rule))
  claim if result is some(figures) {
    figures.days == rule.window_days and figures.due == due_count and figures.late == late_count
  }

  if rule.adds_percent == 0 { return none }

  due = @due.total(rule.window_days, day) + overdue
  late = @late.total(rule.window_days, day) + overdue
  if late < rule.min_orders or late * 10_000 < due * rule.min_percent.units { return none }

  Lateness { days: rule.window_days, due, late }
}

// Returns the first day after `day` on which a cause could come or go, if no order is made, shipped
// or canceled, and none comes due.
pub fn Activity.next_turn(self, day: Day, rules: Rules) -> Day? {
  sooner(@next_growth_turn(day, rules.growth), @due.next_exit(rules.late_shipping.window_days, day))
}

fn Activity.next_growth_turn(self, day: Day, rule: GrowthRule) -> Day? {
  // The window can only lose sales.
  if not @has_enough_sales(day, rule) { return none }

  leaves_window = @cents_sold.next_exit(rule.window_days, day)
  leaves_baseline = @cents_sold.next_exit(rule.window_days + rule.baseline_days, day)
  sooner(sooner(leaves_window, leaves_baseline), @next_turn_with_age(day, rule))
}

// A young shop's baseline gets longer each day, even if no sale enters it. That matters when the
// shop stops being new, and when its usual rate has fallen far enough for growth to be found.
fn Activity.next_turn_with_age(self, day: Day, rule: GrowthRule) -> Day? {
  baseline_days = try @baseline_days(day, rule)
  if baseline_days < rule.window_days { return day.plus(rule.window_days - baseline_days) }

  sold = @cents_sold.total(rule.window_days, day)
  if sold == 0 { return none }

  // This is the comparison in `sudden_growth`, solved for the baseline's length.
  baseline = i128(@cents_sold.total(baseline_days, day.plus(-rule.window_days))) * rule.window_days
  days_needed = baseline * rule.factor.units / (i128(sold) * 100) + 1
  if not baseline_days < days_needed <= rule.baseline_days { return none }

  day.plus(Int(days_needed) - baseline_days)
}
