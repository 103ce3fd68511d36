// Measures a shop's recent sales and shipping, to find the causes for a reserve.
import ./day_totals { DayTotals }
import ./rules { GrowthRule, LateShippingRule, Rules }
import ./units { Amount, Day, Money }

// `usual` is what the shop used to sell in that many days, rounded down to a cent.
pub data Growth { days: Int, sold: Money, usual: Money }

// Of the orders that came due in that many days, `late` missed their date.
pub data Lateness { days: Int, due: Int, late: Int }

// An order counts in `due` and `late` on the day after its date, when its outcome is known.
pub type Activity { cents_sold: DayTotals, due: DayTotals, late: DayTotals }

pub fn Activity.new() -> Activity {
  Activity { cents_sold: DayTotals(), due: DayTotals(), late: DayTotals() }
}

pub fn Activity.add_sale(edit self, day: Day, amount: Amount) { @cents_sold.add(day, amount.units) }

pub fn Activity.add_due_order(edit self, day: Day, is_late: Bool) {
  @due.add(day, 1)
  if is_late { @late.add(day, 1) }
}

// Returns the figures, if growth is sudden at the end of `day`.
pub fn Activity.sudden_growth(self, day: Day, rule: GrowthRule) -> Growth? {
  if rule.adds_percent == 0 { return none }

  // The days before a shop's first sale aren't part of its baseline, or steady sales would look
  // like growth in every young shop.
  baseline_end = day.plus(-rule.window_days)
  baseline_days = min(rule.baseline_days, Int(baseline_end - try @cents_sold.first_day()) + 1)
  if baseline_days < rule.window_days { return none }

  sold = @cents_sold.total(rule.window_days, day)
  if sold < rule.min_sales.units { return none }

  // The two daily rates are compared without dividing, so that rounding can't decide.
  baseline = i128(@cents_sold.total(baseline_days, baseline_end)) * rule.window_days
  if i128(sold) * baseline_days * 100 <= baseline * rule.factor.units { return none }

  Growth {
    days: rule.window_days,
    sold: Money.units(sold),
    usual: Money.units(Int(baseline / baseline_days)),
  }
}

// Returns the figures, if too many orders are late at the end of `day`.
pub fn Activity.late_shipping(self, day: Day, rule: LateShippingRule) -> Lateness? {
  if rule.adds_percent == 0 { return none }

  due = @due.total(rule.window_days, day)
  late = @late.total(rule.window_days, day)
  if late < rule.min_orders or late * 10_000 < due * rule.min_percent.units { return none }

  Lateness { days: rule.window_days, due, late }
}

// If this is true, there can be no cause for a reserve until a sale is made or an order comes due.
pub fn Activity.is_quiet(self, day: Day, rules: Rules) -> Bool {
  @cents_sold.total(rules.growth.window_days, day) == 0
    and @late.total(rules.late_shipping.window_days, day) == 0
}
