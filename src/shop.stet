// One shop, moving forward in time. A day's events come first. Then, as the day ends, safe money
// is released and the reserve is reviewed.
import ./activity { Activity }
import ./refusal { Refusal }
import ./released { count_released, is_total_of, total_released_by }
import ./reserve { Notice, Reserve, has_true_base, percent_told, tell_each_change }
import ./rules { LateShippingRule, ReleaseRule, Rules }
import ./running_total { RunningTotal }
import ./sale {
  Order, Sale, Update, is_safe, is_sale_of, is_untouched, keeps_progress, keeps_terms,
  records_release, records_update,
}
import ./shipping { Shipping, has_recovered, is_true_lateness }
import ./units { Day, Money, sooner }

pub type Shop {
  pub readonly today: Day,  // the first day that hasn't ended
  pub readonly reserve: Reserve,

  // By order id. A release is only carried out when its sale is next updated, or by `settle`.
  pub readonly sales: Map<Text, Sale> = Map(),
  pub readonly cents_released: RunningTotal,  // even by the releases that haven't been carried out

  // What each of the two causes for a reserve is judged by.
  activity: Activity,
  shipping: Shipping,
}
  // Each sale has the reserve that the shop had been told of before the day of that sale.
  claim every _, sale in @sales {
    sale.sold_on <= @today
      and sale.reserve_percent
        == percent_told(@reserve.notices, @reserve.rules.base_percent, sale.sold_on)
  }

  claim tell_each_change(@reserve.notices, @reserve.rules, Int(@today) - 1)

  claim @shipping.rule == @reserve.rules.late_shipping and @shipping.is_record_of(@sales, @today)
  claim every _, sale in @sales {
    (sale.shipped_on else @today) <= @today and (sale.canceled_on else @today) <= @today
  }

  claim every notice in @reserve.notices { notice.told_on < @today }
  claim if @reserve.is_raised_for_lateness() { @reserve.rules.late_shipping.adds_percent > 0 }
  claim have_true_lateness(@reserve.notices, @sales, @reserve.rules.late_shipping)

  claim @cents_released.today == @today
    and is_total_of(@cents_released, @sales, @reserve.rules.release)

  claim @today >= 0
  claim every method { @reserve.rules == old @reserve.rules }

// What the sales have released so far, plus their refunds. Only a refund takes released money back,
// so this never goes down.
pub spec fn Shop.released_or_refunded(self) -> Int {
  total_released_by(@sales, @today - 1, @reserve.rules.release)
    + @sales.values().sum(sale => sale.refunded.units)
}

// Where a notice blames late shipping, its figures are right. Where one says that late orders are
// back under the limit, they are.
pub spec fn have_true_lateness(
  notices: [Notice],
  sales: Map<Text, Sale>,
  rule: LateShippingRule,
) -> Bool {
  opaque
  every notice in notices {
    every reason in notice.reasons {
      match reason {
        :late_shipping(figures) => is_true_lateness(figures, sales, notice.told_on, rule)
        :shipping_recovered => has_recovered(sales, notice.told_on, rule)
        else => true
      }
    }
  }
}

// Every shop begins on day 0, so that it hears of the changes of the base before its first event.
pub fn Shop.new(rules: Rules) -> Shop {
  Shop {
    today: 0,
    reserve: Reserve(rules),
    cents_released: RunningTotal(0),
    activity: Activity(),
    shipping: Shipping(rules.late_shipping),
  }
}

// Returns all that has been released so far, which leaves out what's due at the end of today.
pub fn Shop.released(self) -> Money { Money.units(@cents_released.total) }

pub spec fn keeps_other_sales(
  sales: Map<Text, Sale>,
  before: Map<Text, Sale>,
  order_id: Str,
) -> Bool {
  every other: Text { other == order_id or sales.get(other) == before.get(other) }
}

// Records a sale that's made today.
pub fn Shop.sell(edit self, order_id: Str, order: Order) {
  claim if succeeds {
    not (old @sales).has(order_id)
      and @sales.get(order_id) is some(sale)
      and is_sale_of(sale, order, @today, @reserve.rules.handling_days)
      and is_untouched(sale)
  }

  claim @today == old @today and keeps_other_sales(@sales, old @sales, order_id)
  claim @released_or_refunded() >= (old self).released_or_refunded()

  if @sales.has(order_id) { fail Refusal.duplicate_order }

  sale = Sale(order, @today, @reserve.percent_on(@today), @reserve.rules.handling_days)
  @activity.add_sale(@today, sale.amount)
  @shipping.add_order(order_id, sale)
  count_released(edit @cents_released, sale, @reserve.rules.release, :put_in)
  @sales[order_id] = sale
  proof @shipping.new_order_waits(old @shipping, @sales, old @sales, order_id, @today)
}

// Records what happens to an order today.
pub fn Shop.update(edit self, order_id: Str, update: Update) {
  claim if succeeds {
    (old @sales).get(order_id) is some(before)
      and @sales.get(order_id) is some(sale)
      and keeps_terms(sale, before)
      and records_release(sale, before, @today - 1, @reserve.rules.release)
      and records_update(sale, before, update, @today)
  }

  claim @today == old @today and keeps_other_sales(@sales, old @sales, order_id)
  claim @released_or_refunded() >= (old self).released_or_refunded()

  edit sale = @sales.get(order_id) else fail Refusal.unknown_order
  sale.release_if_safe(@today - 1, @reserve.rules.release)
  earlier = sale
  sale.update(update, @today)
  count_released(edit @cents_released, earlier, @reserve.rules.release, :take_out)
  count_released(edit @cents_released, sale, @reserve.rules.release, :put_in)
  if earlier.is_open() and not sale.is_open() { @shipping.close_order(sale) }
}

// Ends each day before `day`.
pub fn Shop.advance_to(edit self, day: Day) {
  require day >= @today

  claim @today == day and identical(@sales, old @sales)
  claim @reserve.notices.first_items((old @reserve.notices).size) == old @reserve.notices
  claim @released_or_refunded() >= (old self).released_or_refunded()

  while @today < day { @end_today_and_quiet_days(day) }
}

pub spec fn is_settled(
  sales: Map<Text, Sale>,
  before: Map<Text, Sale>,
  day: Day,
  rule: ReleaseRule,
) -> Bool {
  sales.keys() == before.keys() and every order_id, sale in sales {
    before.get(order_id) is some(earlier)
      and keeps_terms(sale, earlier)
      and keeps_progress(sale, earlier)
      and records_release(sale, earlier, day, rule)
  }
}

// Carries out every release that came due before today.
pub fn Shop.settle(edit self) {
  claim is_settled(@sales, old @sales, @today - 1, @reserve.rules.release)
  claim @sales.values().sum(sale => sale.released.units)
    == total_released_by(old @sales, @today - 1, @reserve.rules.release)
  claim @sales.values().sum(sale => sale.refunded.units)
    == (old @sales).values().sum(sale => sale.refunded.units)
  claim every _, sale in @sales {
    sale.held == 0 or not is_safe(sale, @today - 1, @reserve.rules.release)
  }

  for _, edit sale in @sales { sale.release_if_safe(@today - 1, @reserve.rules.release) }
}

// Returns the notices to come, if every open order ships in time from today on and nothing more is
// sold. It plays that out on a copy of the shop, so the forecast follows the real rules.
pub fn Shop.outlook(self) -> List<Notice> {
  // No change of the base is too far off.
  claim every day: Int {
    tell_each_change(@reserve.notices + result, @reserve.rules, day)
  }

  claim every notice in result { has_true_base(notice, @reserve.rules) }

  var future = copy self
  for order_id, sale in @sales {
    if sale.is_open() {
      future.update(order_id, :shipped) catch _ { panic("any order can be shipped") }
    }
  }

  // By then, every cause has left its window and had time to calm, and the base has had its last
  // change.
  rules = @reserve.rules
  longest_window = max(rules.growth.window_days, rules.late_shipping.window_days)
  calm_on = @today.plus(longest_window + rules.calm_days)
  last_change_on = rules.base_changes.last()?.date else @today
  future.advance_to(max(calm_on, last_change_on + 1))
  future.reserve.notices[@reserve.notices.size..]
}

// Reviews the reserve, and moves on to the next day whose review could matter, or else to `limit`.
// The days between cost nothing, even while a reserve is in force.
fn Shop.end_today_and_quiet_days(edit self, limit: Day) {
  proved require @today < limit

  claim old @today < @today <= limit and identical(@sales, old @sales)
  claim @reserve.notices.first_items((old @reserve.notices).size) == old @reserve.notices

  standing = @shipping.review(@sales, @today)
  @reserve.review(@today, @activity.sudden_growth(@today, @reserve.rules.growth), standing)

  measures_change_on =
    sooner(@activity.next_review(@today, @reserve.rules.growth), @shipping.next_review(@today))
  next = sooner(measures_change_on, @reserve.next_review(@today))
  @today = max(@today + 1, min(limit, next else limit))
  @cents_released.advance_to(@today)
  @shipping.advance_to(@today)
}
