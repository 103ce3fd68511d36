// Counts a shop's due, late and overdue orders, to judge whether it ships late.
part proofs/shipping

import ./day_totals { DayTotals, is_in_window }
import ./rules { LateShippingRule }
import ./running_total { RunningTotal }
import ./sale { Sale, is_by }
import ./units { Day, PositiveDays, sooner }

// Of the orders that came due in that many days, `late` missed their date.
pub data Lateness { days: Int, due: Int, late: Int }

// How a shop's orders stand against the rule's limits. A notice is only given when the cause
// starts, so the only figures are the window's.
pub type Standing =
  | too_late(Lateness)     // the window alone is over the limits, which starts the cause
  | too_late_with_overdue  // it takes the long overdue orders too, which only keeps it in force
  | under_limit

pub type Shipping {
  pub readonly rule: LateShippingRule,

  // The orders that haven't come due, soonest first. Whether they're late isn't known yet.
  deadlines: Heap<Deadline> = Heap(),

  // The orders that have come due, and those of them that were late. Each is entered on the day
  // after its date, so that any day's window can be added up.
  due: DayTotals,
  late: DayTotals,

  // The orders that have left the window, and are still open. Without them, a reserve would end
  // just because its late orders had grown old.
  long_overdue: RunningTotal,
}
  claim is_heap(@deadlines.items(), is_sooner)
  claim every method { @rule == old @rule }

type Deadline { ship_by: Day, order_id: Text }

fn is_sooner(a: Deadline, b: Deadline) -> Bool { a.ship_by < b.ship_by }

// Every count is that of these sales. An order counts as due once, on the day after its date.
pub spec fn Shipping.is_record_of(self, sales: Map<Text, Sale>, today: Day) -> Bool {
  are_deadlines_of(@deadlines.items(), sales, today)
    and has_counted(self, sales, @rule.window_days)
    and @long_overdue.today == today
    and is_long_overdue_count(@long_overdue, sales, @rule.window_days)
}

// Every order whose date is before `day` has been counted.
pub spec fn Shipping.has_counted_before(self, day: Int) -> Bool {
  every deadline in @deadlines.items() { Int(deadline.ship_by) >= day }
}

type Figure = due | late

// Says whether an order belongs in that figure for the `days` days that end with `last`. It never
// does until its date has passed.
spec fn belongs_in(sale: Sale, figure: Figure, days: Int, last: Day) -> Bool {
  is_on_time = is_by(sale.shipped_on, sale.ship_by)
  is_late = not is_on_time and not is_by(sale.canceled_on, sale.ship_by)
  1 <= Int(last) - Int(sale.ship_by) <= days and (is_late or (is_on_time and figure is :due))
}

// The figures are those of the shop's orders on `day`, and are enough for a reserve.
pub spec fn is_true_lateness(
  figures: Lateness,
  sales: Map<Text, Sale>,
  day: Day,
  rule: LateShippingRule,
) -> Bool {
  figures.days == rule.window_days
    and figures.due == sales.values().count(sale => belongs_in(sale, :due, rule.window_days, day))
    and figures.late == sales.values().count(sale => belongs_in(sale, :late, rule.window_days, day))
    and is_too_late(figures.due, figures.late, rule)
}

// The shop's late orders are under the rule's limits at the end of `day`, even counting those that
// have left the window and are still overdue.
pub spec fn has_recovered(sales: Map<Text, Sale>, day: Day, rule: LateShippingRule) -> Bool {
  due = sales.values().count(sale => belongs_in(sale, :due, rule.window_days, day))
  late = sales.values().count(sale => belongs_in(sale, :late, rule.window_days, day))
  overdue = sales.values().count(sale => is_long_overdue(sale, rule.window_days, day))
  not is_too_late(due + overdue, late + overdue, rule)
}

// The order has left the `days` days that end with `last`, and is neither shipped nor canceled by
// the end of them.
spec fn is_long_overdue(sale: Sale, days: Int, last: Day) -> Bool {
  Int(last) - Int(sale.ship_by) > days
    and not is_by(sale.shipped_on, last)
    and not is_by(sale.canceled_on, last)
}

spec fn is_too_late(due: Int, late: Int, rule: LateShippingRule) -> Bool {
  late >= rule.min_orders and late * 10_000 >= due * rule.min_percent.units
}

pub fn Shipping.new(rule: LateShippingRule) -> Shipping {
  claim result.rule == rule and result.is_record_of(Map(), 0)

  Shipping { rule, due: DayTotals(), late: DayTotals(), long_overdue: RunningTotal(0) }
}

// Takes in a new order, which will be long overdue one day unless it's closed.
pub fn Shipping.add_order(edit self, order_id: Str, sale: Sale) {
  @deadlines.push(Deadline { ship_by: sale.ship_by, order_id }, is_sooner)
  @long_overdue.add(@last_day_in_window(sale), 1)
}

// Records that an open order has been shipped or canceled.
pub fn Shipping.close_order(edit self, sale: Sale) {
  @long_overdue.add(@last_day_in_window(sale), -1)
}

// An order enters the window on the day after its date, and stays for `window_days`.
fn Shipping.last_day_in_window(self, sale: Sale) -> Day { sale.ship_by.plus(@rule.window_days) }

// Counts the orders whose last day was yesterday, and says how the shop stands at the end of today.
pub fn Shipping.review(edit self, sales: Map<Text, Sale>, today: Day) -> Standing {
  proved require today >= 0, @is_record_of(sales, today)

  claim @is_record_of(sales, today) and @has_counted_before(Int(today))
  claim match result {
    :too_late(figures) => @rule.adds_percent > 0 and is_true_lateness(figures, sales, today, @rule)
    :too_late_with_overdue => not has_recovered(sales, today, @rule)
    :under_limit => @rule.adds_percent == 0 or has_recovered(sales, today, @rule)
  }

  @count_due_orders(sales, today)
  proof counts_are_whole(self, sales, today, @rule.window_days)
  proof @long_overdue.total_is_to_yesterday(today - 1)
  @standing(today)
}

fn Shipping.count_due_orders(edit self, sales: Map<Text, Sale>, today: Day) {
  proved require @is_record_of(sales, today)

  claim @is_record_of(sales, today) and @has_counted_before(Int(today))

  while @deadlines.peek() is some(next) and next.ship_by < today {
    spec before = self
    spec first = next
    sale = sales[next.order_id]
    is_late = sale.is_late(today)

    // An order that was canceled in time counts neither way.
    if is_late or sale.was_shipped_in_time() { @add_due_order(today, is_late) }
    @deadlines.pop(is_sooner)
    proof deadline_is_removed(@deadlines.items(), before.deadlines.items(), first, sales, today)
    proof order_is_counted(self, before, sales, first.order_id, @rule.window_days)
  }
}

fn Shipping.add_due_order(edit self, day: Day, is_late: Bool) {
  claim every figure: Figure {
    every days: PositiveDays {
      every last: Day {
        is_added = is_in_window(Int(day), days, last) and (is_late or figure is :due)
        @counted(figure, days, last) == (old self).counted(figure, days, last) + Int(is_added)
      }
    }
  }

  @due.add(day, 1)
  if is_late { @late.add(day, 1) }
}

fn Shipping.standing(self, today: Day) -> Standing {
  spec due_count = @counted(:due, @rule.window_days, today)
  spec late_count = @counted(:late, @rule.window_days, today)
  spec is_on = @rule.adds_percent > 0

  claim (result is :too_late(_)) == (is_on and is_too_late(due_count, late_count, @rule))
  claim if result is :too_late(figures) {
    figures.days == @rule.window_days and figures.due == due_count and figures.late == late_count
  }

  claim if @long_overdue.total >= 0 {
    (result is not :under_limit)
      == (is_on
        and is_too_late(due_count + @long_overdue.total, late_count + @long_overdue.total, @rule))
  }

  if @rule.adds_percent == 0 { return :under_limit }

  days = @rule.window_days
  due = @due.total(days, today)
  late = @late.total(days, today)
  if @is_over_limits(due, late) { return :too_late(Lateness { days, due, late }) }

  // A long overdue order counts as both due and late.
  overdue = @long_overdue.total
  if @is_over_limits(due + overdue, late + overdue) { :too_late_with_overdue } else { :under_limit }
}

fn Shipping.is_over_limits(self, due: Int, late: Int) -> Bool {
  late >= @rule.min_orders and late * 10_000 >= due * @rule.min_percent.units
}

// Returns the first day after `today` on which an order comes due or leaves the window. Until then,
// only an event can change how the shop stands.
pub fn Shipping.next_review(self, today: Day) -> Day? {
  // No order's deadline is skipped.
  claim every day: Day {
    if day <= (result else day) { @has_counted_before(Int(day) - 1) }
  }

  comes_due = @deadlines.peek().map(deadline => deadline.ship_by + 1)
  sooner(comes_due, @due.next_exit(@rule.window_days, today))
}

// Ends each day before `day`.
pub fn Shipping.advance_to(edit self, day: Day) { @long_overdue.advance_to(day) }
