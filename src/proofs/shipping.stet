// Why a shop's running counts of due, late and overdue orders are those of its sales.
part of shipping

// Each order is either waiting for its deadline, just once, or its date has passed.
spec fn are_deadlines_of(deadlines: [Deadline], sales: Map<Text, Sale>, today: Day) -> Bool {
  are_real = every deadline in deadlines {
    sales.get(deadline.order_id) is some(sale)
      and sale.ship_by == deadline.ship_by
      and Int(deadline.ship_by) >= Int(today) - 1
  }

  are_real and every order_id, sale in sales {
    waits(deadlines, order_id) == 1 or (waits(deadlines, order_id) == 0 and sale.ship_by < today)
  }
}

spec fn waits(deadlines: [Deadline], order_id: Str) -> Int {
  deadlines.count(deadline => deadline.order_id == order_id)
}

spec fn Shipping.counted(self, figure: Figure, days: Int, last: Day) -> Int {
  if figure is :due { @due.added(days, last) } else { @late.added(days, last) }
}

// The orders that are no longer waiting have been counted.
spec fn has_counted(shipping: Shipping, sales: Map<Text, Sale>, days: Int) -> Bool {
  opaque
  every figure: Figure {
    every last: Day {
      shipping.counted(figure, days, last)
        == tally(sales, shipping.deadlines.items(), figure, days, last)
    }
  }
}

spec fn tally(
  sales: Map<Text, Sale>,
  deadlines: [Deadline],
  figure: Figure,
  days: Int,
  last: Day,
) -> Int {
  sales.entry_list().count(
    entry => waits(deadlines, entry.key) == 0 and belongs_in(entry.value, figure, days, last)
  )
}

// The total is the number of open orders that have left the window, and will stay so as days pass.
spec fn is_long_overdue_count(overdue: RunningTotal, sales: Map<Text, Sale>, days: Int) -> Bool {
  opaque
  every day: Day {
    if 0 <= overdue.today <= day {
      overdue.after(day - 1) == sales.values().count(sale => is_long_overdue(sale, days, day))
    }
  }
}

proof fn deadline_is_removed(
  deadlines: [Deadline],
  before: [Deadline],
  removed: Deadline,
  sales: Map<Text, Sale>,
  today: Day,
) {
  require is_permutation(deadlines + [removed], before), are_deadlines_of(before, sales, today)
  require removed.ship_by < today

  claim are_deadlines_of(deadlines, sales, today)
  claim waits(before, removed.order_id) == 1
  claim every order_id, _ in sales {
    waits(deadlines, order_id) == waits(before, order_id) - Int(order_id == removed.order_id)
  }
}

proof fn order_is_counted(
  shipping: Shipping,
  before: Shipping,
  sales: Map<Text, Sale>,
  order_id: Text,
  days: PositiveDays,
) {
  spec waiting = before.deadlines.items()

  require has_counted(before, sales, days), sales.has(order_id), waits(waiting, order_id) == 1
  require every other, _ in sales {
    waits(shipping.deadlines.items(), other) == waits(waiting, other) - Int(other == order_id)
  }

  require every figure: Figure {
    every last: Day {
      shipping.counted(figure, days, last)
        == before.counted(figure, days, last) + Int(belongs_in(sales[order_id], figure, days, last))
    }
  }

  claim has_counted(shipping, sales, days)
}

// A new order waits for its deadline, so it leaves the counts of due and late orders as they were.
pub proof fn Shipping.new_order_waits(
  self,
  before: Shipping,
  sales: Map<Text, Sale>,
  earlier: Map<Text, Sale>,
  order_id: Text,
  today: Day,
) {
  spec deadlines = @deadlines.items()
  spec waiting = before.deadlines.items()

  require before.is_record_of(earlier, today), not earlier.has(order_id)
  require sales.entry_list().last() is some(added)
    and added.key == order_id
    and sales.entry_list() == earlier.entry_list() + [added]
    and is_permutation(deadlines, waiting + [Deadline { ship_by: added.value.ship_by, order_id }])

  claim waits(deadlines, order_id) == 1
  claim every other, _ in earlier { waits(deadlines, other) == waits(waiting, other) }
  claim every figure: Figure {
    every last: Day {
      tally(sales, deadlines, figure, @rule.window_days, last)
        == tally(earlier, waiting, figure, @rule.window_days, last)
    }
  }

  deadline = Deadline { ship_by: sales[order_id].ship_by, order_id }
  deadline_is_added(deadlines, waiting, deadline, earlier, today)
}

proof fn deadline_is_added(
  deadlines: [Deadline],
  before: [Deadline],
  added: Deadline,
  sales: Map<Text, Sale>,
  today: Day,
) {
  require is_permutation(deadlines, before + [added]), are_deadlines_of(before, sales, today)
  require not sales.has(added.order_id)

  claim waits(deadlines, added.order_id) == 1
  claim every order_id, _ in sales { waits(deadlines, order_id) == waits(before, order_id) }
}

// Once every deadline that has passed is counted, the counts leave nothing out.
proof fn counts_are_whole(shipping: Shipping, sales: Map<Text, Sale>, today: Day, days: Int) {
  spec deadlines = shipping.deadlines.items()

  require has_counted(shipping, sales, days), are_deadlines_of(deadlines, sales, today)
  require every deadline in deadlines { deadline.ship_by >= today }

  claim every figure: Figure {
    shipping.counted(figure, days, today)
      == sales.values().count(sale => belongs_in(sale, figure, days, today))
  }

  prove every order_id, sale in sales {
    if sale.ship_by < today { waits(deadlines, order_id) == 0 }
  }

  prove every figure: Figure {
    tally(sales, deadlines, figure, days, today)
      == sales.values().count(sale => belongs_in(sale, figure, days, today))
  }
}
