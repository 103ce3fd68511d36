const late_rule = LateShippingRule {
  adds_percent: 30,
  window_days: 14,
  min_orders: 2,
  min_percent: 25,
}

// The window's orders came due on day 0.
fn standing_on(day: Day, late: Int, due: Int, long_overdue: Int = 0) -> Standing {
  var shipping = Shipping(late_rule)
  for order in 0..due { shipping.add_due_order(0, order < late) }
  shipping.long_overdue.add(-1, long_overdue)
  shipping.standing(day)
}

test "late shipping takes both enough orders and a large enough share" {
  expect standing_on(0, late: 1, due: 1) == :under_limit
  expect standing_on(0, late: 2, due: 9) == :under_limit
  expect standing_on(13, late: 2, due: 8) == :too_late(Lateness { days: 14, due: 8, late: 2 })
  expect standing_on(14, late: 2, due: 8) == :under_limit
}

test "a long overdue order counts as both due and late" {
  expect standing_on(0, late: 1, due: 7, long_overdue: 1) == :too_late_with_overdue
  expect standing_on(0, late: 1, due: 8, long_overdue: 1) == :under_limit
}

test "the figures for a notice leave out long overdue orders" {
  expect standing_on(0, late: 2, due: 8, long_overdue: 5)
    == :too_late(Lateness { days: 14, due: 8, late: 2 })
}
