const rule = ReleaseRule { days_after_delivery: 3, days_after_shipping: 14 }

// A sale of 110 on day 0 with a fee of 10, which holds 30 and has to ship by day 3.
fn sale_after(updates: [(Day, Update)]) -> Sale {
  var sale = Sale(Order { amount: 110, fee: 10 }, 0, 30, 3)
  for (day, update) in updates { sale.update(update, day) }
  sale
}

fn Sale.split(self) -> Text {
  "{@held} held, {@released} released, {@refunded} refunded, {@fee} fee"
}

expect sale_after([]).split() == "30.00 held, 70.00 released, 0.00 refunded, 10.00 fee"

test "a refund comes from held money, then from released money, and then from the fee" {
  expect sale_after([(1, :refunded(20))]).split()
    == "10.00 held, 70.00 released, 20.00 refunded, 10.00 fee"
  expect sale_after([(1, :refunded(20)), (2, :refunded(20))]).split()
    == "0.00 held, 60.00 released, 40.00 refunded, 10.00 fee"
  expect sale_after([(1, :disputed), (2, :dispute_lost(104))]).split()
    == "0.00 held, 0.00 released, 104.00 refunded, 6.00 fee"
  expect sale_after([(1, :refunded(20)), (2, :refunded(none))]).split()
    == "0.00 held, 0.00 released, 110.00 refunded, 0.00 fee"
}

test "an order is canceled once only its fee is left, and that can still be refunded" {
  expect sale_after([(1, :refunded(99.99))]).canceled_on is none
  expect sale_after([(1, :refunded(99.99)), (2, :refunded(0.01))]).canceled_on == 2
  expect sale_after([(1, :disputed), (2, :dispute_lost(each(100, 104)))]).canceled_on == 2

  sale = sale_after([(1, :refunded(100)), (2, :refunded(each(10, none)))])
  expect sale.canceled_on == 1 and sale.refunded == 110 and sale.fee == 0
}

test "an order is safe after delivery or after shipping, whichever is sooner" {
  expect sale_after([]).safe_on(rule) is none
  expect sale_after([(1, :shipped)]).safe_on(rule) == 15
  expect sale_after([(1, :shipped), (4, :delivered)]).safe_on(rule) == 7
  expect sale_after([(1, :shipped), (14, :delivered)]).safe_on(rule) == 15
  expect sale_after([(4, :delivered)]).safe_on(rule) == 7
  expect sale_after([(1, :shipped), (9, :shipped)]).safe_on(rule) == 15
}

test "a dispute delays a release until it's closed" {
  expect sale_after([(1, :shipped), (2, :disputed)]).safe_on(rule) is none
  expect sale_after([(1, :shipped), (2, :disputed), (5, :dispute_won)]).safe_on(rule) == 15
  expect sale_after([(1, :shipped), (2, :disputed), (20, :dispute_won)]).safe_on(rule) == 20
}

test "money is released on the day that its order is safe" {
  var sale = sale_after([(1, :shipped)])
  sale.release_if_safe(14, rule)
  expect sale.held == 30
  sale.release_if_safe(each(15, 99), rule)
  expect sale.held == 0 and sale.released == 100 and sale.released_on == 15
}

test "an order is late from the day after its date" {
  expect not sale_after([]).is_late(3) and sale_after([]).is_late(4)
  expect not sale_after([(3, each(:shipped, :refunded(none)))]).is_late(9)
  expect sale_after([(4, each(:shipped, :refunded(none)))]).is_late(9)

  quilt = Sale(Order { amount: 400, promised: 60 }, 0, 30, 3)
  expect not quilt.is_late(60) and quilt.is_late(61)
}

test "what can't have happened is refused" {
  expect Sale(Order { amount: 1, fee: 1.01 }, 0, 0, 3) fails :fee_too_large
  expect Sale(Order { amount: 1, promised: 4 }, 5, 0, 3) fails :promised_too_early
  expect sale_after([(1, :refunded(100)), (2, :refunded(10.01))]) fails :refund_too_large
  expect sale_after([(1, :disputed), (2, :disputed)]) fails :already_disputed
  expect sale_after([(1, each(:dispute_won, :dispute_lost(none)))]) fails :not_disputed
}
