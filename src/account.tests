// 100 has been released, of which 60 was paid out, and 5 has been repaid.
fn sample() -> Account {
  var account = Account(none)
  account.record("p", :paid_out(60), 1, 100)
  account.record("r", :repaid(5), 1, 100)
  account
}

expect sample().funds(100) == 45 and sample().funds(20) == -35

test "a payout can take all that's available, and no more" {
  var account = sample()
  expect account.record("q", :paid_out(45.01), 2, 100) fails :payout_too_large
  account.record("q", :paid_out(45), 2, 100)
  expect account.funds(100) == 0
}

test "a payout or a repayment needs an amount above 0, and an id that neither has used" {
  var account = sample()
  expect account.record("q", each(:paid_out(0), :repaid(0)), 2, 100) fails :zero_transfer
  expect account.record(
    each("p", "r"),
    each(:paid_out(1), :repaid(1)),
    2,
    100,
  ) fails :duplicate_transfer
}

test "a payout is returned whole and once, and keeps its id" {
  var account = sample()
  expect account.record(each("q", "r"), :payout_returned, 2, 100) fails :unknown_payout
  account.record("p", :payout_returned, 2, 100)
  expect account.paid_out == 0 and account.payouts["p"].returned_on == 2
  expect account.record("p", :payout_returned, 3, 100) fails :already_returned
  expect account.record("p", :paid_out(1), 3, 100) fails :duplicate_transfer
}
