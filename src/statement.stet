// What a shop is shown: where its money is, why, and when the rest will be released.
import json { Json }
import ./account { Account, Payout, Repayment, cents_paid_out }
import ./actions { Action, is_full_advice }
import ./calendar { Calendar, calendar_of, is_true_calendar }
import ./released { total_released_by }
import ./reserve {
  Notice, are_explained, are_fair, has_true_base, percent_told, tell_each_change, was_warned,
}
import ./rules { Rules, Schedule }
import ./sale { Sale, is_safe }
import ./schedule { ExpectedPayout, forecast, is_true_forecast }
import ./shop { Shop, have_true_lateness, is_settled }
import ./units { Day, Money, Percent }

// A shop's position at the end of `as_of`.
pub data Statement {
  shop: Text,
  as_of: Day,
  balance: Balance,
  reserve_percent: Percent,  // what a sale on the next day would hold
  notices: List<Notice>,
  outlook: List<Notice>,  // those to come, if open orders ship in time and nothing more is sold
  calendar: Calendar,
  actions: List<Action>,  // what could be done on the next day
  orders: Map<Text, Sale>,
  payouts: List<Payout> = [],  // these two are in the order of the replay
  repayments: List<Repayment> = [],

  // These two are none if the rules have no schedule. They suppose that nothing else happens but
  // the calendar's dated releases.
  expected_payouts: List<ExpectedPayout>?,
  left_over: Money?,  // what's left after those, which is negative if it's owed
}

pub Statement is Json

// `available` is what the maker can spend now. If that's above 0, nothing is `owed`.
pub data Balance {
  sold: Money,
  held: Money,
  released: Money,
  refunded: Money,
  fees: Money,
  available: Money,
  owed: Money,
  paid_out: Money,
  repaid: Money,
}

// JSON from before there were payouts has only the first five figures. Nothing had been paid out,
// so all that was released was available.
pub data WrittenBalance {
  sold: Money,
  held: Money,
  released: Money,
  refunded: Money,
  fees: Money,
  available: Money?,
  owed: Money = 0,
  paid_out: Money = 0,
  repaid: Money = 0,
}

pub Balance is StandIn {
  fn stand_in(self) -> WrittenBalance {
    Balance { sold, held, released, refunded, fees, available, owed, paid_out, repaid } = self
    WrittenBalance { sold, held, released, refunded, fees, available, owed, paid_out, repaid }
  }

  fn from_stand_in(take written: WrittenBalance) -> Balance? {
    WrittenBalance { sold, held, released, refunded, fees, owed, paid_out, repaid, .. } = written
    available = written.available else released
    Balance { sold, held, released, refunded, fees, available, owed, paid_out, repaid }
  }
}

// A statement's parts agree with its orders, and with the rules.
pub spec fn is_consistent(statement: Statement, rules: Rules) -> Bool {
  opaque
  next_day = statement.as_of + 1
  adds_up(statement)
    and has_true_funds(statement)
    and has_true_forecast(statement, rules.payouts)
    and is_true_calendar(statement.calendar, statement.orders, rules.release)
    and is_full_advice(statement.actions, statement.orders, next_day, rules.release)
    and are_fair(statement.notices, rules)
    and are_explained(statement.notices, rules)
    and tell_each_change(statement.notices, rules, Int(statement.as_of))
    and (every day: Int {
      tell_each_change(statement.notices + statement.outlook, rules, day)
    })
    and (every notice in statement.notices + statement.outlook { has_true_base(notice, rules) })
    and have_true_lateness(statement.notices, statement.orders, rules.late_shipping)
    and statement.reserve_percent == percent_told(statement.notices, rules.base_percent, next_day)
    and every _, sale in statement.orders {
      sale.reserve_percent == percent_told(statement.notices, rules.base_percent, sale.sold_on)
        and was_warned(statement.notices, rules, sale.reserve_percent, sale.sold_on)
    }
}

// The balance is the total of the sales, and the calendar adds up to what's held.
spec fn adds_up(statement: Statement) -> Bool {
  balance = statement.balance
  calendar = statement.calendar
  sales = statement.orders.values()
  balance.sold == balance.held + balance.released + balance.refunded + balance.fees
    and balance.sold.units == sales.sum(sale => sale.amount.units)
    and balance.held.units == sales.sum(sale => sale.held.units)
    and balance.released.units == sales.sum(sale => sale.released.units)
    and balance.refunded.units == sales.sum(sale => sale.refunded.units)
    and calendar.releases.sum(release => release.amount.units)
        + calendar.unshipped.units
        + calendar.disputed.units
      == balance.held.units
}

// What's released or repaid, and not paid out, is available. If that's negative, it's owed.
spec fn has_true_funds(statement: Statement) -> Bool {
  balance = statement.balance
  balance.released.units + balance.repaid.units + balance.owed.units
      == balance.paid_out.units + balance.available.units
    and min(balance.available.units, balance.owed.units) == 0
    and balance.paid_out.units == cents_paid_out(statement.payouts)
    and balance.repaid.units == statement.repayments.sum(it => it.amount.units)
}

spec fn has_true_forecast(statement: Statement, payouts: Schedule?) -> Bool {
  schedule = payouts else return statement.expected_payouts is none and statement.left_over is none
  funds = statement.balance.available.units - statement.balance.owed.units
  statement.expected_payouts is some(expected)
    and statement.left_over is some(left_over)
    and is_true_forecast(
      expected, left_over, funds, statement.calendar.releases, statement.as_of, schedule,
    )
}

// Reports on the days that have ended, so the shop shouldn't have had any events today.
pub fn make_statement(name: Str, take shop: Shop, account: Account) -> Statement {
  spec rules = (old shop).reserve.rules

  claim result.shop == name and result.as_of == (old shop).today - 1
  claim is_consistent(result, rules)
  claim result.balance.released.units
    == total_released_by((old shop).sales, result.as_of, rules.release)
  claim result.balance.released.units + result.balance.refunded.units
    == (old shop).released_or_refunded()
  claim result.balance.paid_out == account.paid_out and result.balance.repaid == account.repaid
  claim result.payouts == account.payouts.values()
    and result.repayments == account.repayments.values()
  claim is_settled(result.orders, (old shop).sales, result.as_of, rules.release)
  claim every _, sale in result.orders {
    sale.held == 0 or not is_safe(sale, result.as_of, rules.release)
  }

  shop.settle()
  as_of = shop.today - 1
  balance = balance_of(shop.sales, account)
  calendar = calendar_of(shop.sales, shop.reserve.rules.release)
  funds = balance.available - balance.owed
  expected =
    shop.reserve.rules.payouts.map(schedule => forecast(funds, calendar.releases, as_of, schedule))
  Statement {
    shop: name,
    as_of,
    balance,
    reserve_percent: shop.reserve.percent_on(shop.today),
    notices: shop.reserve.notices,
    outlook: shop.outlook(),
    calendar,
    actions: actions.list(shop.sales, shop.today, shop.reserve.rules.release),
    orders: shop.sales,
    payouts: account.payouts.values(),
    repayments: account.repayments.values(),
    expected_payouts: expected?.payouts,
    left_over: expected?.left_over,
  }
}

fn balance_of(sales: Map<Text, Sale>, account: Account) -> Balance {
  claim result.sold == result.held + result.released + result.refunded + result.fees
  claim result.sold.units == sales.values().sum(sale => sale.amount.units)
  claim result.held.units == sales.values().sum(sale => sale.held.units)
  claim result.released.units == sales.values().sum(sale => sale.released.units)
  claim result.refunded.units == sales.values().sum(sale => sale.refunded.units)
  claim result.paid_out == account.paid_out and result.repaid == account.repaid
  claim min(result.available.units, result.owed.units) == 0
  claim result.available.units - result.owed.units
    == result.released.units + result.repaid.units - result.paid_out.units

  var sold = Money(0), held = Money(0), released = Money(0), refunded = Money(0), fees = Money(0)
  for _, sale in sales {
    sold += sale.amount
    held += sale.held
    released += sale.released
    refunded += sale.refunded
    fees += sale.fee
  }

  funds = account.funds(released)
  Balance {
    sold,
    held,
    released,
    refunded,
    fees,
    available: max(funds, 0),
    owed: max(-funds, 0),
    paid_out: account.paid_out,
    repaid: account.repaid,
  }
}
