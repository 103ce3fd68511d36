// The library's entry point, which replays a marketplace's history into a statement for each shop.
pub module

part src/guarantees, src/proofs/earnings

import ./src/account { Account, times_listed }
import ./src/actions
import ./src/activity
import ./src/calendar
import ./src/history
import ./src/refusal
import ./src/released { total_released_by }
import ./src/reserve
import ./src/rules
import ./src/sale {
  is_by, is_safe, is_sale_of, is_untouched, keeps_progress, keeps_terms, records_release,
  records_update,
}
import ./src/schedule
import ./src/shipping
import ./src/shop { Shop, is_settled, keeps_other_sales }
import ./src/statement { is_consistent, make_statement }
import ./src/units

// Money, percentages and days.
pub type Money = units.Money
pub type Amount = units.Amount
pub type PayoutAmount = units.PayoutAmount
pub type Hundredths = units.Hundredths
pub type Percent = units.Percent
pub type Day = units.Day
pub type HistoryDay = units.HistoryDay
pub type Days = units.Days
pub type PositiveDays = units.PositiveDays

// The rules, which `Rules.parse` reads from JSON.
pub type Rules = rules.Rules
pub type BaseChange = rules.BaseChange
pub type BaseChanges = rules.BaseChanges
pub type ReleaseRule = rules.ReleaseRule
pub type GrowthRule = rules.GrowthRule
pub type LateShippingRule = rules.LateShippingRule
pub type Schedule = rules.Schedule
pub type Weekday = rules.Weekday
pub type Weekdays = rules.Weekdays
pub type Factor = rules.Factor
pub type Count = rules.Count

// The events, which `History.parse` reads from CSV.
pub type History = history.History
pub type BadRow = history.BadRow
pub type Order = sale.Order
pub type Update = sale.Update
pub type Transfer = account.Transfer
pub type Refusal = refusal.Refusal

// A statement and its parts.
pub type Statement = statement.Statement
pub type Balance = statement.Balance
pub type Calendar = calendar.Calendar
pub type Release = calendar.Release
pub type Notice = reserve.Notice
pub type Change = reserve.Change
pub type Reason = reserve.Reason
pub type ChangedBase = reserve.ChangedBase
pub type Growth = activity.Growth
pub type NewShopSales = activity.NewShopSales
pub type Lateness = shipping.Lateness
pub type Action = actions.Action
pub type Step = actions.Step
pub type Sale = sale.Sale
pub type Payout = account.Payout
pub type Repayment = account.Repayment
pub type ExpectedPayout = schedule.ExpectedPayout

// An order's id only has to be unique within its shop. For a transfer, `order` is the id of the
// payout or the repayment, and those are separate from the orders' ids.
pub data Event { day: HistoryDay, shop: Text, order: Text, kind: EventKind }

pub type EventKind = ordered(Order) | updated(Update) | transferred(Transfer)

// Each list is in order of name.
pub data Outcome { statements: List<Statement>, refused: List<RefusedShop> }

// `index` is the position of the shop's first impossible event, in the list that was given.
pub data RefusedShop { shop: Text, index: Size, refusal: Refusal }

// Returns each shop's statement at the end of `as_of`, or refuses the shop if one of its events
// can't have happened. Later events are left out.
//
// The events needn't be sorted. Within a day, the returns of earlier days' payouts come first, then
// payouts, then orders, and then the rest. Each of those keeps its order.
pub fn replay(rules: Rules, events: [Event], as_of: HistoryDay) -> Outcome {
  spec known = events.filter(event => event.day <= as_of)

  // Each shop in the history has one statement or one refusal, and never both.
  claim every event in known {
    result.statements.any(it => it.shop == event.shop)
      != result.refused.any(it => it.shop == event.shop)
  }

  claim every at in 1..result.statements.size {
    result.statements[at - 1].shop < result.statements[at].shop
  }

  claim every at in 1..result.refused.size { result.refused[at - 1].shop < result.refused[at].shop }

  // Either one is what the shop's own events give it, so no other shop's can change it.
  claim every statement in result.statements { is_own_statement(statement, events, rules, as_of) }
  claim every refused in result.refused { is_own_refusal(refused, events, rules, as_of) }

  claim every statement in result.statements {
    statement.as_of == as_of
      and is_consistent(statement, rules)
      and has_true_orders(statement.orders, statement.shop, known, as_of + 1, rules)
  }

  // Held money is released when its order proves safe: not before, and not later.
  claim every statement in result.statements { releases_on_time(statement, known, rules.release) }

  claim every statement in result.statements {
    has_true_transfers(statement.payouts, statement.repayments, statement.shop, known)
  }

  // Held money is never paid out, so only refunds can leave a shop in debt.
  claim every statement in result.statements {
    statement.balance.owed <= statement.balance.refunded
  }

  var outcome = Outcome { statements: [], refused: [] }
  shops = indexes_by_shop(events, as_of)
  names = shops.keys().sorted()
  prove every j in 0..names.size {
    every i in 0..j { names[i] < names[j] }
  }

  for done, name in names {
    invariant answers_each_once(outcome, names[..done])

    indexes = shops[name]
    match replay_shop(name, indexes.map(index => events[index]), rules, as_of) {
      :accepted(statement) => {
        prove is_own_statement(statement, events, rules, as_of)
        proof statement_ignores_other_shops(statement, events, rules, as_of)
        outcome.statements.push(statement)
      }
      :refused(at, refusal) => {
        refused = RefusedShop { shop: name, index: indexes[at], refusal }
        prove is_own_refusal(refused, events, rules, as_of)
        outcome.refused.push(refused)
      }
    }
  }

  outcome
}

// Returns the positions of each shop's events up to `as_of`.
fn indexes_by_shop(events: [Event], as_of: HistoryDay) -> Map<Text, List<Size>> {
  claim are_indexes_of(result, events, events.size, as_of)

  var shops = Map<Text, List<Size>>()
  for index, event in events {
    invariant are_indexes_of(shops, events, index, as_of)

    if event.day <= as_of { shops.get_or_insert(event.shop, []).push(index) }
  }

  shops
}

type Verdict = accepted(Statement) | refused(index: Size, Refusal)

// This is given only the shop's own events, so that no other shop's can affect it.
fn replay_shop(name: Str, events: [Event], rules: Rules, as_of: HistoryDay) -> Verdict {
  proved require every event in events { event.shop == name and event.day <= as_of }

  claim match result {
    :accepted(statement) =>
      statement.shop == name and is_true_statement(statement, events, rules, as_of)
    :refused(index, _) => index < events.size
  }

  var shop = Shop(rules), account = Account(rules.payouts)
  indexes = replay_order(events)
  spec in_order = indexes.map(index => events[index])
  spec var done = in_order[..0]
  for at, index in indexes {
    invariant done == in_order[..at] and shop.reserve.rules == rules

    // The shop is what its events so far make it. The lemmas are in src/proofs/earnings.stet.
    invariant has_true_orders(shop.sales, name, done, shop.today, rules)
    invariant is_account_of(account, name, done) and is_covered(account, shop)

    apply(events[index], edit shop, edit account, proof_only(done)) catch refusal {
      return :refused(index, refusal)
    }

    spec done = done + [events[index]]
  }

  proof orders_ignore_order(shop.sales, name, done, events, shop.today, rules)
  prove is_account_of(account, name, events)
  :accepted(statement_of(name, shop, account, as_of, proof_only(events)))
}

// Each day's events take these turns, in this order.
type Turn = earlier_returns | payouts | orders | others

// Returns the events' positions, by day and then by turn. Events in one turn keep their order.
fn replay_order(events: [Event]) -> List<Size> {
  claim every index in result { index < events.size }
  claim is_permutation(result.map(index => events[index]), events)
  claim every j in 0..result.size {
    every i in 0..j {
      events[result[i]].day <= events[result[j]].day
        and if is_payout(events[result[j]]) {
          can_precede_payout(events[result[i]], events[result[j]].day, events)
        }
    }
  }

  // Sorting a long history is quicker if it doesn't have to look at the events again.
  paid_on = payout_days(events)
  ranks = events.map(event => rank_of(event.day, turn_of(event, paid_on)))
  var indexes = List<Size>.filled_by(events.size, index => index)
  indexes.sort_by_int(index => ranks[index])
  indexes
}

// Numbers all the turns of all days in order, so that each day has room for every Turn.
fn rank_of(day: HistoryDay, turn: Turn) -> Int { Int(day) * Turn.all.size + Int(turn) }

// Returns each payout's day, by its id. If an id is reused, the earliest counts.
fn payout_days(events: [Event]) -> Map<Text, Day> {
  claim every id, day in result { was_paid_out(events, id, day) }

  var days = Map<Text, Day>()
  for event in events {
    if event.kind is :transferred(:paid_out(_)) {
      days[event.order] = min(event.day, days.get(event.order) else event.day)
    }
  }

  days
}

fn turn_of(event: Event, paid_on: Map<Text, Day>) -> Turn {
  match event.kind {
    :transferred(:payout_returned) if paid_on.get(event.order) is some(day) and day < event.day =>
      :earlier_returns
    :transferred(:paid_out(_)) => :payouts
    :ordered(_) => :orders
    :updated(_) | :transferred(:payout_returned | :repaid(_)) => :others
  }
}

fn apply(event: Event, edit shop: Shop, edit account: Account, done: ProofOnly<[Event]>) {
  spec rules = (old shop).reserve.rules

  proved require has_true_orders(shop.sales, event.shop, done, shop.today, shop.reserve.rules)

  proved require is_account_of(account, event.shop, done), is_covered(account, shop)
  proved require if is_payout(event) {
    every earlier in done { can_precede_payout(earlier, event.day, done) }
  }

  // A payout takes at most what was available at the end of the day before, plus what has come back
  // today from earlier days' payouts, less today's payouts so far.
  claim if succeeds and event.kind is :transferred(:paid_out(amount)) {
    amount.units
      <= total_released_by((old shop).sales, event.day - 1, rules.release)
        + (old account).repaid.units
        - (old account).paid_out.units
  }

  // A transfer changes no sale.
  claim if event.kind is :transferred(_) { identical(shop.sales, (old shop).sales) }

  claim shop.reserve.rules == rules
  claim if succeeds {
    is_account_of(account, event.shop, done + [event]) and is_covered(account, shop)
  }

  claim if succeeds {
    has_true_orders(shop.sales, event.shop, done + [event], shop.today, rules)
  }

  spec before = shop.sales
  spec last_event_on = shop.today
  shop.advance_to(event.day)
  proof orders_stay_true(before, event.shop, done, last_event_on, event.day, rules)
  proof shop.cents_released.total_is_to_yesterday(event.day - 1)
  match event.kind {
    :ordered(order) => shop.sell(event.order, order)
    :updated(update) => shop.update(event.order, update)
    :transferred(transfer) => account.record(event.order, transfer, event.day, shop.released())
  }

  prove has_true_orders(shop.sales, event.shop, done + [event], shop.today, rules) by {
    if event.kind is :transferred(_) {
      // A transfer is no part of any order, even one with the same id.
      orders_ignore_transfer(shop.sales, done, event, rules)
    } else {
      orders_follow_event(shop.sales, before, done, event, rules)
    }
  }
}

fn statement_of(
  name: Str,
  take shop: Shop,
  account: Account,
  as_of: HistoryDay,
  known: ProofOnly<[Event]>,
) -> Statement {
  spec rules = (old shop).reserve.rules

  proved require has_true_orders(shop.sales, name, known, shop.today, shop.reserve.rules)
  proved require is_covered(account, shop)

  claim result.shop == name and result.as_of == as_of and is_consistent(result, rules)
  claim has_true_orders(result.orders, name, known, as_of + 1, rules)
  claim releases_on_time(result, known, rules.release)
  claim result.balance.owed <= result.balance.refunded
  claim result.payouts == account.payouts.values()
    and result.repayments == account.repayments.values()

  spec before = shop.sales
  spec last_event_on = shop.today
  shop.advance_to(as_of + 1)
  proof orders_stay_true(before, name, known, last_event_on, as_of + 1, rules)
  statement = make_statement(name, shop, account)
  proof settled_orders_are_true(statement.orders, before, name, known, as_of + 1, rules)
  proof true_orders_release_on_time(statement, known, as_of, rules)
  statement
}
