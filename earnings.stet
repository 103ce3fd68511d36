// The library's entry point, which replays a marketplace's history into a statement for each shop.
pub module

part src/guarantees, src/proofs/earnings

import ./src/actions
import ./src/activity
import ./src/history
import ./src/reserve
import ./src/rules
import ./src/sale {
  is_by, is_safe, is_sale_of, is_untouched, keeps_progress, keeps_terms, records_release,
  records_update,
}
import ./src/shop { Shop, is_settled, keeps_other_sales }
import ./src/statement { is_consistent, make_statement }
import ./src/units

// Money, percentages and days.
pub type Money = units.Money
pub type Amount = units.Amount
pub type Hundredths = units.Hundredths
pub type Percent = units.Percent
pub type Day = units.Day
pub type HistoryDay = units.HistoryDay
pub type Days = units.Days
pub type PositiveDays = units.PositiveDays

// The rules, which `Rules.parse` reads from JSON.
pub type Rules = rules.Rules
pub type ReleaseRule = rules.ReleaseRule
pub type GrowthRule = rules.GrowthRule
pub type LateShippingRule = rules.LateShippingRule
pub type Factor = rules.Factor
pub type Count = rules.Count

// The events, which `History.parse` reads from CSV.
pub type History = history.History
pub type BadRow = history.BadRow
pub type Order = sale.Order
pub type Update = sale.Update
pub type Refusal = sale.Refusal

// A statement and its parts.
pub type Statement = statement.Statement
pub type Balance = statement.Balance
pub type Calendar = statement.Calendar
pub type Release = statement.Release
pub type Notice = reserve.Notice
pub type Change = reserve.Change
pub type Reason = reserve.Reason
pub type Growth = activity.Growth
pub type Lateness = activity.Lateness
pub type Action = actions.Action
pub type Step = actions.Step
pub type Sale = sale.Sale

// An order's id only has to be unique within its shop.
pub data Event { day: HistoryDay, shop: Text, order: Text, kind: EventKind }

pub type EventKind = ordered(Order) | updated(Update)

// `index` is the event's position in the list that was given.
pub data RefusedEvent { index: Size, refusal: Refusal }

// Returns each shop's statement at the end of `as_of`, in order of name. Later events are left out.
//
// The events needn't be sorted. Within a day, orders come first, and the rest keep their order.
pub fn replay(rules: Rules, events: [Event], as_of: HistoryDay) -> List<Statement>
    fails RefusedEvent {
  spec known = events.filter(event => event.day <= as_of)

  // Each shop in the history has one statement.
  claim if succeeds {
    every event in known {
      any statement in result { statement.shop == event.shop }
    }
  }

  claim if succeeds {
    every at in 1..result.size { result[at - 1].shop < result[at].shop }
  }

  claim if succeeds {
    every statement in result {
      statement.as_of == as_of
        and is_consistent(statement, rules)
        and has_true_orders(statement.orders, statement.shop, known, as_of + 1, rules)
    }
  }

  // Held money is released when its order proves safe: not before, and not later.
  claim if succeeds {
    every statement in result { releases_on_time(statement, known, rules.release) }
  }

  shops = shops_after(rules, events, as_of)
  var statements = List<Statement>()
  for name, shop in shops {
    statements.push(statement_of(name, shop, as_of, proof_only(known)))
  }

  statements.sort_by(statement => statement.shop[..])
  statements
}

// Returns each shop as it is after its last event up to `as_of`.
fn shops_after(rules: Rules, events: [Event], as_of: HistoryDay) -> Map<Text, Shop> {
  claim if succeeds {
    are_true_shops(result, events.filter(event => event.day <= as_of), rules)
  }

  var shops = Map<Text, Shop>()
  indexes = replay_order(events)
  spec in_order = indexes.map(index => events[index])
  spec var done = in_order[..0]
  for at, index in indexes {
    invariant done == in_order[..at] and every event in done { event.day <= as_of }

    // The shops are what the events so far make them. The lemmas are in proofs/earnings.stet.
    invariant are_true_shops(shops, done, rules)

    event = events[index]
    if event.day > as_of { break }

    apply(event, edit shops, rules, proof_only(done)) catch refusal {
      fail RefusedEvent { index, refusal }
    }

    spec done = done + [event]
  }

  prove done == in_order.filter(event => event.day <= as_of)
  proof shops_ignore_order(shops, done, events.filter(event => event.day <= as_of), rules)
  shops
}

fn replay_order(events: [Event]) -> List<Size> {
  claim every index in result { index < events.size }
  claim is_permutation(result.map(index => events[index]), events)
  claim every j in 0..result.size {
    every i in 0..j { events[result[i]].day <= events[result[j]].day }
  }

  var indexes = List<Size>.filled_by(events.size, index => index)
  indexes.sort_by(index => (events[index].day, events[index].kind is :updated(_)))
  indexes
}

fn apply(event: Event, edit shops: Map<Text, Shop>, rules: Rules, done: ProofOnly<[Event]>) {
  proved require are_true_shops(shops, done, rules)

  claim if succeeds { are_true_shops(shops, done + [event], rules) }

  edit shop = shops.get_or_insert_by(event.shop, () => Shop(rules, event.day))
  spec before = shop.sales
  spec last_event_on = shop.today
  shop.advance_to(event.day)
  proof orders_stay_true(before, event.shop, done, last_event_on, event.day, rules)
  match event.kind {
    :ordered(order) => shop.sell(event.order, order)
    :updated(update) => shop.update(event.order, update)
  }

  proof orders_follow_event(shop.sales, before, done, event, rules)
}

fn statement_of(
  name: Str,
  take shop: Shop,
  as_of: HistoryDay,
  known: ProofOnly<[Event]>,
) -> Statement {
  spec rules = (old shop).reserve.rules

  proved require has_true_orders(shop.sales, name, known, shop.today, shop.reserve.rules)

  claim result.shop == name and result.as_of == as_of and is_consistent(result, rules)
  claim has_true_orders(result.orders, name, known, as_of + 1, rules)
  claim releases_on_time(result, known, rules.release)

  spec before = shop.sales
  spec last_event_on = shop.today
  shop.advance_to(as_of + 1)
  proof orders_stay_true(before, name, known, last_event_on, as_of + 1, rules)
  statement = make_statement(name, shop)
  proof settled_orders_are_true(statement.orders, before, name, known, as_of + 1, rules)
  proof true_orders_release_on_time(statement, known, as_of, rules)
  statement
}
