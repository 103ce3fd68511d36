// Why a replay keeps each shop true to the events so far.
part of earnings

// The outcome answers each of those shops in one way, in order of name, and no other shop.
spec fn answers_each_once(outcome: Outcome, names: [Text]) -> Bool {
  statements = outcome.statements
  refused = outcome.refused
  every name in names {
    statements.any(it => it.shop == name) != refused.any(it => it.shop == name)
  }
    and every statement in statements { names.has(statement.shop) }
    and every shop in refused { names.has(shop.shop) }
    and every at in 1..statements.size { statements[at - 1].shop < statements[at].shop }
    and every at in 1..refused.size { refused[at - 1].shop < refused[at].shop }
}

// A shop's own events say all that the whole history does about it.

// `shops` has the positions of each shop's events, among the first `count`.
spec fn are_indexes_of(
  shops: Map<Text, List<Size>>,
  events: [Event],
  count: Int,
  as_of: Day,
) -> Bool {
  0 <= count <= events.size
    and every event in events[..count] {
      if event.day <= as_of { shops.has(event.shop) }
    }
    and every name, indexes in shops {
      not indexes.is_empty()
        and every index in indexes { index < count }
        and indexes.map(index => events[index]) == shop_events(events[..count], name, as_of)
    }
}

spec fn is_true_statement(
  statement: Statement,
  events: [Event],
  rules: Rules,
  as_of: HistoryDay,
) -> Bool {
  opaque
  statement.as_of == as_of
    and is_consistent(statement, rules)
    and has_true_orders(statement.orders, statement.shop, events, as_of + 1, rules)
    and releases_on_time(statement, events, rules.release)
    and has_true_transfers(statement.payouts, statement.repayments, statement.shop, events)
    and statement.balance.owed <= statement.balance.refunded
}

spec fn is_covered(account: Account, shop: Shop) -> Bool {
  account.paid_out.units - account.repaid.units <= shop.released_or_refunded()
}

spec fn is_account_of(account: Account, shop: Str, events: [Event]) -> Bool {
  has_true_transfers(account.payouts.values(), account.repayments.values(), shop, events)
}

proof fn statement_ignores_other_shops(
  statement: Statement,
  events: [Event],
  rules: Rules,
  as_of: HistoryDay,
) {
  require is_true_statement(statement, shop_events(events, statement.shop, as_of), rules, as_of)

  claim is_true_statement(statement, events.filter(event => event.day <= as_of), rules, as_of)

  own = shop_events(events, statement.shop, as_of)
  known = events.filter(event => event.day <= as_of)
  prove every order, _ in statement.orders {
    events_of(own, statement.shop, order) == events_of(known, statement.shop, order)
  } by {
    order_ignores_other_shops(events, statement.shop, order, as_of)
  }
}

proof fn order_ignores_other_shops(events: [Event], shop: Str, order: Str, as_of: Day) {
  claim events_of(shop_events(events, shop, as_of), shop, order)
    == events_of(events.filter(event => event.day <= as_of), shop, order)
}

// Sorting the events changes nothing.

proof fn orders_ignore_order(
  sales: Map<Text, Sale>,
  name: Str,
  a: [Event],
  b: [Event],
  today: Day,
  rules: Rules,
) {
  require is_permutation(a, b), has_true_orders(sales, name, a, today, rules)

  claim has_true_orders(sales, name, b, today, rules)

  prove every order, sale in sales {
    is_true_sale(sale, events_of(b, name, order), today, rules)
  } by {
    sale_ignores_order(sale, events_of(a, name, order), events_of(b, name, order), today, rules)
  }
}

proof fn sale_ignores_order(sale: Sale, a: [Event], b: [Event], today: Day, rules: Rules) {
  require is_permutation(a, b), is_true_sale(sale, a, today, rules)

  claim is_true_sale(sale, b, today, rules)

  prove every day: Day { read_alike(a, b, day, sale.amount, rules.release) }

  prove has_true_terms(sale, b, rules)
}

spec fn read_alike(a: [Event], b: [Event], day: Day, amount: Amount, rule: ReleaseRule) -> Bool {
  was_shipped(a, day) == was_shipped(b, day)
    and was_delivered(a, day) == was_delivered(b, day)
    and was_canceled(a, day, amount) == was_canceled(b, day, amount)
    and cents_refunded(a, day, amount) == cents_refunded(b, day, amount)
    and open_disputes(a, day) == open_disputes(b, day)
    and proves_safe(a, day, rule) == proves_safe(b, day, rule)
}

// Nor does the passing of time.

proof fn orders_stay_true(
  sales: Map<Text, Sale>,
  name: Str,
  events: [Event],
  today: Day,
  later: Day,
  rules: Rules,
) {
  require today <= later, has_true_orders(sales, name, events, today, rules)

  claim has_true_orders(sales, name, events, later, rules)

  prove every order, sale in sales {
    is_true_sale(sale, events_of(events, name, order), later, rules)
  } by {
    sale_stays_true(sale, events_of(events, name, order), today, later, rules)
  }
}

proof fn sale_stays_true(sale: Sale, events: [Event], today: Day, later: Day, rules: Rules) {
  require today <= later, is_true_sale(sale, events, today, rules)

  claim is_true_sale(sale, events, later, rules)

  totals_stay(events, today, later, sale.amount)
}

proof fn totals_stay(events: [Event], today: Day, later: Day, amount: Amount) {
  require today <= later, every event in events { event.day <= today }

  claim open_disputes(events, later) == open_disputes(events, today)
  claim cents_refunded(events, later, amount) == cents_refunded(events, today, amount)
}

// Nor does a transfer.

proof fn orders_ignore_transfer(
  sales: Map<Text, Sale>,
  events: [Event],
  event: Event,
  rules: Rules,
) {
  require event.kind is :transferred(_),
    has_true_orders(sales, event.shop, events, event.day, rules)

  claim has_true_orders(sales, event.shop, events + [event], event.day, rules)
}

// Any other event changes only its own sale, and in the way that the history says.

proof fn orders_follow_event(
  sales: Map<Text, Sale>,
  before: Map<Text, Sale>,
  events: [Event],
  event: Event,
  rules: Rules,
) {
  require has_true_orders(before, event.shop, events, event.day, rules)
  require keeps_other_sales(sales, before, event.order)
  require sales.get(event.order) is some(sale) and match event.kind {
    :ordered(order) => not before.has(event.order)
      and is_sale_of(sale, order, event.day, rules.handling_days)
      and is_untouched(sale)
    :updated(update) => before.get(event.order) is some(earlier)
      and follows_update(sale, earlier, update, event.day, rules.release)
    :transferred(_) => false
  }

  claim has_true_orders(sales, event.shop, events + [event], event.day, rules)

  own = events_of(events, event.shop, event.order)
  if event.kind is :updated(update) {
    updated_sale_is_true(sales[event.order], before[event.order], own, event, update, rules)
  } else {
    prove own == []
    new_sale_is_true(sales[event.order], event, rules)
  }
}

spec fn follows_update(
  sale: Sale,
  before: Sale,
  update: Update,
  day: Day,
  rule: ReleaseRule,
) -> Bool {
  keeps_terms(sale, before)
    and records_release(sale, before, day - 1, rule)
    and records_update(sale, before, update, day)
}

proof fn new_sale_is_true(sale: Sale, event: Event, rules: Rules) {
  require event.kind is :ordered(order) and is_sale_of(sale, order, event.day, rules.handling_days)
  require is_untouched(sale)

  claim is_true_sale(sale, [event], event.day, rules)
}

proof fn updated_sale_is_true(
  sale: Sale,
  before: Sale,
  events: [Event],
  event: Event,
  update: Update,
  rules: Rules,
) {
  require event.kind == :updated(update), is_true_sale(before, events, event.day, rules)
  require follows_update(sale, before, update, event.day, rules.release)

  claim is_true_sale(sale, events + [event], event.day, rules)

  updated_progress_is_true(sale, before, events, event, update, rules)
  updated_release_is_true(sale, before, events, event, update, rules.release)
}

proof fn updated_progress_is_true(
  sale: Sale,
  before: Sale,
  events: [Event],
  event: Event,
  update: Update,
  rules: Rules,
) {
  require event.kind == :updated(update), has_true_progress(before, events, event.day)
  require has_true_terms(before, events, rules)
  require keeps_terms(sale, before), records_update(sale, before, update, event.day)

  claim has_true_progress(sale, events + [event], event.day)

  after = events + [event]
  dates_have_come(before, events, event.day)
  prove every day: Day {
    is_by(sale.canceled_on, day) == was_canceled(after, day, sale.amount)
  }
}

proof fn updated_release_is_true(
  sale: Sale,
  before: Sale,
  events: [Event],
  event: Event,
  update: Update,
  rule: ReleaseRule,
) {
  require event.kind == :updated(update), has_true_release(before, events, event.day, rule)
  require has_true_progress(before, events, event.day),
    has_true_progress(sale, events + [event], event.day)
  require follows_update(sale, before, update, event.day, rule)

  claim has_true_release(sale, events + [event], event.day, rule)

  after = events + [event]
  prove every day: Day {
    if day < event.day {
      proves_safe(after, day, rule) == proves_safe(events, day, rule)
    }
  }

  prove every day: Day {
    if day >= event.day { is_safe(sale, day, rule) == proves_safe(after, day, rule) }
  } by {
    if day >= event.day { safe_from_today(sale, after, event.day, day, rule) }
  }

  if sale.released_on is none and sale.held > 0 {
    prove before.held > 0 and not is_safe(before, event.day - 1, rule)
    prove every day: Day {
      if day < event.day {
        not is_safe(sale, day, rule) and not is_safe(before, day, rule)
      }
    }
  }
}

proof fn dates_have_come(sale: Sale, events: [Event], today: Day) {
  require has_true_progress(sale, events, today)

  claim (sale.shipped_on else today) <= today and (sale.delivered_on else today) <= today
  claim (sale.canceled_on else today) <= today

  if sale.shipped_on is some(day) {
    prove was_shipped(events, day) and was_shipped(events, today)
  }

  if sale.delivered_on is some(day) {
    prove was_delivered(events, day) and was_delivered(events, today)
  }

  if sale.canceled_on is some(day) and day > today { totals_stay(events, today, day, sale.amount) }
}

proof fn safe_from_today(sale: Sale, events: [Event], today: Day, day: Day, rule: ReleaseRule) {
  require today <= day, has_true_progress(sale, events, today)

  claim is_safe(sale, day, rule) == proves_safe(events, day, rule)

  totals_stay(events, today, day, sale.amount)
  prove every event in events {
    is_by(sale.shipped_on, event.day) == was_shipped(events, event.day)
      and is_by(sale.delivered_on, event.day) == was_delivered(events, event.day)
  }

  if sale.shipped_on is some(shipped) { prove was_shipped(events, shipped) }
  if sale.delivered_on is some(delivered) { prove was_delivered(events, delivered) }
}

// The releases that a statement carries out are the ones that the history calls for.

proof fn settled_orders_are_true(
  sales: Map<Text, Sale>,
  before: Map<Text, Sale>,
  name: Str,
  events: [Event],
  today: Day,
  rules: Rules,
) {
  require today > 0
  require is_settled(sales, before, today - 1, rules.release),
    has_true_orders(before, name, events, today, rules)

  claim has_true_orders(sales, name, events, today, rules)

  prove every order, sale in sales {
    is_true_sale(sale, events_of(events, name, order), today, rules)
  } by {
    settled_sale_is_true(sale, before[order], events_of(events, name, order), today, rules)
  }
}

proof fn settled_sale_is_true(sale: Sale, before: Sale, events: [Event], today: Day, rules: Rules) {
  require today > 0
  require is_true_sale(before, events, today, rules),
    keeps_terms(sale, before),
    keeps_progress(sale, before)
  require records_release(sale, before, today - 1, rules.release)

  claim is_true_sale(sale, events, today, rules)
}

proof fn true_orders_release_on_time(
  statement: Statement,
  events: [Event],
  as_of: HistoryDay,
  rules: Rules,
) {
  require statement.as_of == as_of
  require has_true_orders(statement.orders, statement.shop, events, statement.as_of + 1, rules)
  require every _, sale in statement.orders {
    sale.held == 0 or not is_safe(sale, statement.as_of, rules.release)
  }

  claim releases_on_time(statement, events, rules.release)

  prove every order, sale in statement.orders {
    holds_until_safe(sale, events_of(events, statement.shop, order), statement.as_of, rules.release)
  } by {
    prove has_true_release(
      sale,
      events_of(events, statement.shop, order),
      statement.as_of + 1,
      rules.release,
    )
  }
}
