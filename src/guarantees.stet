// The terms in which `earnings.replay` says what it guarantees. None of this is run.
part of earnings

spec fn shop_events(events: [Event], shop: Str, as_of: Day) -> [Event] {
  events.filter(event => event.shop == shop and event.day <= as_of)
}

// The statement is the one that its shop would get if there were no other.
spec fn is_own_statement(
  statement: Statement,
  events: [Event],
  rules: Rules,
  as_of: HistoryDay,
) -> Bool {
  opaque
  own = shop_events(events, statement.shop, as_of)
  not own.is_empty()
    and replay_shop(statement.shop, own, rules, as_of) is :accepted(alone)
    and identical(statement, alone)
}

// The shop would be refused if there were no other, at the same event and for the same reason.
spec fn is_own_refusal(
  refused: RefusedShop,
  events: [Event],
  rules: Rules,
  as_of: HistoryDay,
) -> Bool {
  opaque
  own = shop_events(events, refused.shop, as_of)
  replay_shop(refused.shop, own, rules, as_of) is :refused(at, refusal)
    and refused.refusal == refusal
    and at < own.size
    and events.get(refused.index) == own[at]
}

// `sales` has each of the shop's orders, and no other.
spec fn has_true_orders(
  sales: Map<Text, Sale>,
  shop: Str,
  events: [Event],
  today: Day,
  rules: Rules,
) -> Bool {
  has_each_order = every event in events {
    if event.shop == shop and event.kind is not :transferred(_) { sales.has(event.order) }
  }

  has_each_order and every order, sale in sales {
    is_true_sale(sale, events_of(events, shop, order), today, rules)
  }
}

// The lists show each of the shop's payouts, returns and repayments, and no other.
spec fn has_true_transfers(
  payouts: [Payout],
  repayments: [Repayment],
  shop: Str,
  events: [Event],
) -> Bool {
  opaque
  every id: Text {
    every transfer: Transfer {
      every day: Day {
        times_listed(payouts, repayments, id, transfer, day) == events.count(
          it => it.shop == shop
            and it.order == id
            and it.day == day
            and it.kind == :transferred(transfer)
        )
      }
    }
  }
}

spec fn is_payout(event: Event) -> Bool { event.kind is :transferred(:paid_out(_)) }

// One of the events is a payout with that id, on `day` or earlier.
spec fn was_paid_out(events: [Event], id: Str, day: Day) -> Bool {
  any event in events { is_payout(event) and event.order == id and event.day <= day }
}

// On a payout's own day, only other payouts and the returns of earlier days' payouts come before
// it.
spec fn can_precede_payout(event: Event, day: Day, events: [Event]) -> Bool {
  event.day < day
    or is_payout(event)
    or (event.kind is :transferred(:payout_returned) and was_paid_out(events, event.order, day - 1))
}

spec fn releases_on_time(statement: Statement, events: [Event], rule: ReleaseRule) -> Bool {
  opaque
  every order, sale in statement.orders {
    holds_until_safe(sale, events_of(events, statement.shop, order), statement.as_of, rule)
  }
}

// Nothing is held from an order that has proved safe on any day up to `as_of`. Otherwise its whole
// reserve is held, apart from what's been refunded.
spec fn holds_until_safe(sale: Sale, events: [Event], as_of: Day, rule: ReleaseRule) -> Bool {
  has_proved_safe = any day: Day { day <= as_of and proves_safe(events, day, rule) }
  reserve = (sale.amount.units - sale.fee.units) * sale.reserve_percent.units / 10_000
  sale.held.units == if has_proved_safe { 0 } else { max(0, reserve - sale.refunded.units) }
}

// A transfer may have an order's id, but is no part of that order.
spec fn events_of(events: [Event], shop: Str, order: Str) -> [Event] {
  events.filter(
    event => event.shop == shop and event.order == order and event.kind is not :transferred(_)
  )
}

// The sale is what its order's own events make it, and any release came before `today`.
spec fn is_true_sale(sale: Sale, events: [Event], today: Day, rules: Rules) -> Bool {
  opaque
  has_true_terms(sale, events, rules)
    and has_true_progress(sale, events, today)
    and has_true_release(sale, events, today, rules.release)
}

spec fn has_true_terms(sale: Sale, events: [Event], rules: Rules) -> Bool {
  events.count(event => event.kind is :ordered(_)) == 1 and every event in events {
    if event.kind is :ordered(order) { is_sale_of(sale, order, event.day, rules.handling_days) }
  }
}

spec fn has_true_progress(sale: Sale, events: [Event], today: Day) -> Bool {
  has_true_dates = every day: Day {
    is_by(sale.shipped_on, day) == was_shipped(events, day)
      and is_by(sale.delivered_on, day) == was_delivered(events, day)
      and is_by(sale.canceled_on, day) == was_canceled(events, day, sale.amount)
  }

  has_true_dates
    and every event in events { event.day <= today }
    and (sale.dispute_closed_on else today) <= today
    and sale.refunded.units == cents_refunded(events, today, sale.amount)
    and open_disputes(events, today) == if sale.is_disputed { 1 } else { 0 }
}

// Money is released on the first day that the history shows its order to be safe. If it's still
// held, then the sale's own dates give the same days as the history does.
spec fn has_true_release(sale: Sale, events: [Event], today: Day, rule: ReleaseRule) -> Bool {
  if sale.released_on is some(released) {
    released < today and proves_safe(events, released, rule) and every day: Day {
      if day < released { not proves_safe(events, day, rule) }
    }
  } else {
    sale.held == 0 or every day: Day { is_safe(sale, day, rule) == proves_safe(events, day, rule) }
  }
}

// The rest read one order's events, as they stood at the end of `day`. Their order doesn't matter.

spec fn proves_safe(events: [Event], day: Day, rule: ReleaseRule) -> Bool {
  open_disputes(events, day) == 0 and any event in events {
    days_since = Int(day) - Int(event.day)
    (event.kind is :updated(:shipped | :delivered) and days_since >= rule.days_after_shipping)
      or (event.kind is :updated(:delivered) and days_since >= rule.days_after_delivery)
  }
}

spec fn was_shipped(events: [Event], day: Day) -> Bool {
  any event in events {
    event.day <= day and event.kind is :updated(:shipped | :delivered)
  }
}

spec fn was_delivered(events: [Event], day: Day) -> Bool {
  any event in events { event.day <= day and event.kind is :updated(:delivered) }
}

// A refund or a lost dispute has left nothing of the sale but some or all of its fee.
spec fn was_canceled(events: [Event], day: Day, amount: Amount) -> Bool {
  cents_left = amount.units - cents_refunded(events, day, amount)
  is_only_fee = any event in events {
    event.kind is :ordered(order) and cents_left <= order.fee.units
  }

  is_only_fee and any event in events {
    event.day <= day and event.kind is :updated(:refunded(_) | :dispute_lost(_))
  }
}

spec fn cents_refunded(events: [Event], day: Day, amount: Amount) -> Int {
  is_in_full = any event in events {
    event.day <= day and event.kind is :updated(:refunded(none) | :dispute_lost(none))
  }

  if is_in_full { return amount.units }
  events.sum(event => match event.kind {
    :updated(:refunded(some(sum)) | :dispute_lost(some(sum))) if event.day <= day => sum.units
    else => 0
  })
}

spec fn open_disputes(events: [Event], day: Day) -> Int {
  events.count(event => event.day <= day and event.kind is :updated(:disputed)) - events.count(
    event => event.day <= day and event.kind is :updated(:dispute_won | :dispute_lost(_))
  )
}
