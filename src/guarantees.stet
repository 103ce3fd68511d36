// The terms in which `earnings.replay` says what it guarantees. None of this is run.
import ./earnings { Event }
import ./rules { Rules }
import ./sale { Sale, is_safe, is_sale_of }

// `sales` has each of the shop's orders, and no other.
pub spec fn has_true_orders(
  sales: Map<Text, Sale>,
  shop: Str,
  events: [Event],
  rules: Rules,
) -> Bool {
  has_each_order = every event in events {
    if event.shop == shop { sales.has(event.order) }
  }

  has_each_order
    and every order, sale in sales { is_true_sale(sale, events_of(events, shop, order), rules) }
}

pub spec fn events_of(events: [Event], shop: Str, order: Str) -> [Event] {
  events.filter(event => event.shop == shop and event.order == order)
}

// The sale is what its order's own events make it.
pub spec fn is_true_sale(sale: Sale, events: [Event], rules: Rules) -> Bool {
  events.count(event => event.kind is :ordered(_)) == 1 and every event in events {
    if event.kind is :ordered(order) { is_sale_of(sale, order, event.day, rules.handling_days) }
  }
}
