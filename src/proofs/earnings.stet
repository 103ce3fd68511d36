// Why a replay keeps each shop true to the events so far.
part of earnings

spec fn are_true_shops(shops: Map<Text, Shop>, events: [Event], rules: Rules) -> Bool {
  has_each_shop = every event in events { shops.has(event.shop) }
  has_each_shop and every name, shop in shops {
    shop.reserve.rules == rules and has_true_orders(shop.sales, name, events, rules)
  }
}

proof fn shops_ignore_order(shops: Map<Text, Shop>, a: [Event], b: [Event], rules: Rules) {
  require is_permutation(a, b), are_true_shops(shops, a, rules)

  claim are_true_shops(shops, b, rules)

  prove every name, shop in shops { has_true_orders(shop.sales, name, b, rules) } by {
    orders_ignore_order(shop.sales, name, a, b, rules)
  }
}

proof fn orders_ignore_order(
  sales: Map<Text, Sale>,
  name: Str,
  a: [Event],
  b: [Event],
  rules: Rules,
) {
  require is_permutation(a, b), has_true_orders(sales, name, a, rules)

  claim has_true_orders(sales, name, b, rules)

  prove every order, sale in sales { is_true_sale(sale, events_of(b, name, order), rules) } by {
    sale_ignores_order(sale, events_of(a, name, order), events_of(b, name, order), rules)
  }
}

proof fn sale_ignores_order(sale: Sale, a: [Event], b: [Event], rules: Rules) {
  require is_permutation(a, b), is_true_sale(sale, a, rules)

  claim is_true_sale(sale, b, rules)
}

proof fn settled_orders_are_true(
  sales: Map<Text, Sale>,
  before: Map<Text, Sale>,
  name: Str,
  events: [Event],
  rules: Rules,
) {
  require is_settled(sales, before), has_true_orders(before, name, events, rules)

  claim has_true_orders(sales, name, events, rules)

  prove every order, sale in sales {
    is_true_sale(sale, events_of(events, name, order), rules)
  } by {
    prove is_true_sale(before[order], events_of(events, name, order), rules)
  }
}
