import random
import ./rules { GrowthRule }
import ./samples { Case, example_rules, random_case, with_base }
import ./shipping { Lateness }
import ./units { HistoryDay }

fn Shop.sell_on(edit self, day: Day, order_id: Str, order: Order = Order { amount: 100 }) {
  @advance_to(day)
  @sell(order_id, order)
}

fn Shop.update_on(edit self, day: Day, order_id: Str, update: Update) {
  @advance_to(day)
  @update(order_id, update)
}

fn shop_with_two_orders(promised: HistoryDay? = none) -> Shop {
  var shop = Shop(example_rules())
  for order_id in ["a", "b"] { shop.sell(order_id, Order { amount: 10, promised }) }
  shop
}

test "late orders raise the reserve only on sales after the notice period" {
  var shop = shop_with_two_orders()
  for day in 4..=6 { shop.sell_on(Day(day), "day {day}") }
  expect shop.reserve.notices[0].told_on == 4
  expect shop.sales.map((_, sale) => "{sale.held}") == ["0.00", "0.00", "0.00", "0.00", "30.00"]
}

test "made-to-order items raise no reserve until their date has passed" {
  var shop = shop_with_two_orders(promised: 2_000_000)
  shop.advance_to(2_000_001)
  expect shop.reserve.notices.is_empty()
  shop.update_on(2_000_002, "a", :shipped)
  shop.advance_to(2_500_000)
  expect shop.reserve.notices.map(notice => Int(notice.told_on)) == [2_000_001, 2_000_021]
}

test "an order that's shipped or canceled on its last day isn't late" {
  var shop = shop_with_two_orders()
  shop.update_on(3, "a", each(:shipped, :delivered, :refunded(none)))
  shop.advance_to(99)
  expect shop.reserve.notices.is_empty()
}

test "a dispute keeps money that's held, up to the day of its release" {
  dispute_day = Day(each(14, 15))
  var shop = Shop(with_base(10))
  shop.sell_on(0, "a")
  shop.update("a", :shipped)
  shop.update_on(dispute_day, "a", :disputed)
  shop.advance_to(99)
  shop.settle()
  expect shop.sales["a"].held.units == if dispute_day == 14 { 1000 } else { 0 }
}

test "an order's id has to be new, and an update's has to be known" {
  var shop = shop_with_two_orders()
  expect shop.sell("a", Order { amount: 1 }) fails :duplicate_order
  expect shop.update("c", :shipped) fails :unknown_order
}

fn Shop.outlook_on(edit self, day: Day) -> List<Text> {
  @advance_to(day)
  @outlook().map(notice => "{notice.change.name} on day {Int(notice.told_on)}")
}

test "the outlook says when a reserve will end, and warns of one that can't be avoided" {
  var shop = shop_with_two_orders()
  expect shop.outlook_on(3).is_empty()
  expect shop.outlook_on(4) == ["starts on day 4", "ends on day 24"]
  shop.update_on(18, "a", :shipped)
  expect shop.outlook_on(24) == ["ends on day 24"]
  expect shop.outlook_on(25).is_empty()
}

test "an order that was overdue before a reserve started keeps it in force too" {
  var shop = Shop(example_rules())
  shop.sell_on(0, "old")
  for order_id in ["a", "b"] { shop.sell_on(50, order_id) }
  shop.update_on(55, "a", :shipped)
  shop.update_on(100, "old", each(:shipped, :delivered, :refunded(none)))
  shop.advance_to(200)
  expect shop.reserve.notices.map(notice => Int(notice.told_on)) == [54, 106]
  expect shop.reserve.notices[0].reasons == [:late_shipping(Lateness { days: 14, due: 2, late: 2 })]
}

test "orders that ship in time end a reserve sooner" {
  var shop = shop_with_two_orders()
  for order in 0..7 { shop.sell_on(5, "{order}", Order { amount: 1 }) }
  expect shop.outlook_on(6) == ["ends on day 15"]
}

test "the running total counts a release once its day has ended, unless a dispute stops it" {
  var shop = Shop(with_base(10))
  for order_id in ["a", "b"] {
    shop.sell(order_id, Order { amount: 100 })
    shop.update(order_id, :shipped)
  }

  shop.update_on(14, "b", :disputed)
  expect shop.released() == 180
  shop.advance_to(Day(each(15, 2_000_000)))
  expect shop.released() == 190
  shop.update("a", :refunded(30))
  expect shop.released() == 160
}

test "the running total is always what a visit to every sale would find" (seed: u64) {
  case = random_case(seed)
  var shop = Shop(case.rules)
  for event in case.events {
    if event.kind is :ordered(order) { shop.sell_on(event.day, event.order, order) }
    if event.kind is :updated(update) { shop.update_on(event.day, event.order, update) }

    var settled = copy shop
    settled.settle()
    expect shop.released() == settled.sales.values().sum(sale => sale.released)
  }
}

// Stretches a random case to many quiet days, with periods that are long enough to span them.
fn slowed_case(seed: u64) -> Case {
  var case = random_case(seed), rng = random.new(seed)
  pace = 1 + rng.below(6)
  case.events.retain(event => event.kind is not :transferred(_))
  for edit event in case.events {
    event.day = Day(Int(event.day) * pace)
    if edit event.kind is :ordered(order) {
      order.promised = order.promised.map(day => Day(Int(day) * pace))
    }
  }

  window_days = 1 + rng.below(40)
  case.rules.growth = GrowthRule {
    ..case.rules.growth,
    window_days,
    baseline_days: window_days + rng.below(120),
  }

  case.rules.late_shipping.window_days = 1 + rng.below(60)
  case.rules.calm_days = 1 + rng.below(if rng.below(2) == 0 { 3 } else { 40 })
  case
}

fn Shop.crawl_to(edit self, day: Day) {
  while @today < day { @advance_to(@today + 1) }
}

test "skipping days gives the same notices as a review on every day" (seed: u64) {
  case = slowed_case(seed)
  var quick = Shop(case.rules), slow = Shop(case.rules)
  for event in case.events {
    slow.crawl_to(event.day)
    if event.kind is :ordered(order) {
      quick.sell_on(event.day, event.order, order)
      slow.sell(event.order, order)
    }

    if event.kind is :updated(update) {
      quick.update_on(event.day, event.order, update)
      slow.update(event.order, update)
    }
  }

  end = slow.today.plus(400)
  quick.advance_to(end)
  slow.crawl_to(end)
  expect quick.reserve.notices == slow.reserve.notices
}
