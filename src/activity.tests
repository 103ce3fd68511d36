import random
import ./samples { example_rules }
import ./units { Hundredths }

const growth_rule = GrowthRule {
  adds_percent: 20,
  window_days: 7,
  baseline_days: 28,
  factor: 3,
  min_sales: 300,
}

fn growth_on(day: Day, sales: [(Day, Amount)], rule: GrowthRule = growth_rule) -> Surge? {
  var activity = Activity()
  for (sold_on, amount) in sales { activity.add_sale(sold_on, amount) }
  activity.sudden_growth(day, rule)
}

test "growth is sudden above the factor, and for as long as it's in the window" {
  expect growth_on(34, [(0, 400), (34, 300)]) is none
  expect growth_on(34, [(0, 400), (34, 300.01)])
    == :above_usual(Growth { days: 7, sold: 300.01, usual: 100 })
  expect growth_on(40, [(0, 400), (34, 300.01)]) is not none
  expect growth_on(41, [(0, 400), (34, 300.01)]) is none
}

test "small sales aren't sudden growth, even from nothing" {
  expect growth_on(99, [(0, 5), (99, 299.99)]) is none
  expect growth_on(99, [(0, 5), (99, 300)]) == :above_usual(Growth { days: 7, sold: 300, usual: 0 })
}

test "a young shop is compared only with the days that it has traded" {
  expect growth_on(13, [(0, 500), (13, 500)]) is none
  expect growth_on(12, [(0, 5), (12, 500)]) is none
  expect growth_on(13, [(0, 5), (13, 500)]) == :above_usual(Growth { days: 7, sold: 500, usual: 5 })
  expect growth_on(13, []) is none
}

test "growth takes enough orders in the window, whatever their size" {
  rule = GrowthRule { ..growth_rule, min_orders: 2 }
  expect growth_on(99, [(0, 5), (92, 5), (99, 400)], rule) is none
  expect growth_on(99, [(0, 5), (Day(each(93, 99)), 0), (99, 400)], rule) is not none
}

const new_shop_rule = GrowthRule { ..growth_rule, new_shop_sales: 1000 }

test "a shop is new until it has a full window of earlier trading" {
  expect growth_on(12, [(0, 5000), (12, 1000)], new_shop_rule)
    == :new_shop(NewShopSales { days: 7, sold: 1000 })
  expect growth_on(12, [(0, 5), (12, 999.99)], new_shop_rule) is none
  expect growth_on(13, [(0, 5000), (13, 1000)], new_shop_rule) is none
}

test "a new shop has to meet the rule's other limits too" {
  expect growth_on(0, [(0, 1000)], new_shop_rule) is not none
  expect growth_on(0, [(0, 1000)], GrowthRule { ..new_shop_rule, min_orders: 2 }) is none
  expect growth_on(0, [(0, 1000)], GrowthRule { ..new_shop_rule, min_sales: 1000.01 }) is none
  expect growth_on(0, [(0, 1000)], GrowthRule { ..new_shop_rule, adds_percent: 0 }) is none
}

test "growth can be found on a day when a young shop's baseline has only got longer" {
  sales: List<(Day, Amount)> = [(0, 200), (18, 300)]
  expect growth_on(20, sales) is none and growth_on(21, sales) is not none

  var activity = Activity()
  for (day, amount) in sales { activity.add_sale(day, amount) }
  expect activity.next_review_with_age(Day(each(18..=20)), growth_rule) == 21
}

// The numbers are small, so that the comparison often ties, or flips as the baseline fills up.
test "growth never comes or goes before the next review" (seed: u64) {
  var rng = random.new(seed), rules = example_rules()
  for _ in 0..20 {
    window_days = 1 + rng.below(8)
    rules.growth = GrowthRule {
      ..growth_rule,
      window_days,
      baseline_days: window_days + rng.below(12),
      factor: Hundredths.units(100 + rng.below(5) * 50),
      min_sales: 0,
      new_shop_sales: Money.units(rng.below(9)),
    }

    var activity = Activity(), day = Day(0)
    for _ in 0..=rng.below(4) {
      day = day.plus(rng.below(12))
      activity.add_sale(day, Money.units(rng.below(9)))
    }

    // Every sale has left the baseline by then.
    end = day.plus(30)
    while day < end {
      is_found = activity.sudden_growth(day, rules.growth) is not none
      review_on = activity.next_review(day, rules.growth) else end
      expect review_on > day
      while day < review_on {
        expect (activity.sudden_growth(day, rules.growth) is not none) == is_found
        day += 1
      }
    }
  }
}
