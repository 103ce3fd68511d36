// Uses the library as another project does. Importing it by name shows only what's exported, and
// library.sh runs these tests in a real second project too.
import earnings {
  Action, BadRow, Balance, BaseChange, Calendar, ChangedBase, Day, Event, ExpectedPayout, Growth,
  GrowthRule, History, LateShippingRule, Lateness, Notice, Order, Payout, RefusedShop, Release,
  ReleaseRule, Repayment, Rules, Sale, Schedule, Statement,
}
import json

const rules = Rules {
  base_percent: 10,
  handling_days: 1,
  notice_days: 1,
  calm_days: 1,
  release: ReleaseRule { days_after_delivery: 1, days_after_shipping: 9 },
  growth: GrowthRule {
    adds_percent: 20,
    window_days: 1,
    baseline_days: 1,
    factor: 2,
    min_sales: 0,
  },
  late_shipping: LateShippingRule {
    adds_percent: 30,
    window_days: 1,
    min_orders: 1,
    min_percent: 0,
  },
}

const events: List<Event> = [
  Event { day: 0, shop: "elm", order: "mug", kind: :ordered(Order { amount: 10 }) },
  Event {
    day: 2,
    shop: "elm",
    order: "urn",
    kind: :ordered(Order { amount: 55, fee: 5, promised: 4 }),
  },
  Event { day: 2, shop: "elm", order: "urn", kind: :updated(:shipped) },
]

test "a caller can build rules and events, and read every part of a statement" {
  statement = earnings.replay(rules, events, 2).statements[0]
  expect statement == Statement {
    shop: "elm",
    as_of: 2,
    balance: Balance {
      sold: 65,
      held: 6,
      released: 54,
      refunded: 0,
      fees: 5,
      available: 54,
      owed: 0,
      paid_out: 0,
      repaid: 0,
    },
    reserve_percent: 60,
    notices: [
      Notice {
        told_on: 2,
        change: :starts,
        percent: 60,
        applies_from: 3,
        reasons: [
          :sudden_growth(Growth { days: 1, sold: 55, usual: 0 }),
          :late_shipping(Lateness { days: 1, due: 1, late: 1 }),
        ],
      },
    ],
    outlook: [
      Notice {
        told_on: 3,
        change: :ends,
        percent: 10,
        applies_from: 4,
        reasons: [:growth_settled, :shipping_recovered],
      },
    ],
    calendar: Calendar {
      releases: [Release { day: 11, order: "urn", amount: 5 }],
      unshipped: 1,
      disputed: 0,
    },
    actions: [
      Action { order: "urn", step: :confirm_delivery, amount: 5, released_on: 4, instead_of: 11 },
      Action { order: "mug", step: :ship, amount: 1, released_on: 12, instead_of: none },
    ],
    orders: statement.orders,
    payouts: [],
    repayments: [],
    expected_payouts: none,
    left_over: none,
  }

  expect statement.orders["mug"].is_late(2)
  expect statement.orders["urn"] is Sale {
    sold_on: 2,
    amount: 55,
    reserve_percent: 10,
    held: 5,
    released: 45,
    refunded: 0,
    fee: 5,
    promised: some(4),
    ship_by: 4,
    shipped_on: some(2),
    delivered_on: none,
    canceled_on: none,
    is_disputed: false,
    dispute_closed_on: none,
    released_on: none,
  }
}

test "a caller can schedule and record payouts, and read them back" {
  scheduled = Rules { ..rules, payouts: Schedule { weekdays: [:monday], minimum: 6, bank_days: 1 } }
  transfers: List<Event> = [
    Event { day: 1, shop: "elm", order: "p", kind: :transferred(:paid_out(9)) },
    Event { day: 2, shop: "elm", order: "r", kind: :transferred(:repaid(2)) },
  ]
  statement = earnings.replay(scheduled, events + transfers, 2).statements[0]
  expect statement.balance is Balance { available: 47, owed: 0, paid_out: 9, repaid: 2, .. }
  expect statement.payouts == [Payout { id: "p", day: 1, amount: 9, arrives_on: 4 }]
  expect statement.payouts[0].is_on_its_way(statement.as_of)
  expect statement.repayments == [Repayment { id: "r", day: 2, amount: 2 }]
  expect statement.expected_payouts == [ExpectedPayout { day: 4, amount: 47, arrives_on: 5 }]
  expect statement.left_over == 5
  expect json.decode<Statement>(json.encode(statement)) == statement
}

test "a caller can change the base, and read the notice of it" {
  changed = Rules { ..rules, base_changes: [BaseChange { date: 0, percent: 4 }] }
  statement = earnings.replay(changed, events, 2).statements[0]
  expect statement.notices[0] == Notice {
    told_on: 0,
    change: :shrinks,
    percent: 4,
    applies_from: 1,
    reasons: [:base_changed(ChangedBase { from_percent: 10, to_percent: 4 })],
  }

  expect Rules.parse(json.encode(changed)) == changed
  expect json.decode<Statement>(json.encode(statement)) == statement
}

test "a caller is told which shops were refused, and why" {
  outcome = earnings.replay(rules, events + [Event { ..events[2], shop: "oak" }], 2)
  expect outcome.statements.map(statement => statement.shop) == ["elm"]
  expect outcome.refused == [RefusedShop { shop: "oak", index: 3, refusal: :unknown_order }]
}

test "a caller can read and write text, and tell why it was refused" {
  expect Rules.parse(json.encode(rules)) == rules
  expect Rules.parse("[]") fails json.Error { .. }
  expect History.parse("") fails BadRow { line: 1, .. }
  expect Day.read("1970-01-03")?.plus(1).text() == "1970-01-04"
}

test "a statement that was written before there were payouts can still be read" {
  written =
    `{"shop":"oak","as_of":"2026-03-01","balance":{"sold":80.00,"held":7.50,"released":67.50,`
      + `"refunded":0.00,"fees":5.00},"reserve_percent":10.00,"notices":[],"outlook":[],`
      + `"calendar":{"releases":[],"unshipped":7.50,"disputed":0.00},"actions":[{"order":"b",`
      + `"step":"ship","amount":7.50,"released_on":"2026-03-16"}],`
      + `"orders":{"b":{"sold_on":"2026-03-01","amount":80.00,"reserve_percent":10.00,"held":7.50,`
      + `"released":67.50,"refunded":0.00,"fee":5.00,"ship_by":"2026-03-04",`
      + `"is_disputed":false}}}`
  statement = json.decode<Statement>(written)
  expect statement.balance is Balance { available: 67.5, owed: 0, paid_out: 0, repaid: 0, .. }
  expect statement.payouts.is_empty() and statement.expected_payouts is none
}
