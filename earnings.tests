import ./src/samples { Case, example_rules, random_market, sold, updated }

expect replay(example_rules(), [], 0) == Outcome { statements: [], refused: [] }

test "one shop's late orders don't raise another's reserve" {
  events = [
    sold(0, "1", "weaving"),
    sold(0, "1"),
    sold(0, "2"),
    sold(6, "3"),
    sold(6, "3", "weaving"),
  ]
  expect replay(example_rules(), events, 6).statements.map(it => "{it.shop} {it.balance.held}")
    == ["pottery 30.00", "weaving 0.00"]
}

test "events needn't be sorted, and later ones are left out" {
  events = [
    updated(9, "1", :refunded(none)),
    updated(1, "1", :shipped),
    sold(1, "1"),
    sold(9, "1", "new"),
  ]
  statements = replay(example_rules(), events, 8).statements
  expect statements.size == 1 and statements[0].balance.refunded == 0
  expect statements[0].orders["1"].shipped_on == 1
}

test "a refusal gives the shop's first impossible event, in the order of the replay" {
  events = [
    sold(0, "1", "weaving"),
    updated(2, "1", :dispute_won),
    sold(2, "1"),
    updated(1, "1", :shipped),
  ]
  expect replay(example_rules(), events, 9).refused
    == [RefusedShop { shop: "pottery", index: 3, refusal: :unknown_order }]
}

// Three orders are sudden growth on day 59, and late on day 63. Both causes are lifted by day
// 83, before either rise's date has come.
test "nothing is held from a sale that's made after the reserve has ended" {
  events = [
    sold(0, "mug"),
    updated(0, "mug", :shipped),
    sold(59, "jug"),
    sold(59, "urn"),
    sold(59, "vase"),
    updated(64, "jug", :shipped),
    updated(64, "urn", :shipped),
    sold(90, "bowl"),
  ]
  statement = replay(Rules { ..example_rules(), notice_days: 30 }, events, 90).statements[0]
  expect statement.notices.map(notice => notice.change) == [:starts, :grows, :shrinks, :ends]
  expect statement.orders["bowl"].held == 0
}

// A refusal is given by its event, since an index depends on the other shops' events.
type Answer = statement(Statement) | refusal(Event, Refusal)

fn answers_for(shop: Str, case: Case) -> List<Answer> {
  outcome = replay(case.rules, case.events, case.as_of)
  statements = outcome.statements.filter(it => it.shop == shop)
  refused = outcome.refused.filter(it => it.shop == shop)
  statements.map(it => Answer.statement(it))
    + refused.map(it => Answer.refusal(case.events[it.index], it.refusal))
}

test "each shop gets one answer, which is the one that it would get alone" (seed: u64) {
  market = random_market(seed)
  for shop, events in market.events.group_by(event => event.shop) {
    answers = answers_for(shop, market)
    expect answers == answers_for(shop, Case { ..market, events })
    expect answers.size == Int(events.any(event => event.day <= market.as_of))
  }
}
