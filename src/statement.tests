import ./calendar { Release }
import ./sale { Order, Update }
import ./samples { with_base }

// Each order is sold on day 0, holds 10, and has its updates on that day too.
fn statement_of(orders: [(Str, List<Update>)], as_of: Day) -> Statement {
  var shop = Shop(with_base(10))
  for (order_id, updates) in orders {
    shop.sell(order_id, Order { amount: 105, fee: 5 })
    for update in updates { shop.update(order_id, update) }
  }

  shop.advance_to(as_of + 1)
  make_statement("pottery", shop, Account(none))
}

fn mixed_statement(as_of: Day) -> Statement {
  statement_of(
    [
      ("mug", [:shipped]),
      ("bowl", [:delivered, :refunded(4)]),
      ("vase", []),
      ("jug", [:shipped, :disputed]),
      ("cup", [:refunded(none)]),
    ],
    as_of,
  )
}

test "the calendar dates what it can, soonest first, and says what the rest waits for" {
  statement = mixed_statement(as_of: 2)
  expect statement.balance == Balance {
    sold: 525,
    held: 36,
    released: 360,
    refunded: 109,
    fees: 20,
    available: 360,
    owed: 0,
    paid_out: 0,
    repaid: 0,
  }

  expect statement.calendar == Calendar {
    releases: [
      Release { day: 3, order: "bowl", amount: 6 },
      Release { day: 14, order: "mug", amount: 10 },
    ],
    unshipped: 10,
    disputed: 10,
  }
}

test "a release is in the balance from its own day" {
  statement = mixed_statement(as_of: 3)
  expect statement.balance.held == 30 and statement.balance.released == 366
  expect statement.calendar.releases.map(release => release.order) == ["mug"]
}

test "actions are for the day after the statement" {
  expect mixed_statement(as_of: 2).actions.map(it => (it.order, it.step, Int(it.released_on)))
    == [("mug", :confirm_delivery, 6), ("vase", :ship, 17), ("jug", :win_dispute, 14)]
}

test "an order that's both unshipped and disputed counts as disputed" {
  expect statement_of([("urn", [:disputed])], as_of: 2).calendar
    == Calendar { releases: [], unshipped: 0, disputed: 10 }
}
