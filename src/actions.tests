import ./sale { Order, Update }

const rule = ReleaseRule { days_after_delivery: 3, days_after_shipping: 14 }

// A sale that holds a tenth of its amount, and has its updates on day 0.
fn sale_after(updates: [Update], amount: Amount = 100) -> Sale {
  var sale = Sale(Order { amount }, 0, 10, 3)
  for update in updates { sale.update(update, 0) }
  sale
}

fn advice(updates: [Update], day: Day) -> Text {
  action = action_for("mug", sale_after(updates), day, rule) else return "nothing"
  "{action.step.name} for day {Int(action.released_on)}"
}

expect advice([], 2) == "ship for day 16"
expect advice([:disputed], 2) == "ship_and_win_dispute for day 16"
expect advice([:shipped, :disputed], 2) == "win_dispute for day 14"
expect advice([:shipped, :disputed], 20) == "win_dispute for day 20"
expect advice([:shipped], 10) == "confirm_delivery for day 13"

test "a step that would gain nothing isn't suggested" {
  expect advice([:shipped], 11) == "nothing"
  expect advice([:delivered], 1) == "nothing"
  expect advice([:refunded(10)], 1) == "nothing"
}

test "the largest amount comes first" {
  sales: Map<Text, Sale> =
    Map.of_pairs([("mug", sale_after([:shipped])), ("urn", sale_after([], amount: 200))])
  expect list(sales, 1, rule) == [
    Action { order: "urn", step: :ship, amount: 20, released_on: 15, instead_of: none },
    Action { order: "mug", step: :confirm_delivery, amount: 10, released_on: 4, instead_of: 14 },
  ]
}
