// What a shop can do to have held money released sooner.
import ./rules { ReleaseRule }
import ./sale { Sale, is_safe }
import ./units { Amount, Day }

pub type Step = ship | confirm_delivery | win_dispute | ship_and_win_dispute

// If the step is taken at once, `amount` is released on `released_on`. `instead_of` is none if the
// money would otherwise stay held.
pub data Action { order: Text, step: Step, amount: Amount, released_on: Day, instead_of: Day? }

// Says whether the step is open to the shop, and if it's taken on `taken_on`, leaves the order safe
// on `day`.
spec fn frees_by(sale: Sale, step: Step, taken_on: Day, day: Day, rule: ReleaseRule) -> Bool {
  ships = step is :ship | :ship_and_win_dispute
  wins = step is :win_dispute | :ship_and_win_dispute
  delivered_on: Day? = if step is :confirm_delivery {
    sale.delivered_on else taken_on
  } else {
    sale.delivered_on
  }

  closed_on: Day? = if wins { taken_on } else { sale.dispute_closed_on }

  ships == (sale.shipped_on is none)
    and wins == sale.is_disputed
    and (closed_on else day) <= day
    and (Int(day) - Int(sale.shipped_on else taken_on) >= rule.days_after_shipping
      or (delivered_on is some(delivered)
        and Int(day) - Int(delivered) >= rule.days_after_delivery))
}

// The action has the right amount and both of the right dates, and is sooner than doing nothing.
spec fn is_true_action(action: Action, sale: Sale, taken_on: Day, rule: ReleaseRule) -> Bool {
  action.amount == sale.held
    and action.amount > 0
    and not is_safe(sale, action.released_on, rule)
    and every day: Day {
      frees_by(sale, action.step, taken_on, day, rule) == (day >= action.released_on)
        and is_safe(sale, day, rule) == (action.instead_of is some(planned) and day >= planned)
    }
}

spec fn would_help(sale: Sale, step: Step, taken_on: Day, rule: ReleaseRule) -> Bool {
  sale.held > 0 and any day: Day {
    frees_by(sale, step, taken_on, day, rule) and not is_safe(sale, day, rule)
  }
}

// Each action is true, and every step that would help is among them.
pub spec fn is_full_advice(
  actions: [Action],
  sales: Map<Text, Sale>,
  day: Day,
  rule: ReleaseRule,
) -> Bool {
  are_true = every action in actions {
    sales.get(action.order) is some(sale) and is_true_action(action, sale, day, rule)
  }

  are_complete = every order, sale in sales {
    every step: Step {
      if would_help(sale, step, day, rule) {
        any action in actions { action.order == order and action.step == step }
      }
    }
  }

  are_true and are_complete
}

// Returns what could be done on `day`, with the largest amounts first.
pub fn list(sales: Map<Text, Sale>, day: Day, rule: ReleaseRule) -> List<Action> {
  claim is_full_advice(result, sales, day, rule)

  var actions = sales.filter_map((order, sale) => action_for(order, sale, day, rule))
  actions.sort_by(action => -action.amount)
  actions
}

fn action_for(order: Str, sale: Sale, day: Day, rule: ReleaseRule) -> Action? {
  claim if result is some(action) {
    action.order == order and is_true_action(action, sale, day, rule)
  }

  // The real updates for that step do make the order safe by then.
  claim if result is some(action) {
    is_safe(after_step(sale, action.step, day), action.released_on, rule)
  }

  claim every step: Step {
    if would_help(sale, step, day, rule) { result?.step == step }
  }

  // Money with no release date always has a way out.
  claim if sale.held > 0 and (sale.is_disputed or sale.shipped_on is none) { result is not none }

  if sale.held == 0 { return none }

  step = next_step(sale.shipped_on is not none, sale.is_disputed)
  released_on = after_step(sale, step, day).safe_on(rule) else panic("a step leaves nothing open")
  instead_of = sale.safe_on(rule)
  if instead_of is some(planned) and planned <= released_on { return none }

  Action { order, step, amount: sale.held, released_on, instead_of }
}

table next_step(is_shipped: Bool, is_disputed: Bool) -> Step {
  false | false => :ship
  false | true  => :ship_and_win_dispute
  true  | true  => :win_dispute
  true  | false => :confirm_delivery
}

// Tries the step on a copy of the sale, so that advice follows the same rules as the money does.
fn after_step(take sale: Sale, step: Step, day: Day) -> Sale {
  {
    if step is :ship | :ship_and_win_dispute { sale.update(:shipped, day) }
    if step is :confirm_delivery { sale.update(:delivered, day) }
    if step is :win_dispute | :ship_and_win_dispute { sale.update(:dispute_won, day) }
  } catch _ {
    panic("only a disputed order has a dispute to win")
  }

  sale
}
