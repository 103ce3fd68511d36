// What a shop can do to have held money released sooner.
import ./rules { ReleaseRule }
import ./sale { Sale, is_safe }
import ./units { Amount, Day }

pub type Step = ship | confirm_delivery | win_dispute | ship_and_win_dispute

// If the step is taken at once, `amount` is released on `released_on`. `instead_of` is none if the
// money would otherwise stay held.
pub data Action { order: Text, step: Step, amount: Amount, released_on: Day, instead_of: Day? }

// Returns what could be done on `day`, with the largest amounts first.
pub fn list(sales: Map<Text, Sale>, day: Day, rule: ReleaseRule) -> List<Action> {
  var actions = sales.filter_map((order, sale) => action_for(order, sale, day, rule))
  actions.sort_by(action => -action.amount)
  actions
}

fn action_for(order: Str, sale: Sale, day: Day, rule: ReleaseRule) -> Action? {
  // The step makes the order safe on a day when it otherwise wouldn't be.
  claim if result is some(action) {
    action.order == order
      and action.amount == sale.held
      and action.amount > 0
      and is_safe(after_step(sale, action.step, day), action.released_on, rule)
      and not is_safe(sale, action.released_on, rule)
  }

  // Money with no release date always has a way out.
  claim if sale.held > 0 and (sale.is_disputed or sale.shipped_on is none) { result is not none }

  if sale.held == 0 { return none }

  step = next_step(sale.shipped_on is not none, sale.is_disputed)
  released_on = after_step(sale, step, day).safe_on(rule) else panic("a step leaves nothing open")
  instead_of = sale.safe_on(rule)
  if instead_of is some(planned) and planned <= released_on { return none }

  Action { order, step, amount: sale.held, released_on, instead_of }
}

table next_step(is_shipped: Bool, is_disputed: Bool) -> Step {
  false | false => :ship
  false | true  => :ship_and_win_dispute
  true  | true  => :win_dispute
  true  | false => :confirm_delivery
}

// Tries the step on a copy of the sale, so that advice follows the same rules as the money does.
fn after_step(take sale: Sale, step: Step, day: Day) -> Sale {
  {
    if step is :ship | :ship_and_win_dispute { sale.update(:shipped, day) }
    if step is :confirm_delivery { sale.update(:delivered, day) }
    if step is :win_dispute | :ship_and_win_dispute { sale.update(:dispute_won, day) }
  } catch _ {
    panic("only a disputed order has a dispute to win")
  }

  sale
}
