// Checks that what a statement says of the future comes true, by replaying that future.
import random
import ../earnings { Event, replay }
import ./rules { BaseChange, Rules }
import ./sale { Sale }
import ./samples { Case, random_case, transferred, updated, updates_for }
import ./statement { Statement }
import ./units { Day }

// Replays the case up to its `as_of`, and then with these events in place of the rest.
fn statement_on(day: Day, case: Case, later_events: [Event] = []) -> Statement? {
  events = case.events.filter(event => event.day <= case.as_of) + later_events
  replay(case.rules, events, day).statements.first()
}

test "the calendar comes true if nothing else happens" (seed: u64) {
  case = random_case(seed)
  now = statement_on(case.as_of, case) else return
  for days in 0..12 {
    day = case.as_of.plus(days)
    due = now.calendar.releases.filter(release => release.day <= day)
    expect statement_on(day, case)?.balance.released.units
      == now.balance.released.units + due.sum(release => release.amount.units)
  }
}

test "an action frees its amount on its date, which doing nothing wouldn't" (seed: u64) {
  case = random_case(seed)
  now = statement_on(case.as_of, case) else return
  for action in now.actions {
    taken = updates_for(action.step).map(update => updated(case.as_of + 1, action.order, update))
    day = action.released_on
    expect statement_on(day, case, taken)?.orders[action.order].released
      == now.orders[action.order].released + action.amount
    expect statement_on(day - 1, case, taken)?.orders[action.order].held == action.amount
    expect statement_on(day, case)?.orders[action.order].held == action.amount
  }
}

test "the outlook comes true even if each open order ships on its last day" (seed: u64) {
  case = random_case(seed)
  now = statement_on(case.as_of, case) else return
  open_orders = now.orders.filter((_, sale) => sale.shipped_on is none and sale.canceled_on is none)
  shipments =
    open_orders.map((order, sale) => updated(max(sale.ship_by, case.as_of + 1), order, :shipped))

  later = statement_on(case.as_of + 999, case, shipments) else panic("the shop is still there")
  expect later.notices == now.notices + now.outlook
  expect later.reserve_percent
    == (case.rules.base_changes.last()?.percent else case.rules.base_percent)
}

test "a payout can take just what was available the day before, plus what's come back" (seed: u64) {
  case = random_case(seed)
  now = statement_on(case.as_of, case) else return
  day = case.as_of + 1

  // Any of the earlier payouts may come back that day.
  var rng = random.new(seed), returns = List<Event>()
  var funds = now.balance.available - now.balance.owed
  for earlier in now.payouts {
    if earlier.returned_on is none and rng.below(3) == 0 {
      returns.push(transferred(day, earlier.id, :payout_returned))
      funds += earlier.amount
    }
  }

  var events = returns + [transferred(day, "new", :paid_out(max(funds, 0)))]
  rng.shuffle(edit events)
  expect (statement_on(day, case, events) is not none) == (funds > 0)

  // Nothing else on that day adds a cent, not even the return of one of its own payouts.
  others = returns + case.events.filter(
    it => it.day == day and it.kind is not :transferred(:paid_out(_) | :payout_returned)
  )
  too_much = transferred(day, "new", :paid_out(max(funds, 0) + 0.01))
  expect statement_on(day, case, others + [too_much]) is none

  resent = [
    transferred(day, "bounced", :paid_out(0.01)),
    transferred(day, "bounced", :payout_returned),
    transferred(day, "new", :paid_out(max(funds, 0.01))),
  ]
  expect statement_on(day, case, others + resent) is none
}

test "expected payouts are accepted, and leave what the statement said" (seed: u64) {
  case = random_case(seed)
  now = statement_on(case.as_of, case) else return
  expected = now.expected_payouts else return
  recorded = expected.map(it => transferred(it.day, "on {it.day}", :paid_out(it.amount)))
  for days in 1..20 {
    day = case.as_of.plus(days)
    then = statement_on(day, case, recorded) else panic("an expected payout was refused")
    expect then.expected_payouts == expected.filter(it => it.day > day)
    expect then.left_over == now.left_over
  }

  later = statement_on(case.as_of + 999, case, recorded) else panic("the shop is still there")
  expect later.balance.available - later.balance.owed == now.left_over
  expect later.payouts[now.payouts.size..].map(it => it.arrives_on)
    == expected.map(it => some(it.arrives_on))
}

test "payouts, returns and repayments change no sale, notice, release or action" (seed: u64) {
  case = random_case(seed)
  events = case.events.filter(event => event.kind is not :transferred(_))
  without = statement_on(case.as_of, Case { ..case, events }) else return
  now = statement_on(case.as_of, case) else panic("the history is valid")
  expect now.orders == without.orders and now.reserve_percent == without.reserve_percent
  expect now.notices == without.notices and now.outlook == without.outlook
  expect now.calendar == without.calendar and now.actions == without.actions
}

test "a change of the base alters no sale or payout that was made by its date" (seed: u64) {
  case = random_case(seed)
  changes = case.rules.base_changes
  for at, change in changes {
    // A later payout may be for money that only the change released.
    events = case.events.filter(it => it.day <= change.date or it.kind is not :transferred(_))
    others = Rules { ..case.rules, base_changes: changes[..at] + changes[at + 1..] }
    for day in [change.date, case.as_of] {
      now = replay(case.rules, events, day)
      before = replay(others, events, day)
      expect now.refused.is_empty() and before.refused.is_empty()
      expect now.statements.map(it => it.payouts) == before.statements.map(it => it.payouts)
      expect now.statements.map(it => sold_by(change.date, it))
        == before.statements.map(it => sold_by(change.date, it))
    }
  }
}

fn sold_by(day: Day, statement: Statement) -> List<Sale> {
  statement.orders.values().filter(sale => sale.sold_on <= day)
}

test "changes that keep the base as it is leave every answer as it was" (seed: u64) {
  case = random_case(seed)
  percent = case.rules.base_percent
  base_changes = case.rules.base_changes.map(change => BaseChange { ..change, percent })
  expect replay(Rules { ..case.rules, base_changes }, case.events, case.as_of)
    == replay(Rules { ..case.rules, base_changes: [] }, case.events, case.as_of)
}

test "the order of a history's days makes no difference" (seed: u64) {
  case = random_case(seed)
  newest_first = case.events.sorted_by(event => -Int(event.day))
  expect replay(case.rules, newest_first, case.as_of) == replay(case.rules, case.events, case.as_of)
}
