// Values and helpers that several modules' tests share.
import random
import ./account { Transfer }
import ./actions { Step }
import ../earnings { Event, EventKind, replay }
import ./rules { BaseChange, GrowthRule, LateShippingRule, ReleaseRule, Rules, Schedule, Weekday }
import ./sale { Order, Update }
import ./units { Amount, Day, HistoryDay, Hundredths, Money, Percent }

pub const example_rules_json: [u8] = embed "../example/rules.json"

pub fn example_rules() -> Rules {
  Rules.parse(example_rules_json) catch _ { panic("the example is valid") }
}

// The example's rules, with that base at first, and then these changes.
pub fn with_base(base_percent: Percent, changes: [(Day, Percent)] = []) -> Rules {
  base_changes = changes.map(((day, percent)) => BaseChange { date: day, percent })
  Rules { ..example_rules(), base_percent, base_changes }
}

pub fn date(text: Str) -> Day { Day.read(text) else panic("that's a date") }

// These build events, for the shop of `random_case` unless another is named.
const usual_shop = "pottery"

pub fn sold(day: Day, order: Str, shop: Str = usual_shop, promised: HistoryDay? = none) -> Event {
  Event { day, shop, order, kind: :ordered(Order { amount: 100, promised }) }
}

pub fn updated(day: Day, order: Str, update: Update) -> Event {
  Event { day, shop: usual_shop, order, kind: :updated(update) }
}

pub fn transferred(day: Day, id: Str, transfer: Transfer) -> Event {
  Event { day, shop: usual_shop, order: id, kind: :transferred(transfer) }
}

pub fn updates_for(step: Step) -> List<Update> {
  match step {
    :ship => [:shipped]
    :confirm_delivery => [:delivered]
    :win_dispute => [:dispute_won]
    :ship_and_win_dispute => [:shipped, :dispute_won]
  }
}

// A history, and a day to report on.
pub data Case { rules: Rules, events: List<Event>, as_of: Day }

// One shop's history, which is valid and in order of date.
pub fn random_case(seed: u64) -> Case {
  var rng = random.new(seed)
  rules = Rules { ..random_rules(edit rng), base_changes: random_base_changes(seed) }
  events = random_history(usual_shop, rules, edit rng)
  Case { rules, events, as_of: random_as_of(events, edit rng) }
}

// Up to three shops, which use the same order ids. The events are out of order, and in about half
// of the cases there are stray ones, which may be impossible.
pub fn random_market(seed: u64) -> Case {
  var rng = random.new(seed)
  rules = Rules { ..random_rules(edit rng), base_changes: random_base_changes(seed) }
  var events = List<Event>()
  for shop in ["oak", "elm", "yew"].first_items(1 + rng.below(3)) {
    events.append(random_history(shop, rules, edit rng))
  }

  if not events.is_empty() and rng.below(2) == 0 {
    for _ in 0..=rng.below(2) {
      events.push(stray_event(events[rng.below(events.size)], edit rng))
    }
  }

  Case { rules, as_of: random_as_of(events, edit rng), events: scrambled(events, edit rng) }
}

// Adds transfers to a shop's random orders, after each day's other events. They reuse the orders'
// ids, and most payouts take all that they can.
fn random_history(shop: Str, rules: Rules, edit rng: random.Rng) -> List<Event> {
  var events = random_events(shop, edit rng), unreturned = List<(Text, Int)>()
  if rng.below(4) == 0 { return events }

  for day in 0..Int(events.last()?.day else 0) + 10 {
    var transfers = List<(Text, Transfer)>()
    if day > 0 and rng.below(5) == 0 {
      balance = replay(rules, events, Day(day - 1)).statements.first()?.balance
      var cents = (balance?.available.units else 0) - (balance?.owed.units else 0)
      bounced = if rng.below(5) == 0 { unreturned.pop() } else { none }
      cents += bounced?.1 else 0
      while cents > 0 and rng.below(6) > 0 {
        part = if rng.below(3) == 0 { 1 + rng.below(cents) } else { cents }
        id = "{day + transfers.size * 10_000}"
        transfers.push((id, :paid_out(Money.units(part))))
        unreturned.push((id, part))
        cents -= part
      }

      if bounced is some((id, _)) {
        transfers.insert(rng.below(transfers.size + 1), (id, :payout_returned))
      }
    }

    if rng.below(25) == 0 {
      transfers.push(("r{day}", :repaid(Money(1 + rng.below(30)))))
    }

    if rng.below(25) == 0 and unreturned.pop() is some((id, _)) {
      transfers.push((id, :payout_returned))
    }

    for (order, transfer) in transfers {
      events.push(Event { day: Day(day), shop, order, kind: :transferred(transfer) })
    }
  }

  events.sorted_by(event => event.day)
}

// The periods are short and most amounts are round, so that reserves come and go, and ties happen.
fn random_events(shop: Str, edit rng: random.Rng) -> List<Event> {
  var events = List<Event>(), orders = List<OpenOrder>(), day = Day(0)
  for _ in 0..rng.below(70) {
    day = day.plus(if rng.below(15) == 0 { rng.below(25) } else { rng.below(2) })
    if orders.is_empty() or rng.below(5) < 2 {
      order = random_order(day, edit rng)
      events.push(Event { day, shop, order: "{orders.size}", kind: :ordered(order) })
      orders.push(OpenOrder { cents_left: order.amount.units, fee: order.fee.units })
    } else {
      index = orders.size - 1 - rng.below(min(orders.size, 5))
      kind = random_update(edit orders[index], edit rng)
      events.push(Event { day, shop, order: "{index}", kind })
    }
  }

  events
}

fn random_as_of(events: [Event], edit rng: random.Rng) -> Day {
  Day(rng.below(Int(events.max_by(event => event.day)?.day else 0) + 15))
}

// An event that's within a day of `near`, and pays no attention to the state of its order.
fn stray_event(near: Event, edit rng: random.Rng) -> Event {
  day = max(0, near.day.plus(rng.below(3) - 1))
  shop: Text = if rng.below(10) == 0 { "ash" } else { near.shop }
  if near.kind is :transferred(_) {
    transfer: Transfer = match rng.below(4) {
      0 => :payout_returned
      1 => :repaid(Money.units(rng.below(2)))
      else => :paid_out(Money.units(rng.below(3)))
    }

    id: Text = if transfer is :payout_returned or rng.below(3) == 0 { near.order } else { "new" }
    return Event { day, shop, order: id, kind: :transferred(transfer) }
  }

  if rng.below(3) > 0 {
    var unknown = OpenOrder { cents_left: 4000, is_disputed: rng.below(2) == 0 }
    return Event { day, shop, order: near.order, kind: random_update(edit unknown, edit rng) }
  }

  order = Order {
    amount: 10,
    fee: Money.units(999 + rng.below(3)),
    promised: max(0, day.plus(rng.below(3) - 1)),
  }

  Event {
    day,
    shop,
    order: if rng.below(3) == 0 { near.order } else { "new" },
    kind: :ordered(order),
  }
}

// Shuffles the events, except that one order's updates on one day keep their order.
fn scrambled(events: [Event], edit rng: random.Rng) -> List<Event> {
  var groups = events
    .group_by(event => (event.shop, event.order, event.day, event.kind is :ordered(_)))
    .values()
  rng.shuffle(edit groups)
  groups.flat_map(group => group)
}

fn random_rules(edit rng: random.Rng) -> Rules {
  growth_window = 1 + rng.below(5)
  Rules {
    base_percent: Hundredths.units(rng.below(3) * 1250),
    handling_days: rng.below(4),
    notice_days: 1 + rng.below(5),
    calm_days: 1 + rng.below(4),
    release: ReleaseRule { days_after_delivery: rng.below(4), days_after_shipping: rng.below(10) },
    growth: GrowthRule {
      adds_percent: Hundredths(rng.below(4) * 10),
      window_days: growth_window,
      baseline_days: growth_window + rng.below(8),
      factor: Hundredths.units(100 + rng.below(4) * 50),
      min_sales: Money(rng.below(4) * 10),
      min_orders: max(1, rng.below(4)),
      new_shop_sales: if rng.below(3) == 0 { none } else { Money(rng.below(6) * 10) },
    },
    late_shipping: LateShippingRule {
      adds_percent: Hundredths(rng.below(4) * 15),
      window_days: 1 + rng.below(8),
      min_orders: 1 + rng.below(2),
      min_percent: Hundredths(rng.below(5) * 25),
    },
    payouts: if rng.below(4) == 0 { none } else { random_schedule(edit rng) },
  }
}

// Some are within a notice period of each other, some change nothing, and some come after the
// history's end. They have their own generator, so that a seed's orders don't depend on them.
fn random_base_changes(seed: u64) -> List<BaseChange> {
  var rng = random.new(~seed)
  if rng.below(3) == 0 { return [] }

  // It takes a change on every day for one to make up for a cause at all often.
  if rng.below(4) == 0 {
    return List.filled_by(60, day => BaseChange {
      date: Day(day),
      percent: Hundredths(rng.below(3) * 10),
    })
  }

  var changes = List<BaseChange>(), day = rng.below(2) * rng.below(20)
  for _ in 0..=rng.below(20) {
    hundredths = if rng.below(2) == 0 { rng.below(3) * 1250 } else { rng.below(6) * 500 }
    changes.push(BaseChange { date: Day(day), percent: Hundredths.units(hundredths) })
    day += 1 + rng.below(if rng.below(4) > 0 { 4 } else { 40 })
  }

  changes
}

// The weekdays may be out of order, or repeated.
fn random_schedule(edit rng: random.Rng) -> Schedule {
  var weekdays = List<Weekday>()
  for _ in 0..=rng.below(7) { weekdays.push(Weekday.all[rng.below(7)]) }
  Schedule { weekdays, minimum: Money(rng.below(3) * rng.below(4) * 2), bank_days: rng.below(12) }
}

fn random_order(day: Day, edit rng: random.Rng) -> Order {
  cents = if rng.below(3) == 0 { rng.below(5000) } else { rng.below(4) * 1000 }
  Order {
    amount: Money.units(cents),
    fee: Money.units(rng.below(cents / 4 + 1)),
    promised: if rng.below(3) == 0 { day.plus(rng.below(30)) } else { none },
  }
}

// What it takes to keep an order's updates valid.
type OpenOrder { cents_left: Int, fee: Int = 0, is_disputed: Bool = false }

fn random_update(edit order: OpenOrder, edit rng: random.Rng) -> EventKind {
  match rng.below(8) {
    0..=2 => :updated(:shipped)
    3 | 4 => :updated(:delivered)
    5 => :updated(:refunded(random_refund(edit order, edit rng)))
    else => {
      order.is_disputed = not order.is_disputed
      if order.is_disputed { return :updated(:disputed) }
      if rng.below(2) == 0 { return :updated(:dispute_won) }
      :updated(:dispute_lost(random_refund(edit order, edit rng)))
    }
  }
}

// Some refunds leave the fee, give or take a cent.
fn random_refund(edit order: OpenOrder, edit rng: random.Rng) -> Amount? {
  if rng.below(3) == 0 {
    order.cents_left = 0
    return none
  }

  cents = if rng.below(3) == 0 {
    (order.cents_left - order.fee + rng.below(3) - 1).clamp(0, order.cents_left)
  } else {
    rng.below(order.cents_left + 1)
  }

  order.cents_left -= cents
  Money.units(cents)
}
