// A slow, plain version of the rules. It visits every order on every day, and calls none of the
// library's code.
import time
import ./account { Payout, Repayment, Transfer }
import ./actions { Action, Step }
import ./activity { Growth, NewShopSales }
import ./calendar { Calendar, Release }
import ../earnings { Event, RefusedShop, replay }
import ./refusal { Refusal }
import ./reserve { Change, ChangedBase, Notice, Reason }
import ./rules { Rules }
import ./sale { Order, Update }
import ./samples { Case, random_case, random_market, updates_for }
import ./schedule { ExpectedPayout }
import ./shipping { Lateness }
import ./statement { Statement }
import ./units { Day, Hundredths, Money, Percent }

data Cents { held: Int, released: Int, refunded: Int, fee: Int }

data ModelOrder {
  day: Int,
  amount: Int,
  due: Int,
  cents: Cents,
  shipments: List<Int> = [],
  deliveries: List<Int> = [],
  cancellations: List<Int> = [],
  is_disputed: Bool = false,
}

data Model {
  rules: Rules,
  orders: Map<Text, ModelOrder> = Map(),
  notices: List<Notice> = [],
  growth_days: List<Int> = [],
  late_days: List<Int> = [],
  payouts: List<Payout> = [],
  repayments: List<Repayment> = [],
  refused: RefusedShop? = none,
}

type Turn = earlier_returns | payouts | orders | others

fn Model.turn_of(self, event: Event) -> Turn {
  match event.kind {
    :transferred(:payout_returned)
      if @payouts.any(it => it.id == event.order and it.day < event.day) => :earlier_returns
    :transferred(:paid_out(_)) => :payouts
    :ordered(_) => :orders
    else => :others
  }
}

// Returns each shop at the end of `as_of`. A shop takes no more events once one has been refused.
fn run_model(case: Case) -> Map<Text, Model> {
  // Every shop is there from day 0, so that it hears of the changes before its first event.
  var shops = Map<Text, Model>()
  for event in case.events {
    if event.day <= case.as_of { shops[event.shop] = Model { rules: case.rules } }
  }

  for day in 0..=Int(case.as_of) {
    for turn in Turn.all {
      for index, event in case.events {
        if Int(event.day) != day or shops[event.shop].turn_of(event) != turn { continue }

        edit model = shops[event.shop]
        if model.refused is none and model.refusal(event) is some(refusal) {
          model.refused = RefusedShop { shop: event.shop, index, refusal }
        }

        if model.refused is not none { continue }

        match event.kind {
          :ordered(order) => model.sell(event.order, order, day)
          :updated(update) => model.orders[event.order].update(update, day)
          :transferred(transfer) => model.transfer(event.order, transfer, day)
        }
      }
    }

    for _, edit model in shops {
      for _, edit order in model.orders { order.release(day, case.rules) }
      model.review(day)
    }
  }

  shops
}

fn Model.refusal(self, event: Event) -> Refusal? {
  match event.kind {
    :ordered(_) if @orders.has(event.order) => :duplicate_order
    :ordered(order) if order.fee > order.amount => :fee_too_large
    :ordered(order) if (order.promised else event.day) < event.day => :promised_too_early
    :ordered(_) => none
    :updated(update) => (@orders.get(event.order) else return :unknown_order).refusal(update)
    :transferred(transfer) => @transfer_refusal(event.order, transfer)
  }
}

fn Model.transfer_refusal(self, id: Str, transfer: Transfer) -> Refusal? {
  is_payout = @payouts.any(it => it.id == id)
  match transfer {
    :payout_returned if not is_payout => :unknown_payout
    :payout_returned if @payouts.any(it => it.id == id and it.returned_on is not none) =>
      :already_returned
    :payout_returned => none
    _ if is_payout or @repayments.any(it => it.id == id) => :duplicate_transfer
    :paid_out(amount) if amount == 0 => :zero_transfer
    :repaid(amount) if amount == 0 => :zero_transfer
    :paid_out(amount) if amount.units > @funds() => :payout_too_large
    else => none
  }
}

fn Model.transfer(edit self, id: Str, transfer: Transfer, day: Int) {
  match transfer {
    :paid_out(amount) =>
      @payouts.push(Payout { id, day: Day(day), amount, arrives_on: @arrival(day) })
    :repaid(amount) => @repayments.push(Repayment { id, day: Day(day), amount })
    :payout_returned => for edit payout in @payouts {
      if payout.id == id { payout.returned_on = Day(day) }
    }
  }
}

// Monday is 1.
fn weekday_of(day: Int) -> Int { time.Date.from_day_number(day).weekday() }

fn Model.arrival(self, paid_on: Int) -> Day? {
  var day = paid_on, days_left: Int = (try @rules.payouts).bank_days
  while days_left > 0 {
    day += 1
    if weekday_of(day) <= 5 { days_left -= 1 }
  }

  Day(day)
}

fn Model.paid_out(self) -> Int {
  @payouts.filter(it => it.returned_on is none).sum(it => it.amount.units)
}

fn Model.repaid(self) -> Int { @repayments.sum(it => it.amount.units) }

fn Model.funds(self) -> Int {
  @orders.values().sum(order => order.cents.released) + @repaid() - @paid_out()
}

fn ModelOrder.refusal(self, update: Update) -> Refusal? {
  match update {
    :disputed if @is_disputed => :already_disputed
    :dispute_won | :dispute_lost(_) if not @is_disputed => :not_disputed
    :refunded(some(amount)) | :dispute_lost(some(amount))
      if @cents.refunded + amount.units > @amount => :refund_too_large
    else => none
  }
}

// A sale holds the lowest rate that the base and the causes called for in the notice period before
// it. A rate is in hundredths of a percent.
fn Model.rate_on(self, day: Int) -> Int {
  var lowest = 10_000
  for earlier in day - @rules.notice_days..day { lowest = min(lowest, @rate_called_for(earlier)) }
  lowest
}

fn Model.rate_called_for(self, day: Int) -> Int {
  (growth, lateness) = @additions(day)
  @base(day).units + growth + lateness
}

// The base at the end of a day.
fn Model.base(self, day: Int) -> Percent {
  var base = @rules.base_percent
  for change in @rules.base_changes {
    if Int(change.date) <= day { base = change.percent }
  }

  base
}

fn Model.sell(edit self, id: Str, order: Order, day: Int) {
  earned = order.amount.units - order.fee.units
  held = earned * @rate_on(day) / 10_000
  @orders[id] = ModelOrder {
    day,
    amount: order.amount.units,
    due: if order.promised is some(date) { Int(date) } else { day + @rules.handling_days },
    cents: Cents { held, released: earned - held, refunded: 0, fee: order.fee.units },
  }
}

fn ModelOrder.update(edit self, update: Update, day: Int) {
  if update is :shipped | :delivered { @shipments.push(day) }
  if update is :delivered { @deliveries.push(day) }
  if update is :disputed { @is_disputed = true }
  if update is :dispute_won | :dispute_lost(_) { @is_disputed = false }
  if update is :refunded(amount) | :dispute_lost(amount) {
    for _ in 0..(amount?.units else (@amount - @cents.refunded)) { @cents.refund_one() }
    if @cents.held == 0 and @cents.released == 0 { @cancellations.push(day) }
  }
}

fn Cents.refund_one(edit self) {
  if @held > 0 { @held -= 1 } else if @released > 0 { @released -= 1 } else { @fee -= 1 }
  @refunded += 1
}

fn ModelOrder.release(edit self, day: Int, rules: Rules) {
  has_waited = @shipments.any(shipped => day - shipped >= rules.release.days_after_shipping)
    or @deliveries.any(delivered => day - delivered >= rules.release.days_after_delivery)
  if has_waited and not @is_disputed {
    @cents.released += @cents.held
    @cents.held = 0
  }
}

fn Model.sold_on(self, day: Int) -> Int {
  @orders.values().sum(order => if order.day == day { order.amount } else { 0 })
}

fn Model.growth(self, day: Int) -> Reason? {
  rule = @rules.growth
  var recent = 0, earlier = 0, earlier_days = 0
  for ago in 0..rule.window_days + rule.baseline_days {
    if ago < rule.window_days {
      recent += @sold_on(day - ago)
    } else if @orders.any((_, order) => order.day <= day - ago) {
      earlier += @sold_on(day - ago)
      earlier_days += 1
    }
  }

  is_new = earlier_days < rule.window_days
  is_high = if is_new {
    rule.new_shop_sales is some(limit) and recent >= limit.units
  } else {
    recent * earlier_days * 100 > earlier * rule.window_days * rule.factor.units
  }

  is_sudden = is_high
    and recent >= rule.min_sales.units
    and @orders.count((_, order) => day - order.day < rule.window_days) >= rule.min_orders
  if not is_sudden { return none }

  sold = Money.units(recent)
  if is_new {
    return :new_shop(NewShopSales { days: rule.window_days, sold })
  }

  usual = Money.units(earlier * rule.window_days / earlier_days)
  :sudden_growth(Growth { days: rule.window_days, sold, usual })
}

fn Model.lateness(self, day: Int) -> Lateness? {
  rule = @rules.late_shipping
  was_in_force = @additions(day - 1).1 > 0
  var on_time = 0, late = 0
  for _, order in @orders {
    is_open = order.shipments.is_empty() and order.cancellations.is_empty()
    is_in_window = day - order.due <= rule.window_days
    if day <= order.due or not (is_in_window or (was_in_force and is_open)) { continue }

    if order.shipments.any(shipped => shipped <= order.due) {
      on_time += 1
    } else if order.cancellations.all(canceled => canceled > order.due) {
      late += 1
    }
  }

  due = late + on_time
  is_too_late = late >= rule.min_orders and late * 10_000 >= due * rule.min_percent.units
  if is_too_late { Lateness { days: rule.window_days, due, late } } else { none }
}

// What growth and late shipping each add at the end of a day.
fn Model.additions(self, day: Int) -> (Int, Int) {
  is_growing = @growth_days.any(seen => 0 <= day - seen < @rules.calm_days)
  is_late = @late_days.any(seen => 0 <= day - seen < @rules.calm_days)
  (
    if is_growing { @rules.growth.adds_percent.units } else { 0 },
    if is_late { @rules.late_shipping.adds_percent.units } else { 0 },
  )
}

fn Model.review(edit self, day: Int) {
  if @growth(day) is not none { @growth_days.push(day) }
  if @lateness(day) is not none { @late_days.push(day) }

  before = @additions(day - 1)
  now = @additions(day)
  base = ChangedBase { from_percent: @base(day - 1), to_percent: @base(day) }
  if now == before and base.from_percent == base.to_percent { return }

  var reasons = List<Reason>()
  if now.0 > before.0 and @growth(day) is some(reason) { reasons.push(reason) }
  if now.0 < before.0 { reasons.push(:growth_settled) }
  if now.1 > before.1 and @lateness(day) is some(figures) { reasons.push(:late_shipping(figures)) }
  if now.1 < before.1 { reasons.push(:shipping_recovered) }
  if base.from_percent != base.to_percent { reasons.push(:base_changed(base)) }

  // The rate applies once at least that much has been called for all through a notice period.
  rate = @rate_called_for(day)
  var from = day + 1
  for earlier in day + 1 - @rules.notice_days..day {
    if @rate_called_for(earlier) < rate { from = earlier + 1 + @rules.notice_days }
  }

  @notices.push(Notice {
    told_on: Day(day),
    change: change_of(before.0 + before.1, now.0 + now.1, rate - @rate_called_for(day - 1)),
    percent: Hundredths.units(rate),
    applies_from: Day(from),
    reasons,
  })
}

fn change_of(added_before: Int, added_now: Int, rise: Int) -> Change {
  if added_before == 0 and added_now > 0 { return :starts }
  if added_before > 0 and added_now == 0 { return :ends }
  if rise > 0 { return :grows }
  if rise < 0 { :shrinks } else { :continues }
}

// Takes these updates on the day after `as_of`, and then waits for the release. Returns none if
// they're refused, or if the money is still held after longer than any of the random rules'
// periods.
fn ModelOrder.release_day(take self, updates: [Update], as_of: Int, rules: Rules) -> Day? {
  for update in updates {
    if @refusal(update) is not none { return none }
    @update(update, as_of + 1)
  }

  for day in as_of + 1..as_of + 30 {
    @release(day, rules)
    if @cents.held == 0 { return Day(day) }
  }

  none
}

fn Model.calendar(self, as_of: Int) -> Calendar {
  var calendar = Calendar { releases: [], unshipped: 0, disputed: 0 }
  for id, order in @orders.filter((_, order) => order.cents.held > 0) {
    amount = Money.units(order.cents.held)
    match order.release_day([], as_of, @rules) {
      some(day) => calendar.releases.push(Release { day, order: id, amount })
      none if order.is_disputed => calendar.disputed += amount
      none => calendar.unshipped += amount
    }
  }

  calendar.releases.sort_by(release => release.day)
  calendar
}

// Tries every step on every order, and keeps those that beat doing nothing.
fn Model.actions(self, as_of: Int) -> List<Action> {
  var actions = List<Action>()
  for id, order in @orders.filter((_, order) => order.cents.held > 0) {
    instead_of = order.release_day([], as_of, @rules)
    for step in Step.all {
      // An order has to be shipped before anything else, and only once.
      updates = updates_for(step)
      if updates.has(:shipped) != order.shipments.is_empty() { continue }

      released_on = order.release_day(updates, as_of, @rules) else continue
      if instead_of is some(planned) and planned <= released_on { continue }

      actions.push(Action {
        order: id,
        step,
        amount: Money.units(order.cents.held),
        released_on,
        instead_of,
      })
    }
  }

  actions.sorted_by(action => -action.amount)
}

// Lives through the days after `as_of`, for longer than any random release and the week after it.
fn Model.forecast(take self, as_of: Int) -> (List<ExpectedPayout>?, Money?) {
  schedule = @rules.payouts else return (none, none)
  names = ["monday", "tuesday", "wednesday", "thursday", "friday", "saturday", "sunday"]
  var expected = List<ExpectedPayout>()
  for day in as_of + 1..as_of + 30 {
    is_scheduled = schedule.weekdays.any(it => it.name == names[weekday_of(day) - 1])
    if is_scheduled and @funds() > 0 and @funds() >= schedule.minimum.units {
      amount = Money.units(@funds())
      arrives_on = @arrival(day) else panic("there's a schedule")
      expected.push(ExpectedPayout { day: Day(day), amount, arrives_on })
      @transfer("on {day}", :paid_out(amount), day)
    }

    for _, edit order in @orders { order.release(day, @rules) }
  }

  (expected, Money.units(@funds()))
}

fn check_statement(statement: Statement, model: Model, as_of: Int) {
  expect statement.reserve_percent.units == model.rate_on(as_of + 1)
  expect statement.notices == model.notices
  expect statement.calendar == model.calendar(as_of)
  expect statement.actions == model.actions(as_of)
  expect statement.balance.fees.units == model.orders.values().sum(order => order.cents.fee)

  expect statement.payouts == model.payouts and statement.repayments == model.repayments
  expect statement.balance.paid_out.units == model.paid_out()
  expect statement.balance.repaid.units == model.repaid()
  expect statement.balance.available.units == max(0, model.funds())
  expect statement.balance.owed.units == max(0, -model.funds())
  expect (statement.expected_payouts, statement.left_over) == model.forecast(as_of)

  expect statement.orders.keys() == model.orders.keys()
  for id, sale in statement.orders {
    expect sale.canceled_on.map(day => Int(day)) == model.orders[id].cancellations.first()
    expect model.orders[id].cents == Cents {
      held: sale.held.units,
      released: sale.released.units,
      refunded: sale.refunded.units,
      fee: sale.fee.units,
    }
  }
}

fn check_replay(case: Case) {
  models = run_model(case)
  names = models.keys().sorted()
  outcome = replay(case.rules, case.events, case.as_of)
  expect outcome.refused == names.filter_map(name => models[name].refused)
  expect outcome.statements.map(statement => statement.shop)
    == names.filter(name => models[name].refused is none)
  for statement in outcome.statements {
    check_statement(statement, models[statement.shop], Int(case.as_of))
  }
}

test "a replay agrees with the plain version" (seed: u64) { check_replay(random_case(seed)) }

test "several shops' unsorted or impossible events agree with the plain version" (seed: u64) {
  check_replay(random_market(seed))
}

// Otherwise a change to the generators could leave the tests above with little to compare.
test "the random histories reach every refusal and every kind of notice" {
  var refusals = Set<Refusal>(), changes = Set<Change>(), accepted = 0, partly_refused = 0
  var reasons = List<Reason>(), payouts = List<Payout>(), in_debt = 0
  var base_notices = List<Notice>(), resent = 0, fees_kept = 0
  for seed in 0..300 {
    case = random_market(u64(seed))
    outcome = replay(case.rules, case.events, case.as_of)
    refusals.extend(outcome.refused.map(refused => refused.refusal))
    if outcome.refused.is_empty() {
      accepted += 1
    } else if not outcome.statements.is_empty() {
      partly_refused += 1
    }

    for statement in outcome.statements {
      changes.extend(statement.notices.map(notice => notice.change))
      reasons.extend(statement.notices.flat_map(notice => notice.reasons))
      base_notices.extend(
        statement.notices.filter(it => it.reasons.last() is some(:base_changed(_)))
      )
      payouts.extend(statement.payouts)
      resent += statement.payouts.count(
        it => statement.payouts.any(other => other.day < it.day and other.returned_on == it.day)
      )
      fees_kept += statement.orders.count(
        (_, sale) => sale.canceled_on is not none and sale.fee > 0
      )
      if statement.balance.owed > 0 { in_debt += 1 }
    }
  }

  expect refusals == Set.of(Refusal.all) and changes == Set.of(Change.all)
  expect accepted > 150 and partly_refused > 30
  expect reasons.count(reason => reason is :new_shop(_)) > 30
  expect reasons.count(reason => reason is :sudden_growth(_)) > 30
  expect payouts.size > 300 and payouts.count(it => it.returned_on is not none) > 30
  expect in_debt > 5 and resent > 30 and fees_kept > 30
  expect Set.of(base_notices.map(notice => notice.change)) == Set.of(Change.all)
  expect base_notices.count(notice => notice.reasons.size > 1) > 30
  expect base_notices.any(it => it.change == :shrinks and it.applies_from > it.told_on + 1)
}
