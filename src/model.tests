// A slow, plain version of the rules. It visits every order on every day, and calls none of the
// library's code.
import ./earnings { Event, replay }
import ./rules { Rules }
import ./sale { Order, Update }
import ./samples { random_case }

data Cents { held: Int, released: Int, refunded: Int, fee: Int }

data ModelOrder {
  day: Int,
  amount: Int,
  due: Int,
  cents: Cents,
  shipments: List<Int> = [],
  deliveries: List<Int> = [],
  full_refunds: List<Int> = [],
  is_disputed: Bool = false,
}

// `rate` is in hundredths of a percent.
data ModelNotice { day: Int, from: Int, rate: Int }

data Model {
  rules: Rules,
  orders: Map<Text, ModelOrder> = Map(),
  notices: List<ModelNotice> = [],
  growth_days: List<Int> = [],
  late_days: List<Int> = [],
}

fn run_model(rules: Rules, events: [Event], as_of: Int) -> Model {
  var model = Model { rules }
  for day in 0..=as_of {
    for event in events {
      if Int(event.day) != day { continue }
      match event.kind {
        :ordered(order) => model.sell(event.order, order, day)
        :updated(update) => model.orders[event.order].update(update, day)
      }
    }

    for _, edit order in model.orders { order.release(day, rules) }
    model.review(day)
  }

  model
}

fn Model.rate_on(self, day: Int) -> Int {
  @notices.last_where(notice => notice.from <= day)?.rate else @rules.base_percent.units
}

fn Model.sell(edit self, id: Str, order: Order, day: Int) {
  earned = order.amount.units - order.fee.units
  held = earned * @rate_on(day) / 10_000
  @orders[id] = ModelOrder {
    day,
    amount: order.amount.units,
    due: if order.promised is some(date) { Int(date) } else { day + @rules.handling_days },
    cents: Cents { held, released: earned - held, refunded: 0, fee: order.fee.units },
  }
}

fn ModelOrder.update(edit self, update: Update, day: Int) {
  if update is :shipped | :delivered { @shipments.push(day) }
  if update is :delivered { @deliveries.push(day) }
  if update is :disputed { @is_disputed = true }
  if update is :dispute_won | :dispute_lost(_) { @is_disputed = false }
  if update is :refunded(amount) | :dispute_lost(amount) {
    for _ in 0..(amount?.units else (@amount - @cents.refunded)) { @cents.refund_one() }
    if @cents.refunded == @amount { @full_refunds.push(day) }
  }
}

fn Cents.refund_one(edit self) {
  if @held > 0 { @held -= 1 } else if @released > 0 { @released -= 1 } else { @fee -= 1 }
  @refunded += 1
}

fn ModelOrder.release(edit self, day: Int, rules: Rules) {
  has_waited = @shipments.any(shipped => day - shipped >= rules.release.days_after_shipping)
    or @deliveries.any(delivered => day - delivered >= rules.release.days_after_delivery)
  if has_waited and not @is_disputed {
    @cents.released += @cents.held
    @cents.held = 0
  }
}

fn Model.sold_on(self, day: Int) -> Int {
  @orders.values().sum(order => if order.day == day { order.amount } else { 0 })
}

fn Model.has_growth(self, day: Int) -> Bool {
  rule = @rules.growth
  var recent = 0, earlier = 0, earlier_days = 0
  for ago in 0..rule.window_days + rule.baseline_days {
    if ago < rule.window_days {
      recent += @sold_on(day - ago)
    } else if @orders.any((_, order) => order.day <= day - ago) {
      earlier += @sold_on(day - ago)
      earlier_days += 1
    }
  }

  earlier_days >= rule.window_days
    and recent >= rule.min_sales.units
    and recent * earlier_days * 100 > earlier * rule.window_days * rule.factor.units
}

fn Model.has_late_shipping(self, day: Int) -> Bool {
  rule = @rules.late_shipping
  var on_time = 0, late = 0
  for _, order in @orders {
    if not 1 <= day - order.due <= rule.window_days { continue }
    if order.shipments.any(shipped => shipped <= order.due) {
      on_time += 1
    } else if order.full_refunds.all(refunded => refunded > order.due) {
      late += 1
    }
  }

  late >= rule.min_orders and late * 10_000 >= (late + on_time) * rule.min_percent.units
}

// What growth and late shipping each add at the end of a day.
fn Model.additions(self, day: Int) -> (Int, Int) {
  is_growing = @growth_days.any(seen => 0 <= day - seen < @rules.calm_days)
  is_late = @late_days.any(seen => 0 <= day - seen < @rules.calm_days)
  (
    if is_growing { @rules.growth.adds_percent.units } else { 0 },
    if is_late { @rules.late_shipping.adds_percent.units } else { 0 },
  )
}

fn Model.review(edit self, day: Int) {
  if @has_growth(day) { @growth_days.push(day) }
  if @has_late_shipping(day) { @late_days.push(day) }

  before = @additions(day - 1)
  now = @additions(day)
  if now == before { return }

  var from = day + if now.0 + now.1 > before.0 + before.1 { @rules.notice_days } else { 1 }
  while @notices.any(notice => notice.from > from) { from += 1 }
  @notices.push(ModelNotice { day, from, rate: @rules.base_percent.units + now.0 + now.1 })
}

test "a replay agrees with the plain version" (seed: u64) {
  case = random_case(seed)
  model = run_model(case.rules, case.events, Int(case.as_of))
  statements = replay(case.rules, case.events, case.as_of)
  expect statements.size == min(model.orders.size, 1)

  statement = statements.first() else return
  expect statement.reserve_percent.units == model.rate_on(Int(case.as_of) + 1)
  expect model.notices == statement.notices.map(notice => ModelNotice {
    day: Int(notice.told_on),
    from: Int(notice.applies_from),
    rate: notice.percent.units,
  })

  expect statement.orders.size == model.orders.size
  for id, sale in statement.orders {
    expect model.orders[id].cents == Cents {
      held: sale.held.units,
      released: sale.released.units,
      refunded: sale.refunded.units,
      fee: sale.fee.units,
    }
  }
}
