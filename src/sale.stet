// One sale: where its money is, and how far its order has got.
import json { Json }
import ./refusal { Refusal }
import ./rules { ReleaseRule }
import ./units { Amount, Day, Days, HistoryDay, Percent, share_of }

// An order with a `promised` date is made to order.
pub data Order { amount: Amount, fee: Amount = 0, promised: HistoryDay? = none }

// What can happen to an order. A refund or a lost dispute with no amount is for all that's left.
pub type Update =
  | shipped
  | delivered
  | refunded(Amount?)
  | disputed
  | dispute_won
  | dispute_lost(Amount?)

pub type Sale {
  pub readonly sold_on: Day,
  pub readonly amount: Amount,
  pub readonly reserve_percent: Percent,
  pub readonly held: Amount,
  pub readonly released: Amount,
  pub readonly refunded: Amount = 0,
  pub readonly fee: Amount,
  pub readonly promised: Day?,
  pub readonly ship_by: Day,
  pub readonly shipped_on: Day? = none,
  pub readonly delivered_on: Day? = none,
  pub readonly canceled_on: Day? = none,  // when a refund first left no more than the fee
  pub readonly is_disputed: Bool = false,
  pub readonly dispute_closed_on: Day? = none,
  pub readonly released_on: Day? = none,  // when the part that was held was released
}
  // Every cent is accounted for.
  claim @held + @released + @refunded + @fee == @amount

  // No more is held than the sale's own reserve.
  claim @held.units * 10_000 <= @amount.units * @reserve_percent.units

  claim if @promised is some(promised) { @ship_by == promised }

  // Until its release, all of the reserve's share is held, apart from what's been refunded.
  claim @held.units
    == if @released_on is none {
      max(0, (@amount.units - @fee.units) * @reserve_percent.units / 10_000 - @refunded.units)
    } else {
      0
    }

  // Released money is never held again, and a sale's terms are fixed when it's made.
  claim every method {
    @held <= old @held
      and @released + @refunded >= old @released + old @refunded
      and keeps_terms(self, old self)
  }

pub Sale is Json

pub spec fn keeps_terms(sale: Sale, before: Sale) -> Bool {
  sale.sold_on == before.sold_on
    and sale.reserve_percent == before.reserve_percent
    and sale.amount == before.amount
    and sale.ship_by == before.ship_by
    and sale.promised == before.promised
    and sale.refunded >= before.refunded
    and sale.fee.units == min(before.fee.units, sale.amount.units - sale.refunded.units)
}

// The sale is of that order, and has until its promised date to ship, or else the handling time.
pub spec fn is_sale_of(sale: Sale, order: Order, day: Day, handling_days: Days) -> Bool {
  sale.sold_on == day
    and sale.amount == order.amount
    and sale.promised == order.promised
    and Int(sale.ship_by)
      == if order.promised is some(date) { Int(date) } else { Int(day) + handling_days }
    // Only a refund of more than the sale earned reduces its fee.
    and sale.fee.units == min(order.fee.units, order.amount.units - sale.refunded.units)
}

// Takes the fee, holds the reserve's share of the rest, and releases what's left at once.
internal fn Sale.new(
  order: Order,
  day: Day,
  reserve_percent: Percent,
  handling_days: Days,
) -> Sale {
  claim fails == (order.fee > order.amount or (order.promised is some(date) and date < day))
  claim if succeeds {
    is_sale_of(result, order, day, handling_days)
      and result.reserve_percent == reserve_percent
      and is_untouched(result)
      and result.held == share_of(order.amount - order.fee, reserve_percent)
  }

  if order.fee > order.amount { fail Refusal.fee_too_large }
  if order.promised is some(promised) and promised < day { fail Refusal.promised_too_early }

  earnings = order.amount - order.fee
  held = share_of(earnings, reserve_percent)
  Sale {
    sold_on: day,
    amount: order.amount,
    reserve_percent,
    held,
    released: earnings - held,
    fee: order.fee,
    promised: order.promised,
    ship_by: order.promised else day.plus(handling_days),
  }
}

// How far the order has got after the update. Where a step is repeated, the first counts.
pub spec fn records_update(sale: Sale, before: Sale, update: Update, day: Day) -> Bool {
  is_refund = update is :refunded(_) | :dispute_lost(_)
  is_closing = update is :dispute_won | :dispute_lost(_)
  refunded = match update {
    :refunded(some(sum)) | :dispute_lost(some(sum)) => before.refunded.units + sum.units
    :refunded(none) | :dispute_lost(none) => before.amount.units
    else => before.refunded.units
  }

  sale.refunded.units == refunded
    and sale.shipped_on == first_day(before.shipped_on, update is :shipped | :delivered, day)
    and sale.delivered_on == first_day(before.delivered_on, update is :delivered, day)
    and sale.canceled_on
      == first_day(before.canceled_on, is_refund and sale.refunded + sale.fee == sale.amount, day)
    and if is_closing {
      before.is_disputed and not sale.is_disputed and sale.dispute_closed_on == day
    } else {
      sale.is_disputed == (before.is_disputed != (update is :disputed))
        and not (before.is_disputed and update is :disputed)
        and sale.dispute_closed_on == before.dispute_closed_on
    }
}

spec fn first_day(earlier: Day?, has_happened: Bool, day: Day) -> Day? {
  if earlier is none and has_happened { day } else { earlier }
}

internal fn Sale.update(edit self, update: Update, day: Day) {
  claim if succeeds {
    records_update(self, old self, update, day)
  } else {
    identical(self, old self)
  }

  claim @released_on == old @released_on

  // Only a refund or a lost dispute moves money here.
  claim if update is not :refunded(_) | :dispute_lost(_) {
    @held == old @held and @released == old @released and @refunded == old @refunded
  }

  match update {
    :shipped => @shipped_on = @shipped_on else day
    :delivered => {
      @shipped_on = @shipped_on else day
      @delivered_on = @delivered_on else day
    }
    :refunded(amount) => @refund(amount, day)
    :disputed => {
      if @is_disputed { fail Refusal.already_disputed }
      @is_disputed = true
    }
    :dispute_won | :dispute_lost(_) => {
      if not @is_disputed { fail Refusal.not_disputed }
      if update is :dispute_lost(amount) { @refund(amount, day) }
      @is_disputed = false
      @dispute_closed_on = day
    }
  }
}

fn Sale.refund(edit self, asked: Amount?, day: Day) {
  claim fails == (asked is some(sum) and sum > @amount - old @refunded)
  claim if succeeds {
    @refunded == if asked is some(sum) { old @refunded + sum } else { @amount }
  }

  // Money that the maker may have spent is taken back only once nothing is held.
  claim if @released < old @released { @held == 0 }

  // The fee is returned last, so a refund never costs a shop more than the sale earned it.
  claim if @fee != old @fee { @held == 0 and @released == 0 }

  amount = asked else (@amount - @refunded)
  if amount > @amount - @refunded { fail Refusal.refund_too_large }

  from_held = min(amount, @held)
  from_released = min(amount - from_held, @released)
  @held -= from_held
  @released -= from_released
  @fee -= amount - from_held - from_released
  @refunded += amount
  if @held == 0 and @released == 0 { @canceled_on = @canceled_on else day }
}

// Returns the day on which the order proves safe, or none while it's unshipped or disputed.
pub fn Sale.safe_on(self, rule: ReleaseRule) -> Day? {
  if @is_disputed { return none }

  var day = (try @shipped_on).plus(rule.days_after_shipping)
  if @delivered_on is some(delivered) { day = min(day, delivered.plus(rule.days_after_delivery)) }
  if @dispute_closed_on is some(closed) { day = max(day, closed) }
  day
}

// What it means for an order to have proved safe by the end of a day.
pub spec fn is_safe(sale: Sale, day: Day, rule: ReleaseRule) -> Bool {
  not sale.is_disputed
    and (sale.dispute_closed_on else day) <= day
    and sale.shipped_on is some(shipped)
    and (Int(day) - Int(shipped) >= rule.days_after_shipping
      or (sale.delivered_on is some(delivered)
        and Int(day) - Int(delivered) >= rule.days_after_delivery))
}

// If `before` held money and was safe by the end of `day`, that money is released, as of the first
// day on which it was safe. Otherwise there's no new release.
pub spec fn records_release(sale: Sale, before: Sale, day: Day, rule: ReleaseRule) -> Bool {
  if before.held > 0 and is_safe(before, day, rule) {
    sale.released_on is some(first)
      and every other: Day { is_safe(before, other, rule) == (other >= first) }
  } else {
    sale.released_on == before.released_on
  }
}

pub spec fn keeps_progress(sale: Sale, before: Sale) -> Bool {
  sale.refunded == before.refunded
    and sale.shipped_on == before.shipped_on
    and sale.delivered_on == before.delivered_on
    and sale.canceled_on == before.canceled_on
    and sale.is_disputed == before.is_disputed
    and sale.dispute_closed_on == before.dispute_closed_on
}

pub spec fn is_untouched(sale: Sale) -> Bool {
  sale.refunded == 0
    and sale.shipped_on is none
    and sale.delivered_on is none
    and sale.canceled_on is none
    and not sale.is_disputed
    and sale.dispute_closed_on is none
    and sale.released_on is none
}

// Releases what's held, if the order has proved safe by the end of `day`.
internal fn Sale.release_if_safe(edit self, day: Day, rule: ReleaseRule) {
  claim if is_safe(old self, day, rule) {
    @held == 0 and @released == old @released + old @held
  } else {
    identical(self, old self)
  }

  claim records_release(self, old self, day, rule) and keeps_progress(self, old self)

  if @held > 0 and @safe_on(rule) is some(safe_on) and safe_on <= day {
    @released += @held
    @held = 0
    @released_on = safe_on
  }
}

pub spec fn is_by(happened_on: Day?, day: Day) -> Bool {
  happened_on is some(first) and first <= day
}

// Says whether, on `day`, the order is known to have missed its date. Shipping it afterward, or
// canceling it afterward, doesn't undo that.
pub fn Sale.is_late(self, day: Day) -> Bool {
  claim if @promised is some(promised) and day <= promised { not result }
  claim if @shipped_on is some(shipped) and shipped <= @ship_by { not result }
  claim if @shipped_on is none and @canceled_on is none and day > @ship_by { result }

  day > @ship_by and not @was_shipped_in_time() and not @was_canceled_in_time()
}

// Says whether the order has still to be shipped.
internal fn Sale.is_open(self) -> Bool { @shipped_on is none and @canceled_on is none }

pub fn Sale.was_shipped_in_time(self) -> Bool { @shipped_on is some(day) and day <= @ship_by }

fn Sale.was_canceled_in_time(self) -> Bool { @canceled_on is some(day) and day <= @ship_by }
