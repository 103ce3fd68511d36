// The money that has passed between the marketplace and a maker. It knows nothing of her sales.
import ./refusal { Refusal }
import ./rules { Schedule }
import ./schedule { arrival }
import ./units { Amount, Day, Money, PayoutAmount }

pub type Transfer = paid_out(PayoutAmount) | payout_returned | repaid(Amount)

pub data Payout {
  id: Text,
  day: Day,
  amount: PayoutAmount,
  arrives_on: Day?,  // none if the rules have no schedule
  returned_on: Day? = none,
}

pub fn Payout.is_on_its_way(self, as_of: Day) -> Bool {
  @returned_on is none and @arrives_on is some(day) and day > as_of
}

pub data Repayment { id: Text, day: Day, amount: Amount }

// Both maps are by id, in the order of the replay.
pub type Account {
  schedule: Schedule?,
  pub readonly payouts: Map<Text, Payout> = Map(),
  pub readonly repayments: Map<Text, Repayment> = Map(),
  pub readonly paid_out: Money = 0,  // this leaves out the payouts that were returned
  pub readonly repaid: Money = 0,
}
  claim @paid_out.units == cents_paid_out(@payouts.values())
  claim @repaid.units == @repayments.values().sum(it => it.amount.units)
  claim every id, payout in @payouts { payout.id == id }

pub spec fn cents_paid_out(payouts: [Payout]) -> Int {
  payouts.sum(it => if it.returned_on is none { it.amount.units } else { 0 })
}

// How many times the lists show that transfer, with that id and on that day.
pub spec fn times_listed(
  payouts: [Payout],
  repayments: [Repayment],
  id: Text,
  transfer: Transfer,
  day: Day,
) -> Int {
  match transfer {
    :paid_out(amount) => payouts.count(it => it.id == id and it.day == day and it.amount == amount)
    :payout_returned => payouts.count(it => it.id == id and it.returned_on == day)
    :repaid(amount) => repayments.count(it => it.id == id and it.day == day and it.amount == amount)
  }
}

pub fn Account.new(schedule: Schedule?) -> Account { Account { schedule } }

// Returns what's available, or a negative amount if the shop owes money.
pub fn Account.funds(self, released: Money) -> Money { released + @repaid - @paid_out }

// `released` is all that the shop's sales have released so far.
pub fn Account.record(edit self, id: Str, transfer: Transfer, day: Day, released: Money) {
  spec is_new = not (old @payouts).has(id) and not (old @repayments).has(id)
  spec funds = released.units + (old @repaid).units - (old @paid_out).units

  claim succeeds == match transfer {
    :paid_out(amount) => is_new and 0 < amount.units <= funds
    :payout_returned => (old @payouts).get(id) is some(payout) and payout.returned_on is none
    :repaid(amount) => is_new and amount > 0
  }

  match transfer {
    :paid_out(amount) => {
      @check_new(id, amount)
      if amount > @funds(released) { fail Refusal.payout_too_large }
      @payouts[id] = Payout { id, day, amount, arrives_on: @schedule.map(it => arrival(day, it)) }
      @paid_out += amount
    }
    :payout_returned => {
      edit payout = @payouts.get(id) else fail Refusal.unknown_payout
      if payout.returned_on is not none { fail Refusal.already_returned }
      payout.returned_on = day
      @paid_out -= payout.amount
    }
    :repaid(amount) => {
      @check_new(id, amount)
      @repayments[id] = Repayment { id, day, amount }
      @repaid += amount
    }
  }
}

fn Account.check_new(self, id: Str, amount: Money) {
  if @payouts.has(id) or @repayments.has(id) { fail Refusal.duplicate_transfer }
  if amount == 0 { fail Refusal.zero_transfer }
}
