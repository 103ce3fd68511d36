// What a shop's sales have released, and how each is counted in a RunningTotal of those cents, so
// that a payout needn't visit every sale.
import ./rules { ReleaseRule }
import ./running_total { RunningTotal }
import ./sale { Sale, is_safe }
import ./units { Day }

// The cents that a sale will have released by the end of `day`, if nothing more happens to it.
spec fn released_by(sale: Sale, day: Day, rule: ReleaseRule) -> Int {
  sale.released.units + if is_safe(sale, day, rule) { sale.held.units } else { 0 }
}

pub spec fn total_released_by(sales: Map<Text, Sale>, day: Day, rule: ReleaseRule) -> Int {
  sales.values().sum(sale => released_by(sale, day, rule))
}

// The running total is that of the sales, and will stay so as the days pass.
pub spec fn is_total_of(released: RunningTotal, sales: Map<Text, Sale>, rule: ReleaseRule) -> Bool {
  opaque
  every day: Day {
    if Int(day) >= Int(released.today) - 1 {
      released.after(day) == total_released_by(sales, day, rule)
    }
  }
}

pub table Direction | sign: Int {
  put_in            | 1
  take_out          | -1
}

// A sale that changes is taken out of the total as it was, and put in again as it is.
pub fn count_released(
  edit cents: RunningTotal,
  sale: Sale,
  rule: ReleaseRule,
  direction: Direction,
) {
  claim cents.today == (old cents).today and every day: Day {
    if Int(day) >= Int(cents.today) - 1 {
      cents.after(day) == (old cents).after(day) + released_by(sale, day, rule) * direction.sign
    }
  }

  cents.add(cents.today - 1, sale.released.units * direction.sign)
  if sale.held > 0 and sale.safe_on(rule) is some(day) {
    cents.add(day, sale.held.units * direction.sign)
  }
}
