// A running total of a shop's released money, so that a payout needn't visit every sale.
import ./rules { ReleaseRule }
import ./running_total { RunningTotal }
import ./sale { Sale, is_safe }
import ./units { Day }

// The cents that a sale will have released by the end of `day`, if nothing more happens to it.
pub spec fn released_by(sale: Sale, day: Day, rule: ReleaseRule) -> Int {
  sale.released.units + if is_safe(sale, day, rule) { sale.held.units } else { 0 }
}

// Puts a sale into the total if `sign` is 1, and takes it out if that's -1.
pub fn count_released(edit cents: RunningTotal, sale: Sale, rule: ReleaseRule, sign: Int) {
  claim cents.today == (old cents).today and every day: Day {
    if Int(day) >= Int(cents.today) - 1 {
      cents.after(day) == (old cents).after(day) + released_by(sale, day, rule) * sign
    }
  }

  cents.add(cents.today - 1, sale.released.units * sign)
  if sale.held > 0 and sale.safe_on(rule) is some(day) { cents.add(day, sale.held.units * sign) }
}
