// A running total of a shop's released money, so that a payout needn't visit every sale.
import ./rules { ReleaseRule }
import ./sale { Sale, is_safe }
import ./units { Day, Money }

pub type Released {
  pub readonly total: Money = 0,  // this leaves out the releases that are due at the end of today
  pub readonly today: Day,
  coming: Map<Day, Money> = Map(),  // what each day from today on will release, as things stand
}
  claim every day, _ in @coming { day >= @today }

// The cents that a sale will have released by the end of `day`, if nothing more happens to it.
pub spec fn released_by(sale: Sale, day: Day, rule: ReleaseRule) -> Int {
  sale.released.units + if is_safe(sale, day, rule) { sale.held.units } else { 0 }
}

// What the total will be once `day` has ended, in cents.
pub spec fn Released.after(self, day: Day) -> Int {
  opaque
  @total.units + @coming.entry_list().sum(it => if it.key <= day { it.value.units } else { 0 })
}

pub proof fn Released.total_is_to_yesterday(self, yesterday: Day) {
  require yesterday < @today

  claim @total.units == @after(yesterday)
}

pub fn Released.new(today: Day) -> Released {
  claim result.today == today and every day: Day { result.after(day) == 0 }

  Released { today }
}

pub fn Released.add(edit self, sale: Sale, rule: ReleaseRule) {
  claim @today == old @today and every day: Day {
    if Int(day) >= Int(@today) - 1 {
      @after(day) == (old self).after(day) + released_by(sale, day, rule)
    }
  }

  @count(sale, rule, 1)
}

pub fn Released.remove(edit self, sale: Sale, rule: ReleaseRule) {
  claim @today == old @today and every day: Day {
    if Int(day) >= Int(@today) - 1 {
      @after(day) == (old self).after(day) - released_by(sale, day, rule)
    }
  }

  @count(sale, rule, -1)
}

fn Released.count(edit self, sale: Sale, rule: ReleaseRule, sign: Int) {
  @total += sale.released * sign
  if sale.held > 0 and sale.safe_on(rule) is some(day) {
    if day < @today {
      @total += sale.held * sign
    } else {
      @coming.get_or_insert(day, 0) += sale.held * sign
    }
  }
}

// Ends each day before `day`.
pub fn Released.advance_to(edit self, day: Day) {
  require day >= @today

  claim @today == day and every later: Day {
    if Int(later) >= Int(day) - 1 { @after(later) == (old self).after(later) }
  }

  while @today < day and not @coming.is_empty() {
    if @coming.swap_remove(@today) is some(amount) { @total += amount }
    @today += 1
  }

  @today = day
}
