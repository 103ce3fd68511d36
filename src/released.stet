// A running total of a shop's released money, so that a payout needn't visit every sale.
import ./rules { ReleaseRule }
import ./sale { Sale }
import ./units { Day, Money }

pub type Released {
  pub readonly total: Money = 0,  // this leaves out the releases that are due at the end of today
  today: Day,
  coming: Map<Day, Money> = Map(),  // what each day from today on will release, as things stand
}

pub fn Released.new(today: Day) -> Released { Released { today } }

pub fn Released.add(edit self, sale: Sale, rule: ReleaseRule) { @count(sale, rule, 1) }

pub fn Released.remove(edit self, sale: Sale, rule: ReleaseRule) { @count(sale, rule, -1) }

fn Released.count(edit self, sale: Sale, rule: ReleaseRule, sign: Int) {
  @total += sale.released * sign
  if sale.held > 0 and sale.safe_on(rule) is some(day) {
    if day < @today {
      @total += sale.held * sign
    } else {
      @coming.get_or_insert(day, 0) += sale.held * sign
    }
  }
}

// Ends each day before `day`.
pub fn Released.advance_to(edit self, day: Day) {
  require day >= @today

  while @today < day and not @coming.is_empty() {
    if @coming.swap_remove(@today) is some(amount) { @total += amount }
    @today += 1
  }

  @today = day
}
