// When a shop's held money will be released, or else what it's waiting for.
import ./rules { ReleaseRule }
import ./sale { Sale, is_safe }
import ./units { Amount, Day, Money }

// All the money that's held. An order that's both unshipped and disputed counts as disputed.
pub data Calendar { releases: List<Release>, unshipped: Money, disputed: Money }

pub data Release { day: Day, order: Text, amount: Amount }

// The calendar says what each sale's held money is waiting for.
pub spec fn is_true_calendar(
  calendar: Calendar,
  sales: Map<Text, Sale>,
  rule: ReleaseRule,
) -> Bool {
  // Each date is the first on which its order is safe, as things stand.
  has_true_dates = every release in calendar.releases {
    sales.get(release.order) is some(sale)
      and release.amount == sale.held
      and every day: Day { is_safe(sale, day, rule) == (day >= release.day) }
  }

  has_every_date = every order, sale in sales {
    if sale.held > 0 and sale.shipped_on is not none and not sale.is_disputed {
      any release in calendar.releases { release.order == order }
    }
  }

  has_true_dates
    and has_every_date
    and calendar.disputed.units
      == sales.values().sum(sale => if sale.is_disputed { sale.held.units } else { 0 })
    and calendar.unshipped.units
      == sales.values().sum(sale => if sale.shipped_on is none and not sale.is_disputed {
        sale.held.units
      } else {
        0
      })
}

pub spec fn are_by_date(releases: [Release]) -> Bool {
  every j in 0..releases.size {
    every i in 0..j { releases[i].day <= releases[j].day }
  }
}

pub fn calendar_of(sales: Map<Text, Sale>, rule: ReleaseRule) -> Calendar {
  claim result.releases.sum(release => release.amount.units)
      + result.unshipped.units
      + result.disputed.units
    == sales.values().sum(sale => sale.held.units)

  claim is_true_calendar(result, sales, rule)
  claim are_by_date(result.releases)

  var calendar = Calendar { releases: [], unshipped: 0, disputed: 0 }
  for order, sale in sales {
    if sale.held == 0 { continue }

    if sale.safe_on(rule) is some(day) {
      calendar.releases.push(Release { day, order, amount: sale.held })
    } else if sale.is_disputed {
      calendar.disputed += sale.held
    } else {
      calendar.unshipped += sale.held
    }
  }

  calendar.releases.sort_by(release => release.day)
  calendar
}
