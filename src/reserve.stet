// A shop's reserve. It changes only by notices, and the notices are the only record of it.
import json { Json }
import ./activity { Growth, NewShopSales, Surge }
import ./rules { Rules, base_set_by }
import ./shipping { Lateness, Standing }
import ./units { Day, Percent, PositiveDays, sooner }

pub type Change = starts | grows | shrinks | continues | ends

pub type Reason =
  | sudden_growth(Growth)
  | new_shop(NewShopSales)
  | late_shipping(Lateness)
  | growth_settled
  | shipping_recovered
  | base_changed(ChangedBase)

pub data ChangedBase { from_percent: Percent, to_percent: Percent }

pub Reason is Json { tag = :member("type") }

// A notice is given at the end of `told_on`, after that day's sales. From `applies_from` on, it
// replaces every earlier notice, even one whose date hasn't come.
pub data Notice {
  told_on: Day,
  change: Change,
  percent: Percent,
  applies_from: Day,
  reasons: List<Reason>,
}

// A cause is in force while it's found, and then until it's been gone for `calm_days`.
type Cause = absent | found | calming(lifted_on: Day)

fn Cause.is_in_force(self) -> Bool { self is not :absent }

fn Cause.lifted_on(self) -> Day? {
  if self is :calming(day) { day } else { none }
}

fn Cause.after_review(self, day: Day, is_found: Bool, calm_days: PositiveDays) -> Cause {
  if is_found { return :found }
  if self is :absent { return :absent }

  // The first day on which it's gone is one of the calm ones.
  lifted_on = @lifted_on() else day.plus(calm_days - 1)
  if lifted_on <= day { :absent } else { :calming(lifted_on) }
}

type Causes { growth: Cause = :absent, lateness: Cause = :absent }

fn Causes.is_empty(self) -> Bool { not @growth.is_in_force() and not @lateness.is_in_force() }

pub type Reserve {
  pub readonly rules: Rules,
  pub readonly notices: List<Notice> = [],
  causes: Causes = Causes {},
}
  claim are_fair(@notices, @rules)
  claim are_explained(@notices, @rules)
  claim every notice in @notices { has_true_base(notice, @rules) }
  claim every at in 1..@notices.size { @notices[at - 1].told_on < @notices[at].told_on }
  claim @causes.growth.is_in_force() == blames_growth(@notices)
  claim @causes.lateness.is_in_force() == blames_lateness(@notices)

  // No sale holds more than the shop has been told to expect.
  claim every day: Day {
    was_warned(@notices, @rules, percent_told(@notices, @rules.base_percent, day), day)
  }

// Each notice's percentage is the base at the end of its day, plus the shares of the causes that
// the shop has been given and that haven't been lifted.
pub spec fn are_explained(notices: [Notice], rules: Rules) -> Bool {
  every at, notice in notices {
    so_far = notices[..at + 1]
    notice.percent.units
      == base_set_by(rules.base_changes, rules.base_percent, Int(notice.told_on)).units
        + (if blames_growth(so_far) { rules.growth.adds_percent.units } else { 0 })
        + (if blames_lateness(so_far) { rules.late_shipping.adds_percent.units } else { 0 })
  }
}

// A notice's last reason is its day's change of the base, if there was one. No other reason is a
// change of the base.
pub spec fn has_true_base(notice: Notice, rules: Rules) -> Bool {
  opaque
  from_percent = base_set_by(rules.base_changes, rules.base_percent, Int(notice.told_on) - 1)
  to_percent = base_set_by(rules.base_changes, rules.base_percent, Int(notice.told_on))
  notice.reasons.count(reason => reason is :base_changed(_)) == Int(from_percent != to_percent)
    and if from_percent != to_percent {
      notice.reasons.last() == :base_changed(ChangedBase { from_percent, to_percent })
    }
}

// Each change that moves the base, and is dated `day` or earlier, has a notice on its date.
pub spec fn tell_each_change(notices: [Notice], rules: Rules, day: Int) -> Bool {
  opaque
  every change in rules.base_changes {
    if Int(change.date) <= day and moves_base(rules, change.date) {
      any notice in notices { notice.told_on == change.date }
    }
  }
}

spec fn moves_base(rules: Rules, day: Day) -> Bool {
  base_set_by(rules.base_changes, rules.base_percent, Int(day) - 1)
    != base_set_by(rules.base_changes, rules.base_percent, Int(day))
}

spec fn blames_growth(notices: [Notice]) -> Bool {
  last = notices.last() else return false
  if last.reasons.has(:growth_settled) { return false }
  last.reasons.any(reason => reason is :sudden_growth(_) | :new_shop(_))
    or blames_growth(notices[..notices.size - 1])
}

spec fn blames_lateness(notices: [Notice]) -> Bool {
  last = notices.last() else return false
  if last.reasons.has(:shipping_recovered) { return false }
  last.reasons.any(reason => reason is :late_shipping(_))
    or blames_lateness(notices[..notices.size - 1])
}

pub spec fn are_fair(notices: [Notice], rules: Rules) -> Bool {
  // No notice reaches back to the day that it was given.
  look_ahead = every notice in notices {
    0 < Int(notice.applies_from) - Int(notice.told_on) <= rules.notice_days
  }

  // A shop has the whole notice period before a rise.
  rises_wait = every at, notice in notices {
    if notice.percent > if at == 0 { rules.base_percent } else { notices[at - 1].percent } {
      Int(notice.applies_from) - Int(notice.told_on) == rules.notice_days
    }
  }

  look_ahead and rises_wait
}

// A sale on `day` that holds `percent` is no surprise. On that day, and all through the notice
// period before it, the last that the shop had heard was to expect at least that much.
pub spec fn was_warned(notices: [Notice], rules: Rules, percent: Percent, day: Day) -> Bool {
  every earlier in Int(day) - rules.notice_days + 1..=Int(day) {
    percent <= percent_announced(notices, rules.base_percent, earlier)
  }
}

// The percentage in the latest notice that was given before `day`, even if its date hasn't come.
spec fn percent_announced(notices: [Notice], base: Percent, day: Int) -> Percent {
  last = notices.last() else return base
  if Int(last.told_on) < day { return last.percent }
  percent_announced(notices[..notices.size - 1], base, day)
}

pub fn Reserve.new(rules: Rules) -> Reserve { Reserve { rules } }

// The percentage in the latest notice that was given before `day`, and whose date has come.
pub spec fn percent_told(notices: [Notice], base: Percent, day: Day) -> Percent {
  last = notices.last() else return base
  if last.told_on < day and last.applies_from <= day { return last.percent }
  percent_told(notices[..notices.size - 1], base, day)
}

// Returns the share to hold from a sale that's made on `day`.
pub fn Reserve.percent_on(self, day: Day) -> Percent {
  claim result == percent_told(@notices, @rules.base_percent, day)

  for notice in reverse @notices {
    if notice.applies_from <= day { return notice.percent }
  }

  @rules.base_percent
}

fn Reserve.is_raised(self) -> Bool { not @causes.is_empty() }

pub fn Reserve.is_raised_for_lateness(self) -> Bool { @causes.lateness.is_in_force() }

// Returns the first day after `day` on which the base changes, or a cause will be lifted unless
// it's found again.
pub fn Reserve.next_review(self, day: Day) -> Day? {
  // No change of the base is skipped.
  claim every change in @rules.base_changes {
    if change.date > day { result is some(next) and next <= change.date }
  }

  lifted_on = sooner(@causes.growth.lifted_on(), @causes.lateness.lifted_on())
  sooner(lifted_on, @rules.next_base_change(day))
}

// Takes what was found at the end of `day`, and gives notice if a cause has come or gone, or if the
// base has changed. Days have to be reviewed in order, and once each. One that's skipped counts as
// finding what the last review did.
pub fn Reserve.review(edit self, day: Day, growth: Surge?, standing: Standing) {
  spec was_late = (old self).is_raised_for_lateness()

  require if @notices.last() is some(last) { last.told_on < day }

  // Nothing changes for the sales that have been made.
  claim @rules == old @rules
  claim every sold_on: Day {
    if sold_on <= day {
      percent_told(@notices, @rules.base_percent, sold_on)
        == percent_told(old @notices, @rules.base_percent, sold_on)
    }
  }

  // There's at most one new notice, and what it says of late orders is what was found.
  claim @notices == old @notices
    or (@notices.last() is some(notice)
      and @notices == old @notices + [notice]
      and notice.told_on == day
      and every reason in notice.reasons {
        match reason {
          :late_shipping(figures) => standing == :too_late(figures) and not was_late
          :shipping_recovered => standing is :under_limit and was_late
          else => true
        }
      })

  claim if @is_raised_for_lateness() { was_late or standing is :too_late(_) }

  claim if tell_each_change(old @notices, @rules, Int(day) - 1) {
    tell_each_change(@notices, @rules, Int(day))
  }

  is_late = match standing {
    :too_late(_) => true
    :too_late_with_overdue => @is_raised_for_lateness()
    :under_limit => false
  }

  causes = Causes {
    growth: @causes.growth.after_review(day, growth is not none, @rules.calm_days),
    lateness: @causes.lateness.after_review(day, is_late, @rules.calm_days),
  }

  var reasons = List<Reason>()
  if causes.growth.is_in_force() != @causes.growth.is_in_force() {
    reasons.push(if growth is some(surge) { reason_for(surge) } else { :growth_settled })
  }

  if causes.lateness.is_in_force() != @causes.lateness.is_in_force() {
    reasons.push(
      if standing is :too_late(figures) { :late_shipping(figures) } else { :shipping_recovered }
    )
  }

  from_percent = @rules.base_after(day - 1)
  to_percent = @rules.base_after(day)
  if to_percent != from_percent {
    reasons.push(:base_changed(ChangedBase { from_percent, to_percent }))
  }

  if not reasons.is_empty() { @notices.push(@next_notice(day, causes, reasons)) }
  @causes = causes
}

fn reason_for(surge: Surge) -> Reason {
  match surge {
    :above_usual(figures) => :sudden_growth(figures)
    :new_shop(figures) => :new_shop(figures)
  }
}

fn Reserve.next_notice(self, day: Day, causes: Causes, take reasons: List<Reason>) -> Notice {
  proved require if @notices.last() is some(last) { last.told_on < day }

  var percent = @rules.base_after(day)
  if causes.growth.is_in_force() { percent += @rules.growth.adds_percent }
  if causes.lateness.is_in_force() { percent += @rules.late_shipping.adds_percent }

  previous = @notices.last()?.percent else @rules.base_percent
  change = change_between(@is_raised(), not causes.is_empty(), (percent - previous).units.sign())
  Notice { told_on: day, change, percent, applies_from: @first_day_for(percent, day), reasons }
}

// Returns the first day after `day` on which the shop will have expected at least `percent` for a
// whole notice period. So a rise waits, and a fall only waits if it's still above what sales hold.
fn Reserve.first_day_for(self, percent: Percent, day: Day) -> Day {
  spec base = @rules.base_percent

  proved require if @notices.last() is some(last) { last.told_on < day }

  claim 0 < Int(result) - Int(day) <= @rules.notice_days
  claim if percent > (@notices.last()?.percent else base) {
    Int(result) - Int(day) == @rules.notice_days
  }

  // The shop has expected that much since a notice period before the result, and no sooner day
  // would do.
  claim every later in Int(result) - @rules.notice_days + 1..=Int(day) {
    percent <= percent_announced(@notices, base, later)
  }

  claim result == day + 1
    or percent_announced(@notices, base, Int(result) - @rules.notice_days) < percent

  var expected_since = day
  for at, notice in reverse @notices {
    invariant expected_since == (@notices.get(at)?.told_on else day)
    invariant every earlier: Int {
      if earlier <= Int(expected_since) {
        percent_announced(@notices, base, earlier)
          == percent_announced(@notices[..at], base, earlier)
      } else {
        earlier > Int(day) or percent <= percent_announced(@notices, base, earlier)
      }
    }

    first_day = expected_since.plus(@rules.notice_days)
    if notice.percent < percent or first_day <= day + 1 { return max(day + 1, first_day) }
    expected_since = notice.told_on
  }

  // Until its first notice, a shop has always expected the first base.
  if percent <= @rules.base_percent { return day + 1 }
  max(day + 1, expected_since.plus(@rules.notice_days))
}

table change_between(was_raised: Bool, is_raised: Bool, direction: Int) -> Change {
  false | true  | _ => :starts
  true  | false | _ => :ends
  _     | _     | 0 => :continues
  _     | _     | 1 => :grows
  _     | _     | _ => :shrinks
}
