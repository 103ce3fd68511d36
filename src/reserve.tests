import ./samples { example_rules, with_base }

// Reviews days 0 to 39, with each cause seen on the days that are listed.
fn reviewed(growth_days: [Int], late_days: [Int], rules: Rules = example_rules()) -> Reserve {
  var reserve = Reserve(rules)
  for day in 0..40 {
    growth: Surge? = if growth_days.has(day) {
      :above_usual(Growth { days: 7, sold: 9, usual: 1 })
    } else {
      none
    }

    standing: Standing = if late_days.has(day) {
      :too_late(Lateness { days: 14, due: 2, late: 2 })
    } else {
      :under_limit
    }

    reserve.review(Day(day), growth, standing)
  }

  reserve
}

fn Reserve.story(self) -> Text {
  @notices
    .map(it => "{Int(it.told_on)}: {it.change.name} {it.percent} from {Int(it.applies_from)}")
    .join("\n")
}

test "a reserve starts, grows, shrinks and ends" {
  reserve = reviewed([1, 2, 3], [5, 11])
  expect reserve.story() == """
    1: starts 20.00 from 3
    5: grows 50.00 from 7
    10: shrinks 30.00 from 11
    18: ends 0.00 from 19
    """
  expect reserve.percent_on(each(0, 1, 2, 19)) == 0
  expect reserve.percent_on(3) == 20 and reserve.percent_on(6) == 20
  expect reserve.percent_on(7) == 50 and reserve.percent_on(18) == 30
}

test "a fall doesn't bring a waiting rise forward" {
  reserve = reviewed([0], [6], Rules { ..example_rules(), notice_days: 5 })
  expect reserve.notices[2].change == :shrinks and reserve.notices[2].told_on == 7
  expect reserve.percent_on(10) == 20 and reserve.percent_on(11) == 30
}

test "a fall takes the date of the first waiting rise that's at least as high" {
  reserve = reviewed([5, 11], [0], Rules { ..example_rules(), notice_days: 10 })
  expect reserve.story() == """
    0: starts 30.00 from 10
    5: grows 50.00 from 15
    7: shrinks 20.00 from 10
    18: ends 0.00 from 19
    """
  expect reserve.percent_on(9) == 0 and reserve.percent_on(Day(each(10..19))) == 20
}

test "a fall below what sales hold doesn't wait for a rise" {
  reserve = reviewed([11, 12], [0, 6], Rules { ..example_rules(), notice_days: 10 })
  expect reserve.percent_on(13) == 30 and reserve.percent_on(14) == 20
}

test "a reserve that ends before its date never applies" {
  reserve = reviewed([0], [], Rules { ..example_rules(), notice_days: 20, base_percent: 5 })
  expect reserve.notices.size == 2 and reserve.percent_on(Day(each(0..40))) == 5
}

test "a reserve's end doesn't wait for the date of a rise that was called off" {
  reserve = reviewed([19], [0, 7, 14, 21], Rules { ..example_rules(), notice_days: 15 })
  expect reserve.story() == """
    0: starts 30.00 from 15
    19: grows 50.00 from 34
    26: shrinks 30.00 from 27
    28: ends 0.00 from 29
    """
}

test "one notice covers a cause that goes as another comes" {
  var rules = example_rules()
  rules.growth.adds_percent = 30
  notice = reviewed([0], [7], rules).notices[1]
  expect notice.change == :continues and notice.percent == 30
  expect notice.reasons is [:growth_settled, :late_shipping(_)]
}

test "long overdue orders keep a reserve in force, but don't start one" {
  var reserve = Reserve(example_rules())
  for day in 0..40 {
    late = Standing.too_late(Lateness { days: 14, due: 2, late: 2 })
    reserve.review(Day(day), none, if day == 5 { late } else { :too_late_with_overdue })
  }

  expect reserve.story() == "5: starts 30.00 from 7"
}

test "a rise in the base waits for its notice period, even back to the first base" {
  rules = Rules { ..with_base(10, [(0, 25), (10, 4), (20, 10)]), notice_days: 5 }
  reserve = reviewed([], [], rules)
  expect reserve.story() == """
    0: grows 25.00 from 5
    10: shrinks 4.00 from 11
    20: grows 10.00 from 25
    """
  expect reserve.percent_on(4) == 10 and reserve.percent_on(5) == 25
  expect reserve.percent_on(24) == 4 and reserve.percent_on(25) == 10
}

test "a cause waits for its notice period, even if it leaves the reserve under the first base" {
  rules = Rules { ..with_base(50, [(0, 0)]), notice_days: 5 }
  expect reviewed([10], [], rules).story() == """
    0: shrinks 0.00 from 1
    10: starts 20.00 from 15
    17: ends 0.00 from 18
    """
}

test "a fall in the base calls off a rise that's waiting" {
  rules = Rules { ..with_base(10, [(0, 25), (2, 10)]), notice_days: 5 }
  reserve = reviewed([], [], rules)
  expect reserve.notices[1].applies_from == 3 and reserve.percent_on(Day(each(0..40))) == 10
}

test "a fall in the base doesn't bring a waiting rise forward" {
  rules = Rules { ..with_base(10, [(1, 4)]), notice_days: 5 }
  reserve = reviewed([0], [], rules)
  expect reserve.story() == """
    0: starts 30.00 from 5
    1: shrinks 24.00 from 5
    7: ends 4.00 from 8
    """
  expect reserve.percent_on(4) == 10
}

test "a reserve starts and ends with its causes, whichever way the base moves it that day" {
  rules = Rules { ..with_base(40, [(0, 0), (7, 50)]), notice_days: 5 }
  expect reviewed([0], [], rules).story() == """
    0: starts 20.00 from 1
    7: ends 50.00 from 12
    """
}

test "a reserve continues if a change of the base makes up for a cause" {
  rules = Rules { ..with_base(10, [(7, 30)]), notice_days: 5 }
  notice = reviewed([0], [3], rules).notices[2]
  expect notice.change == :continues and notice.percent == 60
  expect notice.reasons
    == [:growth_settled, :base_changed(ChangedBase { from_percent: 10, to_percent: 30 })]
}

test "a change to the base that's already in force does nothing" {
  rules = Rules { ..with_base(10, [(0, 10), (1, 25), (2, 25), (30, 25)]), notice_days: 5 }
  expect reviewed([], [], rules).story() == "1: grows 25.00 from 6"
}
