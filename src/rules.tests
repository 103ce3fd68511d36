const example: [u8] = embed "../example/rules.json"

// Returns what's wrong with the example once some of its text is replaced.
fn complaint(text: Str, replacement: Str) -> Text {
  _ = Rules.parse(example.replace(text, replacement)) catch e { return "{e}" }
  "nothing"
}

test "the example is read" {
  rules = Rules.parse(example)
  expect rules.growth.adds_percent == 20 and rules.release.days_after_shipping == 14
}

test "the optional growth settings may be left out" {
  settings = ",\n    \"min_orders\": 2,\n    \"new_shop_sales\": 1000"
  rule = Rules.parse(example.replace(settings, "")).growth
  expect rule.min_orders == 1 and rule.new_shop_sales is none
}

test "rules that make no sense are refused" {
  expect complaint(`"base_percent": 0`, `"base_percent": 50`) == "nothing"
  expect complaint(`"base_percent": 0`, `"base_percent": 50.01`).contains("at most 100")
  expect complaint(`"notice_days": 2`, `"notice_days": 0`).contains("notice_days")
  expect complaint(`"baseline_days": 28`, `"baseline_days": 6`).contains("at least window_days")
  expect complaint("2,\n    \"new_shop", each("0", "1.5") + `, "new_shop`).contains("min_orders")
  expect complaint("1000", each("-1", "0.001")).contains("new_shop_sales")
  expect complaint("base_percent", "base_precent").contains("base_precent")
}

// The example's rules, with this schedule.
fn with_schedule(members: Str) -> List<u8> {
  example.replace(`"base_percent"`, `"payouts": {` + members + `}, "base_percent"`)
}

test "a schedule needs all of its rules, and a real weekday" {
  valid = `"weekdays": ["friday", "monday"], "minimum": 25, "bank_days": 0`
  expect Rules.parse(with_schedule(valid)).payouts
    == Schedule { weekdays: [:friday, :monday], minimum: 25, bank_days: 0 }

  (text, replacement, culprit) = each(
    (`"friday", "monday"`, "", "weekdays"),
    ("monday", "mon", "weekdays"),
    (`"weekdays": ["friday", "monday"],`, "", "weekdays"),
    (`"minimum": 25,`, "", "minimum"),
    ("25", "-1", "minimum"),
    (`, "bank_days": 0`, "", "bank_days"),
    (": 0", ": -1", "bank_days"),
  )
  message = {
    _ = Rules.parse(with_schedule(valid.replace(text, replacement)))
    Text("nothing")
  } catch e {
    "{e}"
  }

  expect message.contains("payouts.{culprit}")
}
