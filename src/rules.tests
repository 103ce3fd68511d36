const example: [u8] = embed "../example/rules.json"

// Returns what's wrong with the example once some of its text is replaced.
fn complaint(text: Str, replacement: Str) -> Text {
  _ = Rules.parse(example.replace(text, replacement)) catch e { return "{e}" }
  "nothing"
}

test "the example is read" {
  rules = Rules.parse(example)
  expect rules.growth.adds_percent == 20 and rules.release.days_after_shipping == 14
}

test "the optional growth settings may be left out" {
  settings = ",\n    \"min_orders\": 2,\n    \"new_shop_sales\": 1000"
  rule = Rules.parse(example.replace(settings, "")).growth
  expect rule.min_orders == 1 and rule.new_shop_sales is none
}

test "rules that make no sense are refused" {
  expect complaint(`"base_percent": 0`, `"base_percent": 50`) == "nothing"
  expect complaint(`"base_percent": 0`, `"base_percent": 50.01`).contains("at most 100")
  expect complaint(`"notice_days": 2`, `"notice_days": 0`).contains("notice_days")
  expect complaint(`"baseline_days": 28`, `"baseline_days": 6`).contains("at least window_days")
  expect complaint("2,\n    \"new_shop", each("0", "1.5") + `, "new_shop`).contains("min_orders")
  expect complaint("1000", each("-1", "0.001")).contains("new_shop_sales")
  expect complaint("base_percent", "base_precent").contains("base_precent")
}

test "the schedule may be left out" {
  expect Rules.parse(example).payouts == Schedule { weekdays: [:monday], minimum: 25, bank_days: 2 }

  schedule = ",\n  " + `"payouts": { "weekdays": ["monday"], "minimum": 25, "bank_days": 2 }`
  expect Rules.parse(example.replace(schedule, "")).payouts is none
}

test "a schedule needs all of its rules, and a real weekday" {
  expect complaint(`"monday"`, `"sunday", "friday"`) == "nothing"
  expect complaint(`"monday"`, each("", `"mon"`)).contains("payouts.weekdays")
  expect complaint(`"weekdays": ["monday"],`, "").contains("payouts.weekdays")
  expect complaint(`"minimum": 25,`, each("", `"minimum": -1,`)).contains("payouts.minimum")
  expect complaint(`, "bank_days": 2`, `, "bank_days": 0`) == "nothing"
  expect complaint(`, "bank_days": 2`, each("", `, "bank_days": -1`)).contains("payouts.bank_days")
}

fn with_changes(changes: Str) -> Text { `"base_changes": [` + changes + `], "base_percent"` }

fn complaint_about(changes: Str) -> Text { complaint(`"base_percent"`, with_changes(changes)) }

test "changes of the base are read, and may be left out" {
  changes = `{ "date": "1970-01-01", "percent": 4.5 }, { "date": "8999-12-31", "percent": 50 }`
  expect Rules.parse(example.replace(`"base_percent"`, with_changes(changes))).base_changes
    == [BaseChange { date: 0, percent: 4.5 }, BaseChange { date: 2_567_654, percent: 50 }]
  expect Rules.parse(example.replace(`"base_percent"`, with_changes(""))) == Rules.parse(example)
}

test "a change needs a date in the history's range, and a percent that leaves room for the causes" {
  change = `{ "date": "2026-03-10", "percent": 4 }`
  expect complaint_about(change) == "nothing"
  expect complaint_about(`{ "percent": 4 }`).contains("base_changes[0].date")
  expect complaint_about(`{ "date": "2026-03-10" }`).contains("base_changes[0].percent")

  bad_date = each("2026-02-30", "1969-12-31", "9000-01-01")
  expect complaint_about(change.replace("2026-03-10", bad_date)).contains("base_changes[0].date")
  expect complaint_about(change.replace("4", "-1")).contains("base_changes[0].percent")
  expect complaint_about(change.replace("4", "50.01")).contains("at most 100")
}

test "changes have to be in order of date, with at most one on a day" {
  first = `{ "date": "2026-03-10", "percent": 4 }`
  expect complaint_about("{first}, {first.replace("03-10", "03-11")}") == "nothing"
  expect complaint_about("{first}, {first.replace("03-10", each("03-10", "03-09"))}")
    .contains("strictly increasing")
}
