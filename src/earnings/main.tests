// The command's options, the files that it reads, and its JSON.
import earnings { Balance, Schedule, Statement }
import server/scenarios { CommandResult }
import ./command { example_history, failure, printed_on, run_on, run_with }
import ./payouts { half_held, mondays, overpaid, repaid, returned }
import ../samples { example_rules, with_base }

// The options.

test "a statement can be for one shop, on another day" with scenarios {
  output = run_with("rules.json history.csv --shop oak-loom --as-of 2026-11-05 --json").stdout
  expect json.decode<Statement>(output).balance.sold == 280
}

test "no statement is printed without its date" with scenarios {
  result = run_with("rules.json history.csv")
  expect result.stdout == "" and result.stderr.contains("--as-of") and result.exit_code == 2
}

test "a date that's out of range, or a shop that isn't there, is reported" with scenarios {
  expect run_with("rules.json history.csv --as-of 9000-01-01").exit_code == 2
  expect run_with("rules.json history.csv --as-of 2027-01-01 --shop elm")
    == failure(1, "elm has no orders by that date")
}

const elm_and_oak: List<Text> = ["2026-03-01,elm,a,ordered,100,,", "2026-03-01,oak,a,ordered,80,,"]

test "a second --shop or --as-of is a wrong option" with scenarios {
  (options, name) = each(
    ("--shop elm --shop oak", "--shop"),
    ("--shop=oak --json --shop oak", "--shop"),
    ("--as-of 2026-03-20", "--as-of"),
  )
  result = run_on("2026-03-02", elm_and_oak, options: options)
  expect result.exit_code == 2 and result.stdout == "" and result.stderr.contains(name)
}

test "one --shop is enough, and a flag that's repeated loses nothing" with scenarios {
  flag = each("--orders", "--json")
  once = printed_on("2026-03-02", elm_and_oak, options: "--shop oak {flag}")
  expect once.contains("oak") and not once.contains("elm")
  expect printed_on("2026-03-02", elm_and_oak, options: "--shop oak {flag} {flag}") == once
}

test "a mistyped year doesn't make another shop's orders late" with scenarios {
  rows: List<Text> = [
    "2026-03-01,oak,a,ordered,80,,2026-05-01",
    "2026-03-01,oak,b,ordered,80,,2026-05-01",
    "2062-03-02,elm,a,ordered,50,,",
  ]
  output = run_with("rules.json - --orders" + each("", " --as-of 2026-03-02"), rows).stdout
  expect not output.contains("late") and not output.contains("elm")
}

// Each choice of options is tried, so that none can take its default from other shops' rows.
test "another shop's order, on any date, changes nothing that a shop is shown" (day: HistoryDay)
    with scenarios {
  arguments = "rules.json - --shop oak-loom"
    + each("", " --as-of 2026-12-14")
    + each("", " --orders", " --json")
  rows = example_history.utf8_lossy().lines()[1..].map(line => Text(line))
  expect run_with(arguments, rows + ["{day},elm,rug-1,ordered,5000,,"]) == run_with(arguments, rows)
}

// The files.

test "input that can't be used is reported" with scenarios {
  expect run_with("rules.json history.csv --as-of 2027-01-01", rules_json: `{}`)
    == failure(1, `rules.json: "handling_days": is needed`)
  expect run_with(each("x history.csv", "rules.json x") + " --as-of 2027-01-01")
    == failure(2, `"x": no such file or folder`)
  expect run_with("rules.json latin1.csv --as-of 2027-01-01")
    == failure(1, "latin1.csv: it isn't UTF-8")
  expect run_on("2027-01-01", ["2027-01-01,elm,1,ordered,,,"])
    == failure(1, "-: line 2: an order needs an amount")
  expect run_on("2027-01-01", ["", "2027-01-01,elm,1,shipped,,,"])
    == failure(1, "-: line 3: elm: the shop has no order with that id by that date")
}

test "a history with no events has no statements" with scenarios {
  expect run_on("2027-01-01", []) == CommandResult {}
}

test "columns may be in any order, and others are ignored" with scenarios {
  result = run_with(
    "rules.json - --as-of 2026-03-01",
    ["EUR,ordered,a,elm,2026-03-01,,,100"],
    json.encode(with_base(10)),
    header: "currency,event,order,shop,date,promised,fee,amount",
  )
  expect result.stdout.starts_with(
    "elm, at the end of 2026-03-01\n  100.00 sold: 90.00 released, 10.00 held,"
  )
}

test "a space beside a name doesn't make a second shop or order" with scenarios {
  rows: List<Text> = [
    "2026-03-01,elm,a,ordered,50,,",
    "2026-03-01,elm ,b,ordered,80,5,",
    "2026-03-02,elm, a,refunded,10,,",
    "2026-03-02,elm,a,refunded,10,,",
  ]
  printed = printed_on("2026-03-02", rows, example_rules(), "--json")
  expect printed.lines().size == 1

  statement = json.decode<Statement>(printed)
  expect statement.shop == "elm"
  expect statement.balance == Balance {
    sold: 130,
    held: 0,
    released: 105,
    refunded: 20,
    fees: 5,
    available: 105,
    owed: 0,
    paid_out: 0,
    repaid: 0,
  }
}

// The JSON.

test "each shop's statement is a line of JSON" with scenarios {
  output = run_with("rules.json history.csv --as-of 2026-12-14 --json").stdout
  lines = output.lines()
  expect lines.map(line => json.decode<Statement>(line).shop) == ["fern-pottery", "oak-loom"]
  expect lines[0].contains(
    `"balance":{"sold":970.00,"held":191.67,"released":695.28,"refunded":20.00,"fees":63.05,`
      + `"available":0.00,"owed":0.00,"paid_out":695.28,"repaid":0.00}`
  )
}

test "the JSON has arrivals and expected payouts only with a schedule" with scenarios {
  rows = overpaid + returned + repaid
  payout = `"payouts":[{"id":"p1","day":"2026-03-02","amount":80.00,`
  rest = `"returned_on":"2026-03-03"}],"repayments":[{"id":"r1","day":"2026-03-03","amount":40.00}]`
  expect printed_on("2026-03-03", rows, half_held(none), "--json").ends_with(payout + rest + "}\n")

  scheduled = half_held(Schedule { ..mondays, minimum: 60 })
  expect printed_on("2026-03-03", rows, scheduled, "--json").ends_with(
    payout
      + `"arrives_on":"2026-03-04",`
      + rest
      + `,"expected_payouts":[{"day":"2026-03-09","amount":90.00,"arrives_on":"2026-03-11"}]`
      + `,"left_over":50.00}`
      + "\n"
  )
}
