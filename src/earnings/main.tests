// These tests run the real main on a simulated machine.
import earnings { Balance, Schedule, Statement }
import server/scenarios { CommandResult, run_command }

const example_rules: [u8] = embed "../../example/rules.json"
const example_history: [u8] = embed "../../example/history.csv"
const example_statement: Str = embed "../../example/statement.txt"
const latin1_history: [u8] = [0xe9]
const header = "date,shop,order,event,amount,fee,promised\n"

fn with_tool(scene: fn()) { with_rules(example_rules, scene) }

fn with_rules(rules: [u8], scene: fn()) {
  files = [
    ("rules.json", rules),
    ("history.csv", example_history),
    ("empty.json", `{}`.bytes),
    ("latin1.csv", latin1_history),
  ]
  scenarios.run(main, autostart: false, files: files, scene)
}

fn run_on(as_of: Str, arguments: Str, input: Str = "") -> CommandResult {
  run_command("{arguments} --as-of {as_of}", input: input)
}

fn failure(exit_code: u8, message: Str) -> CommandResult {
  CommandResult { exit_code, stderr: "earnings: {message}\n" }
}

test "the example is put into words" with scenarios {
  with_tool(() => {
    expect run_on("2026-12-14", "rules.json history.csv --orders")
      == CommandResult { stdout: example_statement }
    expect not run_on("2026-12-14", "rules.json history.csv").stdout.contains("Orders")
  })
}

test "names can't send control characters to the terminal" with scenarios {
  with_tool(() => {
    output = run_on(
      "2027-01-01",
      "rules.json - --orders",
      input: header + "2027-01-01,a\u{1b},b\u{1b},ordered,5,,",
    ).stdout
    expect output.count("\u{fffd}") == 2 and not output.contains("\u{1b}")
  })
}

test "each shop's statement is a line of JSON" with scenarios {
  with_tool(() => {
    lines =
      run_on("2026-12-14", "rules.json history.csv --json").stdout.lines().map(line => Text(line))
    expect lines.map(line => json.decode<Statement>(line).shop) == ["fern-pottery", "oak-loom"]
    expect lines[0].contains(
      `"balance":{"sold":970.00,"held":191.67,"released":695.28,"refunded":20.00,"fees":63.05,`
        + `"available":0.00,"owed":0.00,"paid_out":695.28,"repaid":0.00}`
    )
  })
}

test "a statement can be for one shop, on another day" with scenarios {
  with_tool(() => {
    output = run_command("rules.json history.csv --shop oak-loom --as-of 2026-11-05 --json").stdout
    expect json.decode<Statement>(output).balance.sold == 280
  })
}

test "a history with no events has no statements" with scenarios {
  with_tool(() => {
    expect run_on("2027-01-01", "rules.json -", input: header) == CommandResult {}
  })
}

test "input that can't be used is reported" with scenarios {
  with_tool(() => {
    expect run_on("2027-01-01", "empty.json history.csv")
      == failure(1, `empty.json: "handling_days": is needed`)
    expect run_on("2027-01-01", "x history.csv") == failure(2, `"x": no such file or folder`)
    expect run_on("2027-01-01", "rules.json x") == failure(2, `"x": no such file or folder`)
    expect run_on("2027-01-01", "rules.json latin1.csv") == failure(1, "latin1.csv: it isn't UTF-8")
    expect run_on("2027-01-01", "rules.json -", input: header + "2027-01-01,elm,1,ordered,,,")
      == failure(1, "-: line 2: an order needs an amount")
    expect run_on("2027-01-01", "rules.json history.csv --shop elm")
      == failure(1, "elm has no orders by that date")
    expect run_on("9000-01-01", "rules.json history.csv").exit_code == 2
    expect run_on("2027-01-01", "rules.json -", input: header + "\n2027-01-01,elm,1,shipped,,,")
      == failure(1, "-: line 3: elm: the shop has no order with that id by that date")
  })
}

test "no statement is printed without its date" with scenarios {
  with_tool(() => {
    result = run_command("rules.json history.csv")
    expect result.stdout == "" and result.stderr.contains("--as-of") and result.exit_code == 2
  })
}

test "a mistyped year doesn't make another shop's orders late" with scenarios {
  history = header + """
    2026-03-01,oak,a,ordered,80,,2026-05-01
    2026-03-01,oak,b,ordered,80,,2026-05-01
    2062-03-02,elm,a,ordered,50,,
    """
  with_tool(() => {
    output = run_command(
      each("rules.json - --orders", "rules.json - --orders --as-of 2026-03-02"),
      input: history,
    ).stdout
    expect not output.contains("late") and not output.contains("elm")
  })
}

// Each choice of options is tried, so that none can take its default from other shops' rows.
test "another shop's order, on any date, changes nothing that a shop is shown" (day: HistoryDay)
    with scenarios {
  command = "rules.json - --shop oak-loom"
    + each("", " --as-of 2026-12-14")
    + each("", " --orders", " --json")
  history = example_history.utf8_lossy()
  with_tool(() => {
    expect run_command(command, input: history + "{day},elm,rug-1,ordered,5000,,")
      == run_command(command, input: history)
  })
}

test "a space beside a name doesn't make a second shop or order" with scenarios {
  history = header + """
    2026-03-01,elm,a,ordered,50,,
    2026-03-01,elm ,b,ordered,80,5,
    2026-03-02,elm, a,refunded,10,,
    2026-03-02,elm,a,refunded,10,,
    """
  with_tool(() => {
    result = run_on("2026-03-02", "rules.json - --json", input: history)
    expect result.exit_code == 0 and result.stdout.lines().size == 1

    statement = json.decode<Statement>(result.stdout)
    expect statement.shop == "elm"
    expect statement.balance == Balance {
      sold: 130,
      held: 0,
      released: 105,
      refunded: 20,
      fees: 5,
      available: 105,
      owed: 0,
      paid_out: 0,
      repaid: 0,
    }
  })
}

// Half of each sale is held, and elm refunds an order on the day that she's paid for it.
const overpaid = header + """
  2026-03-01,elm,a,ordered,100,,
  2026-03-01,elm,a,shipped,,,
  2026-03-01,elm,b,ordered,60,,
  2026-03-02,elm,b,refunded,,,
  2026-03-02,elm,p1,paid_out,80,,
  """

const returned = "\n2026-03-03,elm,p1,payout_returned,,,"
const repaid = "\n2026-03-03,elm,r1,repaid,40,,"

const mondays = Schedule { weekdays: [:monday], minimum: 25, bank_days: 2 }

// Runs the command as of a Tuesday, with a base reserve of 50%.
fn run_half_held(history: Str, options: Str = "", payouts: Schedule? = mondays) -> CommandResult {
  var result = CommandResult {}
  with_rules(json.encode(Rules { ..Rules.parse(example_rules), base_percent: 50, payouts }), () => {
    result = run_on("2026-03-03", "rules.json -" + options, input: history)
  })

  result
}

test "every payout, return and repayment is listed with the orders, by date" with scenarios {
  history = overpaid + repaid + returned + "\n2026-02-27,elm,r0,repaid,5,,"
  expect run_half_held(history, " --orders").stdout.ends_with(
    """
      Payouts and repayments
        r0  2026-02-27   5.00  repaid
        p1  2026-03-02  80.00  paid out
        p1  2026-03-03  80.00  returned
        r1  2026-03-03  40.00  repaid
      """
      + "\n\n"
  )
}

test "a schedule shows what's available even with nothing to pay" with scenarios {
  history = header + "2026-03-01,elm,a,ordered,0,,"
  output = run_half_held(history, payouts: Schedule { ..mondays, minimum: 0 }).stdout
  expect output.contains("0.00 available,") and not output.contains("Payouts")
}

test "the JSON has arrivals and expected payouts only with a schedule" with scenarios {
  history = overpaid + returned + repaid
  payout = `"payouts":[{"id":"p1","day":"2026-03-02","amount":80.00,`
  rest = `"returned_on":"2026-03-03"}],"repayments":[{"id":"r1","day":"2026-03-03","amount":40.00}]`
  expect run_half_held(history, " --json", payouts: none).stdout.ends_with(payout + rest + "}\n")
  expect run_half_held(history, " --json", Schedule { ..mondays, minimum: 60 }).stdout.ends_with(
    payout
      + `"arrives_on":"2026-03-04",`
      + rest
      + `,"expected_payouts":[{"day":"2026-03-09","amount":90.00,"arrives_on":"2026-03-11"}]`
      + `,"left_over":50.00}`
      + "\n"
  )
}

// Runs the command with a base reserve of 10%.
fn run_tenth_held(as_of: Str, rows: [Text], options: Str = "") -> CommandResult {
  var result = CommandResult {}
  with_rules(example_rules.replace(`"base_percent": 0`, `"base_percent": 10`), () => {
    result = run_on(as_of, "rules.json -" + options, input: header + rows.join("\n"))
  })

  result
}

const elm_and_oak: List<Text> = ["2026-03-01,elm,a,ordered,100,,", "2026-03-01,oak,a,ordered,80,,"]

test "a second --shop or --as-of is a wrong option" with scenarios {
  (options, name) = each(
    (" --shop elm --shop oak", "--shop"),
    (" --shop=oak --json --shop oak", "--shop"),
    (" --as-of 2026-03-20", "--as-of"),
  )
  result = run_tenth_held("2026-03-02", elm_and_oak, options)
  expect result.exit_code == 2 and result.stdout == "" and result.stderr.contains(name)
}

test "one --shop is enough, and a flag that's repeated loses nothing" with scenarios {
  flag = each(" --orders", " --json")
  once = run_tenth_held("2026-03-02", elm_and_oak, " --shop oak" + flag)
  expect once.exit_code == 0 and once.stdout.contains("oak") and not once.stdout.contains("elm")
  expect run_tenth_held("2026-03-02", elm_and_oak, " --shop oak" + flag + flag) == once
}

test "columns may be in any order, and others are ignored" with scenarios {
  history = "currency,event,order,shop,date,promised,fee,amount\nEUR,ordered,a,elm,2026-03-01,,,100"
  with_rules(example_rules.replace(`"base_percent": 0`, `"base_percent": 10`), () => {
    expect run_on("2026-03-01", "rules.json -", input: history).stdout
      .starts_with("elm, at the end of 2026-03-01\n  100.00 sold: 90.00 released, 10.00 held,")
  })
}
