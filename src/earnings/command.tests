// Runs the real main on a simulated machine, for the tests in this folder. A history is always a
// list of rows, so the first is on line 2.
import earnings { Rules, Statement }
import json
import server/scenarios { CommandResult, run_command }
import ./main
import ../samples { example_rules_json, with_base }

pub const example_history: [u8] = embed "../../example/history.csv"
const latin1_history: [u8] = [0xe9]

// The rules are in rules.json, the example's history is in history.csv, and the rows are on
// standard input.
pub fn run_with(
  arguments: Str,
  rows: [Text] = [],
  rules_json: [u8] = example_rules_json,
  header: Str = "date,shop,order,event,amount,fee,promised",
) -> CommandResult {
  files = [
    ("rules.json", rules_json),
    ("history.csv", example_history),
    ("latin1.csv", latin1_history),
  ]
  var result = CommandResult {}
  scenarios.run(main.main, autostart: false, files: files, () => {
    result = run_command(arguments, input: header + "\n" + rows.join("\n"))
  })

  result
}

// The rules that the helpers below use unless they're given others.
const tenth_held = with_base(10)

pub fn run_on(
  as_of: Str,
  rows: [Text],
  rules: Rules = tenth_held,
  options: Str = "",
) -> CommandResult {
  run_with("rules.json - --as-of {as_of} {options}", rows, json.encode(rules))
}

pub fn failure(exit_code: u8, message: Str) -> CommandResult {
  CommandResult { exit_code, stderr: "earnings: {message}\n" }
}

// The rest expect that nothing is refused.

pub fn printed_on(as_of: Str, rows: [Text], rules: Rules = tenth_held, options: Str = "") -> Text {
  result = run_on(as_of, rows, rules, options)
  expect result.stderr == "" and result.exit_code == 0
  result.stdout
}

pub fn statement_on(as_of: Str, rows: [Text], rules: Rules = tenth_held) -> Statement {
  json.decode<Statement>(printed_on(as_of, rows, rules, "--json"))
}

pub const notices = "Reserve notices"
pub const outlook = "Notices to expect, if open orders ship in time and nothing more is sold"

// Returns the lines under that title in the printed statement, without their indents.
pub fn section_on(as_of: Str, title: Str, rows: [Text], rules: Rules = tenth_held) -> List<Text> {
  printed = printed_on(as_of, rows, rules)
  rest = printed.cut_text("\n{title}\n").1 else return []
  rest.cut_text("\n\n").0.lines().map(line => Text(line.trim()))
}
