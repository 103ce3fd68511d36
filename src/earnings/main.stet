// The command that drives the library. Only this module reads files or prints.
import cli
import earnings { History, HistoryDay, Rules }
import io
import json
import system
import ./report

// Replays shops' orders into held and released earnings.
data Options {
  rules: cli.File,          // the marketplace's reserve rules, as JSON
  history: cli.FileOrDash,  // the shops' events, as CSV
  as_of: HistoryDay,        // report at the end of this day
  shop: Text?,              // show only this shop
  orders: Bool,             // also list each order, payout, return and repayment
  json: Bool,               // print each shop's whole statement as a line of JSON
}

Options is cli.Cli {
  rules as "RULES", history as "HISTORY", as_of as "--as-of DATE", shop as "--shop NAME"
}

// Each case holds the message for the user.
type Failure = refused(Text) | unreadable(Text)

fn read_rules(file: cli.File) -> Rules {
  source = io.read(file.path()) catch e { fail Failure.unreadable("{e}") }
  Rules.parse(source) catch e { fail Failure.refused("{file}: {e}") }
}

fn read_history(file: cli.FileOrDash) -> History {
  source = io.reader_or_stdin(file.path()).read_all() catch e { fail Failure.unreadable("{e}") }
  text = source.utf8() else fail Failure.refused("{file}: it isn't UTF-8")
  History.parse(text) catch e { fail Failure.refused("{file}: {e}") }
}

// Returns the exit code.
fn run(options: Options) -> u8 {
  rules = read_rules(options.rules)
  history = read_history(options.history)
  var outcome = earnings.replay(rules, history.events, options.as_of)
  if options.shop is some(name) {
    outcome.statements.retain(statement => statement.shop == name)
    outcome.refused.retain(refused => refused.shop == name)
    if outcome.statements.is_empty() and outcome.refused.is_empty() {
      fail Failure.refused("{name} has no orders by that date")
    }
  }

  for statement in outcome.statements {
    Console.print(
      if options.json { json.encode(statement) } else { report.text(statement, options.orders) }
    )
  }

  var exit_code: u8 = 0
  for refused in outcome.refused {
    place = "{options.history}: line {history.lines[refused.index]}"
    exit_code = report_error(1, "{place}: {refused.shop}: {refused.refusal.message}")
  }

  exit_code
}

fn report_error(exit_code: u8, message: Str) -> u8 {
  io.report(exit_code, "earnings: {system.unquoted_line(message)}")
}

fn main() -> u8 {
  options = cli.read<Options>("earnings", reject_repeats: true) catch e { return cli.report(e) }
  run(options) catch failure {
    match failure {
      :refused(message) => report_error(1, message)
      :unreadable(message) => report_error(2, message)
    }
  }
}
