// The command that drives the library. Only this module reads files or prints.
import cli
import io
import system
import ./rules { Rules }

// Checks a marketplace's reserve rules.
data Options {
  rules: cli.File,  // the marketplace's reserve rules, as JSON
}

Options is cli.Cli { rules as "RULES" }

// Each case holds the message for the user.
type Failure = refused(Text) | unreadable(Text)

fn read_rules(file: cli.File) -> Rules {
  source = io.read(file.path()) catch e { fail Failure.unreadable("{e}") }
  Rules.parse(source) catch e { fail Failure.refused("{file}: {e}") }
}

fn run(options: Options) { _ = read_rules(options.rules) }

fn report_error(exit_code: u8, message: Str) -> u8 {
  io.report(exit_code, "earnings: {system.unquoted_line(message)}")
}

fn main() -> u8 {
  options = cli.read<Options>("earnings") catch e { return cli.report(e) }
  run(options) catch failure {
    return match failure {
      :refused(message) => report_error(1, message)
      :unreadable(message) => report_error(2, message)
    }
  }

  0
}
