// These tests run the real main on a simulated machine.
import server/scenarios { CommandResult, run_command }

const example_rules: Str = embed "../example/rules.json"

fn with_tool(scene: fn()) {
  files = [("rules.json", example_rules), ("empty.json", `{}`)]
  scenarios.run(main, autostart: false, files: files.map(x => (x.0, x.1.bytes)), scene)
}

test "rules that can't be used are reported" with scenarios {
  with_tool(() => {
    expect run_command("rules.json") == CommandResult {}
    expect run_command("empty.json") == CommandResult {
      exit_code: 1,
      stderr: "earnings: empty.json: \"handling_days\": is needed\n",
    }

    expect run_command("x")
      == CommandResult { exit_code: 2, stderr: "earnings: \"x\": no such file or folder\n" }
  })
}
