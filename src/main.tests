// These tests run the real main on a simulated machine.
import server/scenarios { CommandResult, run_command }

const cottage = "building Cottage\nfloor 0\nsupply S\nvalve V\napartment A\npipe S V A\n"

fn with_records(text: Str, scene: fn()) {
  scenarios.run(main, autostart: false, files: [("in", text)], scene)
}

test "good records are accepted" with scenarios {
  with_records(cottage, () => {
    expect run_command("in") == CommandResult { stdout: "Cottage: 1 apartment\n" }
  })
}

test "bad or missing records exit with 2" with scenarios {
  with_records(cottage + "stuck W", () => {
    expect run_command("in")
      == CommandResult { exit_code: 2, stderr: "risers: line 7: no floor has a part called W\n" }
    expect run_command("x")
      == CommandResult { exit_code: 2, stderr: "risers: \"x\": no such file or folder\n" }
  })
}
