// These tests run the real main on a simulated machine.
import server/scenarios { CommandResult, run_command }

const cottage = "building Cottage\nfloor 0\nsupply S\nvalve V\napartment A\npipe S V A\n"

fn with_records(text: Str, scene: fn()) {
  scenarios.run(main, autostart: false, files: [("in", text)], scene)
}

test "each apartment's notice is printed" with scenarios {
  with_records(cottage, () => {
    expect run_command("in") == CommandResult {
      stdout: """
        Cottage

        Shutoff for apartment A (Floor 0)
          Close 1 valve: V (Floor 0)
          No other apartment loses water.

        """,
    }
  })
}

test "an apartment with no shutoff exits with 1, after all the notices" with scenarios {
  with_records(cottage + "apartment B C\nvalve W\npipe B S W C", () => {
    result = run_command("in")
    expect result.exit_code == 1 and result.stderr == "risers: there's no shutoff for B\n"
    expect result.stdout.contains("Shutoff for apartment C")
  })
}

test "bad or missing records exit with 2" with scenarios {
  with_records(cottage + "stuck W", () => {
    expect run_command("in")
      == CommandResult { exit_code: 2, stderr: "risers: line 7: no floor has a part called W\n" }
    expect run_command("x")
      == CommandResult { exit_code: 2, stderr: "risers: \"x\": no such file or folder\n" }
  })
}
