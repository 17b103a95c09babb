// The runs that exit with 2, for their records or for the job that they ask for.
import server/scenarios { CommandResult, read_file, run_command, write_file }
import ../main { flat_with_feeds, maple_house, unsupplied_bath, with_records }
import ../samples { cottage }

fn expect_refusal(text: Str, message: Str) {
  with_records(text, () => {
    expect run_command("in out") == CommandResult { exit_code: 2, stderr: "risers: {message}\n" }
  })
}

test "bad or missing records exit with 2" with scenarios {
  with_records(cottage + "stuck W", () => {
    expect run_command("in out")
      == CommandResult { exit_code: 2, stderr: "risers: line 6: no floor has a part called W\n" }
    expect run_command("x out")
      == CommandResult { exit_code: 2, stderr: "risers: \"x\": no such file or folder\n" }
  })
}

test "a valve with three pipes is refused" with scenarios {
  expect_refusal(
    "floor 0\nsupply Street\nvalve Main\napartment 1 2\npipe Street Main 1\npipe Main 2\n",
    "line 3: valve Main has more than two pipes, so add a junction on the side where they branch",
  )
}

test "a pipe to an apartment with feeds is refused" with scenarios {
  expect_refusal(
    flat_with_feeds.replace("VK VB", "VK VB VX") + "pipe Street VX 4",
    "line 8: apartment 4 has separate feeds, so a pipe has to name one",
  )
}

test "an apartment with feeds can't be stuck" with scenarios {
  expect_refusal(flat_with_feeds + "stuck 4\n", "line 8: 4 isn't a valve, so it can't be stuck")
}

test "a feed with no pipe, or whose name is taken, is refused at its feeds line" with scenarios {
  (text, problem) = each(
    (flat_with_feeds.replace("VB 4:bath", "VB"), "no pipe leads to the feed called 4:bath"),
    (flat_with_feeds + "junction 4:Bath\n", "there's already a part called 4:bath"),
  )
  expect_refusal(text, "line 5: {problem}")
}

test "a job has to be an apartment or a feed" with scenarios {
  with_records(unsupplied_bath, () => {
    for name in ["Main", "6", "bath", "4:bath", "5:"] {
      stderr = "risers: there's no apartment or feed called {name}\n"
      expect run_command("in out --only {name}") == CommandResult { exit_code: 2, stderr }
    }
  })
}

test "a second job is refused, however it's written" with scenarios {
  command = each(
    "in out --only 2:kitchen --only 2:bath",
    "in out --only=1 --only 1",
    "--only 2:kitchen in --only=1 out --only=2:bath",
  )
  with_records(maple_house, () => {
    result = run_command(command)
    expect result.exit_code == 2 and result.stdout == ""
    expect result.stderr.starts_with("risers: --only was given twice")
    for stem in ["1", "2-kitchen", "2-bath"] { expect read_file("out/shutoff-{stem}.svg") is none }
  })
}

test "an error escapes what was typed, and is whole however long it is" with scenarios {
  with_records(cottage + "stuck {"x".repeat(2000)}", () => {
    expect run_command("in out").stderr
      == "risers: line 6: no floor has a part called {"x".repeat(2000)}\n"
    write_file("in", cottage)
    expect run_command("in out --only \u{1b}c").stderr
      == "risers: there's no apartment or feed called \\x1bc\n"
  })
}
