// The notice and picture for one apartment or feed, with --only.
import server/scenarios { CommandResult, read_file, run_command }
import ../main {
  elm_yard, kitchens_and_baths, loose_end_warning, street_and_tank, unsupplied_bath, with_records,
}

test "one job's shutoff cuts a roof tank as well as the street" with scenarios {
  with_records(
    elm_yard + "floor 2 Roof\nsupply Tank\nvalve VT\npipe Tank VT B1\nstuck VA\n",
    () => {
      expect run_command("--only=#1 in out") == CommandResult {
        stdout: """
          Shutoff for apartment #1 (Floor 1)
            Close 3 valves: Main (Cellar), VB (Cellar), Cross (Floor 1)
            1 other apartment loses water: 2

          """,
      }
    },
  )
}

test "a bath repair leaves the kitchens alone" with scenarios {
  with_records(kitchens_and_baths, () => {
    expect run_command("in out --only 2:BATH") == CommandResult {
      stdout: """
        Shutoff for feed 2:bath (Floor 2)
          Close 1 valve: VB2 (Floor 2)
          No other apartment loses water.

        """,
    }

    expect read_file("out/shutoff-2-bath.svg")?.count("'apartment chosen'") == 1
    expect read_file("out/building.svg") is none and read_file("out/shutoff-2.svg") is none
  })
}

test "a feed's notice says what else is off in its apartment" with scenarios {
  with_records(street_and_tank, () => {
    expect run_command("in out --only 1:kitchen") == CommandResult {
      stdout: """
        Shutoff for feed 1:kitchen (Floor 0)
          Close 1 valve: Main (Floor 0)
          Also off in apartment 1: bath, hot
          2 other apartments lose water: 3, 4
          1 other apartment loses some water: 2 (kitchen, hot)

        """,
    }

    expect run_command("in out --only 3:bath").stdout
      .ends_with("  Also off in apartment 3: kitchen\n  No other apartment loses water.\n")
  })
}

test "a feed with no supply isn't kept, and only fails a job that's for it" with scenarios {
  warning = loose_end_warning("VX (Floor 0)")
  with_records(unsupplied_bath, () => {
    expect run_command("in out --only 4") == CommandResult {
      stdout: """
        Shutoff for apartment 4 (Floor 0)
          Close 1 valve: Main (Floor 0)
          1 other apartment loses water: 5

        """,
      stderr: warning,
    }

    expect run_command("in out --only 5").exit_code == 1
    expect run_command("in out --only 5:kitchen").exit_code == 0
    expect run_command("in out --only 5:bath") == CommandResult {
      exit_code: 1,
      stdout: """
        NO SHUTOFF for feed 5:bath (Floor 0)
          The records show no pipe from a supply to it. Don't assume that it's dry.

        """,
      stderr: "{warning}risers: there's no shutoff for 5:bath\n",
    }
  })
}
