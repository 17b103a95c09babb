// The names that the pictures are saved under.
import server/scenarios { CommandResult, read_file, run_command, write_file }
import ../main { clash_warning, leftover_warning, with_file, with_records }

// Records in which the valve VA leads to `first`, and VB to `second`.
fn two_branches(apartments: Str, first: Str, second: Str) -> Text {
  """
    floor 0
    supply Street
    valve Main
    junction J0
    floor 1
    junction J1
    valve VA VB
    apartment {apartments}
    pipe Street Main J0 J1 VA {first}
    pipe J1 VB {second}

    """
}

const two_branches_heading = "Building\nRiser 1 (Floor 0 to Floor 1): J0, J1\n"

fn branch_notice(job: Str, valve: Str) -> Text {
  """
    Shutoff for {job} (Floor 1)
      Close 1 valve: {valve} (Floor 1)
      No other apartment loses water.

    """
}

fn two_branches_report(first: Str, second: Str) -> Text {
  notices = [branch_notice("apartment {first}", "VA"), branch_notice("apartment {second}", "VB")]
  "{two_branches_heading}\n{notices.join("\n")}"
}

test "a file's name is spelled as in the records, however the job was typed" with scenarios {
  with_records(two_branches("3/2", "3/2:Küche", "3/2:Bad") + "feeds 3/2 Küche Bad", () => {
    expect run_command("in out --only 3/2:KÜCHE")
      == CommandResult { stdout: branch_notice("feed 3/2:Küche", "VA") }
    expect run_command("in out") == CommandResult {
      stdout: """
        {two_branches_heading}
        Shutoff for apartment 3/2 (Floor 1)
          Close 2 valves: VA (Floor 1), VB (Floor 1)
          No other apartment loses water.

        """,
      stderr: leftover_warning("\"shutoff-3-2-Küche.svg\"", "this run"),
    }
  })
}

test "a job isn't found by its file's spelling" with scenarios {
  with_records(two_branches("4", "4:kitchen", "4:bath") + "feeds 4 kitchen bath", () => {
    stderr = "risers: there's no apartment or feed called 4-bath\n"
    expect run_command("in out --only 4-bath") == CommandResult { exit_code: 2, stderr }
  })
}

test "an error gives a picture's plain name" with scenarios {
  (path, text) = ("out/shutoff-5-A.svg", two_branches("5°A #12", "5°A", "#12"))
  with_file(path, text, () => {
    expect run_command("{path} out --only 5°a") == CommandResult {
      exit_code: 3,
      stdout: branch_notice("apartment 5°A", "VA"),
      stderr: "risers: shutoff-5-A.svg wasn't saved: it would replace the records\n",
    }

    expect read_file(path) == text
  })
}

test "apartments whose plain names clash get their own files, with --only too" with scenarios {
  with_records(two_branches("2/1 2-1", "2/1", "2-1"), () => {
    expect run_command("in out") == CommandResult {
      stdout: two_branches_report("2/1", "2-1"),
      stderr: clash_warning("2/1 has shutoff-2-1~2f.svg, 2-1 has shutoff-2-1.svg"),
    }

    for (name, file) in [("2/1", "shutoff-2-1~2f.svg"), ("2-1", "shutoff-2-1.svg")] {
      picture = read_file("out/{file}") else panic("no picture for {name}")
      expect picture.contains("Shutoff for apartment {name} ")
      expect run_command("in job --only {name}").exit_code == 0
      expect read_file("job/{file}") == picture
    }
  })
}

test "a feed's picture never replaces an apartment's" with scenarios {
  text = two_branches("4 4-bath", "4:kitchen 4:bath", "4-bath") + "feeds 4 kitchen bath"
  with_records(text, () => {
    expect run_command("in out").exit_code == 0
    expect run_command("in out --only 4:bath").exit_code == 0
    expect read_file("out/shutoff-4-bath.svg")?.contains("for apartment 4-bath") == true
    expect read_file("out/shutoff-4-bath~3a.svg")?.contains("for feed 4:bath") == true
    expect run_command("in out").stderr
      == clash_warning("4-bath has shutoff-4-bath.svg, 4:bath has shutoff-4-bath~3a.svg")
        + leftover_warning("\"shutoff-4-bath~3a.svg\"", "this run")
  })
}

test "a picture under an old name is left there, and warned of like any leftover" with scenarios {
  with_records(two_branches("2/1 33", "2/1", "33"), () => {
    write_file("out/shutoff-2%2F1.svg", "<svg/>\n")
    write_file("next", two_branches("7½ 33", "7½", "33"))
    stdout = two_branches_report("2/1", "33")
    old_name = leftover_warning("\"shutoff-2%2F1.svg\"")
    expect run_command("in out") == CommandResult { stdout, stderr: old_name }
    expect run_command("next out") == CommandResult {
      stdout: two_branches_report("7½", "33"),
      stderr: old_name + leftover_warning("shutoff-2-1.svg"),
    }

    expect run_command("in out")
      == CommandResult { stdout, stderr: old_name + leftover_warning("\"shutoff-7½.svg\"") }
    expect read_file("out/shutoff-2%2F1.svg") == "<svg/>\n"
  })
}
