// What becomes of the folder's old files, and of a run that can't save or print.
import server/scenarios { CommandResult, read_file, run_command, start_command, write_file }
import ../main { kitchens_and_baths, with_file, with_records }
import ../samples { cottage }

test "a second run replaces each shutoff, and points out those that it didn't" with scenarios {
  with_records(cottage + "apartment B C\npipe A B C", () => {
    expect run_command("in out").stderr == ""
    write_file("in", cottage + "stuck V\napartment c\npipe A c")
    expect run_command("in out").stderr == """
      risers: warning: shutoff-B.svg isn't from these records, and may be out of date
      risers: warning: shutoff-C.svg isn't from these records, and may be out of date
      risers: there's no shutoff for A, c

      """
    expect read_file("out/shutoff-A.svg") is some(picture) and not picture.contains("CLOSE")
    expect read_file("out/shutoff-B.svg") is not none
  })
}

test "only a full run warns of a feed's picture, and it leaves it there" with scenarios {
  with_records(kitchens_and_baths, () => {
    expect run_command("in out --only 2:bath").stderr == ""
    picture = read_file("out/shutoff-2-bath.svg")
    expect run_command("in out --only 3").stderr == ""
    result = run_command("in out")
    expect result.exit_code == 0 and read_file("out/shutoff-2-bath.svg") == picture
    expect result.stderr
      == "risers: warning: shutoff-2-bath.svg isn't from this run, and may be out of date\n"
  })
}

test "a picture never replaces the records" with scenarios {
  picture = each("building.svg", "shutoff-A.svg")
  with_file("out/{picture}", cottage, () => {
    result = run_command("out/{picture} out")
    expect read_file("out/{picture}") == cottage
    expect result.exit_code == 3
    expect result.stderr == "risers: {picture} wasn't saved: it would replace the records\n"
  })
}

test "one job's picture never replaces the records" with scenarios {
  path = "out/shutoff-2-bath.svg"
  with_file(path, kitchens_and_baths, () => {
    result = run_command("{path} out --only 2:bath")
    expect result.exit_code == 3 and result.stdout.starts_with("Shutoff for feed 2:bath")
    expect read_file(path) == kitchens_and_baths
  })
}

test "a folder that can't be made exits with 3" with scenarios {
  with_records(cottage, () => {
    result = run_command("in in")
    expect result.exit_code == 3 and result.stdout == "" and read_file("in") == cottage
  })
}

// Once V is stuck, an old picture that says to close it is wrong.
test "a picture that can't be saved holds up no other, and no notice" with scenarios {
  long = "x".repeat(244)
  with_records(cottage, () => {
    expect run_command("in out").exit_code == 0
    write_file("in", "floor 1\napartment {long}\n{cottage}pipe S {long}\nstuck V")
    result = run_command("in out")
    expect read_file("out/shutoff-A.svg") is some(picture) and not picture.contains("CLOSE")
    expect result.stdout.contains("NO SHUTOFF for apartment A")
    expect result.stdout.contains("NO SHUTOFF for apartment {long}")
    expect result.exit_code == 3 and result.stderr == """
      risers: shutoff-{long}.svg wasn't saved: the path or the operation is invalid
      risers: there's no shutoff for {long}, A

      """
  })
}

test "on a full disk, each picture that's left as it was is named" with scenarios {
  with_records(cottage, () => {
    before = run_command("in out")
    picture = read_file("out/shutoff-A.svg")
    scenarios.set_disk_fault(:full)
    expect run_command("in out") == CommandResult {
      exit_code: 3,
      stdout: before.stdout,
      stderr: """
        risers: building.svg wasn't saved: the disk is full
        risers: shutoff-A.svg wasn't saved: the disk is full

        """,
    }

    expect read_file("out/shutoff-A.svg") == picture
  })
}

test "the pictures are saved even if nobody reads the notices" with scenarios {
  with_records(cottage, () => {
    process = start_command("in out")
    process.close_output()
    expect process.wait_for_exit(1m) == 3
    expect read_file("out/shutoff-A.svg") is not none
  })
}
