// The tests in command/, with a file for each subject, run the real main on a simulated machine.
// These are the helpers and the records that several of them share.
import server/scenarios { CommandResult, read_file, run_command, start_command, write_file }
import ./samples { cottage }

pub fn with_file(path: Str, text: Str, scene: fn()) {
  scenarios.run(main, autostart: false, files: [(path, text)], scene)
}

pub fn with_records(text: Str, scene: fn()) { with_file("in", text, scene) }

pub fn expect_report(text: Str, exit_code: Int, report: Str) {
  with_records(text, () => {
    result = run_command("in out")
    expect result.exit_code == exit_code and result.stdout == report
  })
}

pub fn loose_end_warning(place: Str) -> Text {
  "risers: warning: a pipe may be missing at {place}, which has only one\n"
}

pub fn clash_warning(files: Str) -> Text {
  "risers: warning: file names clash, so check old links: {files}\n"
}

pub fn leftover_warning(file: Str, origin: Str = "these records") -> Text {
  "risers: warning: {file} isn't from {origin}, and may be out of date\n"
}

pub const maple_house: Str = embed "../examples/maple-house.txt"

pub const elm_yard = """
  building Elm Yard # surveyed in May
  floor -1 Cellar
  supply Street
  valve Main VA VB
  junction HA HB
  floor 1
  junction A1 B1
  valve V1 V2 V3 Cross
  apartment #1 2 3
  # The risers are cross-connected.
  pipe street MAIN HA HB
  pipe HA VA A1 V1 #1
  pipe A1 V2 2
  pipe HB VB B1 V3 3
  pipe A1 Cross B1
  stuck v1

  """

pub const kitchens_and_baths = """
  floor 0
  supply Street
  valve Main VK VB
  junction HK HB
  floor 1
  junction K1 B1
  valve VK1 VB1
  apartment 1
  floor 2
  junction K2 B2
  valve VK2 VB2
  apartment 2
  floor 3
  junction K3 B3
  valve VK3 VB3
  apartment 3
  feeds 1 kitchen bath
  feeds 2 kitchen bath
  feeds 3 kitchen bath
  pipe Street Main HK HB
  pipe HK VK K1 K2 K3
  pipe HB VB B1 B2 B3
  pipe K1 VK1 1:kitchen
  pipe K2 VK2 2:kitchen
  pipe K3 VK3 3:kitchen
  pipe B1 VB1 1:bath
  pipe B2 VB2 2:bath
  pipe B3 VB3 3:bath
  stuck VK2
  """

pub const street_and_tank = """
  feeds 1 kitchen bath hot
  floor 0
  supply Street Tank
  valve Main VT V1 V2 V3 V4
  junction J T
  apartment 1 2 3 4
  feeds 2 kitchen hot bath
  feeds 3 kitchen bath
  pipe Street Main J
  pipe Tank VT T
  pipe J 1:kitchen
  pipe J V1 1:bath
  pipe J 1:hot
  pipe J V2 2:hot 2:kitchen
  pipe T 2:bath
  pipe J V3 3:kitchen
  pipe J V4 4
  pipe 3:kitchen 3:bath
  """

pub const unsupplied_bath = """
  floor 0
  supply Street
  valve Main VX
  junction J
  apartment 4 5
  feeds 5 kitchen bath
  pipe Street Main J 4
  pipe J 5:kitchen
  pipe VX 5:bath
  """

pub const flat_with_feeds = """
  floor 0
  supply Street
  valve VK VB
  apartment 4
  feeds 4 kitchen bath
  pipe Street VK 4:kitchen
  pipe Street VB 4:bath

  """

test "a folder that can't be made exits with 3" with scenarios {
  with_records(cottage, () => {
    result = run_command("in in")
    expect result.exit_code == 3 and result.stdout == "" and read_file("in") == cottage
  })
}

test "the pictures are saved even if nobody reads the notices" with scenarios {
  with_records(cottage, () => {
    process = start_command("in out")
    process.close_output()
    expect process.wait_for_exit(1m) == 3
    expect read_file("out/shutoff-A.svg") is not none
  })
}

test "a second run replaces each shutoff, and points out those that it didn't" with scenarios {
  with_records(cottage + "apartment B C\npipe A B C", () => {
    expect run_command("in out").stderr == ""
    write_file("in", cottage + "stuck V\napartment c\npipe A c")
    expect run_command("in out").stderr == """
      risers: warning: shutoff-B.svg isn't from these records, and may be out of date
      risers: warning: shutoff-C.svg isn't from these records, and may be out of date
      risers: there's no shutoff for A, c

      """
    expect read_file("out/shutoff-A.svg") is some(picture) and not picture.contains("CLOSE")
    expect read_file("out/shutoff-B.svg") is not none
  })
}

test "a picture never replaces the records" with scenarios {
  picture = each("building.svg", "shutoff-A.svg")
  scenarios.run(main, autostart: false, files: [("out/{picture}", cottage)], () => {
    result = run_command("out/{picture} out")
    expect read_file("out/{picture}") == cottage
    expect result.exit_code == 3
    expect result.stderr == "risers: {picture} wasn't saved: it would replace the records\n"
  })
}

// Once V is stuck, an old picture that says to close it is wrong.
test "a picture that can't be saved holds up no other, and no notice" with scenarios {
  long = "x".repeat(244)
  with_records(cottage, () => {
    expect run_command("in out").exit_code == 0
    write_file("in", "floor 1\napartment {long}\n{cottage}pipe S {long}\nstuck V")
    result = run_command("in out")
    expect read_file("out/shutoff-A.svg") is some(picture) and not picture.contains("CLOSE")
    expect result.stdout.contains("NO SHUTOFF for apartment A")
    expect result.stdout.contains("NO SHUTOFF for apartment {long}")
    expect result.exit_code == 3 and result.stderr == """
      risers: shutoff-{long}.svg wasn't saved: the path or the operation is invalid
      risers: there's no shutoff for {long}, A

      """
  })
}

test "on a full disk, each picture that's left as it was is named" with scenarios {
  with_records(cottage, () => {
    before = run_command("in out")
    picture = read_file("out/shutoff-A.svg")
    scenarios.set_disk_fault(:full)
    expect run_command("in out") == CommandResult {
      exit_code: 3,
      stdout: before.stdout,
      stderr: """
        risers: building.svg wasn't saved: the disk is full
        risers: shutoff-A.svg wasn't saved: the disk is full

        """,
    }

    expect read_file("out/shutoff-A.svg") == picture
  })
}

test "only a full run warns of a feed's picture, and it leaves it there" with scenarios {
  with_records(kitchens_and_baths, () => {
    expect run_command("in out --only 2:bath").stderr == ""
    picture = read_file("out/shutoff-2-bath.svg")
    expect run_command("in out --only 3").stderr == ""
    result = run_command("in out")
    expect result.exit_code == 0 and read_file("out/shutoff-2-bath.svg") == picture
    expect result.stderr
      == "risers: warning: shutoff-2-bath.svg isn't from this run, and may be out of date\n"
  })
}

test "one job's picture never replaces the records" with scenarios {
  path = "out/shutoff-2-bath.svg"
  scenarios.run(main, autostart: false, files: [(path, kitchens_and_baths)], () => {
    result = run_command("{path} out --only 2:bath")
    expect result.exit_code == 3 and result.stdout.starts_with("Shutoff for feed 2:bath")
    expect read_file(path) == kitchens_and_baths
  })
}

// Records in which the valve VA leads to `first`, and VB to `second`.
fn two_branches(apartments: Str, first: Str, second: Str) -> Text {
  """
    floor 0
    supply Street
    valve Main
    junction J0
    floor 1
    junction J1
    valve VA VB
    apartment {apartments}
    pipe Street Main J0 J1 VA {first}
    pipe J1 VB {second}

    """
}

const two_branches_heading = "Building\nRiser 1 (Floor 0 to Floor 1): J0, J1\n"

fn branch_notice(job: Str, valve: Str) -> Text {
  """
    Shutoff for {job} (Floor 1)
      Close 1 valve: {valve} (Floor 1)
      No other apartment loses water.

    """
}

fn two_branches_report(first: Str, second: Str) -> Text {
  notices = [branch_notice("apartment {first}", "VA"), branch_notice("apartment {second}", "VB")]
  "{two_branches_heading}\n{notices.join("\n")}"
}

test "a picture under an old name is left there, and warned of like any leftover" with scenarios {
  with_records(two_branches("2/1 33", "2/1", "33"), () => {
    write_file("out/shutoff-2%2F1.svg", "<svg/>\n")
    write_file("next", two_branches("7½ 33", "7½", "33"))
    stdout = two_branches_report("2/1", "33")
    old_name = leftover_warning("\"shutoff-2%2F1.svg\"")
    expect run_command("in out") == CommandResult { stdout, stderr: old_name }
    expect run_command("next out") == CommandResult {
      stdout: two_branches_report("7½", "33"),
      stderr: old_name + leftover_warning("shutoff-2-1.svg"),
    }

    expect run_command("in out")
      == CommandResult { stdout, stderr: old_name + leftover_warning("\"shutoff-7½.svg\"") }
    expect read_file("out/shutoff-2%2F1.svg") == "<svg/>\n"
  })
}

test "a file's name is spelled as in the records, however the job was typed" with scenarios {
  with_records(two_branches("3/2", "3/2:Küche", "3/2:Bad") + "feeds 3/2 Küche Bad", () => {
    expect run_command("in out --only 3/2:KÜCHE")
      == CommandResult { stdout: branch_notice("feed 3/2:Küche", "VA") }
    expect run_command("in out") == CommandResult {
      stdout: """
        {two_branches_heading}
        Shutoff for apartment 3/2 (Floor 1)
          Close 2 valves: VA (Floor 1), VB (Floor 1)
          No other apartment loses water.

        """,
      stderr: leftover_warning("\"shutoff-3-2-Küche.svg\"", "this run"),
    }
  })
}

test "a job isn't found by its file's spelling" with scenarios {
  with_records(two_branches("4", "4:kitchen", "4:bath") + "feeds 4 kitchen bath", () => {
    stderr = "risers: there's no apartment or feed called 4-bath\n"
    expect run_command("in out --only 4-bath") == CommandResult { exit_code: 2, stderr }
  })
}

test "an error gives a picture's plain name" with scenarios {
  (path, text) = ("out/shutoff-5-A.svg", two_branches("5°A #12", "5°A", "#12"))
  scenarios.run(main, autostart: false, files: [(path, text)], () => {
    expect run_command("{path} out --only 5°a") == CommandResult {
      exit_code: 3,
      stdout: branch_notice("apartment 5°A", "VA"),
      stderr: "risers: shutoff-5-A.svg wasn't saved: it would replace the records\n",
    }

    expect read_file(path) == text
  })
}

test "apartments whose plain names clash get their own files, with --only too" with scenarios {
  with_records(two_branches("2/1 2-1", "2/1", "2-1"), () => {
    expect run_command("in out") == CommandResult {
      stdout: two_branches_report("2/1", "2-1"),
      stderr: clash_warning("2/1 has shutoff-2-1~2f.svg, 2-1 has shutoff-2-1.svg"),
    }

    for (name, file) in [("2/1", "shutoff-2-1~2f.svg"), ("2-1", "shutoff-2-1.svg")] {
      picture = read_file("out/{file}") else panic("no picture for {name}")
      expect picture.contains("Shutoff for apartment {name} ")
      expect run_command("in job --only {name}").exit_code == 0
      expect read_file("job/{file}") == picture
    }
  })
}

test "a feed's picture never replaces an apartment's" with scenarios {
  text = two_branches("4 4-bath", "4:kitchen 4:bath", "4-bath") + "feeds 4 kitchen bath"
  with_records(text, () => {
    expect run_command("in out").exit_code == 0
    expect run_command("in out --only 4:bath").exit_code == 0
    expect read_file("out/shutoff-4-bath.svg")?.contains("for apartment 4-bath") == true
    expect read_file("out/shutoff-4-bath~3a.svg")?.contains("for feed 4:bath") == true
    expect run_command("in out").stderr
      == clash_warning("4-bath has shutoff-4-bath.svg, 4:bath has shutoff-4-bath~3a.svg")
        + leftover_warning("\"shutoff-4-bath~3a.svg\"", "this run")
  })
}

test "a pipe that's left out gets a warning, though the notice can't know of it" with scenarios {
  text = """
    floor 0
    supply Street
    valve Main VK VB
    junction H
    floor 1
    junction K1 B1
    valve VK1 VB1
    apartment 1
    pipe Street Main H VK K1 VK1 1
    pipe VB B1 VB1 1
    """
  with_records(text, () => {
    expect run_command("in out") == CommandResult {
      stdout: """
        Building
        Riser 1 (Floor 0 to Floor 1): H, VK, K1
        Riser 2 (Floor 0 to Floor 1): B1

        Shutoff for apartment 1 (Floor 1)
          Close 1 valve: VK1 (Floor 1)
          No other apartment loses water.

        """,
      stderr: loose_end_warning("VB (Floor 0)"),
    }
  })
}

test "one job warns of a neighbor's missing pipe" with scenarios {
  with_records(maple_house.replace("Studio VS K3", "Studio VS\npipe K3"), () => {
    expect run_command("in out --only 2") == CommandResult {
      stdout: """
        Shutoff for apartment 2 (Floor 2)
          Close 2 valves: VK (Basement), VB2 (Floor 2)
          2 other apartments lose some water: 1 (kitchen), 3 (kitchen)

        """,
      stderr: loose_end_warning("VS (Floor 3)"),
    }
  })
}

test "listing a loose end's pipe twice doesn't hide it" with scenarios {
  text = """
    floor -1 Cellar
    supply Street
    valve Main V1
    junction J Stub
    apartment 1
    pipe Street Main J V1 1
    pipe J Stub
    pipe Stub J
    """
  with_records(text, () => {
    expect run_command("in out") == CommandResult {
      stdout: """
        Building

        Shutoff for apartment 1 (Cellar)
          Close 1 valve: V1 (Cellar)
          No other apartment loses water.

        """,
      stderr: loose_end_warning("Stub (Cellar)"),
    }
  })
}

test "when a newcomer takes an old picture's name, a warning says who has which" with scenarios {
  text = "floor 0\nsupply S\nvalve A\napartment 2/1\npipe S A 2/1\n"
  with_records(text, () => {
    expect run_command("in out").stderr == ""
    write_file("in", text + "valve B\napartment 2-1\npipe S B 2-1\n")
    expect run_command("in out --only 2-1") == CommandResult {
      stdout: """
        Shutoff for apartment 2-1 (Floor 0)
          Close 1 valve: B (Floor 0)
          No other apartment loses water.

        """,
      stderr: clash_warning("2/1 has shutoff-2-1~2f.svg, 2-1 has shutoff-2-1.svg"),
    }
  })
}

test "one job warns of a clash between others" with scenarios {
  text =
    flat_with_feeds + "valve VX V5\napartment 4-bath 5\npipe Street VX 4-bath\npipe Street V5 5\n"
  with_records(text, () => {
    expect run_command("in out --only 5") == CommandResult {
      stdout: """
        Shutoff for apartment 5 (Floor 0)
          Close 1 valve: V5 (Floor 0)
          No other apartment loses water.

        """,
      stderr: clash_warning("4-bath has shutoff-4-bath.svg, 4:bath has shutoff-4-bath~3a.svg"),
    }
  })
}

test "a loose end is warned of even if the folder can't be made" with scenarios {
  text = "floor 0\nsupply Street\nvalve Main Drain\napartment 1\npipe Street Main 1 Drain\n"
  with_records(text, () => {
    result = run_command("in in")
    expect result.exit_code == 3 and result.stdout == ""
    expect result.stderr.starts_with(loose_end_warning("Drain (Floor 0)"))
  })
}

test "every run that isn't refused gives all the warnings, in order" with scenarios {
  text = """
    floor 0
    supply S
    junction Stub
    valve V Drain
    apartment 4 א/1 4/A א-1 4-a 5
    feeds 4 a b
    pipe S V 4:a 4:b א/1 4/A א-1 4-a 5 Drain
    pipe 5 Stub
    stuck Drain
    """
  expected = loose_end_warning("Stub (Floor 0)")
    + loose_end_warning("Drain (Floor 0)")
    + clash_warning(
      "\u{2068}א/1\u{2069} has shutoff-א-1~2f.svg, \u{2068}א-1\u{2069} has shutoff-א-1.svg"
    )
    + clash_warning(
      "4/A has shutoff-4-A~2f.svg, 4-a has shutoff-4-a.svg, 4:a has shutoff-4-a~3a.svg"
    )
  with_records(text, () => {
    for command in ["in out", "in out --only 5"] {
      result = run_command(command)
      expect result.exit_code == 0 and result.stderr == expected
    }

    without_folder = run_command("in in")
    expect without_folder.exit_code == 3 and without_folder.stderr.starts_with(expected)
    expect run_command("in out --only 6").stderr
      == "risers: there's no apartment or feed called 6\n"
  })
}
