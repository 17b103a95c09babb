// The warnings about loose ends and clashing file names.
import server/scenarios { CommandResult, run_command, write_file }
import ../main { clash_warning, flat_with_feeds, loose_end_warning, maple_house, with_records }

test "a pipe that's left out gets a warning, though the notice can't know of it" with scenarios {
  text = """
    floor 0
    supply Street
    valve Main VK VB
    junction H
    floor 1
    junction K1 B1
    valve VK1 VB1
    apartment 1
    pipe Street Main H VK K1 VK1 1
    pipe VB B1 VB1 1
    """
  with_records(text, () => {
    expect run_command("in out") == CommandResult {
      stdout: """
        Building
        Riser 1 (Floor 0 to Floor 1): H, VK, K1
        Riser 2 (Floor 0 to Floor 1): B1

        Shutoff for apartment 1 (Floor 1)
          Close 1 valve: VK1 (Floor 1)
          No other apartment loses water.

        """,
      stderr: loose_end_warning("VB (Floor 0)"),
    }
  })
}

test "one job warns of a neighbor's missing pipe" with scenarios {
  with_records(maple_house.replace("Studio VS K3", "Studio VS\npipe K3"), () => {
    expect run_command("in out --only 2") == CommandResult {
      stdout: """
        Shutoff for apartment 2 (Floor 2)
          Close 2 valves: VK (Basement), VB2 (Floor 2)
          2 other apartments lose some water: 1 (kitchen), 3 (kitchen)

        """,
      stderr: loose_end_warning("VS (Floor 3)"),
    }
  })
}

test "listing a loose end's pipe twice doesn't hide it" with scenarios {
  text = """
    floor -1 Cellar
    supply Street
    valve Main V1
    junction J Stub
    apartment 1
    pipe Street Main J V1 1
    pipe J Stub
    pipe Stub J
    """
  with_records(text, () => {
    expect run_command("in out") == CommandResult {
      stdout: """
        Building

        Shutoff for apartment 1 (Cellar)
          Close 1 valve: V1 (Cellar)
          No other apartment loses water.

        """,
      stderr: loose_end_warning("Stub (Cellar)"),
    }
  })
}

test "a loose end is warned of even if the folder can't be made" with scenarios {
  text = "floor 0\nsupply Street\nvalve Main Drain\napartment 1\npipe Street Main 1 Drain\n"
  with_records(text, () => {
    result = run_command("in in")
    expect result.exit_code == 3 and result.stdout == ""
    expect result.stderr.starts_with(loose_end_warning("Drain (Floor 0)"))
  })
}

test "when a newcomer takes an old picture's name, a warning says who has which" with scenarios {
  text = "floor 0\nsupply S\nvalve A\napartment 2/1\npipe S A 2/1\n"
  with_records(text, () => {
    expect run_command("in out").stderr == ""
    write_file("in", text + "valve B\napartment 2-1\npipe S B 2-1\n")
    expect run_command("in out --only 2-1") == CommandResult {
      stdout: """
        Shutoff for apartment 2-1 (Floor 0)
          Close 1 valve: B (Floor 0)
          No other apartment loses water.

        """,
      stderr: clash_warning("2/1 has shutoff-2-1~2f.svg, 2-1 has shutoff-2-1.svg"),
    }
  })
}

test "one job warns of a clash between others" with scenarios {
  text =
    flat_with_feeds + "valve VX V5\napartment 4-bath 5\npipe Street VX 4-bath\npipe Street V5 5\n"
  with_records(text, () => {
    expect run_command("in out --only 5") == CommandResult {
      stdout: """
        Shutoff for apartment 5 (Floor 0)
          Close 1 valve: V5 (Floor 0)
          No other apartment loses water.

        """,
      stderr: clash_warning("4-bath has shutoff-4-bath.svg, 4:bath has shutoff-4-bath~3a.svg"),
    }
  })
}

test "every run that isn't refused gives all the warnings, in order" with scenarios {
  text = """
    floor 0
    supply S
    junction Stub
    valve V Drain
    apartment 4 א/1 4/A א-1 4-a 5
    feeds 4 a b
    pipe S V 4:a 4:b א/1 4/A א-1 4-a 5 Drain
    pipe 5 Stub
    stuck Drain
    """
  expected = loose_end_warning("Stub (Floor 0)")
    + loose_end_warning("Drain (Floor 0)")
    + clash_warning(
      "\u{2068}א/1\u{2069} has shutoff-א-1~2f.svg, \u{2068}א-1\u{2069} has shutoff-א-1.svg"
    )
    + clash_warning(
      "4/A has shutoff-4-A~2f.svg, 4-a has shutoff-4-a.svg, 4:a has shutoff-4-a~3a.svg"
    )
  with_records(text, () => {
    for command in ["in out", "in out --only 5"] {
      result = run_command(command)
      expect result.exit_code == 0 and result.stderr == expected
    }

    without_folder = run_command("in in")
    expect without_folder.exit_code == 3 and without_folder.stderr.starts_with(expected)
    expect run_command("in out --only 6").stderr
      == "risers: there's no apartment or feed called 6\n"
  })
}
