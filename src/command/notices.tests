// What a full run says to close or to free, and who else loses water.
import server/scenarios { CommandResult, run_command }
import ../main { elm_yard, expect_report, kitchens_and_baths, street_and_tank, with_records }
import ../samples { cottage }

test "each apartment's notice is printed" with scenarios {
  with_records("building Cottage\n" + cottage, () => {
    expect run_command("in out") == CommandResult {
      stdout: """
        Cottage

        Shutoff for apartment A (Floor 0)
          Close 1 valve: V (Floor 0)
          No other apartment loses water.

        """,
    }
  })
}

test "a cross-connection is closed, in records with comments, CR LF and any case" with scenarios {
  expect_report(elm_yard.replace("\n", "\r\n"), 0, """
    Elm Yard
    Riser 1 (Cellar to Floor 1): HA, VA, A1
    Riser 2 (Cellar to Floor 1): HB, VB, B1

    Shutoff for apartment #1 (Floor 1)
      Close 2 valves: VA (Cellar), Cross (Floor 1)
      1 other apartment loses water: 2

    Shutoff for apartment 2 (Floor 1)
      Close 1 valve: V2 (Floor 1)
      No other apartment loses water.

    Shutoff for apartment 3 (Floor 1)
      Close 1 valve: V3 (Floor 1)
      No other apartment loses water.

    """)
}

test "an apartment with no shutoff exits with 1, after all the notices" with scenarios {
  with_records(cottage + "apartment B C\nvalve W\npipe B S W C", () => {
    result = run_command("in out")
    expect result.exit_code == 1 and result.stderr == "risers: there's no shutoff for B\n"
    expect result.stdout.contains("Shutoff for apartment C")
  })
}

test "with two feeds, the notice names a valve to free on each" with scenarios {
  text = """
    floor 0
    supply Street
    floor 1
    valve VB VK
    apartment 4
    floor 2
    supply Tank
    junction T
    pipe Street VK 4 VB T Tank
    stuck VK VB
    """
  expect_report(text, 1, """
    Building
    Riser 1 (Floor 0 to Floor 2): Street, VK, 4, VB, T

    NO SHUTOFF for apartment 4 (Floor 1)
      Water gets in from Street (Floor 0) without passing a working valve.
      Stuck on the way: VK (Floor 1)
      To get a shutoff, free 2 valves: VB (Floor 1), VK (Floor 1)

    """)
}

test "of the stuck valves, only a nearest one that's needed is to be freed" with scenarios {
  text = """
    floor 0
    supply Street Tank
    valve Main VK VB VT
    apartment 4
    pipe Street Main VK 4 VB VT Tank
    stuck Main VK VB
    """
  expect_report(text, 1, """
    Building

    NO SHUTOFF for apartment 4 (Floor 0)
      Water gets in from Street (Floor 0) without passing a working valve.
      Stuck on the way: VK (Floor 0), Main (Floor 0)
      To get a shutoff, free 1 valve: VK (Floor 0)

    """)
}

test "if a way in has no valve at all, the notice names each such supply" with scenarios {
  text = """
    floor 0
    supply Well Street Tank
    valve VK
    junction J K
    apartment 4
    pipe Street VK 4 J K Tank
    pipe K Well
    stuck VK
    """
  expect_report(text, 1, """
    Building

    NO SHUTOFF for apartment 4 (Floor 0)
      Water gets in from Street (Floor 0) without passing a working valve.
      Stuck on the way: VK (Floor 0)
      Freeing valves won't do. Water gets in past no valve at all from: Well (Floor 0), Tank (Floor 0)

    """)
}

test "each apartment gets its own valves to free, and one with no supply gets none" with scenarios {
  text = """
    floor 0
    supply Street
    valve Main V1 V3 V4
    junction J
    apartment 1 2 3 4
    pipe Street Main J V1 1
    pipe J 2
    pipe J V3 3
    pipe V4 4
    stuck Main V1
    """
  expect_report(text, 1, """
    Building

    NO SHUTOFF for apartment 1 (Floor 0)
      Water gets in from Street (Floor 0) without passing a working valve.
      Stuck on the way: V1 (Floor 0), Main (Floor 0)
      To get a shutoff, free 1 valve: V1 (Floor 0)

    NO SHUTOFF for apartment 2 (Floor 0)
      Water gets in from Street (Floor 0) without passing a working valve.
      Stuck on the way: Main (Floor 0)
      To get a shutoff, free 1 valve: Main (Floor 0)

    Shutoff for apartment 3 (Floor 0)
      Close 1 valve: V3 (Floor 0)
      No other apartment loses water.

    NO SHUTOFF for apartment 4 (Floor 0)
      The records show no pipe from a supply to it. Don't assume that it's dry.

    """)
}

test "an apartment's notice covers all its feeds, and names one with no supply" with scenarios {
  text = """
    floor 0
    supply Street Tank
    valve VK VB VT V5 V6 W6 V7
    junction J T
    apartment 4 5 6
    feeds 4 kitchen bath
    feeds 5 kitchen bath
    feeds 6 cold hot
    pipe Street VK 4:kitchen
    pipe Tank T VB 4:bath
    pipe T V5 5:kitchen
    pipe V7 5:bath
    pipe Tank VT J V6 6:cold
    pipe J W6 6:hot
    stuck VK VB V5
    """
  expect_report(text, 1, """
    Building

    NO SHUTOFF for apartment 4 (Floor 0)
      Water gets in from Street (Floor 0) without passing a working valve.
      Stuck on the way: VK (Floor 0)
      To get a shutoff, free 2 valves: VK (Floor 0), VB (Floor 0)

    NO SHUTOFF for apartment 5 (Floor 0)
      The records show no pipe from a supply to 5:bath. Don't assume that it's dry.

    Shutoff for apartment 6 (Floor 0)
      Close 2 valves: V6 (Floor 0), W6 (Floor 0)
      No other apartment loses water.

    """)
}

test "past a stuck kitchen valve, the neighbors lose just their kitchens" with scenarios {
  expect_report(kitchens_and_baths, 0, """
    Building
    Riser 1 (Floor 0 to Floor 3): HK, VK, K1, K2, K3
    Riser 2 (Floor 0 to Floor 3): HB, VB, B1, B2, B3

    Shutoff for apartment 1 (Floor 1)
      Close 2 valves: VK1 (Floor 1), VB1 (Floor 1)
      No other apartment loses water.

    Shutoff for apartment 2 (Floor 2)
      Close 2 valves: VK (Floor 0), VB2 (Floor 2)
      2 other apartments lose some water: 1 (kitchen), 3 (kitchen)

    Shutoff for apartment 3 (Floor 3)
      Close 2 valves: VK3 (Floor 3), VB3 (Floor 3)
      No other apartment loses water.

    """)
}

test "an apartment that loses every feed is listed apart from one that keeps some" with scenarios {
  expect_report(street_and_tank, 0, """
    Building

    Shutoff for apartment 1 (Floor 0)
      Close 1 valve: Main (Floor 0)
      2 other apartments lose water: 3, 4
      1 other apartment loses some water: 2 (kitchen, hot)

    Shutoff for apartment 2 (Floor 0)
      Close 2 valves: VT (Floor 0), V2 (Floor 0)
      No other apartment loses water.

    Shutoff for apartment 3 (Floor 0)
      Close 1 valve: V3 (Floor 0)
      No other apartment loses water.

    Shutoff for apartment 4 (Floor 0)
      Close 1 valve: V4 (Floor 0)
      No other apartment loses water.

    """)
}
