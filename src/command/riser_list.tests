// The risers that a full run lists above the notices.
import server/scenarios
import ../main { expect_report }
import ../samples

test "a spur that's listed first isn't the riser, even if that has a valve" with scenarios {
  (valve_line, stack) = each(("", "A0 A1 A2 A3"), ("valve VA", "A0 A1 VA A2 A3"))
  text = """
    floor 0
    supply Street
    valve Main
    junction A0
    floor 1
    junction A1
    {valve_line}
    floor 2
    junction A2 Hall
    valve V21 V22
    apartment 21 22
    floor 3
    junction A3
    valve V31
    apartment 31
    pipe A1 Hall
    pipe Street Main {stack} V31 31
    pipe 21 V21 Hall V22 22
    """
  expect_report(text, 0, """
    Building
    Riser 1 (Floor 0 to Floor 3): {stack.replace(" ", ", ")}
    Riser 2 (Floor 1 to Floor 2): Hall

    Shutoff for apartment 21 (Floor 2)
      Close 1 valve: V21 (Floor 2)
      No other apartment loses water.

    Shutoff for apartment 22 (Floor 2)
      Close 1 valve: V22 (Floor 2)
      No other apartment loses water.

    Shutoff for apartment 31 (Floor 3)
      Close 1 valve: V31 (Floor 3)
      No other apartment loses water.

    """)
}

test "going down, the riser is the way that gets lowest" with scenarios {
  text = """
    floor 3
    supply Tank
    valve VT
    junction A3
    floor 2
    junction A2
    floor 1
    junction A1 Hall
    valve V11 V12
    apartment 11 12
    floor 0
    junction A0
    valve V1
    apartment 1
    pipe A2 Hall
    pipe Tank VT A3 A2 A1 A0 V1 1
    pipe 11 V11 Hall V12 12
    """
  expect_report(text, 0, """
    Building
    Riser 1 (Floor 1 to Floor 2): Hall
    Riser 2 (Floor 0 to Floor 3): A0, A1, A2, A3

    Shutoff for apartment 11 (Floor 1)
      Close 1 valve: V11 (Floor 1)
      No other apartment loses water.

    Shutoff for apartment 12 (Floor 1)
      Close 1 valve: V12 (Floor 1)
      No other apartment loses water.

    Shutoff for apartment 1 (Floor 0)
      Close 1 valve: V1 (Floor 0)
      No other apartment loses water.

    """)
}

test "a way to a junction is the riser, though a dead end climbs higher" with scenarios {
  text = """
    floor 0
    supply Street
    valve Main
    junction A0
    floor 1
    junction A1
    floor 2
    junction A2
    valve V21
    apartment 21
    floor 5
    valve V51
    apartment 51
    pipe A1 V51 51
    pipe Street Main A0 A1 A2 V21 21
    """
  expect_report(text, 0, """
    Building
    Riser 1 (Floor 0 to Floor 2): A0, A1, A2
    Riser 2 (Floor 1 to Floor 5)

    Shutoff for apartment 21 (Floor 2)
      Close 1 valve: V21 (Floor 2)
      No other apartment loses water.

    Shutoff for apartment 51 (Floor 5)
      Close 1 valve: V51 (Floor 5)
      No other apartment loses water.

    """)
}

test "a corridor loop is no part of the risers that feed it" with scenarios {
  expect_report(samples.corridor_loop, 0, """
    Building
    Riser 1 (Floor 0 to Floor 1): West0, West
    Riser 2 (Floor 0 to Floor 1): East0, East

    Shutoff for apartment 1 (Floor 1)
      Close 1 valve: Main (Floor 0)
      No other apartment loses water.

    """)
}

test "a short riser that fits in to the left of another gets the lower number" with scenarios {
  text = """
    floor 0
    supply Street
    valve Main
    junction A0
    floor 1
    apartment 11 12
    floor 2
    junction A2
    floor 3
    apartment 31 32
    pipe Street Main A0 A2
    pipe A0 11
    pipe A0 12
    pipe A2 31
    pipe A2 32
    """
  expect_report(text, 0, """
    Building
    Riser 1 (Floor 0 to Floor 1): 11
    Riser 2 (Floor 0 to Floor 3): A0, A2, 31
    Riser 3 (Floor 2 to Floor 3): 32
    Riser 4 (Floor 0 to Floor 1): 12

    Shutoff for apartment 11 (Floor 1)
      Close 1 valve: Main (Floor 0)
      3 other apartments lose water: 12, 31, 32

    Shutoff for apartment 12 (Floor 1)
      Close 1 valve: Main (Floor 0)
      3 other apartments lose water: 11, 31, 32

    Shutoff for apartment 31 (Floor 3)
      Close 1 valve: Main (Floor 0)
      3 other apartments lose water: 11, 12, 32

    Shutoff for apartment 32 (Floor 3)
      Close 1 valve: Main (Floor 0)
      3 other apartments lose water: 11, 12, 31

    """)
}
