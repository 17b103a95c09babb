// The tests in command/, with a file for each subject, run the real main on a simulated machine.
// These are the helpers and the records that several of them share.
import server/scenarios { run_command }

pub fn with_file(path: Str, text: Str, scene: fn()) {
  scenarios.run(main, autostart: false, files: [(path, text)], scene)
}

pub fn with_records(text: Str, scene: fn()) { with_file("in", text, scene) }

pub fn expect_report(text: Str, exit_code: Int, report: Str) {
  with_records(text, () => {
    result = run_command("in out")
    expect result.exit_code == exit_code and result.stdout == report
  })
}

pub fn loose_end_warning(place: Str) -> Text {
  "risers: warning: a pipe may be missing at {place}, which has only one\n"
}

pub fn clash_warning(files: Str) -> Text {
  "risers: warning: file names clash, so check old links: {files}\n"
}

pub fn leftover_warning(file: Str, origin: Str = "these records") -> Text {
  "risers: warning: {file} isn't from {origin}, and may be out of date\n"
}

pub const maple_house: Str = embed "../examples/maple-house.txt"

pub const elm_yard = """
  building Elm Yard # surveyed in May
  floor -1 Cellar
  supply Street
  valve Main VA VB
  junction HA HB
  floor 1
  junction A1 B1
  valve V1 V2 V3 Cross
  apartment #1 2 3
  # The risers are cross-connected.
  pipe street MAIN HA HB
  pipe HA VA A1 V1 #1
  pipe A1 V2 2
  pipe HB VB B1 V3 3
  pipe A1 Cross B1
  stuck v1

  """

pub const kitchens_and_baths = """
  floor 0
  supply Street
  valve Main VK VB
  junction HK HB
  floor 1
  junction K1 B1
  valve VK1 VB1
  apartment 1
  floor 2
  junction K2 B2
  valve VK2 VB2
  apartment 2
  floor 3
  junction K3 B3
  valve VK3 VB3
  apartment 3
  feeds 1 kitchen bath
  feeds 2 kitchen bath
  feeds 3 kitchen bath
  pipe Street Main HK HB
  pipe HK VK K1 K2 K3
  pipe HB VB B1 B2 B3
  pipe K1 VK1 1:kitchen
  pipe K2 VK2 2:kitchen
  pipe K3 VK3 3:kitchen
  pipe B1 VB1 1:bath
  pipe B2 VB2 2:bath
  pipe B3 VB3 3:bath
  stuck VK2
  """

pub const street_and_tank = """
  feeds 1 kitchen bath hot
  floor 0
  supply Street Tank
  valve Main VT V1 V2 V3 V4
  junction J T
  apartment 1 2 3 4
  feeds 2 kitchen hot bath
  feeds 3 kitchen bath
  pipe Street Main J
  pipe Tank VT T
  pipe J 1:kitchen
  pipe J V1 1:bath
  pipe J 1:hot
  pipe J V2 2:hot 2:kitchen
  pipe T 2:bath
  pipe J V3 3:kitchen
  pipe J V4 4
  pipe 3:kitchen 3:bath
  """

pub const unsupplied_bath = """
  floor 0
  supply Street
  valve Main VX
  junction J
  apartment 4 5
  feeds 5 kitchen bath
  pipe Street Main J 4
  pipe J 5:kitchen
  pipe VX 5:bath
  """

pub const flat_with_feeds = """
  floor 0
  supply Street
  valve VK VB
  apartment 4
  feeds 4 kitchen bath
  pipe Street VK 4:kitchen
  pipe Street VB 4:bath

  """
