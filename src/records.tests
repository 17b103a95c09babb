import random
import ./samples { cottage }

fn refusal(text: Str) -> Text {
  _ = parse(text) catch mistake { return mistake.message() }
  "accepted"
}

test "floors are sorted, and each part keeps its own" {
  building = parse("""
    # The pipes may come first.
    pipe Street v1 #12   # from the road
    stuck V1
    building Rose  Court
    floor 7
      apartment #12
    floor -1 Boiler room
      supply Street
      valve V1
    """)
  expect building.name == "Rose Court"
  expect building.floors
    == [Floor { number: -1, name: "Boiler room" }, Floor { number: 7, name: "" }]
  expect building.parts == [
    Part { name: "#12", kind: :apartment, level: 1 },
    Part { name: "Street", kind: :supply, level: 0 },
    Part { name: "V1", kind: :stuck_valve, level: 0 },
  ]
  expect building.pipes == [Pipe { from: 1, to: 2 }, Pipe { from: 0, to: 2 }]
}

// The floors come in any order, with the pipes and stuck valves among them. Pipes may be listed
// backward, twice or in capitals.
fn shuffled_records(edit rng: random.Rng, building: Building) -> Text {
  var blocks = List<Text>()
  for level, floor in building.floors {
    var block = "floor {floor.number}"
    for part in building.parts.filter(part => part.level == level) {
      block.add("\n  {if part.kind.is_valve() { "valve" } else { part.kind.noun }} {part.name}")
    }

    blocks.push(block)
  }

  for pipe in building.pipes {
    (from, to) = (building.parts[pipe.from].name, building.parts[pipe.to].name)
    for _ in 0..=rng.below(2) {
      blocks.push(
        if rng.below(2) == 0 { "pipe {from} {to}" } else { "pipe {to.upper_ascii()} {from}" }
      )
    }
  }

  for id in building.ids_of(:stuck_valve) { blocks.push("stuck {building.parts[id].name} # rusty") }
  rng.shuffle(edit blocks)
  blocks.join("\n")
}

// What's known of each part, by its name, since ids depend on the order of the records.
fn facts(building: Building) -> Map<Text, (Kind, Int, List<Text>)> {
  var known = Map<Text, (Kind, Int, List<Text>)>()
  for id, part in building.parts {
    neighbors = building.neighbors[id].map(other => building.parts[other].name).sorted()
    known[part.name] = (part.kind, building.floor_of(id).number, neighbors)
  }

  known
}

test "any building that's written down is read back, unless it's incomplete" (seed: u32) {
  var rng = random.new(seed)
  building = samples.tangle(edit rng, 20, 1 + Int(seed % 12), Int(seed % 13))
  text = shuffled_records(edit rng, building)
  if building.ids_of(:apartment).is_empty() {
    expect parse(text) fails :lacks(:apartment)
  } else if building.neighbors.any(others => others.is_empty()) {
    expect parse(text) fails :on_line(_, :no_pipe(_, _))
  } else {
    expect parse(text).floors == building.floors
    expect facts(parse(text)) == facts(building)
  }
}

test "a pipe that's listed twice is one pipe" {
  expect parse(cottage + "pipe A V") == parse(cottage)
}

test "a byte-order mark and CR LF make no difference" {
  expect parse("\u{feff}" + cottage.replace("\n", "\r\n")) == parse(cottage)
}

test "a slip is refused, with its line" {
  for (line, message) in [
    (
      "stuk V",
      "stuk isn't building, floor, supply, junction, valve, apartment, feeds, pipe or stuck",
    ),
    ("apartment B\u{1b}", "the line has a control character"),
    ("floor one", "expected the floor's number, as in: floor -1 Basement"),
    ("floor", "expected the floor's number, as in: floor -1 Basement"),
    ("floor 0", "floor 0 is already listed"),
    ("valve", "expected a name"),
    ("stuck", "expected a name"),
    ("building", "expected a name"),
    ("junction a", "there's already a part called a"),
    ("pipe A B", "no floor has a part called B"),
    ("stuck W", "no floor has a part called W"),
    ("pipe A", "a pipe has to join at least two parts"),
    ("pipe A a", "a pipe joins a to itself"),
    ("stuck A", "A isn't a valve, so it can't be stuck"),
    ("valve W stuck\npipe A W", "no pipe leads to the valve called stuck"),
    ("supply Well", "no pipe leads to the supply called Well"),
  ] {
    expect refusal(cottage + line) == "line 6: {message}"
  }

  expect refusal("building A\nbuilding B") == "line 2: the building already has a name"
  expect refusal("supply S") == "line 1: a part has to come after the line for its floor"
  expect refusal("") == "the building has no supply"
  expect refusal("floor 0\nsupply S") == "the building has no apartment"
}

test "a stray line break can't hide a stuck valve" {
  line_break = each("\r", "\u{b}", "\u{c}", "\u{85}", "\u{2028}", "\u{2029}")
  for line in ["# Checked in May", "pipe V A # copper", "floor 1 Attic", "building Cottage"] {
    expect refusal("{cottage}{line}{line_break}stuck V")
      == "line 6: the line has a line break in it that isn't LF or CR LF"
  }

  // At either end of a line, it hides nothing.
  expect parse("{cottage}{line_break}stuck V{line_break}\r\n") == parse(cottage + "stuck V")
}

test "a valve can't be a tee" {
  expect refusal(cottage + "apartment B\npipe V B")
    == "line 3: valve V has more than two pipes, so add a junction on the side where they branch"
}

const flat = """
  floor 0
  supply S
  apartment A B
  valve V
  feeds a Kitchen bath
  pipe A:kitchen S V B a:BATH

  """

test "feeds take their apartment's place, wherever their line is" {
  building = parse(flat)
  expect samples.names(building, building.ids_of(:apartment)) == "A:Kitchen A:bath B"
  expect building.parts[1].feed == Feed { apartment: "A", name: "Kitchen" }
  expect building.neighbors[1] == [0] and building.neighbors[2] == [3]

  line = "feeds a Kitchen bath\n"
  expect parse(line + flat.replace(line, "")) == building
  expect parse(flat.replace(line, "") + "floor 1\n" + line).parts == building.parts
}

test "a slip about feeds is refused, with its line" {
  too_few = "expected an apartment and at least two feeds, as in: feeds 4 kitchen bath"
  for line in ["feeds", "feeds B", "feeds B hot", "feeds B hot # cold"] {
    expect refusal(flat + line) == "line 7: {too_few}"
  }

  for (line, message) in [
    ("feeds C hot cold", "C isn't an apartment, so it can't have feeds"),
    ("feeds V hot cold", "V isn't an apartment, so it can't have feeds"),
    ("feeds A:bath hot cold", "A:bath isn't an apartment, so it can't have feeds"),
    ("feeds A hot cold", "the feeds of apartment A are already listed"),
    ("feeds B hot HOT", "there's already a part called B:HOT"),
    ("feeds B hot cold\njunction b:Cold", "there's already a part called B:cold"),
    ("feeds B x y\napartment B:x\nfeeds B:x hot cold", "there's already a part called B:x"),
    ("feeds B:x y z\napartment B:x\nfeeds B x:y w", "there's already a part called B:x:y"),
    ("feeds C hot cold\napartment C\npipe S C:hot", "no pipe leads to the feed called C:cold"),
    ("pipe S a", "apartment a has separate feeds, so a pipe has to name one"),
    ("pipe S A:hot", "no floor has a part called A:hot"),
    ("stuck A", "A isn't a valve, so it can't be stuck"),
    ("stuck A:bath", "A:bath isn't a valve, so it can't be stuck"),
  ] {
    expect refusal(flat + line) == "line 7: {message}"
  }
}

test "a colon alone doesn't make a feed" {
  expect parse(cottage + "apartment A:bath\npipe A A:bath").parts.all(part => part.feed is none)
}

test "damaged records are read or refused, with no panic" (position: u8, new_byte: u8?) {
  text = each(cottage, flat)
  var bytes = copy "building B\n{text}stuck V # rusty\n".bytes
  at = Int(position) % bytes.size
  if new_byte is some(byte) { bytes[at] = byte } else { bytes.truncate(at) }
  _ = refusal(bytes.utf8_lossy())
}
