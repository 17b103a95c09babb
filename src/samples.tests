// Buildings for the tests of several modules.
import random
import ./building { Building, Feed, Floor, Kind, Part, Pipe }

pub const cottage = "floor 0\nsupply S\nvalve V\napartment A\npipe S V A\n"

// A corridor loop that's fed by a riser at each end.
pub const corridor_loop = """
  floor 0
  supply Street
  valve Main
  junction West0 East0
  floor 1
  junction West East N1 N2 N3 N4 N5 N6 N7 S1 S2 S3 S4 S5 S6 S7
  apartment 1
  pipe Street Main West0 East0 East
  pipe West0 West N1 N2 N3 N4 N5 N6 N7 East
  pipe West S1 S2 S3 S4 S5 S6 S7 East
  pipe N1 1
  """

// Names the parts, for a test to compare.
pub fn names(building: Building, ids: [Size]) -> Text {
  ids.map(id => building.parts[id].name).join(" ")
}

pub fn id_of(building: Building, name: Str) -> Size {
  building.parts.find_where(part => part.name == name) else panic("the test lists that part")
}

// Any parts on any floors, joined at random: a tree with a few gaps, and then up to `extra_pipes`
// more. As in the records, no valve has more than two pipes.
pub fn tangle(
  edit rng: random.Rng,
  part_count: Size,
  floor_count: Size,
  extra_pipes: Size,
) -> Building {
  require part_count >= 2, floor_count >= 1

  kinds = [
    Kind.junction,
    :junction,
    :junction,
    :valve,
    :valve,
    :valve,
    :stuck_valve,
    :apartment,
    :apartment,
  ]
  var parts = List<Part>()
  for id in 0..part_count {
    kind = if id == 0 or rng.below(20) == 0 { Kind.supply } else { kinds[rng.below(kinds.size)] }
    parts.push(Part { name: "p{id}", kind, level: rng.below(floor_count) })
  }

  var pipes = List<Pipe>()
  for at in 1..part_count + extra_pipes {
    to = if at < part_count { at } else { 1 + rng.below(part_count - 1) }
    free = List.filled_by(to, id => id).filter(id => has_room(parts, pipes, id))
    from = rng.choice(free) else continue
    if has_room(parts, pipes, to) and rng.below(20) > 0 { pipes.push_unique(Pipe { from, to }) }
  }

  floors = List.filled_by(floor_count, level => Floor { number: level - 1, name: "" })
  Building("Tangle", floors, parts, pipes)
}

// Makes most of the apartments into feeds of two others.
pub fn with_feeds(edit rng: random.Rng, building: Building) -> Building {
  var parts = copy building.parts
  for id in building.ids_of(:apartment) {
    if rng.below(4) > 0 {
      parts[id].feed = Feed { apartment: "a{rng.below(2)}", name: "f{id}" }
    }
  }

  Building(building.name, building.floors, parts, building.pipes)
}

fn has_room(parts: [Part], pipes: [Pipe], id: Int) -> Bool {
  not parts[id].kind.is_valve() or pipes.count(pipe => pipe.from == id or pipe.to == id) < 2
}

pub fn all_orders(count: Size) -> List<List<Size>> {
  if count == 0 { return [[]] }
  all_orders(count - 1)
    .flat_map(order => List.filled_by(count, at => order[..at] + [count - 1] + order[at..]))
}
