// What the association knows about a building: its floors, its parts, and the pipes between them.
// A part's id is its position in `parts`.
import ./right_to_left

pub table Kind | noun: Str {
  supply       | "supply"
  junction     | "junction"
  valve        | "valve"
  stuck_valve  | "stuck valve"
  apartment    | "apartment"
}

pub data Floor { number: Int, name: Text }

// The two halves of a feed's full name, such as 4 and bath for 4:bath.
pub data Feed { apartment: Text, name: Text }

// `level` is the position of the part's floor in the building's `floors`. An apartment with
// separate feeds isn't a part itself. Each of its feeds is one, of the kind `apartment`.
pub data Part { name: Text, kind: Kind, level: Size, feed: Feed? = none }

// Water runs through a pipe in either direction.
pub data Pipe { from: Size, to: Size }

// `feeds` has ids of parts. An apartment with no separate feeds has just its own.
pub data Apartment { name: Text, feeds: List<Size> }

pub type Building {
  pub readonly name: Text,
  pub readonly floors: List<Floor>,
  pub readonly parts: List<Part>,
  pub readonly pipes: List<Pipe>,
  pub readonly neighbors: List<List<Size>>,
  pub readonly apartments: List<Apartment>,
}
  // The floors go from the lowest to the highest, and no two have the same number.
  claim every high in 0..@floors.size {
    every low in 0..high { @floors[low].number < @floors[high].number }
  }
  claim have_distinct_names(@parts)
  claim every part in @parts { part.level < @floors.size }
  claim every pipe in @pipes { pipe.from < @parts.size and pipe.to < @parts.size }
  claim @neighbors.size == @parts.size
  claim every id, others in @neighbors {
    every other in others { joins(@pipes, id, other) }
  }
  claim every pipe in @pipes {
    @neighbors[pipe.from].has(pipe.to) and @neighbors[pipe.to].has(pipe.from)
  }
  claim are_apartments_of(@apartments, @parts)

pub spec fn belongs_to(part: Part, apartment: Str) -> Bool {
  part.kind == :apartment
    and if part.feed is some(feed) { feed.apartment == apartment } else { part.name == apartment }
}

// Whether each apartment is there once, with just its own feeds.
pub spec fn are_apartments_of(apartments: [Apartment], parts: [Part]) -> Bool {
  (every a in 0..apartments.size {
    every b in 0..a { apartments[a].name != apartments[b].name }
  })
    and (every apartment in apartments {
      not apartment.feeds.is_empty() and every id in apartment.feeds {
        id < parts.size and belongs_to(parts[id], apartment.name)
      }
    })
    and every id, part in parts {
      if part.kind == :apartment {
        any apartment in apartments { apartment.feeds.has(id) }
      }
    }
}

pub spec fn have_distinct_names(parts: [Part]) -> Bool {
  every a in 0..parts.size {
    every b in 0..a { parts[a].name != parts[b].name }
  }
}

// Whether one of the pipes runs between these two parts.
pub spec fn joins(pipes: [Pipe], a: Int, b: Int) -> Bool {
  any pipe in pipes {
    (pipe.from == a and pipe.to == b) or (pipe.from == b and pipe.to == a)
  }
}

pub fn Building.new(name: Str, floors: [Floor], take parts: List<Part>, pipes: [Pipe]) -> Building {
  proved require every level in 1..floors.size { floors[level - 1].number < floors[level].number }
  proved require have_distinct_names(parts)
  require parts.all(part => part.level < floors.size)
  require pipes.all(pipe => pipe.from < parts.size and pipe.to < parts.size)
  claim result.floors == floors and result.parts == parts and result.pipes == pipes

  var neighbors = List.filled(parts.size, List<Size>())
  for pipe in pipes {
    neighbors[pipe.from].push(pipe.to)
    neighbors[pipe.to].push(pipe.from)
  }

  apartments = group_feeds(parts)
  Building { name, floors, parts, pipes, neighbors, apartments }
}

fn group_feeds(parts: [Part]) -> List<Apartment> {
  claim are_apartments_of(result, parts)

  var groups = Map<Text, List<Size>>()
  for id, part in parts {
    if part.kind == :apartment {
      groups.get_or_insert(part.feed?.apartment else part.name, []).push(id)
    }
  }

  groups.map((name, feeds) => Apartment { name, feeds })
}

// The ids of the parts of one kind, in the order that they were listed.
pub fn Building.ids_of(self, kind: Kind) -> List<Size> {
  claim never panics
  claim every late in 0..result.size {
    every early in 0..late { result[early] < result[late] }
  }

  claim every id in result { id < @parts.size and @parts[id].kind == kind }
  claim every id, part in @parts {
    if part.kind == kind { result.has(id) }
  }

  var ids = List<Size>()
  for id, part in @parts {
    if part.kind == kind { ids.push(id) }
  }

  ids
}

pub fn Building.floor_of(self, id: Size) -> read Floor { @floors[@parts[id].level] }

pub fn Kind.is_valve(self) -> Bool { self is :valve | :stuck_valve }

pub fn Part.noun(self) -> Str {
  if @feed is none { @kind.noun } else { "feed" }
}

// A title is a name as it's shown to a reader.
pub fn Building.title(self) -> Text { right_to_left.isolated(@name) }

pub fn Part.title(self) -> Text { right_to_left.isolated(@name) }

pub fn Feed.title(self) -> Text { right_to_left.isolated(@name) }

pub fn Apartment.title(self) -> Text { right_to_left.isolated(@name) }

pub fn Floor.title(self) -> Text {
  if @name.is_empty() { "Floor {@number}" } else { right_to_left.isolated(@name) }
}
