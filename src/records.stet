// Reads a building from the association's records, in the format that README.md describes.
//
// A slip in the records could send a plumber to the wrong valve, so whatever looks like one is
// refused.
part proofs/records

import unicode
import ./building { Building, Floor, Kind, Part, Pipe, joins }

pub type Problem =
  | unknown_statement(Text)
  | unprintable
  | stray_line_break
  | repeated_title
  | bad_floor
  | repeated_floor(Int)
  | no_floor
  | no_names
  | repeated_name(Text)
  | unknown_name(Text)
  | short_pipe
  | pipe_to_itself(Text)
  | not_a_valve(Text)
  | no_pipe(Kind, Text)
  | branching_valve(Text)

pub type Mistake = on_line(Int, Problem) | lacks(Kind)

pub fn Mistake.message(self) -> Text {
  match self {
    :on_line(line, problem) => "line {line}: {problem.message()}"
    :lacks(kind) => "the building has no {kind.noun}"
  }
}

fn Problem.message(self) -> Text {
  match self {
    :unknown_statement(word) =>
      "{word} isn't building, floor, supply, junction, valve, apartment, pipe or stuck"
    :unprintable => "the line has a control character"
    :stray_line_break => "the line has a line break in it that isn't LF or CR LF"
    :repeated_title => "the building already has a name"
    :bad_floor => "expected the floor's number, as in: floor -1 Basement"
    :repeated_floor(number) => "floor {number} is already listed"
    :no_floor => "a part has to come after the line for its floor"
    :no_names => "expected a name"
    :repeated_name(name) => "there's already a part called {name}"
    :unknown_name(name) => "no floor has a part called {name}"
    :short_pipe => "a pipe has to join at least two parts"
    :pipe_to_itself(name) => "a pipe joins {name} to itself"
    :not_a_valve(name) => "{name} isn't a valve, so it can't be stuck"
    :no_pipe(kind, name) => "no pipe leads to the {kind.noun} called {name}"
    :branching_valve(name) =>
      "valve {name} has more than two pipes, so add a junction on the side where they branch"
  }
}

data Statement { line: Int, keyword: Str, words: List<Str> }
data Listing { name: Text, kind: Kind, floor: Int, line: Int }

type Records {
  title: Text? = none,
  floors: Map<Int, Text> = Map(),
  current_floor: Int? = none,
  listings: List<Listing> = [],
  ids: Map<Text, Size> = Map(),  // By `unicode.name_key`.
  pipes: Set<Pipe> = Set(),
}
  claim if @current_floor is some(number) { @floors.has(number) }
  claim every listing in @listings { @floors.has(listing.floor) }
  claim every key, id in @ids {
    id < @listings.size and unicode.name_key(@listings[id].name) == key
  }
  claim every id, listing in @listings { @ids.get(unicode.name_key(listing.name)) == id }

spec data StatedPart { name: [u8], keyword: [u8], floor: Int? }

// The number on the last of these that's a `floor` line.
spec fn last_floor(statements: [Statement]) -> Int? {
  last = statements.last() else return none
  if last.keyword == "floor" {
    floor_number(last)
  } else {
    last_floor(statements[..statements.size - 1])
  }
}

spec fn floor_number(statement: Statement) -> Int? {
  if statement.words.is_empty() { none } else { parsed_int(statement.words[0]) }
}

// Each name on a line of parts, in order, with the floor that's listed above it.
spec fn stated_parts(statements: [Statement]) -> [StatedPart] {
  last = statements.last() else return []
  above = statements[..statements.size - 1]
  if last.keyword is not "supply" | "junction" | "valve" | "apartment" {
    return stated_parts(above)
  }

  stated_parts(above)
    + last.words.map(name => StatedPart { name, keyword: last.keyword, floor: last_floor(above) })
}

spec fn keyword_for(kind: Kind) -> Str {
  match kind {
    :supply => "supply"
    :junction => "junction"
    :valve | :stuck_valve => "valve"
    :apartment => "apartment"
  }
}

// Whether the building has just the listed parts, in their order, each on its stated floor.
spec fn has_stated_parts(building: Building, statements: [Statement]) -> Bool {
  stated = stated_parts(statements)
  building.parts.size == stated.size and every id, part in building.parts {
    part.name == stated[id].name
      and keyword_for(part.kind) == stated[id].keyword
      and stated[id].floor == building.floors[part.level].number
  }
}

spec fn states_floor(statement: Statement, number: Int, name: Str) -> Bool {
  statement.keyword == "floor"
    and floor_number(statement) == number
    and name == statement.words[1..].join(" ")
}

// Whether the building has just the listed floors, with their names.
spec fn has_stated_floors(building: Building, statements: [Statement]) -> Bool {
  (every floor in building.floors {
    any statement in statements { states_floor(statement, floor.number, floor.name) }
  })
    and every statement in statements {
      if statement.keyword == "floor" {
        any floor in building.floors { states_floor(statement, floor.number, floor.name) }
      }
    }
}

spec fn is_same_name(a: Str, b: Str) -> Bool { unicode.name_key(a) == unicode.name_key(b) }

spec fn is_among(name: Str, words: [Str]) -> Bool {
  any word in words { is_same_name(word, name) }
}

spec fn is_stated_stuck(statements: [Statement], name: Str) -> Bool {
  any statement in statements {
    statement.keyword == "stuck" and is_among(name, statement.words)
  }
}

// Whether these two names come one after the other, in either order.
spec fn are_adjacent(a: Str, b: Str, words: [Str]) -> Bool {
  any at in 1..words.size {
    (is_same_name(words[at - 1], a) and is_same_name(words[at], b))
      or (is_same_name(words[at - 1], b) and is_same_name(words[at], a))
  }
}

spec fn is_stated_pipe(statements: [Statement], a: Str, b: Str) -> Bool {
  any statement in statements {
    statement.keyword == "pipe" and are_adjacent(a, b, statement.words)
  }
}

// Whether a part has each name that's on a `pipe` or `stuck` line.
spec fn has_named_parts(building: Building, statements: [Statement]) -> Bool {
  every statement in statements {
    if statement.keyword is "pipe" | "stuck" {
      every word in statement.words {
        any part in building.parts { is_same_name(word, part.name) }
      }
    }
  }
}

pub fn parse(text: Str) -> Building {
  // No two parts share a name, so a name on a `pipe` or `stuck` line means just one.
  claim if succeeds {
    every a in 0..result.parts.size {
      every b in 0..a { not is_same_name(result.parts[a].name, result.parts[b].name) }
    }
  }

  // The stuck valves are exactly the parts that are named on a `stuck` line.
  claim if succeeds {
    every part in result.parts {
      (part.kind == :stuck_valve) == is_stated_stuck(split_statements(text), part.name)
    }
  }

  // A pipe joins two parts exactly if they're next to each other on a `pipe` line.
  claim if succeeds {
    every a, one in result.parts {
      every b, other in result.parts {
        joins(result.pipes, a, b) == is_stated_pipe(split_statements(text), one.name, other.name)
      }
    }
  }

  claim if succeeds { has_named_parts(result, split_statements(text)) }
  claim if succeeds { has_stated_floors(result, split_statements(text)) }
  claim if succeeds { has_stated_parts(result, split_statements(text)) }

  statements = split_statements(text)
  var records = Records {}

  // The parts are read first, so that a pipe may name one that's listed further down.
  for at, statement in statements {
    invariant records.current_floor == last_floor(statements[..at])
    invariant are_floors_of(records.floors, statements[..at])
    invariant are_parts_of(records.listings, stated_parts(statements[..at]))
    invariant every listing in records.listings { listing.kind != :stuck_valve }
    invariant records.pipes.is_empty()

    records.declare(statement) catch problem { fail Mistake.on_line(statement.line, problem) }
  }

  for at, statement in statements {
    invariant are_floors_of(records.floors, statements)
    invariant are_parts_of(records.listings, stated_parts(statements))
    invariant every listing in records.listings {
      (listing.kind == :stuck_valve) == is_stated_stuck(statements[..at], listing.name)
    }

    invariant are_pipes_of(records, statements[..at])
    invariant are_names_known(records, statements[..at])

    records.connect(statement) catch problem { fail Mistake.on_line(statement.line, problem) }
  }

  records.finish()
}

fn split_statements(text: Str) -> List<Statement> {
  var statements = List<Statement>()
  for index, line in text.trim_prefix("\u{feff}").lines() {
    if has_stray_break(line) { fail Mistake.on_line(index + 1, :stray_line_break) }
    words = unicode.words(line)
    keyword = words.first() else continue
    if keyword.starts_with("#") { continue }

    // Only a # by itself starts a comment here, since an apartment may well be called #12.
    end = words.find("#") else words.size
    if words[..end].any(word => word.char_list().any(c => c.is_unsafe_to_print())) {
      fail Mistake.on_line(index + 1, :unprintable)
    }

    statements.push(Statement { line: index + 1, keyword, words: copy words[1..end] })
  }

  statements
}

// An editor may show such a line as two, and a comment or a floor's name would swallow the second.
fn has_stray_break(line: Str) -> Bool {
  unicode.trim(line).char_list().any(c => c is '\u{b}'..='\r' | '\u{85}' | '\u{2028}' | '\u{2029}')
}

fn Records.declare(edit self, statement: Statement) {
  match statement.keyword {
    "building" => @set_title(statement.words)
    "floor" => @add_floor(statement.words)
    "supply" => @add_parts(:supply, statement)
    "junction" => @add_parts(:junction, statement)
    "valve" => @add_parts(:valve, statement)
    "apartment" => @add_parts(:apartment, statement)
    "pipe" | "stuck" => {}
    else => fail Problem.unknown_statement(statement.keyword)
  }
}

fn Records.connect(edit self, statement: Statement) {
  if statement.keyword == "pipe" { @add_pipes(statement.words) }
  if statement.keyword == "stuck" { @mark_stuck(statement.words) }
}

fn Records.set_title(edit self, words: [Str]) {
  if @title is not none { fail Problem.repeated_title }
  if words.is_empty() { fail Problem.no_names }
  @title = words.join(" ")
}

fn Records.add_floor(edit self, words: [Str]) {
  number = words.first()?.to_int() else fail Problem.bad_floor
  if @floors.has(number) { fail Problem.repeated_floor(number) }
  @floors[number] = words[1..].join(" ")
  @current_floor = number
}

fn Records.add_parts(edit self, kind: Kind, statement: Statement) {
  claim identical(self, Records { ..old self, listings: @listings, ids: @ids })
  claim if succeeds {
    @current_floor is some(floor)
      and @listings
        == old @listings
          + statement.words.map(name => Listing { name, kind, floor, line: statement.line })
  }

  floor = @current_floor else fail Problem.no_floor
  if statement.words.is_empty() { fail Problem.no_names }
  for name in statement.words {
    key = unicode.name_key(name)
    if @ids.has(key) { fail Problem.repeated_name(name) }
    @ids[key] = @listings.size
    @listings.push(Listing { name, kind, floor, line: statement.line })
  }
}

fn Records.id(self, name: Str) -> Size {
  claim if succeeds {
    result < @listings.size
      and every id, listing in @listings { is_same_name(name, listing.name) == (id == result) }
  }

  @ids.get(unicode.name_key(name)) else fail Problem.unknown_name(name)
}

fn Records.add_pipes(edit self, names: [Str]) {
  claim identical(self, Records { ..old self, pipes: @pipes })
  claim if succeeds {
    every name in names { @ids.has(unicode.name_key(name)) }
  }

  claim if succeeds {
    every a, one in @listings {
      every b, other in @listings {
        has_pipe(@pipes, a, b)
          == (has_pipe(old @pipes, a, b) or are_adjacent(one.name, other.name, names))
      }
    }
  }

  if names.size < 2 { fail Problem.short_pipe }
  for at in 1..names.size {
    invariant every a, one in @listings {
      every b, other in @listings {
        has_pipe(@pipes, a, b)
          == (has_pipe(old @pipes, a, b) or are_adjacent(one.name, other.name, names[..at]))
      }
    }

    (a, b) = (@id(names[at - 1]), @id(names[at]))
    if a == b { fail Problem.pipe_to_itself(names[at]) }

    // The ends are put in order, so that a pipe that's listed twice is still one pipe.
    @pipes.add(Pipe { from: min(a, b), to: max(a, b) })
  }
}

fn Records.mark_stuck(edit self, names: [Str]) {
  claim identical(self, Records { ..old self, listings: @listings })
  claim @listings.size == old @listings.size
  claim if succeeds {
    every name in names { @ids.has(unicode.name_key(name)) }
  }

  claim if succeeds {
    every id, before in old @listings {
      if is_among(before.name, names) {
        before.kind.is_valve() and @listings[id] == Listing { ..before, kind: :stuck_valve }
      } else {
        @listings[id] == before
      }
    }
  }

  if names.is_empty() { fail Problem.no_names }
  for name in names {
    id = @id(name)
    if not @listings[id].kind.is_valve() { fail Problem.not_a_valve(name) }
    @listings[id].kind = :stuck_valve
  }
}

fn Records.finish(self) -> Building {
  claim if succeeds {
    every a: Size {
      every b: Size { joins(result.pipes, a, b) == has_pipe(@pipes, a, b) }
    }
  }

  claim if succeeds {
    every floor in result.floors { @floors.get(floor.number) == floor.name }
  }

  claim if succeeds {
    every number, name in @floors { result.floors.has(Floor { number, name }) }
  }

  claim if succeeds {
    result.parts.size == @listings.size and every id, part in result.parts {
      part.name == @listings[id].name
        and part.kind == @listings[id].kind
        and result.floors[part.level].number == @listings[id].floor
    }
  }

  for kind in [Kind.supply, Kind.apartment] {
    if not @listings.any(listing => listing.kind == kind) { fail Mistake.lacks(kind) }
  }

  floors = @floors.map((number, name) => Floor { number, name }).sorted_by(floor => floor.number)
  parts = @listings.map(listing => Part {
    name: listing.name,
    kind: listing.kind,
    level: floors.partition_point(floor => floor.number < listing.floor),
  })

  building = Building(@title else "Building", floors, parts, @pipes.keys())

  for id, listing in @listings {
    pipe_count = building.neighbors[id].size
    if pipe_count == 0 {
      fail Mistake.on_line(listing.line, :no_pipe(listing.kind, listing.name))
    }

    // With three pipes, nothing says which two stay joined when the valve is closed.
    if listing.kind.is_valve() and pipe_count > 2 {
      fail Mistake.on_line(listing.line, :branching_valve(listing.name))
    }
  }

  building
}
