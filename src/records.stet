// Reads a building from the association's records, in the format that README.md describes.
//
// A slip in the records could send a plumber to the wrong valve, so whatever looks like one is
// refused.
//
// The lines that declare floors, parts and feeds are read first, so that any line may name what's
// listed further down. Those *declarations* are made into a *draft* of the building, which then
// gets its pipes and stuck valves.
part spec/records, proofs/records

import unicode
import ./building { Building, Feed, Floor, Kind, Part, Pipe, joins }

pub type Problem =
  | unknown_statement(Text)
  | unprintable
  | stray_line_break
  | repeated_title
  | bad_floor
  | repeated_floor(Int)
  | no_floor
  | no_names
  | repeated_name(Text)
  | unknown_name(Text)
  | short_pipe
  | pipe_to_itself(Text)
  | not_a_valve(Text)
  | no_pipe(noun: Text, name: Text)
  | branching_valve(Text)
  | too_few_feeds
  | not_an_apartment(Text)
  | repeated_feeds(Text)
  | pipe_without_feed(Text)

pub type Mistake = on_line(Int, Problem) | lacks(Kind)

pub fn Mistake.message(self) -> Text {
  match self {
    :on_line(line, problem) => "line {line}: {problem.message()}"
    :lacks(kind) => "the building has no {kind.noun}"
  }
}

fn Problem.message(self) -> Text {
  match self {
    :unknown_statement(word) =>
      "{word} isn't building, floor, supply, junction, valve, apartment, feeds, pipe or stuck"
    :unprintable => "the line has a control character"
    :stray_line_break => "the line has a line break in it that isn't LF or CR LF"
    :repeated_title => "the building already has a name"
    :bad_floor => "expected the floor's number, as in: floor -1 Basement"
    :repeated_floor(number) => "floor {number} is already listed"
    :no_floor => "a part has to come after the line for its floor"
    :no_names => "expected a name"
    :repeated_name(name) => "there's already a part called {name}"
    :unknown_name(name) => "no floor has a part called {name}"
    :short_pipe => "a pipe has to join at least two parts"
    :pipe_to_itself(name) => "a pipe joins {name} to itself"
    :not_a_valve(name) => "{name} isn't a valve, so it can't be stuck"
    :no_pipe(noun, name) => "no pipe leads to the {noun} called {name}"
    :branching_valve(name) =>
      "valve {name} has more than two pipes, so add a junction on the side where they branch"
    :too_few_feeds => "expected an apartment and at least two feeds, as in: feeds 4 kitchen bath"
    :not_an_apartment(name) => "{name} isn't an apartment, so it can't have feeds"
    :repeated_feeds(name) => "the feeds of apartment {name} are already listed"
    :pipe_without_feed(name) => "apartment {name} has separate feeds, so a pipe has to name one"
  }
}

data Statement { line: Int, keyword: Str, words: List<Str> }

pub fn parse(text: Str) -> Building {
  // No two parts share a name, so a name on a `pipe` or `stuck` line means just one.
  claim if succeeds {
    every a in 0..result.parts.size {
      every b in 0..a { not is_same_name(result.parts[a].name, result.parts[b].name) }
    }
  }

  // Nor does an apartment with feeds share one, so they're never taken for another's.
  claim if succeeds {
    listed = listed_parts(split_statements(text))
    every a in 0..listed.size {
      every b in 0..a { listed[a].key != listed[b].key }
    }
  }

  // A misspelled `stuck` is never passed over.
  claim if succeeds { are_understood(split_statements(text)) }

  // Shutoffs take it that a closed valve parts all its pipes, which is only so if it has two.
  claim if succeeds { has_no_branching_valve(result) }

  claim if succeeds { are_feeds_lines_sound(split_statements(text)) }
  claim if succeeds { has_stated_stuck_valves(result, split_statements(text)) }
  claim if succeeds { has_stated_pipes(result, split_statements(text)) }
  claim if succeeds { has_named_parts(result, split_statements(text)) }
  claim if succeeds { are_stated_floors(result.floors, split_statements(text)) }
  claim if succeeds { has_stated_parts(result, split_statements(text)) }

  statements = split_statements(text)
  declared = read_declarations(statements)
  var draft = Draft(declared, proof_only(statements))
  draft.read_connections(statements)
  building = draft.finish()
  proof names_carry_over(building, draft, statements)
  proof pipes_carry_over(building, draft, statements)
  building
}

fn split_statements(text: Str) -> List<Statement> {
  // There's one statement for each line that says something, in order, with that line's words.
  spec lines = text.trim_prefix("\u{feff}").lines()
  claim if succeeds {
    every at in 1..result.size { result[at - 1].line < result[at].line }
  }

  claim if succeeds {
    every statement in result {
      1 <= statement.line <= lines.size
        and is_reading_of(statement, unicode.words(lines[statement.line - 1]))
    }
  }

  claim if succeeds {
    every index, line in lines {
      if says_something(unicode.words(line)) {
        any statement in result { statement.line == index + 1 }
      }
    }
  }

  var statements = List<Statement>()
  for index, line in text.trim_prefix("\u{feff}").lines() {
    if has_stray_break(line) { fail Mistake.on_line(index + 1, :stray_line_break) }
    words = unicode.words(line)
    keyword = words.first() else continue
    if keyword.starts_with("#") { continue }

    // Only a # by itself starts a comment here, since an apartment may well be called #12.
    end = words.find("#") else words.size
    if words[..end].any(word => word.char_list().any(c => c.is_unsafe_to_print())) {
      fail Mistake.on_line(index + 1, :unprintable)
    }

    statements.push(Statement { line: index + 1, keyword, words: copy words[1..end] })
  }

  statements
}

// An editor may show such a line as two, and a comment or a floor's name would swallow the second.
fn has_stray_break(line: Str) -> Bool {
  unicode.trim(line).char_list().any(c => c is '\u{b}'..='\r' | '\u{85}' | '\u{2028}' | '\u{2029}')
}

// A name on a line of parts. Only an apartment can have feeds.
data Listing { name: Text, kind: Kind, floor: Int, line: Int, feeds: FeedList? = none }

data FeedList { names: List<Text>, line: Int }

type Declarations {
  title: Text? = none,
  floors: Map<Int, Text> = Map(),
  current_floor: Int? = none,
  listings: List<Listing> = [],
  positions: Map<Text, Size> = Map(),  // In `listings`, by `unicode.name_key`.
}
  claim if @current_floor is some(number) { @floors.has(number) }
  claim every listing in @listings { @floors.has(listing.floor) and listing.kind != :stuck_valve }
  claim every key, at in @positions {
    at < @listings.size and unicode.name_key(@listings[at].name) == key
  }
  claim every at, listing in @listings { @positions.get(unicode.name_key(listing.name)) == at }

fn read_declarations(statements: [Statement]) -> Declarations {
  claim if succeeds { are_declarations_of(result, statements) }
  claim if succeeds {
    are_understood(statements) and are_feeds_lines_sound(statements)
  }

  var declared = read_listings(statements)
  for at, statement in statements {
    invariant are_listings_of(declared, statements)
    invariant are_feeds_of(declared.listings, statements[..at])
    invariant are_feeds_lines_known(declared, statements[..at])

    if statement.keyword != "feeds" { continue }
    declared.add_feeds(statement) catch problem { fail Mistake.on_line(statement.line, problem) }
  }

  declared
}

// Leaves out the feeds, since their line may come before their apartment's.
fn read_listings(statements: [Statement]) -> Declarations {
  claim if succeeds {
    are_listings_of(result, statements) and are_understood(statements)
  }

  claim if succeeds {
    every listing in result.listings { listing.feeds is none }
  }

  var declared = Declarations {}
  for at, statement in statements {
    invariant declared.current_floor == last_floor(statements[..at])
      and are_understood(statements[..at])
    invariant are_listings_of(declared, statements[..at])
    invariant every listing in declared.listings { listing.feeds is none }

    declared.add(statement) catch problem { fail Mistake.on_line(statement.line, problem) }
  }

  declared
}

fn Declarations.add(edit self, statement: Statement) {
  match statement.keyword {
    "building" => @set_title(statement.words)
    "floor" => @add_floor(statement.words)
    "supply" => @add_listings(:supply, statement)
    "junction" => @add_listings(:junction, statement)
    "valve" => @add_listings(:valve, statement)
    "apartment" => @add_listings(:apartment, statement)
    "feeds" | "pipe" | "stuck" => {}
    else => fail Problem.unknown_statement(statement.keyword)
  }
}

fn Declarations.set_title(edit self, words: [Str]) {
  if @title is not none { fail Problem.repeated_title }
  if words.is_empty() { fail Problem.no_names }
  @title = words.join(" ")
}

fn Declarations.add_floor(edit self, words: [Str]) {
  number = words.first()?.to_int() else fail Problem.bad_floor
  if @floors.has(number) { fail Problem.repeated_floor(number) }
  @floors[number] = words[1..].join(" ")
  @current_floor = number
}

fn Declarations.add_listings(edit self, kind: Kind, statement: Statement) {
  proved require kind != :stuck_valve
  claim identical(self, Declarations { ..old self, listings: @listings, positions: @positions })
  claim if succeeds {
    @current_floor is some(floor)
      and @listings
        == old @listings
          + statement.words.map(name => Listing { name, kind, floor, line: statement.line })
  }

  floor = @current_floor else fail Problem.no_floor
  if statement.words.is_empty() { fail Problem.no_names }
  for name in statement.words {
    key = unicode.name_key(name)
    if @positions.has(key) { fail Problem.repeated_name(name) }
    @positions[key] = @listings.size
    @listings.push(Listing { name, kind, floor, line: statement.line })
  }
}

fn Declarations.add_feeds(edit self, statement: Statement) {
  if statement.words.size < 3 { fail Problem.too_few_feeds }
  apartment = statement.words[0]
  at = @positions.get(unicode.name_key(apartment)) else fail Problem.not_an_apartment(apartment)
  edit listing = @listings[at]
  if listing.kind != :apartment { fail Problem.not_an_apartment(apartment) }
  if listing.feeds is not none { fail Problem.repeated_feeds(apartment) }
  listing.feeds = FeedList {
    names: statement.words[1..].map(name => "{name}"),
    line: statement.line,
  }
}

// What a name on a `pipe` or `stuck` line stands for.
type Meaning = part(Size) | apartment_with_feeds

// A building whose floors and parts are settled. A part's id is its position in `parts`.
type Draft {
  name: Text,
  floors: List<Floor>,
  parts: List<Part> = [],
  lines: List<Int> = [],                 // For each part, the line that declares it.
  meanings: Map<Text, Meaning> = Map(),  // By `unicode.name_key`.
  pipes: Set<Pipe> = Set(),
}
  claim every level in 1..@floors.size { @floors[level - 1].number < @floors[level].number }
  claim every key, meaning in @meanings {
    if meaning is :part(id) {
      id < @parts.size and unicode.name_key(@parts[id].name) == key
    }
  }
  claim every id, part in @parts {
    @meanings.get(unicode.name_key(part.name)) == Meaning.part(id)
  }

fn Draft.new(declared: Declarations, statements: ProofOnly<[Statement]>) -> Draft {
  proved require are_declarations_of(declared, statements)
  claim if succeeds { is_draft_of(result, statements) and is_unconnected(result) }

  floors =
    declared.floors.map((number, name) => Floor { number, name }).sorted_by(floor => floor.number)
  spec listed = listed_parts(statements)
  var draft = Draft { name: declared.title else "Building", floors }
  for at, listing in declared.listings {
    invariant draft.floors == floors and is_unconnected(draft)
    invariant are_parts_of(draft.parts, floors, with_stated_feeds(listed[..at], statements))

    level = floors.partition_point(floor => floor.number < listing.floor)
    line = listing.feeds?.line else listing.line
    draft.add_listing(listing, level, line, declared) catch problem {
      fail Mistake.on_line(line, problem)
    }
  }

  draft
}

// An apartment's feeds take its place.
fn Listing.parts(self, level: Size) -> List<Part> {
  feeds = @feeds else return [Part { name: @name, kind: @kind, level }]
  feeds.names.map(name => Part {
    name: "{@name}:{name}",
    kind: @kind,
    level,
    feed: Feed { apartment: @name, name },
  })
}

fn Draft.add_listing(edit self, listing: Listing, level: Size, line: Int, declared: Declarations) {
  parts = listing.parts(level)
  if listing.feeds is not none {
    // A feed gives way to any listed name, even one that's further down.
    taken = parts.first_where(part => declared.positions.has(unicode.name_key(part.name)))
    if taken is some(feed) { fail Problem.repeated_name(feed.name) }
    @meanings[@unused_key(listing.name)] = :apartment_with_feeds
  }

  spec earlier = @parts
  for done, part in parts {
    invariant @parts == earlier + parts[..done]

    @meanings[@unused_key(part.name)] = :part(@parts.size)
    @parts.push(part)
    @lines.push(line)
  }
}

fn Draft.unused_key(self, name: Str) -> Text {
  key = unicode.name_key(name)
  if @meanings.has(key) { fail Problem.repeated_name(name) }
  key
}

fn Draft.read_connections(edit self, statements: [Statement]) {
  proved require is_draft_of(self, statements) and is_unconnected(self)
  claim if succeeds {
    is_draft_of(self, statements) and are_connections_of(self, statements)
  }

  for at, statement in statements {
    invariant is_draft_of(self, statements) and are_connections_of(self, statements[..at])

    @connect(statement) catch problem { fail Mistake.on_line(statement.line, problem) }
  }
}

fn Draft.connect(edit self, statement: Statement) {
  if statement.keyword == "pipe" { @add_pipes(statement.words) }
  if statement.keyword == "stuck" { @mark_stuck(statement.words) }
}

// The part that a pipe to this name leads to, or none if the name is unknown.
fn Draft.pipe_end(self, name: Str) -> Size? {
  claim if succeeds and result is some(id) { is_id_of(self, name, id) }

  match try @meanings.get(unicode.name_key(name)) {
    :part(id) => id
    :apartment_with_feeds => fail Problem.pipe_without_feed(name)
  }
}

fn Draft.add_pipes(edit self, names: [Str]) {
  claim identical(self, Draft { ..old self, pipes: @pipes })
  claim if succeeds {
    every name in names { is_part_name(self, name) }
  }

  claim if succeeds {
    every a, one in @parts {
      every b, other in @parts {
        has_pipe(@pipes, a, b)
          == (has_pipe(old @pipes, a, b) or are_adjacent(one.name, other.name, names))
      }
    }
  }

  if names.size < 2 { fail Problem.short_pipe }
  ends = names.map(name => @pipe_end(name))
  for at in 1..names.size {
    invariant every a, one in @parts {
      every b, other in @parts {
        has_pipe(@pipes, a, b)
          == (has_pipe(old @pipes, a, b) or are_adjacent(one.name, other.name, names[..at]))
      }
    }

    a = ends[at - 1] else fail Problem.unknown_name(names[at - 1])
    b = ends[at] else fail Problem.unknown_name(names[at])
    if a == b { fail Problem.pipe_to_itself(names[at]) }

    // The ends are put in order, so that a pipe that's listed twice is still one pipe.
    @pipes.add(Pipe { from: min(a, b), to: max(a, b) })
  }
}

fn Draft.mark_stuck(edit self, names: [Str]) {
  claim identical(self, Draft { ..old self, parts: @parts })
  claim @parts.size == old @parts.size
  claim if succeeds {
    every name in names { is_part_name(self, name) }
  }

  claim if succeeds {
    every id, before in old @parts {
      if is_among(before.name, names) {
        before.kind.is_valve() and @parts[id] == Part { ..before, kind: :stuck_valve }
      } else {
        @parts[id] == before
      }
    }
  }

  if names.is_empty() { fail Problem.no_names }
  for name in names { @parts[@valve_id(name)].kind = :stuck_valve }
}

fn Draft.valve_id(self, name: Str) -> Size {
  claim if succeeds {
    is_id_of(self, name, result) and @parts[result].kind.is_valve()
  }

  meaning = @meanings.get(unicode.name_key(name)) else fail Problem.unknown_name(name)
  if meaning is :part(id) and @parts[id].kind.is_valve() { return id }
  fail Problem.not_a_valve(name)
}

fn Draft.finish(self) -> Building {
  claim if succeeds { is_built_from(result, self) }
  claim if succeeds { has_no_branching_valve(result) }

  for kind in [Kind.supply, Kind.apartment] {
    if not @parts.any(part => part.kind == kind) { fail Mistake.lacks(kind) }
  }

  building = Building(@name, @floors, @parts, @pipes.keys())
  for id, part in @parts {
    pipe_count = building.neighbors[id].size
    if pipe_count == 0 {
      fail Mistake.on_line(@lines[id], :no_pipe(part.noun(), part.name))
    }

    // With three pipes, nothing says which two stay joined when the valve is closed.
    if part.kind.is_valve() and pipe_count > 2 {
      fail Mistake.on_line(@lines[id], :branching_valve(part.name))
    }
  }

  building
}
