// Reads a building from the association's records, in the format that README.md describes.
//
// A slip in the records could send a plumber to the wrong valve, so whatever looks like one is
// refused.
part spec/records, proofs/records

import unicode
import ./building { Building, Feed, Floor, Kind, Part, Pipe, joins }

pub type Problem =
  | unknown_statement(Text)
  | unprintable
  | stray_line_break
  | repeated_title
  | bad_floor
  | repeated_floor(Int)
  | no_floor
  | no_names
  | repeated_name(Text)
  | unknown_name(Text)
  | short_pipe
  | pipe_to_itself(Text)
  | not_a_valve(Text)
  | no_pipe(Kind, Text)
  | branching_valve(Text)
  | too_few_feeds
  | not_an_apartment(Text)
  | repeated_feeds(Text)
  | feed_without_pipe(Text)
  | pipe_without_feed(Text)

pub type Mistake = on_line(Int, Problem) | lacks(Kind)

pub fn Mistake.message(self) -> Text {
  match self {
    :on_line(line, problem) => "line {line}: {problem.message()}"
    :lacks(kind) => "the building has no {kind.noun}"
  }
}

fn Problem.message(self) -> Text {
  match self {
    :unknown_statement(word) =>
      "{word} isn't building, floor, supply, junction, valve, apartment, feeds, pipe or stuck"
    :unprintable => "the line has a control character"
    :stray_line_break => "the line has a line break in it that isn't LF or CR LF"
    :repeated_title => "the building already has a name"
    :bad_floor => "expected the floor's number, as in: floor -1 Basement"
    :repeated_floor(number) => "floor {number} is already listed"
    :no_floor => "a part has to come after the line for its floor"
    :no_names => "expected a name"
    :repeated_name(name) => "there's already a part called {name}"
    :unknown_name(name) => "no floor has a part called {name}"
    :short_pipe => "a pipe has to join at least two parts"
    :pipe_to_itself(name) => "a pipe joins {name} to itself"
    :not_a_valve(name) => "{name} isn't a valve, so it can't be stuck"
    :no_pipe(kind, name) => "no pipe leads to the {kind.noun} called {name}"
    :branching_valve(name) =>
      "valve {name} has more than two pipes, so add a junction on the side where they branch"
    :too_few_feeds => "expected an apartment and at least two feeds, as in: feeds 4 kitchen bath"
    :not_an_apartment(name) => "{name} isn't an apartment, so it can't have feeds"
    :repeated_feeds(name) => "the feeds of apartment {name} are already listed"
    :feed_without_pipe(name) => "no pipe leads to the feed called {name}"
    :pipe_without_feed(name) => "apartment {name} has separate feeds, so a pipe has to name one"
  }
}

data Statement { line: Int, keyword: Str, words: List<Str> }
data Listing { name: Text, kind: Kind, floor: Int, line: Int, feed: Feed? = none }
data FeedList { names: List<Text>, line: Int }

type Records {
  title: Text? = none,
  floors: Map<Int, Text> = Map(),
  current_floor: Int? = none,
  listings: List<Listing> = [],
  ids: Map<Text, Size> = Map(),        // By `unicode.name_key`.
  feeds: Map<Text, FeedList> = Map(),  // By the apartment's key.
  pipes: Set<Pipe> = Set(),
}
  claim if @current_floor is some(number) { @floors.has(number) }
  claim every listing in @listings { @floors.has(listing.floor) }
  claim every key, id in @ids {
    id < @listings.size and unicode.name_key(@listings[id].name) == key
  }
  claim every id, listing in @listings { @ids.get(unicode.name_key(listing.name)) == id }

pub fn parse(text: Str) -> Building {
  // No two parts share a name, so a name on a `pipe` or `stuck` line means just one.
  claim if succeeds {
    every a in 0..result.parts.size {
      every b in 0..a { not is_same_name(result.parts[a].name, result.parts[b].name) }
    }
  }

  // Nor does an apartment with feeds share one, so they're never taken for another's.
  claim if succeeds {
    listed = listed_parts(split_statements(text))
    every a in 0..listed.size {
      every b in 0..a { listed[a].key != listed[b].key }
    }
  }

  // A misspelled `stuck` is never passed over.
  claim if succeeds { are_understood(split_statements(text)) }

  // Shutoffs take it that a closed valve parts all its pipes, which is only so if it has two.
  claim if succeeds { has_no_branching_valve(result) }

  claim if succeeds { are_feeds_lines_sound(split_statements(text)) }
  claim if succeeds { has_stated_stuck_valves(result, split_statements(text)) }
  claim if succeeds { has_stated_pipes(result, split_statements(text)) }
  claim if succeeds { has_named_parts(result, split_statements(text)) }
  claim if succeeds { has_stated_floors(result, split_statements(text)) }
  claim if succeeds { has_stated_parts(result, split_statements(text)) }

  statements = split_statements(text)

  // The parts are read first, so that a line may name one that's listed further down.
  var records = read_declarations(statements).with_feeds(statements)
  records.read_connections(statements)
  building = records.finish()
  proof floors_carry_over(building, records, statements)
  proof names_carry_over(building, records, statements)
  proof pipes_carry_over(building, records, statements)
  building
}

fn split_statements(text: Str) -> List<Statement> {
  // There's one statement for each line that says something, in order, with that line's words.
  spec lines = text.trim_prefix("\u{feff}").lines()
  claim if succeeds {
    every at in 1..result.size { result[at - 1].line < result[at].line }
  }

  claim if succeeds {
    every statement in result {
      1 <= statement.line <= lines.size
        and is_reading_of(statement, unicode.words(lines[statement.line - 1]))
    }
  }

  claim if succeeds {
    every index, line in lines {
      if says_something(unicode.words(line)) {
        any statement in result { statement.line == index + 1 }
      }
    }
  }

  var statements = List<Statement>()
  for index, line in text.trim_prefix("\u{feff}").lines() {
    if has_stray_break(line) { fail Mistake.on_line(index + 1, :stray_line_break) }
    words = unicode.words(line)
    keyword = words.first() else continue
    if keyword.starts_with("#") { continue }

    // Only a # by itself starts a comment here, since an apartment may well be called #12.
    end = words.find("#") else words.size
    if words[..end].any(word => word.char_list().any(c => c.is_unsafe_to_print())) {
      fail Mistake.on_line(index + 1, :unprintable)
    }

    statements.push(Statement { line: index + 1, keyword, words: copy words[1..end] })
  }

  statements
}

// An editor may show such a line as two, and a comment or a floor's name would swallow the second.
fn has_stray_break(line: Str) -> Bool {
  unicode.trim(line).char_list().any(c => c is '\u{b}'..='\r' | '\u{85}' | '\u{2028}' | '\u{2029}')
}

fn read_declarations(statements: [Statement]) -> Records {
  claim if succeeds {
    are_listings_of(result, statements) and is_unconnected(result) and are_understood(statements)
  }

  var records = Records {}
  for at, statement in statements {
    invariant records.current_floor == last_floor(statements[..at])
      and are_understood(statements[..at])
    invariant are_listings_of(records, statements[..at]) and is_unconnected(records)

    records.declare(statement) catch problem { fail Mistake.on_line(statement.line, problem) }
  }

  records
}

fn Records.read_feeds(edit self, statements: [Statement]) {
  proved require are_listings_of(self, statements)
  claim identical(self, Records { ..old self, feeds: @feeds })
  claim if succeeds {
    are_feeds_of(@feeds, statements) and are_feeds_lines_sound(statements)
  }

  for at, statement in statements {
    invariant are_feeds_of(@feeds, statements[..at])
    invariant are_feeds_lines_known(self, statements[..at])

    if statement.keyword != "feeds" { continue }
    @add_feeds(statement) catch problem { fail Mistake.on_line(statement.line, problem) }
  }
}

// Lists each apartment's separate feeds in its place.
fn Records.with_feeds(take self, statements: [Statement]) -> Records {
  proved require are_listings_of(self, statements), is_unconnected(self)
  claim if succeeds {
    are_declarations_of(result, statements) and is_unconnected(result)
  }

  claim if succeeds { are_feeds_lines_sound(statements) }

  @read_feeds(statements)
  spec listed = listed_parts(statements)
  var records = Records { ..self, listings: [], ids: Map() }
  for at, listing in @listings {
    invariant are_parts_of(records.listings, with_stated_feeds(listed[..at], statements))

    parts = @parts_for(listing)
    spec earlier = records.listings
    for done, part in parts {
      invariant records.listings == earlier + parts[..done]

      records.add_listing(part) catch problem { fail Mistake.on_line(part.line, problem) }
    }
  }

  records
}

fn Records.parts_for(self, listing: Listing) -> List<Listing> {
  feeds = @feeds.get(unicode.name_key(listing.name)) else return [listing]
  parts = feeds.names.map(name => Listing {
    ..listing,
    name: "{listing.name}:{name}",
    line: feeds.line,
    feed: Feed { apartment: listing.name, name },
  })

  // The name's owner may come later, or be an apartment that's no longer to be a part.
  if parts.first_where(part => @ids.has(unicode.name_key(part.name))) is some(taken) {
    fail Mistake.on_line(feeds.line, :repeated_name(taken.name))
  }

  parts
}

fn Records.read_connections(edit self, statements: [Statement]) {
  proved require are_declarations_of(self, statements) and is_unconnected(self)
  claim if succeeds {
    are_declarations_of(self, statements) and are_connections_of(self, statements)
  }

  for at, statement in statements {
    invariant are_declarations_of(self, statements) and are_connections_of(self, statements[..at])

    @connect(statement) catch problem { fail Mistake.on_line(statement.line, problem) }
  }
}

fn Records.declare(edit self, statement: Statement) {
  match statement.keyword {
    "building" => @set_title(statement.words)
    "floor" => @add_floor(statement.words)
    "supply" => @add_parts(:supply, statement)
    "junction" => @add_parts(:junction, statement)
    "valve" => @add_parts(:valve, statement)
    "apartment" => @add_parts(:apartment, statement)
    "feeds" | "pipe" | "stuck" => {}
    else => fail Problem.unknown_statement(statement.keyword)
  }
}

fn Records.connect(edit self, statement: Statement) {
  if statement.keyword == "pipe" { @add_pipes(statement.words) }
  if statement.keyword == "stuck" { @mark_stuck(statement.words) }
}

fn Records.set_title(edit self, words: [Str]) {
  if @title is not none { fail Problem.repeated_title }
  if words.is_empty() { fail Problem.no_names }
  @title = words.join(" ")
}

fn Records.add_floor(edit self, words: [Str]) {
  number = words.first()?.to_int() else fail Problem.bad_floor
  if @floors.has(number) { fail Problem.repeated_floor(number) }
  @floors[number] = words[1..].join(" ")
  @current_floor = number
}

fn Records.add_parts(edit self, kind: Kind, statement: Statement) {
  claim identical(self, Records { ..old self, listings: @listings, ids: @ids })
  claim if succeeds {
    @current_floor is some(floor)
      and @listings
        == old @listings
          + statement.words.map(name => Listing { name, kind, floor, line: statement.line })
  }

  floor = @current_floor else fail Problem.no_floor
  if statement.words.is_empty() { fail Problem.no_names }
  for name in statement.words {
    @add_listing(Listing { name, kind, floor, line: statement.line })
  }
}

fn Records.add_listing(edit self, take listing: Listing) {
  proved require @floors.has(listing.floor)

  key = unicode.name_key(listing.name)
  if @ids.has(key) { fail Problem.repeated_name(listing.name) }
  @ids[key] = @listings.size
  @listings.push(listing)
}

fn Records.add_feeds(edit self, statement: Statement) {
  if statement.words.size < 3 { fail Problem.too_few_feeds }
  apartment = statement.words[0]
  key = unicode.name_key(apartment)
  is_apartment = @ids.get(key) is some(id) and @listings[id].kind == :apartment
  if not is_apartment { fail Problem.not_an_apartment(apartment) }
  if @feeds.has(key) { fail Problem.repeated_feeds(apartment) }
  @feeds[key] = FeedList { names: statement.words[1..].map(name => "{name}"), line: statement.line }
}

fn Records.has_feeds(self, name: Str) -> Bool { @feeds.has(unicode.name_key(name)) }

fn Records.id(self, name: Str) -> Size {
  claim if succeeds {
    result < @listings.size
      and every id, listing in @listings { is_same_name(name, listing.name) == (id == result) }
  }

  @ids.get(unicode.name_key(name)) else fail Problem.unknown_name(name)
}

fn Records.add_pipes(edit self, names: [Str]) {
  claim identical(self, Records { ..old self, pipes: @pipes })
  claim if succeeds {
    every name in names { @ids.has(unicode.name_key(name)) }
  }

  claim if succeeds {
    every a, one in @listings {
      every b, other in @listings {
        has_pipe(@pipes, a, b)
          == (has_pipe(old @pipes, a, b) or are_adjacent(one.name, other.name, names))
      }
    }
  }

  if names.size < 2 { fail Problem.short_pipe }
  if names.first_where(name => @has_feeds(name)) is some(apartment) {
    fail Problem.pipe_without_feed(apartment)
  }

  for at in 1..names.size {
    invariant every a, one in @listings {
      every b, other in @listings {
        has_pipe(@pipes, a, b)
          == (has_pipe(old @pipes, a, b) or are_adjacent(one.name, other.name, names[..at]))
      }
    }

    (a, b) = (@id(names[at - 1]), @id(names[at]))
    if a == b { fail Problem.pipe_to_itself(names[at]) }

    // The ends are put in order, so that a pipe that's listed twice is still one pipe.
    @pipes.add(Pipe { from: min(a, b), to: max(a, b) })
  }
}

fn Records.mark_stuck(edit self, names: [Str]) {
  claim identical(self, Records { ..old self, listings: @listings })
  claim @listings.size == old @listings.size
  claim if succeeds {
    every name in names { @ids.has(unicode.name_key(name)) }
  }

  claim if succeeds {
    every id, before in old @listings {
      if is_among(before.name, names) {
        before.kind.is_valve() and @listings[id] == Listing { ..before, kind: :stuck_valve }
      } else {
        @listings[id] == before
      }
    }
  }

  if names.is_empty() { fail Problem.no_names }
  for name in names {
    if @has_feeds(name) { fail Problem.not_a_valve(name) }
    id = @id(name)
    if not @listings[id].kind.is_valve() { fail Problem.not_a_valve(name) }
    @listings[id].kind = :stuck_valve
  }
}

fn Records.finish(self) -> Building {
  claim if succeeds { is_built_from(result, self) }
  claim if succeeds { has_no_branching_valve(result) }

  for kind in [Kind.supply, Kind.apartment] {
    if not @listings.any(listing => listing.kind == kind) { fail Mistake.lacks(kind) }
  }

  floors = @floors.map((number, name) => Floor { number, name }).sorted_by(floor => floor.number)
  parts = @listings.map(listing => Part {
    name: listing.name,
    kind: listing.kind,
    level: floors.partition_point(floor => floor.number < listing.floor),
    feed: listing.feed,
  })

  building = Building(@title else "Building", floors, parts, @pipes.keys())

  for id, listing in @listings {
    pipe_count = building.neighbors[id].size
    if pipe_count == 0 {
      if listing.feed is not none {
        fail Mistake.on_line(listing.line, :feed_without_pipe(listing.name))
      }

      fail Mistake.on_line(listing.line, :no_pipe(listing.kind, listing.name))
    }

    // With three pipes, nothing says which two stay joined when the valve is closed.
    if listing.kind.is_valve() and pipe_count > 2 {
      fail Mistake.on_line(listing.line, :branching_valve(listing.name))
    }
  }

  building
}
