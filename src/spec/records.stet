// What the records say, in the terms that the claims of `parse` use. It follows README.md, and
// shares nothing with the reader but the libraries' words, numbers and name keys.
part of records

// Whether a line with these words is neither blank nor a comment.
spec fn says_something(words: [Str]) -> Bool { words.size > 0 and not words[0].starts_with("#") }

// Whether the statement has all of these words, as far as a # that stands alone.
spec fn is_reading_of(statement: Statement, words: [Str]) -> Bool {
  kept = [statement.keyword] + statement.words
  says_something(words)
    and kept.is_prefix_of(words)
    and not kept.has("#")
    and (kept.size == words.size or words[kept.size] == "#")
}

spec fn are_understood(statements: [Statement]) -> Bool {
  every statement in statements {
    statement.keyword is "building" | "floor" | "supply" | "junction" | "valve" | "apartment"
      | "feeds" | "pipe" | "stuck"
  }
}

spec fn has_no_branching_valve(building: Building) -> Bool {
  every id, part in building.parts {
    if part.kind is :valve | :stuck_valve { building.neighbors[id].size <= 2 }
  }
}

// For a feed, `name` and its `key` are the apartment's.
spec data StatedPart { name: [u8], key: [u8], keyword: [u8], floor: Int?, feed: [u8]? = none }

// The number on the last of these that's a `floor` line.
spec fn last_floor(statements: [Statement]) -> Int? {
  last = statements.last() else return none
  if last.keyword == "floor" {
    floor_number(last)
  } else {
    last_floor(statements[..statements.size - 1])
  }
}

spec fn floor_number(statement: Statement) -> Int? {
  if statement.words.is_empty() { none } else { parsed_int(statement.words[0]) }
}

// Each name on a line of parts, in order, with the floor that's listed above it.
spec fn listed_parts(statements: [Statement]) -> [StatedPart] {
  last = statements.last() else return []
  above = statements[..statements.size - 1]
  if last.keyword is not "supply" | "junction" | "valve" | "apartment" {
    return listed_parts(above)
  }

  listed_parts(above) + last.words.map(name => StatedPart {
    name,
    key: unicode.name_key(name),
    keyword: last.keyword,
    floor: last_floor(above),
  })
}

// The feeds on the last `feeds` line for the name with this key, if there's one.
spec fn stated_feeds(statements: [Statement], key: [u8]) -> [Str] {
  last = statements.last() else return []
  if last.keyword == "feeds" and last.words.size > 0 and unicode.name_key(last.words[0]) == key {
    last.words[1..]
  } else {
    stated_feeds(statements[..statements.size - 1], key)
  }
}

// Whether each `feeds` line gives a listed apartment at least two, and no other line overrules it.
spec fn are_feeds_lines_sound(statements: [Statement]) -> Bool {
  every statement in statements {
    if statement.keyword == "feeds" {
      statement.words.size >= 3
        and stated_feeds(statements, unicode.name_key(statement.words[0])) == statement.words[1..]
        and any part in listed_parts(statements) {
          part.keyword == "apartment" and part.key == unicode.name_key(statement.words[0])
        }
    }
  }
}

spec fn feeds_or_itself(part: StatedPart, statements: [Statement]) -> [StatedPart] {
  feeds = stated_feeds(statements, part.key)
  if feeds.is_empty() { [part] } else { feeds.map(feed => StatedPart { ..part, feed: feed.bytes }) }
}

spec fn with_stated_feeds(listed: [StatedPart], statements: [Statement]) -> [StatedPart] {
  last = listed.last() else return []
  with_stated_feeds(listed[..listed.size - 1], statements) + feeds_or_itself(last, statements)
}

// The listed parts, with each apartment's feeds in its place.
spec fn stated_parts(statements: [Statement]) -> [StatedPart] {
  with_stated_feeds(listed_parts(statements), statements)
}

spec fn is_named_as_stated(name: Str, feed: Feed?, stated: StatedPart) -> Bool {
  short_name = stated.feed else return name == stated.name and feed is none
  name.bytes == stated.name + ":".bytes + short_name
    and feed is some(halves)
    and halves.apartment == stated.name
    and halves.name == short_name
}

spec fn keyword_for(kind: Kind) -> Str {
  match kind {
    :supply => "supply"
    :junction => "junction"
    :valve | :stuck_valve => "valve"
    :apartment => "apartment"
  }
}

// Whether the building has just the stated parts, in their order, each on its stated floor.
spec fn has_stated_parts(building: Building, statements: [Statement]) -> Bool {
  stated = stated_parts(statements)
  building.parts.size == stated.size and every id, part in building.parts {
    is_named_as_stated(part.name, part.feed, stated[id])
      and keyword_for(part.kind) == stated[id].keyword
      and stated[id].floor == building.floors[part.level].number
  }
}

spec fn states_floor(statement: Statement, number: Int, name: Str) -> Bool {
  statement.keyword == "floor"
    and floor_number(statement) == number
    and name == statement.words[1..].join(" ")
}

// Whether these are just the listed floors, with their names.
spec fn are_stated_floors(floors: [Floor], statements: [Statement]) -> Bool {
  (every floor in floors {
    any statement in statements { states_floor(statement, floor.number, floor.name) }
  })
    and every statement in statements {
      if statement.keyword == "floor" {
        any floor in floors { states_floor(statement, floor.number, floor.name) }
      }
    }
}

spec fn is_same_name(a: Str, b: Str) -> Bool { unicode.name_key(a) == unicode.name_key(b) }

spec fn is_among(name: Str, words: [Str]) -> Bool {
  any word in words { is_same_name(word, name) }
}

spec fn is_stated_stuck(statements: [Statement], name: Str) -> Bool {
  any statement in statements {
    statement.keyword == "stuck" and is_among(name, statement.words)
  }
}

// Whether the stuck valves are exactly the parts that are named on a `stuck` line.
spec fn has_stated_stuck_valves(building: Building, statements: [Statement]) -> Bool {
  every part in building.parts {
    (part.kind == :stuck_valve) == is_stated_stuck(statements, part.name)
  }
}

// Whether these two names come one after the other, in either order.
spec fn are_adjacent(a: Str, b: Str, words: [Str]) -> Bool {
  any at in 1..words.size {
    (is_same_name(words[at - 1], a) and is_same_name(words[at], b))
      or (is_same_name(words[at - 1], b) and is_same_name(words[at], a))
  }
}

spec fn is_stated_pipe(statements: [Statement], a: Str, b: Str) -> Bool {
  any statement in statements {
    statement.keyword == "pipe" and are_adjacent(a, b, statement.words)
  }
}

// Whether a pipe joins two parts exactly if they're next to each other on a `pipe` line.
spec fn has_stated_pipes(building: Building, statements: [Statement]) -> Bool {
  every a, one in building.parts {
    every b, other in building.parts {
      joins(building.pipes, a, b) == is_stated_pipe(statements, one.name, other.name)
    }
  }
}

// Whether a part has each name that's on a `pipe` or `stuck` line.
spec fn has_named_parts(building: Building, statements: [Statement]) -> Bool {
  every statement in statements {
    if statement.keyword is "pipe" | "stuck" {
      every word in statement.words {
        any part in building.parts { is_same_name(word, part.name) }
      }
    }
  }
}
