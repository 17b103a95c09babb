// What the records say, in the terms that the claims of `parse` use. It follows README.md, and
// shares nothing with the reader but the libraries' words, numbers and name keys.
part of records

// Whether a line with these words is neither blank nor a comment.
spec fn says_something(words: [Str]) -> Bool { words.size > 0 and not words[0].starts_with("#") }

// Whether the statement has all of these words, as far as a # that stands alone.
spec fn is_reading_of(statement: Statement, words: [Str]) -> Bool {
  kept = [statement.keyword] + statement.words
  says_something(words)
    and kept.is_prefix_of(words)
    and not kept.has("#")
    and (kept.size == words.size or words[kept.size] == "#")
}

spec fn are_understood(statements: [Statement]) -> Bool {
  every statement in statements {
    statement.keyword is "building" | "floor" | "supply" | "junction" | "valve" | "apartment"
      | "feeds" | "pipe" | "stuck"
  }
}

spec fn has_no_branching_valve(building: Building) -> Bool {
  every id, part in building.parts {
    if part.kind is :valve | :stuck_valve { building.neighbors[id].size <= 2 }
  }
}

spec data StatedPart { name: [u8], keyword: [u8], floor: Int? }

// The number on the last of these that's a `floor` line.
spec fn last_floor(statements: [Statement]) -> Int? {
  last = statements.last() else return none
  if last.keyword == "floor" {
    floor_number(last)
  } else {
    last_floor(statements[..statements.size - 1])
  }
}

spec fn floor_number(statement: Statement) -> Int? {
  if statement.words.is_empty() { none } else { parsed_int(statement.words[0]) }
}

// Each name on a line of parts, in order, with the floor that's listed above it.
spec fn stated_parts(statements: [Statement]) -> [StatedPart] {
  last = statements.last() else return []
  above = statements[..statements.size - 1]
  if last.keyword is not "supply" | "junction" | "valve" | "apartment" {
    return stated_parts(above)
  }

  stated_parts(above)
    + last.words.map(name => StatedPart { name, keyword: last.keyword, floor: last_floor(above) })
}

spec fn keyword_for(kind: Kind) -> Str {
  match kind {
    :supply => "supply"
    :junction => "junction"
    :valve | :stuck_valve => "valve"
    :apartment => "apartment"
  }
}

// Whether the building has just the listed parts, in their order, each on its stated floor.
spec fn has_stated_parts(building: Building, statements: [Statement]) -> Bool {
  stated = stated_parts(statements)
  building.parts.size == stated.size and every id, part in building.parts {
    part.name == stated[id].name
      and keyword_for(part.kind) == stated[id].keyword
      and stated[id].floor == building.floors[part.level].number
  }
}

spec fn states_floor(statement: Statement, number: Int, name: Str) -> Bool {
  statement.keyword == "floor"
    and floor_number(statement) == number
    and name == statement.words[1..].join(" ")
}

// Whether the building has just the listed floors, with their names.
spec fn has_stated_floors(building: Building, statements: [Statement]) -> Bool {
  (every floor in building.floors {
    any statement in statements { states_floor(statement, floor.number, floor.name) }
  })
    and every statement in statements {
      if statement.keyword == "floor" {
        any floor in building.floors { states_floor(statement, floor.number, floor.name) }
      }
    }
}

spec fn is_same_name(a: Str, b: Str) -> Bool { unicode.name_key(a) == unicode.name_key(b) }

spec fn is_among(name: Str, words: [Str]) -> Bool {
  any word in words { is_same_name(word, name) }
}

spec fn is_stated_stuck(statements: [Statement], name: Str) -> Bool {
  any statement in statements {
    statement.keyword == "stuck" and is_among(name, statement.words)
  }
}

// Whether the stuck valves are exactly the parts that are named on a `stuck` line.
spec fn has_stated_stuck_valves(building: Building, statements: [Statement]) -> Bool {
  every part in building.parts {
    (part.kind == :stuck_valve) == is_stated_stuck(statements, part.name)
  }
}

// Whether these two names come one after the other, in either order.
spec fn are_adjacent(a: Str, b: Str, words: [Str]) -> Bool {
  any at in 1..words.size {
    (is_same_name(words[at - 1], a) and is_same_name(words[at], b))
      or (is_same_name(words[at - 1], b) and is_same_name(words[at], a))
  }
}

spec fn is_stated_pipe(statements: [Statement], a: Str, b: Str) -> Bool {
  any statement in statements {
    statement.keyword == "pipe" and are_adjacent(a, b, statement.words)
  }
}

// Whether a pipe joins two parts exactly if they're next to each other on a `pipe` line.
spec fn has_stated_pipes(building: Building, statements: [Statement]) -> Bool {
  every a, one in building.parts {
    every b, other in building.parts {
      joins(building.pipes, a, b) == is_stated_pipe(statements, one.name, other.name)
    }
  }
}

// Whether a part has each name that's on a `pipe` or `stuck` line.
spec fn has_named_parts(building: Building, statements: [Statement]) -> Bool {
  every statement in statements {
    if statement.keyword is "pipe" | "stuck" {
      every word in statement.words {
        any part in building.parts { is_same_name(word, part.name) }
      }
    }
  }
}
