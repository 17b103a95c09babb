// What holds while the records are being read, on the way to the claims of `parse`.
part of records

spec fn are_floors_of(floors: Map<Int, Text>, statements: [Statement]) -> Bool {
  (every number, name in floors {
    any statement in statements { states_floor(statement, number, name) }
  })
    and every statement in statements {
      if statement.keyword == "floor" {
        floor_number(statement) is some(number)
          and floors.get(number) is some(name)
          and states_floor(statement, number, name)
      }
    }
}

spec fn are_parts_of(listings: [Listing], stated: [StatedPart]) -> Bool {
  listings.size == stated.size and every id, listing in listings {
    listing.name == stated[id].name
      and keyword_for(listing.kind) == stated[id].keyword
      and stated[id].floor == listing.floor
  }
}

spec fn has_pipe(pipes: Set<Pipe>, a: Size, b: Size) -> Bool {
  pipes.has(Pipe { from: a, to: b }) or pipes.has(Pipe { from: b, to: a })
}

spec fn are_pipes_of(records: Records, statements: [Statement]) -> Bool {
  every a, one in records.listings {
    every b, other in records.listings {
      has_pipe(records.pipes, a, b) == is_stated_pipe(statements, one.name, other.name)
    }
  }
}

spec fn are_names_known(records: Records, statements: [Statement]) -> Bool {
  every statement in statements {
    if statement.keyword is "pipe" | "stuck" {
      every word in statement.words { records.ids.has(unicode.name_key(word)) }
    }
  }
}
