// What holds while the records are being read, on the way to the claims of `parse`.
part of records

spec fn are_declarations_of(records: Records, statements: [Statement]) -> Bool {
  are_floors_of(records.floors, statements)
    and are_parts_of(records.listings, stated_parts(statements))
}

// What's known before the `feeds` lines are read.
spec fn are_listings_of(records: Records, statements: [Statement]) -> Bool {
  listed = listed_parts(statements)
  records.feeds.is_empty()
    and are_floors_of(records.floors, statements)
    and are_parts_of(records.listings, listed)
    and every id, listing in records.listings {
      listed[id].key == unicode.name_key(listing.name) and listed[id].feed is none
    }
}

spec fn is_unconnected(records: Records) -> Bool {
  records.pipes.is_empty() and every listing in records.listings { listing.kind != :stuck_valve }
}

spec fn are_connections_of(records: Records, statements: [Statement]) -> Bool {
  are_pipes_of(records, statements)
    and are_names_known(records, statements)
    and every listing in records.listings {
      (listing.kind == :stuck_valve) == is_stated_stuck(statements, listing.name)
    }
}

spec fn are_floors_of(floors: Map<Int, Text>, statements: [Statement]) -> Bool {
  (every number, name in floors {
    any statement in statements { states_floor(statement, number, name) }
  })
    and every statement in statements {
      if statement.keyword == "floor" {
        floor_number(statement) is some(number)
          and floors.get(number) is some(name)
          and states_floor(statement, number, name)
      }
    }
}

spec fn are_parts_of(listings: [Listing], stated: [StatedPart]) -> Bool {
  listings.size == stated.size and every id, listing in listings {
    is_named_as_stated(listing.name, listing.feed, stated[id])
      and keyword_for(listing.kind) == stated[id].keyword
      and stated[id].floor == listing.floor
  }
}

spec fn are_feeds_of(feeds: Map<Text, FeedList>, statements: [Statement]) -> Bool {
  every key: Text {
    stated = stated_feeds(statements, key)
    if feeds.get(key) is some(list) {
      list.names.size == stated.size
        and stated.size > 0
        and every at, feed in list.names { feed == stated[at] }
    } else {
      stated.is_empty()
    }
  }
}

spec fn are_feeds_lines_known(records: Records, statements: [Statement]) -> Bool {
  every statement in statements {
    if statement.keyword == "feeds" {
      statement.words.size >= 3
        and stated_feeds(statements, unicode.name_key(statement.words[0])) == statement.words[1..]
        and records.ids.get(unicode.name_key(statement.words[0])) is some(id)
        and records.listings[id].kind == :apartment
    }
  }
}

spec fn has_pipe(pipes: Set<Pipe>, a: Size, b: Size) -> Bool {
  pipes.has(Pipe { from: a, to: b }) or pipes.has(Pipe { from: b, to: a })
}

spec fn are_pipes_of(records: Records, statements: [Statement]) -> Bool {
  every a, one in records.listings {
    every b, other in records.listings {
      has_pipe(records.pipes, a, b) == is_stated_pipe(statements, one.name, other.name)
    }
  }
}

spec fn are_names_known(records: Records, statements: [Statement]) -> Bool {
  every statement in statements {
    if statement.keyword is "pipe" | "stuck" {
      every word in statement.words { records.ids.has(unicode.name_key(word)) }
    }
  }
}

spec fn is_built_from(building: Building, records: Records) -> Bool {
  (every floor in building.floors { records.floors.get(floor.number) == floor.name })
    and (every number, name in records.floors { building.floors.has(Floor { number, name }) })
    and (every a: Size {
      every b: Size { joins(building.pipes, a, b) == has_pipe(records.pipes, a, b) }
    })
    and building.parts.size == records.listings.size
    and every id, part in building.parts {
      part.name == records.listings[id].name
        and part.feed == records.listings[id].feed
        and part.kind == records.listings[id].kind
        and building.floors[part.level].number == records.listings[id].floor
    }
}

proof fn floors_carry_over(building: Building, records: Records, statements: [Statement]) {
  require is_built_from(building, records), are_floors_of(records.floors, statements)
  claim has_stated_floors(building, statements)
}

proof fn names_carry_over(building: Building, records: Records, statements: [Statement]) {
  require is_built_from(building, records), are_names_known(records, statements)
  claim has_named_parts(building, statements)
}

proof fn pipes_carry_over(building: Building, records: Records, statements: [Statement]) {
  require is_built_from(building, records), are_pipes_of(records, statements)
  claim has_stated_pipes(building, statements)
}
