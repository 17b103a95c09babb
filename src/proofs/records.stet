// What holds while the records are being read, on the way to the claims of `parse`.
part of records

// What `read_listings` returns.
spec fn are_listings_of(declared: Declarations, statements: [Statement]) -> Bool {
  listed = listed_parts(statements)
  are_floors_of(declared.floors, statements)
    and declared.listings.size == listed.size
    and every at, listing in declared.listings {
      listing.name == listed[at].name
        and listed[at].key == unicode.name_key(listing.name)
        and keyword_for(listing.kind) == listed[at].keyword
        and listed[at].floor == listing.floor
        and listed[at].feed is none
    }
}

// What `read_declarations` returns.
spec fn are_declarations_of(declared: Declarations, statements: [Statement]) -> Bool {
  are_listings_of(declared, statements) and are_feeds_of(declared.listings, statements)
}

// What holds of a draft from when it's made.
spec fn is_draft_of(draft: Draft, statements: [Statement]) -> Bool {
  are_stated_floors(draft.floors, statements)
    and are_parts_of(draft.parts, draft.floors, stated_parts(statements))
}

spec fn is_unconnected(draft: Draft) -> Bool {
  draft.pipes.is_empty() and every part in draft.parts { part.kind != :stuck_valve }
}

// What `read_connections` adds.
spec fn are_connections_of(draft: Draft, statements: [Statement]) -> Bool {
  are_pipes_of(draft, statements)
    and are_names_known(draft, statements)
    and every part in draft.parts {
      (part.kind == :stuck_valve) == is_stated_stuck(statements, part.name)
    }
}

spec fn are_floors_of(floors: Map<Int, Text>, statements: [Statement]) -> Bool {
  (every number, name in floors {
    any statement in statements { states_floor(statement, number, name) }
  })
    and every statement in statements {
      if statement.keyword == "floor" {
        floor_number(statement) is some(number)
          and floors.get(number) is some(name)
          and states_floor(statement, number, name)
      }
    }
}

spec fn are_parts_of(parts: [Part], floors: [Floor], stated: [StatedPart]) -> Bool {
  parts.size == stated.size and every id, part in parts {
    is_named_as_stated(part.name, part.feed, stated[id])
      and keyword_for(part.kind) == stated[id].keyword
      and part.level < floors.size
      and stated[id].floor == floors[part.level].number
  }
}

spec fn are_feeds_of(listings: [Listing], statements: [Statement]) -> Bool {
  every listing in listings {
    stated = stated_feeds(statements, unicode.name_key(listing.name))
    if listing.feeds is some(list) {
      list.names.size == stated.size
        and stated.size > 0
        and every at, feed in list.names { feed == stated[at] }
    } else {
      stated.is_empty()
    }
  }
}

spec fn are_feeds_lines_known(declared: Declarations, statements: [Statement]) -> Bool {
  every statement in statements {
    if statement.keyword == "feeds" {
      statement.words.size >= 3
        and stated_feeds(statements, unicode.name_key(statement.words[0])) == statement.words[1..]
        and declared.positions.get(unicode.name_key(statement.words[0])) is some(at)
        and declared.listings[at].kind == :apartment
    }
  }
}

spec fn has_pipe(pipes: Set<Pipe>, a: Size, b: Size) -> Bool {
  pipes.has(Pipe { from: a, to: b }) or pipes.has(Pipe { from: b, to: a })
}

spec fn are_pipes_of(draft: Draft, statements: [Statement]) -> Bool {
  every a, one in draft.parts {
    every b, other in draft.parts {
      has_pipe(draft.pipes, a, b) == is_stated_pipe(statements, one.name, other.name)
    }
  }
}

spec fn are_names_known(draft: Draft, statements: [Statement]) -> Bool {
  every statement in statements {
    if statement.keyword is "pipe" | "stuck" {
      every word in statement.words { is_part_name(draft, word) }
    }
  }
}

spec fn is_part_name(draft: Draft, name: Str) -> Bool {
  draft.meanings.get(unicode.name_key(name)) is some(:part(_))
}

spec fn is_id_of(draft: Draft, name: Str, id: Size) -> Bool {
  draft.meanings.get(unicode.name_key(name)) == Meaning.part(id)
    and every other, part in draft.parts { is_same_name(name, part.name) == (other == id) }
}

spec fn is_built_from(building: Building, draft: Draft) -> Bool {
  building.floors == draft.floors and building.parts == draft.parts and every a: Size {
    every b: Size { joins(building.pipes, a, b) == has_pipe(draft.pipes, a, b) }
  }
}

proof fn names_carry_over(building: Building, draft: Draft, statements: [Statement]) {
  require is_built_from(building, draft), are_names_known(draft, statements)
  claim has_named_parts(building, statements)
}

proof fn pipes_carry_over(building: Building, draft: Draft, statements: [Statement]) {
  require is_built_from(building, draft), are_pipes_of(draft, statements)
  claim has_stated_pipes(building, statements)
}
