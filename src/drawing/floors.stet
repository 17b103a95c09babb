// Stacks the floors down the page, each tall enough for all that's on it. As in SVG, y grows
// downward.

// The space between a floor's edges and the middle of anything on it.
pub const headroom = 40
pub const footroom = 32

pub data Band { top: Int, bottom: Int }

// Something that's this far below the highest thing that its floor could hold.
pub data Mark { level: Size, depth: Size }

pub fn Mark.y(self, bands: [Band]) -> Int { bands[@level].top + headroom + @depth }

// Whether each floor's band lies directly on that of the floor below.
pub spec fn are_stacked(bands: [Band]) -> Bool {
  (every band in bands { band.top < band.bottom })
    and every level in 1..bands.size { bands[level].bottom == bands[level - 1].top }
}

// Returns a band for each level. The highest begins at 0.
pub fn stack(floor_count: Size, marks: [Mark]) -> List<Band> {
  require marks.all(mark => mark.level < floor_count)
  claim result.size == floor_count and are_stacked(result)
  claim every mark in marks {
    result[mark.level].top + headroom + mark.depth + footroom <= result[mark.level].bottom
  }

  var deepest = List<Size>.filled(floor_count, 0)
  for at, mark in marks {
    invariant every done in marks[..at] { done.depth <= deepest[done.level] }

    deepest[mark.level] = max(deepest[mark.level], mark.depth)
  }

  var bands = List.filled(floor_count, Band { top: 0, bottom: 0 }), top = 0
  for level in reverse 0..floor_count {
    invariant level == floor_count or top == bands[level].bottom

    bottom = top + headroom + deepest[level] + footroom
    bands[level] = Band { top, bottom }
    top = bottom
  }

  bands
}
