// A furnished room as a doorway and things to keep clear of, and where a person can stand in it.
import ./geometry { Face, Length, Rect, Segment, Spot }
import ./plan { Plan }
import ./shape { Shape, Span, clear_of_bounds, is_clear_of_wall, squared_distance }

pub type Owner = wall(Size) | piece(Size)
pub data Obstacle { owner: Owner, shape: Shape }
pub data Site { bounds: Rect, doorway: Face, door_wall: Size, obstacles: List<Obstacle> }

fn wall_shape(wall: Segment) -> Shape {
  claim every x: Int {
    every y: Int {
      every width: Length {
        if result.is_clear(x, y, width) { is_clear_of_wall(wall, x, y, width) }
      }
    }
  } by {
    if squared_distance(wall.bounds(), x, y) >= width * width { clear_of_bounds(wall, x, y, width) }
  }

  if wall.from.x == wall.to.x or wall.from.y == wall.to.y {
    :block(wall.bounds())
  } else {
    :slant(wall)
  }
}

spec fn has_jambs(site: Site, index: Size, wall: Rect) -> Bool {
  gap = site.doorway.edge
  site.obstacles.has(Obstacle {
    owner: :wall(index),
    shape: :block(Rect { ..wall, right: gap.left, bottom: gap.top }),
  })
    and site.obstacles.has(Obstacle {
      owner: :wall(index),
      shape: :block(Rect { ..wall, left: gap.right, top: gap.bottom }),
    })
}

pub fn Site.new(plan: Plan) -> Site {
  require plan.room.doors.size > 0
  claim result.doorway == plan.room.doorway(0)
  claim every i, piece in plan.pieces {
    if plan.layout[i] is some(place) and not piece.is_rug {
      result.obstacles.has(Obstacle { owner: :piece(i), shape: :block(piece.footprint(place)) })
    }
  }

  claim every i, wall in plan.room.outline.walls() {
    i == plan.room.doors[0].wall
      or result.obstacles.has(Obstacle { owner: :wall(i), shape: wall_shape(wall) })
  }

  // The door's own wall is in the way on both sides of the opening.
  claim every i, wall in plan.room.outline.walls() {
    i != plan.room.doors[0].wall or has_jambs(result, i, wall.bounds())
  }

  doorway = plan.room.doorway(0)
  var obstacles =
    plan.solids().map(((index, rect)) => Obstacle { owner: :piece(index), shape: :block(rect) })
  for index, wall in plan.room.outline.walls() {
    owner: Owner = :wall(index)
    if index == plan.room.doors[0].wall {
      before = Rect { ..wall.bounds(), right: doorway.edge.left, bottom: doorway.edge.top }
      after = Rect { ..wall.bounds(), left: doorway.edge.right, top: doorway.edge.bottom }
      obstacles.push(Obstacle { owner, shape: :block(before) })
      obstacles.push(Obstacle { owner, shape: :block(after) })
    } else {
      obstacles.push(Obstacle { owner, shape: wall_shape(wall) })
    }
  }

  Site {
    bounds: plan.room.outline.bounds(),
    doorway,
    door_wall: plan.room.doors[0].wall,
    obstacles,
  }
}

// The spots in row y that are in the doorway, or this many half ticks outside it.
pub fn Site.threshold(self, y: Int, outside: Int = 0) -> Span {
  Face { edge, facing } = @doorway
  if not 2 * edge.top <= y + outside * facing.dy <= 2 * edge.bottom {
    return Span { start: 0, end: 0 }
  }

  Span { start: 2 * edge.left - outside * facing.dx, end: 2 * edge.right + 1 - outside * facing.dx }
}

// Whether a person who is in line with the doorway would have to go out of it to get to a spot
// that's near them.
pub fn Site.leads_out(self, from: Spot, to: Spot) -> Bool {
  Face { edge, facing } = @doorway
  is_in_line = if facing.is_vertical() {
    2 * edge.left <= from.x <= 2 * edge.right
  } else {
    2 * edge.top <= from.y <= 2 * edge.bottom
  }

  is_in_line and @doorway.distance_ahead(to) < 0 <= @doorway.distance_ahead(from)
}

// Whether a person can stand here. Nobody may step back out of the doorway, since they could then
// walk around to the far side of a wall.
pub spec fn Site.is_free(self, x: Int, y: Int, width: Int) -> Bool {
  Face { edge, facing } = @doorway
  has_stepped_out = 2 * edge.left <= x + facing.dx <= 2 * edge.right
    and 2 * edge.top <= y + facing.dy <= 2 * edge.bottom
  not has_stepped_out and every obstacle in @obstacles { obstacle.shape.is_clear(x, y, width) }
}

// The parts of row y where a person can stand, whether or not they can get there.
pub fn Site.free_spans(self, y: Int, width: Length) -> List<Span> {
  claim every span in result {
    every x in span.start..span.end { @is_free(x, y, width) }
  }

  var spans = without(
    [Span { start: 2 * @bounds.left, end: 2 * @bounds.right + 1 }],
    @threshold(y, outside: 1),
  )
  for done, obstacle in @obstacles {
    invariant every span in spans {
      every x in span.start..span.end {
        not @threshold(y, outside: 1).has(x)
          and every i in 0..done { @obstacles[i].shape.is_clear(x, y, width) }
      }
    }

    blocked = obstacle.shape.blocked(y, width)
    if not blocked.is_empty() { spans = without(spans, blocked) }
  }

  spans
}

fn without(spans: [Span], hole: Span) -> List<Span> {
  claim every part in result {
    part.shared_with(hole).is_empty()
      and any span in spans { span.start <= part.start and part.end <= span.end }
  }

  if hole.is_empty() { return copy spans }
  var parts = List<Span>()
  for span in spans {
    if span.start < hole.start { parts.push(Span { ..span, end: min(span.end, hole.start) }) }
    if hole.end < span.end {
      parts.push(Span { ..span, start: max(span.start, hole.end) })
    }
  }

  parts
}
