// Why its middle decides whether all of a rectangle is in the room, if no wall enters it.
//
// Take two points in it, and the band of floor between their heights. A wall passes to the right of
// just one of the points exactly if just one of its ends is in that band, right of the rectangle.
// Each corner is an end of two walls, so an even number of walls do that.
part of outline

spec fn is_in_band(corner: Point, rect: Rect, p: ExactPoint, q: ExactPoint) -> Bool {
  corner.x >= rect.right and is_below(corner, p) != is_below(corner, q)
}

// Whether the wall's line has all of the rectangle on the right hand of someone who walks along it.
spec fn has_on_right_hand(wall: Segment, rect: Rect) -> Bool {
  (dx, dy) = (wall.to.x - wall.from.x, wall.to.y - wall.from.y)
  min(dx * (rect.top - wall.from.y), dx * (rect.bottom - wall.from.y))
    >= max(dy * (rect.left - wall.from.x), dy * (rect.right - wall.from.x))
}

// Whether a wall that doesn't enter the rectangle passes it on the right, if it passes it at all.
spec fn is_on_right(wall: Segment, rect: Rect) -> Bool {
  if wall.bounds().overlaps(rect) {
    has_on_right_hand(wall, rect) == (wall.to.y > wall.from.y)
  } else {
    min(wall.from.x, wall.to.x) >= rect.right
  }
}

proof fn scaling_keeps_between(factor: Int, low: Int, value: Int, high: Int, scale: Int) {
  require scale > 0, scale * low < value < scale * high

  spec least = scale * min(factor * low, factor * high)
  spec most = scale * max(factor * low, factor * high)
  claim least <= factor * value <= most and (factor == 0 or least < factor * value < most)
}

// The point (x, y) is level with part of the segment from (0, 0) to scale times (dx, dy).
proof fn beyond_both_ends(dx: Int, dy: Int, x: Int, y: Int, scale: Int) {
  require scale > 0, (0 > y) != (scale * dy > y)
  claim if x < scale * min(0, dx) { (dx * y > dy * x) == (dy > 0) }
  claim if x > scale * max(0, dx) { (dx * y > dy * x) != (dy > 0) }
}

proof fn all_points_see_it_alike(wall: Segment, rect: Rect, p: ExactPoint) {
  require not wall.straddles(rect), rect.surrounds(p)
  require is_below(wall.from, p) != is_below(wall.to, p)
  claim is_right_of(wall, p) == is_on_right(wall, rect)

  (dx, dy) = (wall.to.x - wall.from.x, wall.to.y - wall.from.y)
  (x, y) = (p.x - p.scale * wall.from.x, p.y - p.scale * wall.from.y)
  (left, right) = (rect.left - wall.from.x, rect.right - wall.from.x)
  (top, bottom) = (rect.top - wall.from.y, rect.bottom - wall.from.y)
  if wall.bounds().overlaps(rect) {
    scaling_keeps_between(dx, top, y, bottom, p.scale)
    scaling_keeps_between(dy, left, x, right, p.scale)

    // So the point is on the same hand of the wall as the whole rectangle is.
    prove (dx * y > dy * x) == has_on_right_hand(wall, rect)
  } else {
    // The wall is wholly to one side of the rectangle.
    beyond_both_ends(dx, dy, x, y, p.scale)
  }
}

proof fn an_end_beside_it_agrees(wall: Segment, rect: Rect, end: Point) {
  require not wall.straddles(rect), rect.has_area(), wall.from.y != wall.to.y
  require end == wall.from or end == wall.to, rect.top < end.y < rect.bottom
  claim (end.x >= rect.right) == is_on_right(wall, rect)

  (dx, dy) = (wall.to.x - wall.from.x, wall.to.y - wall.from.y)
  (x, y) = (end.x - wall.from.x, end.y - wall.from.y)
  if wall.bounds().overlaps(rect) {
    scaling_keeps_between(dx, rect.top - wall.from.y, y, rect.bottom - wall.from.y, 1)
    prove dx * y == dy * x
  }
}

proof fn a_level_wall_is_to_one_side(wall: Segment, rect: Rect) {
  require wall.from != wall.to, not wall.straddles(rect), rect.has_area()
  require wall.from.y == wall.to.y, rect.top < wall.from.y < rect.bottom
  claim (wall.from.x >= rect.right) == (wall.to.x >= rect.right)

  (top, bottom) = (rect.top - wall.from.y, rect.bottom - wall.from.y)
  scaling_keeps_between(wall.to.x - wall.from.x, top, 0, bottom, 1)
}

proof fn one_wall_differs_by_its_ends(wall: Segment, rect: Rect, p: ExactPoint, q: ExactPoint) {
  require wall.from != wall.to, not wall.straddles(rect), rect.surrounds(p), rect.surrounds(q)
  claim (is_right_of(wall, p) != is_right_of(wall, q))
    == (is_in_band(wall.from, rect, p, q) != is_in_band(wall.to, rect, p, q))

  if wall.from.y != wall.to.y {
    if is_below(wall.from, p) != is_below(wall.to, p) { all_points_see_it_alike(wall, rect, p) }

    // The same goes for the other point.
    if is_below(wall.from, q) != is_below(wall.to, q) { all_points_see_it_alike(wall, rect, q) }
    if rect.top < wall.from.y < rect.bottom { an_end_beside_it_agrees(wall, rect, wall.from) }
    if rect.top < wall.to.y < rect.bottom { an_end_beside_it_agrees(wall, rect, wall.to) }
  } else if rect.top < wall.from.y < rect.bottom {
    a_level_wall_is_to_one_side(wall, rect)
  }
}

proof fn a_chain_differs_by_its_ends(
  walls: [Segment],
  n: Int,
  rect: Rect,
  p: ExactPoint,
  q: ExactPoint,
) {
  require is_loop(walls), 0 < n <= walls.size, rect.surrounds(p), rect.surrounds(q)
  require every wall in walls { wall.from != wall.to and not wall.straddles(rect) }
  decreases n
  claim (encloses(walls[..n], p) != encloses(walls[..n], q))
    == (is_in_band(walls[0].from, rect, p, q) != is_in_band(walls[n - 1].to, rect, p, q))

  one_wall_differs_by_its_ends(walls[n - 1], rect, p, q)
  if n > 1 { a_chain_differs_by_its_ends(walls, n - 1, rect, p, q) }
}

proof fn middle_decides(walls: [Segment], rect: Rect) {
  require is_loop(walls), every wall in walls { wall.from != wall.to }

  spec middle = ExactPoint { x: rect.left + rect.right, y: rect.top + rect.bottom, scale: 2 }
  spec is_uncut = every wall in walls { not wall.straddles(rect) }
  claim if rect.has_area() {
    has_floor_for(walls, rect) == (is_uncut and encloses(walls, middle))
  }

  if rect.has_area() {
    prove every wall in walls { wall.enters(rect) == wall.straddles(rect) } by {
      entering_is_straddling(wall, rect)
    }

    prove every point: ExactPoint {
      if is_uncut and rect.surrounds(point) { encloses(walls, point) == encloses(walls, middle) }
    } by {
      a_chain_differs_by_its_ends(walls, walls.size, rect, point, middle)
    }
  }
}

// A point that's left of every corner has to its right each wall that's level with it.
proof fn a_chain_passes_by_its_ends(walls: [Segment], n: Int, p: ExactPoint) {
  require is_loop(walls), 0 < n <= walls.size, p.scale > 0
  require every wall in walls { p.x < p.scale * wall.from.x and p.x < p.scale * wall.to.x }
  decreases n
  claim encloses(walls[..n], p) == (is_below(walls[0].from, p) != is_below(walls[n - 1].to, p))

  // Each wall that passes the point's height changes which side of it the chain ends on.
  spec wall = walls[n - 1]
  prove is_right_of(wall, p) == (is_below(wall.from, p) != is_below(wall.to, p))
  if n > 1 { a_chain_passes_by_its_ends(walls, n - 1, p) }
}

// No room has floor beyond the edge of the largest plan.
pub proof fn floor_is_on_the_plan(outline: Outline, rect: Rect) {
  require rect.has_area()
  claim if has_floor_for(outline.walls(), rect) {
    -max_length <= rect.left <= max_length and -max_length <= rect.top <= max_length
  }

  spec walls = outline.walls()
  spec p = ExactPoint { x: 2 * rect.left + 1, y: 2 * rect.top + 1, scale: 2 }
  if rect.left < -max_length {
    a_chain_passes_by_its_ends(walls, walls.size, p)
  } else if rect.left > max_length or not -max_length <= rect.top <= max_length {
    prove every wall in walls { not is_right_of(wall, p) }
  }
}
