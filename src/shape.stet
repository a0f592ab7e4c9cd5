// What can be bumped into, and how far a person has to keep from it.
//
// A person is a circle, whose center is a Spot. Since spots are in half ticks, a person's width in
// ticks is also their radius in half ticks.
part proofs/shape

import ./geometry { Length, Rect, Segment }

// This is in ticks. A straight wall is a block with no thickness.
pub type Shape = block(Rect) | slant(Segment)

// The spots in one row from `start` up to, but not including, `end`.
pub data Span { start: Int, end: Int }

pub spec fn Span.has(self, x: Int) -> Bool { @start <= x < @end }
pub fn Span.is_empty(self) -> Bool { @start >= @end }

pub fn Span.shared_with(self, other: Span) -> Span {
  Span { start: max(@start, other.start), end: min(@end, other.end) }
}

// The square of the distance from a spot to the nearest point of a rectangle.
pub spec fn squared_distance(rect: Rect, x: Int, y: Int) -> Int {
  dx = max(0, max(2 * rect.left - x, x - 2 * rect.right))
  dy = max(0, max(2 * rect.top - y, y - 2 * rect.bottom))
  dx * dx + dy * dy
}

// Whether (x, y) is `radius` or more from the point that's k/n of the way from (0, 0) to (dx, dy).
spec fn is_far(x: Int, y: Int, dx: Int, dy: Int, radius: Int, k: Int, n: Int) -> Bool {
  (n * x - k * dx) * (n * x - k * dx) + (n * y - k * dy) * (n * y - k * dy)
    >= n * n * radius * radius
}

spec fn is_far_from_all(x: Int, y: Int, dx: Int, dy: Int, radius: Int) -> Bool {
  every k: Int {
    every n: Int {
      if 0 <= k <= n { is_far(x, y, dx, dy, radius, k, n) }
    }
  }
}

pub spec fn is_clear_of_wall(wall: Segment, x: Int, y: Int, width: Int) -> Bool {
  is_far_from_all(
    x - 2 * wall.from.x,
    y - 2 * wall.from.y,
    2 * (wall.to.x - wall.from.x),
    2 * (wall.to.y - wall.from.y),
    width,
  )
}

// Whether no point of the shape is inside a person who stands at this spot. They may touch it.
pub spec fn Shape.is_clear(self, x: Int, y: Int, width: Int) -> Bool {
  opaque
  match self {
    :block(rect) => squared_distance(rect, x, y) >= width * width
    :slant(wall) => is_clear_of_wall(wall, x, y, width)
  }
}

// The spots in row y where the shape leaves no room for the person.
pub fn Shape.blocked(self, y: Int, width: Length) -> Span {
  claim every x: Int { result.has(x) or @is_clear(x, y, width) }

  match self {
    :block(rect) => blocked_by_rect(rect, y, width)
    :slant(wall) => blocked_by_wall(wall, y, width)
  }
}

pub fn ceil_sqrt(n: Int) -> Int {
  require n >= 0
  claim result >= 0 and result * result >= n
  claim result == 0 or (result - 1) * (result - 1) < n

  root = n.isqrt()
  if root * root < n { root + 1 } else { root }
}

fn blocked_by_rect(rect: Rect, y: Int, width: Length) -> Span {
  claim every x: Int {
    result.has(x) == (squared_distance(rect, x, y) < width * width)
  }

  dy = max(0, max(2 * rect.top - y, y - 2 * rect.bottom))
  if dy >= width { return Span { start: 0, end: 0 } }
  reach = ceil_sqrt(width * width - dy * dy)
  Span { start: 2 * rect.left - reach + 1, end: 2 * rect.right + reach }
}

// Starts with the spots that are near both the wall's bounds and its endless line. That's too many
// only beside the wall's ends, so there's seldom anything to trim.
fn blocked_by_wall(wall: Segment, y: Int, width: Length) -> Span {
  claim every x: Int { result.has(x) or is_clear_of_wall(wall, x, y, width) }

  var span = blocked_by_rect(wall.bounds(), y, width)
  from = wall.from.spot()
  (dx, dy) = (wall.to.spot().x - from.x, wall.to.spot().y - from.y)
  prove every x: Int {
    if not span.has(x) { is_clear_of_wall(wall, x, y, width) }
  } by {
    clear_of_bounds(wall, x, y, width)
  }

  if span.is_empty() or dy == 0 { return span }

  band = near_line(y - from.y, dx, dy, width)
  span = span.shared_with(Span { start: band.start + from.x, end: band.end + from.x })
  while not span.is_empty() {
    invariant every x: Int { span.has(x) or is_clear_of_wall(wall, x, y, width) }

    if keeps_away(span.start - from.x, y - from.y, dx, dy, width) {
      span.start += 1
    } else if keeps_away(span.end - 1 - from.x, y - from.y, dx, dy, width) {
      span.end -= 1
    } else {
      break
    }
  }

  span
}

// Includes all the spots in row y that are within `radius` of the line through (0, 0) and (dx, dy).
fn near_line(y: Int, dx: Int, dy: Int, radius: Length) -> Span {
  require dy != 0
  claim every x: Int { result.has(x) or is_far_from_all(x, y, dx, dy, radius) }

  reach = ceil_sqrt(radius * radius * (dx * dx + dy * dy))
  middle = if dy > 0 { y * dx } else { -y * dx }
  span = Span {
    start: (middle - reach).floor_div(dy.abs()),
    end: (middle + reach).floor_div(dy.abs()) + 1,
  }

  prove every x: Int {
    if not span.has(x) { is_far_from_all(x, y, dx, dy, radius) }
  } by {
    outside_band(x, middle, reach, dy.abs())
    squares_keep_order(reach, x * dy - y * dx)
    far_from_line(x, y, dx, dy, radius)
  }

  span
}

// Whether (x, y) is `radius` or more from the segment that runs from (0, 0) to (dx, dy).
fn keeps_away(x: Int, y: Int, dx: Int, dy: Int, radius: Length) -> Bool {
  claim if result { is_far_from_all(x, y, dx, dy, radius) }

  proof far_from_line(x, y, dx, dy, radius)
  proof far_past_end(x, y, dx, dy, radius)
  (along, across, squared_length) = (x * dx + y * dy, x * dy - y * dx, dx * dx + dy * dy)
  if along <= 0 { return x * x + y * y >= radius * radius }
  if along >= squared_length {
    return (x - dx) * (x - dx) + (y - dy) * (y - dy) >= radius * radius
  }

  across * across >= radius * radius * squared_length
}
