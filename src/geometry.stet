// Points, rectangles and lines on the floor plan. x grows to the right, and y grows downward.
//
// Everything is measured in whole ticks, so no answer depends on rounding. A plan's unit says how
// long a tick is.
part proofs/geometry

// This is 100 m. It keeps the fourth power of a distance inside an Int.
pub const max_length = 10_000

pub type Length = Int where 1 <= it <= max_length
pub type Distance = Int where 0 <= it <= max_length
pub type Coordinate = Int where -max_length <= it <= max_length

pub data Point { x: Coordinate, y: Coordinate }

pub fn Point.moved(self, dx: Int, dy: Int) -> Point? {
  Point { x: try Coordinate.of(@x + dx), y: try Coordinate.of(@y + dy) }
}

// A move to the right and down.
pub data Shift { dx: Coordinate, dy: Coordinate }

// A position in half ticks, so that the middle of any rectangle or gap is one.
pub data Spot { x: Int, y: Int }

pub fn Point.spot(self) -> Spot { Spot { x: 2 * @x, y: 2 * @y } }

pub fn Spot.squared_distance(self, other: Spot) -> Int {
  (@x - other.x) * (@x - other.x) + (@y - other.y) * (@y - other.y)
}

// These are in clockwise order.
pub table Direction | dx: Int | dy: Int {
  up                | 0       | -1
  right             | 1       | 0
  down              | 0       | 1
  left              | -1      | 0
}

pub fn Direction.turned(self, clockwise_quarters: Int) -> Direction {
  Direction.all[(Int(self) + clockwise_quarters).floor_mod(4)]
}

pub fn Direction.is_vertical(self) -> Bool { self is :up | :down }

// A rectangle may have no width or no height, and is then a straight line.
pub data Rect { left: Int, top: Int, right: Int, bottom: Int }

pub fn Rect.width(self) -> Int { @right - @left }
pub fn Rect.height(self) -> Int { @bottom - @top }
pub fn Rect.middle(self) -> Spot { Spot { x: @left + @right, y: @top + @bottom } }

pub fn Rect.in_half_ticks(self) -> Rect {
  Rect { left: 2 * @left, top: 2 * @top, right: 2 * @right, bottom: 2 * @bottom }
}

// Converts back from half ticks, rounding toward 0.
pub fn Rect.in_ticks(self) -> Rect {
  Rect { left: @left / 2, top: @top / 2, right: @right / 2, bottom: @bottom / 2 }
}

// Whether the rectangle covers the square of floor whose top left corner is at x and y.
pub spec fn Rect.covers(self, x: Int, y: Int) -> Bool {
  @left <= x < @right and @top <= y < @bottom
}

// Any point of the floor, however fine: it's x/scale and y/scale ticks from the origin.
pub spec data ExactPoint { x: Int, y: Int, scale: Int }

pub spec fn Rect.has_area(self) -> Bool { @left < @right and @top < @bottom }

// Whether the point is in the rectangle, and not on its edge.
pub spec fn Rect.surrounds(self, point: ExactPoint) -> Bool {
  ExactPoint { x, y, scale } = point
  scale > 0 and scale * @left < x < scale * @right and scale * @top < y < scale * @bottom
}

pub spec fn Rect.shares_floor(self, other: Rect) -> Bool {
  opaque
  any x: Int {
    any y: Int { @covers(x, y) and other.covers(x, y) }
  }
}

// Rectangles that only touch don't overlap.
pub fn Rect.overlaps(self, other: Rect) -> Bool {
  claim if @has_area() and other.has_area() { result == @shares_floor(other) } by {
    spec x = max(@left, other.left)
    spec y = max(@top, other.top)
    prove if result { @covers(x, y) and other.covers(x, y) }
  }

  @left < other.right and other.left < @right and @top < other.bottom and other.top < @bottom
}

// The strip of floor that lies against one side of the rectangle.
pub fn Rect.beside(self, side: Direction, depth: Int) -> Rect {
  match side {
    :up => Rect { ..self, top: @top - depth, bottom: @top }
    :right => Rect { ..self, left: @right, right: @right + depth }
    :down => Rect { ..self, top: @bottom, bottom: @bottom + depth }
    :left => Rect { ..self, left: @left - depth, right: @left }
  }
}

// The outermost strip of the rectangle itself, one unit thick.
pub fn Rect.rim(self, side: Direction) -> Rect { @beside(side, 0).beside(side.turned(2), 1) }

pub fn Rect.moved(self, shift: Shift) -> Rect {
  Shift { dx, dy } = shift
  Rect { left: @left + dx, top: @top + dy, right: @right + dx, bottom: @bottom + dy }
}

pub fn Rect.grown(self, dx: Int, dy: Int) -> Rect {
  Rect { left: @left - dx, top: @top - dy, right: @right + dx, bottom: @bottom + dy }
}

// The smallest rectangle that holds both.
pub fn Rect.joined(self, other: Rect) -> Rect {
  Rect {
    left: min(@left, other.left),
    top: min(@top, other.top),
    right: max(@right, other.right),
    bottom: max(@bottom, other.bottom),
  }
}

// A straight edge that looks one way, such as the front of a dresser or a doorway seen from inside.
pub data Face { edge: Rect, facing: Direction }
  where if facing.is_vertical() { edge.top == edge.bottom } else { edge.left == edge.right }

pub fn Face.ahead(self, depth: Int) -> Rect {
  claim depth < 0 or @looks_onto(result, depth)

  @edge.beside(@facing, depth)
}

// How many half ticks the spot is in front of the face's line. It's negative behind it.
pub fn Face.distance_ahead(self, spot: Spot) -> Int {
  (spot.x - 2 * @edge.left) * @facing.dx + (spot.y - 2 * @edge.top) * @facing.dy
}

pub fn Face.moved(self, shift: Shift) -> Face { Face { ..self, edge: @edge.moved(shift) } }

pub spec fn Face.has_width(self, width: Int) -> Bool {
  @edge.right - @edge.left + @edge.bottom - @edge.top == width
}

// Whether all of the other face is part of this one.
pub spec fn Face.includes(self, other: Face) -> Bool {
  @facing == other.facing
    and @edge.left <= other.edge.left <= other.edge.right <= @edge.right
    and @edge.top <= other.edge.top <= other.edge.bottom <= @edge.bottom
}

// For how many ticks the two lie along each other, and look the same way.
pub fn Face.shared_length(self, other: Face) -> Int {
  across = min(@edge.right, other.edge.right) - max(@edge.left, other.edge.left)
  down = min(@edge.bottom, other.edge.bottom) - max(@edge.top, other.edge.top)
  if @facing == other.facing and across >= 0 and down >= 0 { across + down } else { 0 }
}

// Whether the face is one whole side of the rectangle, and looks away from it.
pub spec fn Face.is_side_of(self, rect: Rect) -> Bool {
  Rect { left, top, right, bottom } = rect
  match @facing {
    :up => @edge == Rect { left, top, right, bottom: top }
    :right => @edge == Rect { left: right, top, right, bottom }
    :down => @edge == Rect { left, top: bottom, right, bottom }
    :left => @edge == Rect { left, top, right: left, bottom }
  }
}

// Whether the rectangle is the floor in front of the whole face, to this depth.
pub spec fn Face.looks_onto(self, rect: Rect, depth: Int) -> Bool {
  rect.left == @edge.left + min(0, @facing.dx * depth)
    and rect.right == @edge.right + max(0, @facing.dx * depth)
    and rect.top == @edge.top + min(0, @facing.dy * depth)
    and rect.bottom == @edge.bottom + max(0, @facing.dy * depth)
}

pub data Segment { from: Point, to: Point }

pub fn Segment.bounds(self) -> Rect {
  Rect {
    left: min(@from.x, @to.x),
    top: min(@from.y, @to.y),
    right: max(@from.x, @to.x),
    bottom: max(@from.y, @to.y),
  }
}

// The bounds of the part of the segment that's strictly between two rows, rounded outward.
pub fn Segment.bounds_between(self, top: Int, bottom: Int) -> Rect? {
  whole = @bounds()
  if whole.bottom <= top or bottom <= whole.top { return none }
  if whole.height() == 0 { return whole }

  (first, last) = (max(top, whole.top), min(bottom, whole.bottom))
  (upper, lower) = if @from.y < @to.y { (@from, @to) } else { (@to, @from) }
  (dx, dy) = (lower.x - upper.x, lower.y - upper.y)
  (start, end) = ((first - upper.y) * dx, (last - upper.y) * dx)
  Rect {
    left: upper.x + min(start, end).floor_div(dy),
    top: first,
    right: upper.x + max(start, end).ceil_div(dy),
    bottom: last,
  }
}

// This is none if the segment slants.
pub fn Segment.direction(self) -> Direction? {
  Direction.all.first_where(
    way => way.dx == (@to.x - @from.x).sign() and way.dy == (@to.y - @from.y).sign()
  )
}

// This is positive on the right hand of someone who walks along the segment, negative on the left
// hand, and 0 on its line.
pub fn Segment.side_of(self, spot: Spot) -> Int {
  (@to.x - @from.x) * (spot.y - 2 * @from.y) - (@to.y - @from.y) * (spot.x - 2 * @from.x)
}

fn Segment.is_to_one_side_of(self, line: Segment) -> Bool {
  (first, second) = (line.side_of(@from.spot()), line.side_of(@to.spot()))
  (first > 0 and second > 0) or (first < 0 and second < 0)
}

// Whether the two have any point in common, even an end.
pub fn Segment.meets(self, other: Segment) -> Bool {
  (a, b) = (@bounds(), other.bounds())
  if a.right < b.left or b.right < a.left or a.bottom < b.top or b.bottom < a.top { return false }
  not @is_to_one_side_of(other) and not other.is_to_one_side_of(self)
}

// The fraction k/n.
pub spec data Share { k: Int, n: Int }

pub spec fn Segment.point_at(self, share: Share) -> ExactPoint {
  Share { k, n } = share
  ExactPoint { x: (n - k) * @from.x + k * @to.x, y: (n - k) * @from.y + k * @to.y, scale: n }
}

// Whether any point of the segment is inside the rectangle.
pub spec fn Segment.enters(self, rect: Rect) -> Bool {
  opaque
  any share: Share { 0 <= share.k <= share.n and rect.surrounds(@point_at(share)) }
}

// Whether their bounds overlap, and the rectangle has a corner on each side of the segment's line.
pub spec fn Segment.straddles(self, rect: Rect) -> Bool {
  (dx, dy) = (@to.x - @from.x, @to.y - @from.y)
  (left, right) = (rect.left - @from.x, rect.right - @from.x)
  (top, bottom) = (rect.top - @from.y, rect.bottom - @from.y)
  @bounds().overlaps(rect)
    and max(dx * top, dx * bottom) > min(dy * left, dy * right)
    and min(dx * top, dx * bottom) < max(dy * left, dy * right)
}

// Whether the segment passes through the inside of the rectangle, and not just along its edge.
pub fn Segment.cuts(self, rect: Rect) -> Bool {
  claim result == @straddles(rect)
  claim if @from != @to and rect.has_area() { result == @enters(rect) } by {
    entering_is_straddling(self, rect)
  }

  if not @bounds().overlaps(rect) { return false }
  sides = [
    @side_of(Spot { x: 2 * rect.left, y: 2 * rect.top }),
    @side_of(Spot { x: 2 * rect.right, y: 2 * rect.top }),
    @side_of(Spot { x: 2 * rect.right, y: 2 * rect.bottom }),
    @side_of(Spot { x: 2 * rect.left, y: 2 * rect.bottom }),
  ]
  sides.any(side => side > 0) and sides.any(side => side < 0)
}

// Divides, and rounds to the nearest whole number.
pub fn round_div(numerator: Int, denominator: Int) -> Int {
  (2 * numerator + denominator).floor_div(2 * denominator)
}
