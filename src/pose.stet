// A piece that's being carried, at any angle, and what it has to keep clear of.
//
// Positions here are in half ticks, as a Spot's are. Angles have whole-number sines and cosines
// over a common length, so no answer depends on rounding.
part proofs/pose

import ./geometry { ExactPoint, Rect, Spot }
import ./shape { Shape }

// This is enough for the finest steps that the longest piece turns by.
pub type Component = Int where -1_000_000_000 <= it <= 1_000_000_000

// The way that a piece's width runs. A piece covers the same floor after half a turn.
pub data Heading { dx: Component, dy: Component, length: Component }
  where length > 0 and dx * dx + dy * dy == length * length

pub const across = Heading { dx: 1, dy: 0, length: 1 }
pub const down = Heading { dx: 0, dy: 1, length: 1 }

// Turns clockwise from `across`, by half a turn at most. No step is over 2/per_quarter radians.
pub fn Heading.after(steps: Size, per_quarter: Size) -> Heading {
  (i, n) = (steps % per_quarter, per_quarter)
  is_second_quarter = steps / per_quarter == 1
  if i == 0 {
    return if is_second_quarter { down } else { across }
  }

  (cosine, sine, length) = (n * n - i * i, 2 * n * i, n * n + i * i)
  if is_second_quarter {
    Heading { dx: -sine, dy: cosine, length }
  } else {
    Heading { dx: cosine, dy: sine, length }
  }
}

pub fn Heading.is_square(self) -> Bool { @dx == 0 or @dy == 0 }

// The other of the two square headings.
pub fn Heading.crossed(self) -> Heading {
  if @dy == 0 { down } else { across }
}

// These are distances in the heading's own frame, times its length.
spec fn Heading.along(self, x: Int, y: Int) -> Int { x * @dx + y * @dy }
spec fn Heading.aside(self, x: Int, y: Int) -> Int { y * @dx - x * @dy }

// Whether this is turned no further from `from` than `to` is.
spec fn Heading.is_as_near(self, from: Heading, to: Heading) -> Bool {
  from.aside(@dx, @dy).abs() * to.length <= from.aside(to.dx, to.dy).abs() * @length
}

pub data Pose { center: Spot, heading: Heading }

// The floor that a piece covers, in ticks. These are also the half ticks from its center to its
// sides.
pub data Base { width: Size, depth: Size }

// Whether a point that's this far from the piece's center is inside it, and not on its edge.
spec fn Base.covers(self, heading: Heading, offset: ExactPoint) -> Bool {
  offset.scale > 0
    and heading.along(offset.x, offset.y).abs() < offset.scale * heading.length * @width
    and heading.aside(offset.x, offset.y).abs() < offset.scale * heading.length * @depth
}

// With half a tick more on every side, a base has room for the piece to turn a little inside it.
pub fn Base.padded(self) -> Base { Base { width: @width + 1, depth: @depth + 1 } }

spec fn Base.is_near(self, from: Heading, to: Heading) -> Bool {
  from.aside(to.dx, to.dy).abs() * max(@width, @depth) <= from.length * to.length
}

// Whether the piece stays inside its padding as it turns from one heading to the other.
pub fn Base.is_small_turn(self, from: Heading, to: Heading) -> Bool {
  claim result == @is_near(from, to) and result == @is_near(to, from)

  sine = i128(from.dx) * to.dy - i128(from.dy) * to.dx
  sine.abs() * max(@width, @depth) <= i128(from.length) * to.length
}

// With this many steps in a quarter turn, each is a small turn.
pub fn Base.steps_per_quarter(self) -> Size { 2 * max(@width, @depth) }

spec fn Base.exact_reach(self, heading: Heading, a: Int, b: Int) -> Int {
  heading.along(a, b).abs() * @width + heading.aside(a, b).abs() * @depth
}

// The most that a * x + b * y can grow from the piece's center to any point of it, rounded up.
pub fn Base.reach(self, heading: Heading, a: Int, b: Int) -> Int {
  claim result * heading.length >= @exact_reach(heading, a, b)
  claim if heading.is_square() and (a, b) is (1, 0) | (0, 1) {
    result == if (heading.dy == 0) == (a == 1) { @width } else { @depth }
  } by {
    // Whichever side is measured, nothing is rounded.
    a_square_heading_divides_exactly(heading, @width)
    a_square_heading_divides_exactly(heading, @depth)
  }

  along = i128(a) * heading.dx + i128(b) * heading.dy
  aside = i128(b) * heading.dx - i128(a) * heading.dy
  Int((along.abs() * @width + aside.abs() * @depth + heading.length - 1) / heading.length)
}

// If the pose is square, this is just the floor that the piece covers.
pub fn Base.bounds(self, pose: Pose) -> Rect {
  between(pose.center, pose.center).grown(@reach(pose.heading, 1, 0), @reach(pose.heading, 0, 1))
}

pub fn between(a: Spot, b: Spot) -> Rect {
  Rect { left: min(a.x, b.x), top: min(a.y, b.y), right: max(a.x, b.x), bottom: max(a.y, b.y) }
}

// A Shape in half ticks, since the hall's far wall may end between two ticks.
pub type Barrier = block(Rect) | slant(from: Spot, to: Spot)

pub fn Barrier.of(shape: Shape) -> Barrier {
  match shape {
    :block(rect) => :block(rect.in_half_ticks())
    :slant(wall) => :slant(wall.from.spot(), wall.to.spot())
  }
}

spec fn is_on(rect: Rect, point: ExactPoint) -> Bool {
  ExactPoint { x, y, scale } = point
  scale > 0
    and scale * rect.left <= x <= scale * rect.right
    and scale * rect.top <= y <= scale * rect.bottom
}

// On a slanted wall, the point is share/scale of the way along.
spec fn Barrier.has(self, point: ExactPoint, share: Int) -> Bool {
  match self {
    :block(rect) => is_on(rect, point)
    :slant(from, to) => 0 <= share <= point.scale
      and point.x == (point.scale - share) * from.x + share * to.x
      and point.y == (point.scale - share) * from.y + share * to.y
  }
}

// A point of a barrier, and a place for the piece's center at the same scale.
spec data Contact { point: ExactPoint, share: Int, x: Int, y: Int }

spec fn Contact.center(self) -> ExactPoint { ExactPoint { x: @x, y: @y, scale: @point.scale } }

spec fn Contact.offset(self) -> ExactPoint {
  ExactPoint { x: @point.x - @x, y: @point.y - @y, scale: @point.scale }
}

spec fn Barrier.is_hit_at(
  self,
  base: Base,
  heading: Heading,
  centers: Rect,
  contact: Contact,
) -> Bool {
  @has(contact.point, contact.share)
    and is_on(centers, contact.center())
    and base.covers(heading, contact.offset())
}

// Whether any point of the barrier is inside the piece, with its center anywhere in `centers`.
spec fn Barrier.is_hit(self, base: Base, heading: Heading, centers: Rect) -> Bool {
  opaque
  any contact: Contact { @is_hit_at(base, heading, centers, contact) }
}

spec fn least_on(rect: Rect, a: Int, b: Int) -> Int {
  min(a * rect.left, a * rect.right) + min(b * rect.top, b * rect.bottom)
}

spec fn Barrier.least(self, a: Int, b: Int) -> Int {
  match self {
    :block(rect) => least_on(rect, a, b)
    :slant(from, to) => min(a * from.x + b * from.y, a * to.x + b * to.y)
  }
}

// Whether the barrier is beyond the piece's reach along this axis.
spec fn Barrier.has_gap(self, base: Base, heading: Heading, centers: Rect, a: Int, b: Int) -> Bool {
  (a != 0 or b != 0)
    and base.exact_reach(heading, a, b)
      <= (@least(a, b) + least_on(centers, -a, -b)) * heading.length
}

// The least and the most that a * x + b * y is on a rectangle.
fn range_on(rect: Rect, a: Int, b: Int) -> (Int, Int) {
  claim result.0 == least_on(rect, a, b) and result.1 == -least_on(rect, -a, -b)

  (left, right, top, bottom) = (a * rect.left, a * rect.right, b * rect.top, b * rect.bottom)
  (min(left, right) + min(top, bottom), max(left, right) + max(top, bottom))
}

fn Barrier.range(self, a: Int, b: Int) -> (Int, Int) {
  claim result.0 == @least(a, b) and result.1 == -@least(-a, -b)

  match self {
    :block(rect) => range_on(rect, a, b)
    :slant(from, to) => {
      (first, second) = (a * from.x + b * from.y, a * to.x + b * to.y)
      (min(first, second), max(first, second))
    }
  }
}

// The spots where low < a * x + b * y < high.
pub data Band { a: Int, b: Int, low: Int, high: Int }

spec fn Band.is_clear_of(self, rect: Rect) -> Bool {
  (@a != 0 or @b != 0) and (-least_on(rect, -@a, -@b) <= @low or @high <= least_on(rect, @a, @b))
}

fn Barrier.band(self, base: Base, heading: Heading, a: Int, b: Int) -> Band {
  claim every centers: Rect {
    if result.is_clear_of(centers) { not @is_hit(base, heading, centers) }
  } by {
    a_gap_is_no_hit(self, base, heading, centers, a, b)
    a_gap_is_no_hit(self, base, heading, centers, -a, -b)
  }

  (low, high) = @range(a, b)
  reach = base.reach(heading, a, b)
  Band { a, b, low: low - reach, high: high + reach }
}

fn Band.misses(self, rect: Rect) -> Bool {
  claim result == @is_clear_of(rect)

  (low, high) = range_on(rect, @a, @b)
  (@a != 0 or @b != 0) and (high <= @low or @high <= low)
}

// The piece overlaps the barrier just if its center is in all of these, since convex shapes that
// are apart have a gap along a side of one of them. The first two are of rows and of columns.
pub fn Barrier.bands(self, base: Base, heading: Heading) -> List<Band> {
  var axes: List<(Int, Int)> = [(0, 1), (1, 0)]
  if not heading.is_square() {
    axes.extend([(heading.dx, heading.dy), (-heading.dy, heading.dx)])
  }

  if self is :slant(from, to) { axes.push((to.y - from.y, from.x - to.x)) }
  axes.map(((a, b)) => @band(base, heading, a, b))
}

// Whether the piece at most touches the barrier, with its center anywhere in `centers`.
pub fn Barrier.is_cleared(self, base: Base, heading: Heading, centers: Rect) -> Bool {
  claim if result { not @is_hit(base, heading, centers) }

  @bands(base, heading).any(band => band.misses(centers))
}

// Whether the piece is clear of the barrier at every place and heading between two poses.
pub spec fn Base.passes(self, from: Pose, to: Pose, barrier: Barrier) -> Bool {
  opaque
  centers = between(from.center, to.center)
  if from.heading == to.heading { return not barrier.is_hit(self, from.heading, centers) }
  every now: Heading {
    if now.is_as_near(from.heading, to.heading) and now.is_as_near(to.heading, from.heading) {
      not barrier.is_hit(self, now, centers)
    }
  }
}

// A move is a slide across or down the plan, or a small turn on the spot.
pub fn Base.can_move(self, from: Pose, to: Pose, barrier: Barrier) -> Bool {
  claim if result { @passes(from, to, barrier) } by {
    if from.heading != to.heading { a_small_turn_passes(self, from, to, barrier) }
  }

  centers = between(from.center, to.center)
  if from.heading == to.heading { return barrier.is_cleared(self, from.heading, centers) }
  from.center == to.center
    and @is_small_turn(from.heading, to.heading)
    and (barrier.is_cleared(@padded(), from.heading, centers)
      or barrier.is_cleared(@padded(), to.heading, centers))
}
