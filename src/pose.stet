// A piece that's being carried, at any angle, and what it has to keep clear of.
//
// Positions here are in half ticks, as a Spot's are. Angles have whole-number sines and cosines
// over a common length, so no answer depends on rounding.
import ./geometry { Rect, Segment, Spot }

// This is enough for the finest steps that the longest piece turns by.
pub type Component = Int where -1_000_000_000 <= it <= 1_000_000_000

// The way that a piece's width runs. A piece covers the same floor after half a turn.
pub data Heading { dx: Component, dy: Component, length: Component }
  where length > 0 and dx * dx + dy * dy == length * length

pub const across = Heading { dx: 1, dy: 0, length: 1 }
pub const down = Heading { dx: 0, dy: 1, length: 1 }

// Turns clockwise from `across`, by half a turn at most. No step is over 2/per_quarter radians.
pub fn Heading.after(steps: Size, per_quarter: Size) -> Heading {
  (i, n) = (steps % per_quarter, per_quarter)
  is_second_quarter = steps / per_quarter == 1
  if i == 0 {
    return if is_second_quarter { down } else { across }
  }

  (cosine, sine, length) = (n * n - i * i, 2 * n * i, n * n + i * i)
  if is_second_quarter {
    Heading { dx: -sine, dy: cosine, length }
  } else {
    Heading { dx: cosine, dy: sine, length }
  }
}

pub fn Heading.is_square(self) -> Bool { @dx == 0 or @dy == 0 }

pub data Pose { center: Spot, heading: Heading }

// The floor that a piece covers, in ticks. These are also the half ticks from its center to its
// sides.
pub data Base { width: Size, depth: Size }

// With half a tick more on every side, a base has room for the piece to turn a little inside it.
pub fn Base.padded(self) -> Base { Base { width: @width + 1, depth: @depth + 1 } }

// Whether the piece stays inside its padding as it turns from one heading to the other.
pub fn Base.is_small_turn(self, from: Heading, to: Heading) -> Bool {
  sine = i128(from.dx) * to.dy - i128(from.dy) * to.dx
  sine.abs() * max(@width, @depth) <= i128(from.length) * to.length
}

// With this many steps in a quarter turn, each is a small turn.
pub fn Base.steps_per_quarter(self) -> Size { 2 * max(@width, @depth) }

// The most that a * x + b * y can grow from the piece's center to any point of it, rounded up.
pub fn Base.reach(self, heading: Heading, a: Int, b: Int) -> Int {
  along = i128(a) * heading.dx + i128(b) * heading.dy
  aside = i128(b) * heading.dx - i128(a) * heading.dy
  Int((along.abs() * @width + aside.abs() * @depth + heading.length - 1) / heading.length)
}

// If the pose is square, this is just the floor that the piece covers.
pub fn Base.bounds(self, pose: Pose) -> Rect {
  between(pose.center, pose.center).grown(@reach(pose.heading, 1, 0), @reach(pose.heading, 0, 1))
}

// How far a smaller base can slide across and down from the middle of this one, and stay inside it.
pub fn Base.margin_around(self, inner: Base, heading: Heading) -> (Int, Int) {
  (
    @reach(heading, 1, 0) - inner.reach(heading, 1, 0),
    @reach(heading, 0, 1) - inner.reach(heading, 0, 1),
  )
}

pub fn between(a: Spot, b: Spot) -> Rect {
  Rect { left: min(a.x, b.x), top: min(a.y, b.y), right: max(a.x, b.x), bottom: max(a.y, b.y) }
}

// A block is in half ticks, and a straight wall is one with no thickness.
pub type Barrier = block(Rect) | slant(Segment)

// The least and the most that a * x + b * y is on a rectangle.
fn range_on(rect: Rect, a: Int, b: Int) -> (Int, Int) {
  (left, right, top, bottom) = (a * rect.left, a * rect.right, b * rect.top, b * rect.bottom)
  (min(left, right) + min(top, bottom), max(left, right) + max(top, bottom))
}

fn Barrier.range(self, a: Int, b: Int) -> (Int, Int) {
  match self {
    :block(rect) => range_on(rect, a, b)
    :slant(Segment { from, to }) => {
      (first, second) = (2 * (a * from.x + b * from.y), 2 * (a * to.x + b * to.y))
      (min(first, second), max(first, second))
    }
  }
}

// The spots where low < a * x + b * y < high.
pub data Band { a: Int, b: Int, low: Int, high: Int }

fn Barrier.band(self, base: Base, heading: Heading, a: Int, b: Int) -> Band {
  (low, high) = @range(a, b)
  reach = base.reach(heading, a, b)
  Band { a, b, low: low - reach, high: high + reach }
}

fn Band.misses(self, rect: Rect) -> Bool {
  (low, high) = range_on(rect, @a, @b)
  high <= @low or @high <= low
}

// The piece overlaps the barrier just if its center is in all of these, since convex shapes that
// are apart have a gap along a side of one of them. The first two are of rows and of columns.
pub fn Barrier.bands(self, base: Base, heading: Heading) -> List<Band> {
  var axes: List<(Int, Int)> = [(0, 1), (1, 0)]
  if not heading.is_square() {
    axes.extend([(heading.dx, heading.dy), (-heading.dy, heading.dx)])
  }

  if self is :slant(Segment { from, to }) { axes.push((to.y - from.y, from.x - to.x)) }
  axes.map(((a, b)) => @band(base, heading, a, b))
}

// Whether the piece at most touches the barrier, with its center anywhere in `centers`.
pub fn Barrier.is_cleared(self, base: Base, heading: Heading, centers: Rect) -> Bool {
  @bands(base, heading).any(band => band.misses(centers))
}

// A move is a slide across or down the plan, or a small turn on the spot.
pub fn Base.can_move(self, from: Pose, to: Pose, barrier: Barrier) -> Bool {
  centers = between(from.center, to.center)
  if from.heading == to.heading { return barrier.is_cleared(self, from.heading, centers) }
  from.center == to.center
    and @is_small_turn(from.heading, to.heading)
    and (barrier.is_cleared(@padded(), from.heading, centers)
      or barrier.is_cleared(@padded(), to.heading, centers))
}
