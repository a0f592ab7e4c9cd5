// The rules for carrying a piece, and the check that a route keeps to them.
import ./course { Course, fits_under, in_half_ticks }
import ./furniture { Piece, Placement }
import ./geometry { Length, Rect, Spot }
import ./pose { Barrier, Base, Heading, Pose, across, down }
import ./room { Door }

// Each is used only if those above it fail.
pub table Posture | title: Str {
  upright         | "upright"
  on_back         | "on its back"
  on_end          | "on end"
  rolled          | "on end, then on its back"
}

// A piece as it's held.
pub data Load { base: Base, height: Length? }

// This is how it comes in. A piece with no height is only carried upright.
pub fn Posture.load(self, piece: Piece) -> Load? {
  Piece { width, depth, height, .. } = piece
  match self {
    :upright => standing(piece)
    :on_back => Load { base: Base { width, depth: try height }, height: depth }
    :on_end | :rolled => Load { base: Base { width: try height, depth }, height: width }
  }
}

pub fn standing(piece: Piece) -> Load {
  Load { base: Base { width: piece.width, depth: piece.depth }, height: piece.height }
}

pub fn Load.fits_through(self, door: Door) -> Bool {
  min(@base.width, @base.depth) <= door.width and fits_under(@height, door.height)
}

// The floor that it takes to tip the piece upright. It's none if the ceiling is too low for that.
pub fn Posture.floor_to_tip(self, piece: Piece, ceiling: Length?) -> Base? {
  (width, depth, height) = (piece.width, piece.depth, try piece.height)
  (floor, side) = match self {
    :upright => return none
    :on_back | :rolled => (Base { width, depth: height + depth }, depth)
    :on_end => (Base { width: height + width, depth }, width)
  }

  if is_high_enough(ceiling, height, side) { floor } else { none }
}

// The floor that it takes to roll the piece from its end, headed as the piece is once it's on its
// back. It's none if the ceiling is too low for that.
pub fn floor_to_roll(piece: Piece, ceiling: Length?) -> Base? {
  floor = Base { width: piece.width + piece.depth, depth: try piece.height }
  if is_high_enough(ceiling, piece.width, piece.depth) { floor } else { none }
}

// Whether there's room for the diagonal of two sides.
fn is_high_enough(ceiling: Length?, a: Length, b: Length) -> Bool {
  limit = ceiling else return true
  a * a + b * b <= limit * limit
}

pub fn final_pose(piece: Piece, place: Placement) -> Pose {
  heading = if place.facing.is_vertical() { across } else { down }
  Pose { center: piece.footprint(place).middle(), heading }
}

// A piece goes through the poses of `lying`, if it has any, is tipped, and goes through `upright`.
// One that's rolled goes through `rolled`, on its back, just before it's tipped.
pub data Route { posture: Posture, lying: List<Pose>, rolled: List<Pose> = [], upright: List<Pose> }

// How the piece is held just before it's tipped, and where.
fn Route.before_tipping(self) -> (Posture, Pose)? {
  if @posture is :rolled { (:on_back, try @rolled.last()) } else { (@posture, try @lying.last()) }
}

// This is in half ticks.
pub fn Route.tipping_floor(self, piece: Piece) -> Rect? {
  (posture, pose) = try @before_tipping()
  before = (try posture.load(piece)).base.bounds(pose)
  before.joined(standing(piece).base.bounds(try @upright.first()))
}

// This is in half ticks.
pub fn Route.rolling_floor(self, piece: Piece) -> Rect? {
  before = (try Posture.on_end.load(piece)).base.bounds(try @lying.last())
  before.joined((try Posture.on_back.load(piece)).base.bounds(try @rolled.first()))
}

spec fn stays_clear(path: [Pose], base: Base, barrier: Barrier) -> Bool {
  every i, to in path { base.passes(path[max(0, i - 1)], to, barrier) }
}

// Whether the two footprints of a rolling are square to the plan and edge to edge, and the barrier
// is nowhere on the floor that they make up.
spec fn is_rolled_clear(
  on_end: Pose,
  on_back: Pose,
  piece: Piece,
  height: Length,
  barrier: Barrier,
) -> Bool {
  Piece { width, depth, .. } = piece
  Pose { center, heading } = on_back
  (dx, dy) = ((on_end.center.x - center.x).sign(), (on_end.center.y - center.y).sign())
  heading.is_square()
    and on_end.heading == heading.crossed()
    and (dx.abs(), dy.abs()) == (if heading.dy == 0 { (1, 0) } else { (0, 1) })
    and on_end.center.x == center.x + dx * (width + depth)
    and on_end.center.y == center.y + dy * (width + depth)
    and stays_clear(
      [Pose { center: Spot { x: center.x + dx * depth, y: center.y + dy * depth }, heading }],
      Base { width: width + depth, depth: height },
      barrier,
    )
}

// The same, for being tipped upright from its back.
spec fn is_tipped_clear(
  on_back: Pose,
  upright: Pose,
  piece: Piece,
  height: Length,
  barrier: Barrier,
) -> Bool {
  Piece { width, depth, .. } = piece
  Pose { center, heading } = upright
  (dx, dy) = ((on_back.center.x - center.x).sign(), (on_back.center.y - center.y).sign())
  heading.is_square()
    and on_back.heading == heading
    and (dx.abs(), dy.abs()) == (if heading.dy == 0 { (0, 1) } else { (1, 0) })
    and on_back.center.x == center.x + dx * (height + depth)
    and on_back.center.y == center.y + dy * (height + depth)
    and stays_clear(
      [Pose { center: Spot { x: center.x + dx * height, y: center.y + dy * height }, heading }],
      Base { width, depth: height + depth },
      barrier,
    )
}

// Whether the piece never overlaps the barrier, as it's carried or after it has been stood up. For
// one that's rolled, that includes the rolling and the tipping.
pub spec fn Route.stays_clear_of(self, piece: Piece, barrier: Barrier) -> Bool {
  Piece { width, depth, height, .. } = piece
  stays_clear(@upright, Base { width, depth }, barrier) and match @posture {
    :upright => @lying.is_empty()
    :on_back => height is some(tall) and stays_clear(@lying, Base { width, depth: tall }, barrier)
    :on_end => height is some(tall) and stays_clear(@lying, Base { width: tall, depth }, barrier)
    :rolled => height is some(tall)
      and stays_clear(@lying, Base { width: tall, depth }, barrier)
      and stays_clear(@rolled, Base { width, depth: tall }, barrier)
      and (@lying.last(), @rolled.first(), @rolled.last(), @upright.first())
        is (some(a), some(b), some(c), some(d))
      and is_rolled_clear(a, b, piece, tall, barrier)
      and is_tipped_clear(c, d, piece, tall, barrier)
  }
}

// Whether the piece is low enough as it's carried in, and for all of the rolling and tipping.
pub spec fn Route.has_headroom(self, piece: Piece, door: Length?, ceiling: Length?) -> Bool {
  height = piece.height else return @posture is :upright
  (carried, other_side) = match @posture {
    :upright => (height, 0)
    :on_back => (piece.depth, Int(height))
    :on_end => (piece.width, Int(height))
    :rolled => (piece.width, Int(piece.depth))
  }

  (if door is some(limit) { carried <= limit })
    and (if ceiling is some(limit) { carried * carried + other_side * other_side <= limit * limit })
    and if @posture is :rolled and ceiling is some(limit) {
      piece.depth * piece.depth + height * height <= limit * limit
    }
}

fn is_open(path: [Pose], base: Base, barriers: [Barrier]) -> Bool {
  claim if result {
    every barrier in barriers { stays_clear(path, base, barrier) }
  }

  for i, to in path {
    from = path[max(0, i - 1)]
    if not barriers.all(barrier => base.can_move(from, to, barrier)) { return false }
  }

  true
}

fn Route.can_tip(self, course: Course, piece: Piece) -> Bool {
  claim if result and @posture is :rolled {
    (@rolled.last(), @upright.first(), piece.height) is (some(before), some(after), some(height))
      and every barrier in course.fixed { is_tipped_clear(before, after, piece, height, barrier) }
  }

  (some((_, before)), some(after)) = (@before_tipping(), @upright.first()) else return false
  needed = @posture.floor_to_tip(piece, course.ceiling) else return false
  floor = @tipping_floor(piece) else return false
  before.heading == after.heading and is_clear_floor(course, floor, needed, after.heading)
}

// On end, a piece's heading runs along its height. On its back, it runs along its width.
fn Route.can_roll(self, course: Course, piece: Piece) -> Bool {
  claim if result {
    (@lying.last(), @rolled.first(), piece.height) is (some(before), some(after), some(height))
      and every barrier in course.fixed { is_rolled_clear(before, after, piece, height, barrier) }
  }

  (some(before), some(after)) = (@lying.last(), @rolled.first()) else return false
  needed = floor_to_roll(piece, course.ceiling) else return false
  floor = @rolling_floor(piece) else return false
  on_back = Posture.on_back.load(piece) else return false
  before.heading == after.heading.crossed()
    and is_clear_floor(course, floor, needed, after.heading)
    and is_open(@rolled, on_back.base, course.barriers(on_back.height))
}

// `floor` is around two footprints. It's the size that's needed only if they're edge to edge.
fn is_clear_floor(course: Course, floor: Rect, needed: Base, heading: Heading) -> Bool {
  center = Spot { x: (floor.left + floor.right) / 2, y: (floor.top + floor.bottom) / 2 }
  heading.is_square()
    and floor.width() == 2 * needed.reach(heading, 1, 0)
    and floor.height() == 2 * needed.reach(heading, 0, 1)
    and course.outline.contains(center)
    and is_open([Pose { center, heading }], needed, course.with_door_shut())
}

// Whether the route takes the piece from the hall to this place, by every rule of carrying.
pub fn Route.is_safe(self, course: Course, piece: Piece, place: Placement) -> Bool {
  claim if result {
    every barrier in course.fixed { @stays_clear_of(piece, barrier) }
  }

  claim if result { @has_headroom(piece, course.door.height, course.ceiling) }
  claim if result { @upright.last() == final_pose(piece, place) }

  load = @posture.load(piece) else return false
  start = @lying.first() else @upright.first() else return false
  load.fits_through(course.door)
    and fits_under(load.height, course.ceiling)
    and course.is_in_hall(load.base, start)
    and is_open(@lying, load.base, course.barriers(load.height))
    and (if @posture is :rolled { @can_roll(course, piece) } else { @rolled.is_empty() })
    and (if @posture is :upright { @lying.is_empty() } else { @can_tip(course, piece) })
    and is_open(@upright, standing(piece).base, course.barriers(piece.height))
    and @upright.last() == final_pose(piece, place)
}
