// The rules for carrying a piece, and the check that a route keeps to them.
import ./course { Course, fits_under }
import ./furniture { Piece, Placement }
import ./geometry { Length, Rect, Spot }
import ./pose { Barrier, Base, Heading, Pose, across, down }
import ./room { Door }

// How a piece is held.
pub type Posture = upright | on_back | on_end

// A change of posture, about an edge that stays on the floor.
pub table Pivot | from: Posture | to: Posture {
  roll          | :on_end       | :on_back
  tip_from_back | :on_back      | :upright
  tip_from_end  | :on_end       | :upright
}

// A whole way in, which ends upright. Each is used only if those above it fail.
pub table Way | title: Str                 | pivots: List<Pivot> {
  upright     | "upright"                  | []
  on_back     | "on its back"              | [:tip_from_back]
  on_end      | "on end"                   | [:tip_from_end]
  rolled      | "on end, then on its back" | [:roll, :tip_from_back]
}

// A piece as it's held.
pub data Load { base: Base, height: Length? }

// A piece with no height is only carried upright.
pub fn Posture.load(self, piece: Piece) -> Load? {
  Piece { width, depth, height, .. } = piece
  match self {
    :upright => standing(piece)
    :on_back => Load { base: Base { width, depth: try height }, height: depth }
    :on_end => Load { base: Base { width: try height, depth }, height: width }
  }
}

pub fn standing(piece: Piece) -> Load {
  Load { base: Base { width: piece.width, depth: piece.depth }, height: piece.height }
}

pub fn Load.fits_through(self, door: Door) -> Bool {
  min(@base.width, @base.depth) <= door.width and fits_under(@height, door.height)
}

// Whether the door and the ceiling let the piece be carried like this, and then stood up.
pub fn Way.is_allowed(self, course: Course, piece: Piece) -> Bool {
  load = (@pivots.first()?.from else :upright).load(piece) else return false
  load.fits_through(course.door)
    and fits_under(load.height, course.ceiling)
    and @pivots.all(pivot => pivot.floor(piece, course.ceiling) is not none)
}

// The floor for both footprints, headed as the piece is afterward. It's none if the ceiling is too
// low for the pivot.
pub fn Pivot.floor(self, piece: Piece, ceiling: Length?) -> Base? {
  (width, depth, height) = (piece.width, piece.depth, try piece.height)
  (floor, side, other_side) = match self {
    :roll => (Base { width: width + depth, depth: height }, width, depth)
    :tip_from_back => (Base { width, depth: height + depth }, height, depth)
    :tip_from_end => (Base { width: height + width, depth }, height, width)
  }

  if is_high_enough(ceiling, side, other_side) { floor } else { none }
}

// On end, a piece's heading runs along its height, and otherwise along its width. Tipping from an
// end brings those into one line, but rolling leaves them across each other.
pub fn Pivot.heading_before(self, after: Heading) -> Heading {
  match self {
    :roll => after.crossed()
    :tip_from_back | :tip_from_end => after
  }
}

// Whether there's room for the diagonal of two sides.
fn is_high_enough(ceiling: Length?, a: Length, b: Length) -> Bool {
  limit = ceiling else return true
  a * a + b * b <= limit * limit
}

pub fn final_pose(piece: Piece, place: Placement) -> Pose {
  heading = if place.facing.is_vertical() { across } else { down }
  Pose { center: piece.footprint(place).middle(), heading }
}

// The poses that a piece goes through in one posture.
pub data Leg { posture: Posture, path: List<Pose> }

// The legs run from the hall to the piece's place, with a pivot between each and the next.
pub data Route { legs: List<Leg> }

fn pivot_between(before: Leg, after: Leg) -> Pivot? {
  Pivot.all.first_where(pivot => pivot.from == before.posture and pivot.to == after.posture)
}

// The rectangle around the two footprints of a pivot, in half ticks.
fn floor_between(before: Leg, after: Leg, piece: Piece) -> Rect? {
  footprint = (try before.posture.load(piece)).base.bounds(try before.path.last())
  footprint.joined((try after.posture.load(piece)).base.bounds(try after.path.first()))
}

fn Route.pivots(self) -> List<Pivot> {
  List.filled_by(
    @legs.size - 1,
    i => pivot_between(@legs[i], @legs[i + 1]) else panic("a safe route's legs are joined"),
  )
}

pub fn Route.way(self) -> Way {
  Way.all.first_where(way => way.pivots == @pivots()) else panic("a safe route ends upright")
}

// Each pivot in turn, and the floor that it takes, in half ticks.
pub fn Route.pivot_floors(self, piece: Piece) -> List<(Pivot, Rect)> {
  pivots = @pivots()
  List.filled_by(pivots.size, i => {
    floor = floor_between(@legs[i], @legs[i + 1], piece) else panic("a safe route suits its piece")
    (pivots[i], floor)
  })
}

spec fn stays_clear(path: [Pose], base: Base, barrier: Barrier) -> Bool {
  every i, to in path { base.passes(path[max(0, i - 1)], to, barrier) }
}

spec fn Leg.stays_clear_of(self, piece: Piece, barrier: Barrier) -> Bool {
  Piece { width, depth, height, .. } = piece
  match @posture {
    :upright => stays_clear(@path, Base { width, depth }, barrier)
    :on_back => height is some(tall) and stays_clear(@path, Base { width, depth: tall }, barrier)
    :on_end => height is some(tall) and stays_clear(@path, Base { width: tall, depth }, barrier)
  }
}

// Whether the footprints at `from` and `to` are square to the plan and edge to edge, and the
// barrier is nowhere on the floor that they make up. They're in line along the width of `to`, or
// else its depth, and the first takes up `first_size` of the floor that way.
spec fn is_floor_clear(
  from: Spot,
  to: Pose,
  floor: Base,
  is_along_width: Bool,
  first_size: Length,
  barrier: Barrier,
) -> Bool {
  Pose { center, heading } = to
  (dx, dy) = ((from.x - center.x).sign(), (from.y - center.y).sign())
  length = if is_along_width { floor.width } else { floor.depth }
  heading.is_square()
    and (dx.abs(), dy.abs()) == (if (heading.dy == 0) == is_along_width { (1, 0) } else { (0, 1) })
    and from.x == center.x + dx * length
    and from.y == center.y + dy * length
    and stays_clear(
      [
        Pose {
          center: Spot { x: center.x + dx * first_size, y: center.y + dy * first_size },
          heading,
        },
      ],
      floor,
      barrier,
    )
}

// Whether the piece is rolled or tipped from one leg to the next, on floor that's clear of the
// barrier.
spec fn is_pivoted_clear(before: Leg, after: Leg, piece: Piece, barrier: Barrier) -> Bool {
  (width, depth) = (piece.width, piece.depth)
  (some(from), some(to), some(height)) =
    (before.path.last(), after.path.first(), piece.height) else return false
  match (before.posture, after.posture) {
    (:on_end, :on_back) => from.heading == to.heading.crossed()
      and is_floor_clear(
        from.center,
        to,
        Base { width: width + depth, depth: height },
        true,
        depth,
        barrier,
      )
    (:on_back, :upright) => from.heading == to.heading
      and is_floor_clear(
        from.center,
        to,
        Base { width, depth: height + depth },
        false,
        height,
        barrier,
      )
    (:on_end, :upright) => from.heading == to.heading
      and is_floor_clear(
        from.center,
        to,
        Base { width: height + width, depth },
        true,
        height,
        barrier,
      )
    else => false
  }
}

// Whether the piece never overlaps the barrier, as it's carried, rolled or tipped.
pub spec fn Route.stays_clear_of(self, piece: Piece, barrier: Barrier) -> Bool {
  (every leg in @legs { leg.stays_clear_of(piece, barrier) })
    and every i in 1..@legs.size { is_pivoted_clear(@legs[i - 1], @legs[i], piece, barrier) }
}

spec fn Leg.tallness(self, piece: Piece, height: Length) -> Int {
  match @posture {
    :upright => height
    :on_back => piece.depth
    :on_end => piece.width
  }
}

// A pivot turns through the diagonal of the side that was vertical and the one that becomes so.
spec fn is_pivoted_under(
  before: Leg,
  after: Leg,
  piece: Piece,
  height: Length,
  ceiling: Length,
) -> Bool {
  (a, b) = (before.tallness(piece, height), after.tallness(piece, height))
  a * a + b * b <= ceiling * ceiling
}

// Whether the piece is low enough as it's carried in, and for all of the rolling and tipping.
pub spec fn Route.has_headroom(self, piece: Piece, door: Length?, ceiling: Length?) -> Bool {
  height = piece.height else return @legs is [only] and only.posture is :upright
  first = @legs.first() else return false
  (if door is some(limit) { first.tallness(piece, height) <= limit })
    and if ceiling is some(limit) {
      first.tallness(piece, height) <= limit and every i in 1..@legs.size {
        is_pivoted_under(@legs[i - 1], @legs[i], piece, height, limit)
      }
    }
}

pub spec fn Route.ends_upright_at(self, pose: Pose) -> Bool {
  @legs.last() is some(leg) and leg.posture is :upright and leg.path.last() == pose
}

fn is_open(path: [Pose], base: Base, barriers: [Barrier]) -> Bool {
  claim if result {
    every barrier in barriers { stays_clear(path, base, barrier) }
  }

  for i, to in path {
    from = path[max(0, i - 1)]
    if not barriers.all(barrier => base.can_move(from, to, barrier)) { return false }
  }

  true
}

fn Leg.can_be_followed(self, course: Course, piece: Piece) -> Bool {
  claim if result {
    every barrier in course.fixed { @stays_clear_of(piece, barrier) }
  }

  load = @posture.load(piece) else return false
  is_open(@path, load.base, course.barriers(load.height))
}

fn can_pivot(before: Leg, after: Leg, course: Course, piece: Piece) -> Bool {
  claim if result {
    every barrier in course.fixed { is_pivoted_clear(before, after, piece, barrier) }
  }

  claim if result {
    piece.height is some(height)
      and if course.ceiling is some(limit) { is_pivoted_under(before, after, piece, height, limit) }
  }

  pivot = pivot_between(before, after) else return false
  (some(from), some(to)) = (before.path.last(), after.path.first()) else return false
  needed = pivot.floor(piece, course.ceiling) else return false
  floor = floor_between(before, after, piece) else return false
  from.heading == pivot.heading_before(to.heading)
    and is_clear_floor(course, floor, needed, to.heading)
}

// `floor` is around two footprints. It's the size that's needed only if they're edge to edge.
fn is_clear_floor(course: Course, floor: Rect, needed: Base, heading: Heading) -> Bool {
  center = Spot { x: (floor.left + floor.right) / 2, y: (floor.top + floor.bottom) / 2 }
  heading.is_square()
    and floor.width() == 2 * needed.reach(heading, 1, 0)
    and floor.height() == 2 * needed.reach(heading, 0, 1)
    and course.outline.contains(center)
    and is_open([Pose { center, heading }], needed, course.with_door_shut())
}

// Whether the route takes the piece from the hall to this place, by every rule of carrying.
pub fn Route.is_safe(self, course: Course, piece: Piece, place: Placement) -> Bool {
  claim if result {
    every barrier in course.fixed { @stays_clear_of(piece, barrier) }
  }

  claim if result { @has_headroom(piece, course.door.height, course.ceiling) }
  claim if result { @ends_upright_at(final_pose(piece, place)) }

  first = @legs.first() else return false
  last = @legs[@legs.size - 1]
  (some(load), some(start)) = (first.posture.load(piece), first.path.first()) else return false
  for i in 1..@legs.size {
    if not can_pivot(@legs[i - 1], @legs[i], course, piece) { return false }
  }

  load.fits_through(course.door)
    and fits_under(load.height, course.ceiling)
    and course.is_in_hall(load.base, start)
    and @legs.all(leg => leg.can_be_followed(course, piece))
    and last.posture is :upright
    and last.path.last() == final_pose(piece, place)
}
