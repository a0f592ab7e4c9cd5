// The rules for carrying a piece, and the check that a route keeps to them.
import ./course { Course, fits_under, in_half_ticks }
import ./furniture { Piece, Placement }
import ./geometry { Length, Rect, Spot }
import ./pose { Barrier, Base, Pose, across, down }
import ./room { Door }

// Each is used only if those above it fail.
pub table Posture | title: Str {
  upright         | "upright"
  on_back         | "on its back"
  on_end          | "on end"
}

// A piece as it's held.
pub data Load { base: Base, height: Length? }

// A piece with no height is only carried upright.
pub fn Posture.load(self, piece: Piece) -> Load? {
  Piece { width, depth, height, .. } = piece
  match self {
    :upright => standing(piece)
    :on_back => Load { base: Base { width, depth: try height }, height: depth }
    :on_end => Load { base: Base { width: try height, depth }, height: width }
  }
}

pub fn standing(piece: Piece) -> Load {
  Load { base: Base { width: piece.width, depth: piece.depth }, height: piece.height }
}

pub fn Load.fits_through(self, door: Door) -> Bool {
  min(@base.width, @base.depth) <= door.width and fits_under(@height, door.height)
}

// The floor that it takes to tip the piece upright. It's none if the ceiling is too low for that.
pub fn Posture.floor_to_tip(self, piece: Piece, ceiling: Length?) -> Base? {
  (width, depth, height) = (piece.width, piece.depth, try piece.height)
  (floor, side) = match self {
    :upright => return none
    :on_back => (Base { width, depth: height + depth }, depth)
    :on_end => (Base { width: height + width, depth }, width)
  }

  if ceiling is some(limit) and limit * limit < height * height + side * side { return none }
  floor
}

pub fn final_pose(piece: Piece, place: Placement) -> Pose {
  heading = if place.facing.is_vertical() { across } else { down }
  Pose { center: piece.footprint(place).middle(), heading }
}

// A piece goes through the poses of `lying`, if it has any, is tipped, and goes through `upright`.
pub data Route { posture: Posture, lying: List<Pose>, upright: List<Pose> }

// This is in half ticks.
pub fn Route.tipping_floor(self, piece: Piece) -> Rect? {
  before = (try @posture.load(piece)).base.bounds(try @lying.last())
  before.joined(standing(piece).base.bounds(try @upright.first()))
}

spec fn stays_clear(path: [Pose], base: Base, barrier: Barrier) -> Bool {
  every i, to in path { base.passes(path[max(0, i - 1)], to, barrier) }
}

// Whether the piece never overlaps the barrier, as it's carried or after it has been stood up.
pub spec fn Route.stays_clear_of(self, piece: Piece, barrier: Barrier) -> Bool {
  Piece { width, depth, height, .. } = piece
  stays_clear(@upright, Base { width, depth }, barrier) and match @posture {
    :upright => @lying.is_empty()
    :on_back => height is some(tall) and stays_clear(@lying, Base { width, depth: tall }, barrier)
    :on_end => height is some(tall) and stays_clear(@lying, Base { width: tall, depth }, barrier)
  }
}

// Whether the piece is low enough as it's carried in, and for all of the tipping.
pub spec fn Route.has_headroom(self, piece: Piece, door: Length?, ceiling: Length?) -> Bool {
  height = piece.height else return @posture is :upright
  (carried, other_side) = match @posture {
    :upright => (height, 0)
    :on_back => (piece.depth, Int(height))
    :on_end => (piece.width, Int(height))
  }

  (if door is some(limit) { carried <= limit })
    and if ceiling is some(limit) { carried * carried + other_side * other_side <= limit * limit }
}

fn is_open(path: [Pose], base: Base, barriers: [Barrier]) -> Bool {
  claim if result {
    every barrier in barriers { stays_clear(path, base, barrier) }
  }

  for i, to in path {
    from = path[max(0, i - 1)]
    if not barriers.all(barrier => base.can_move(from, to, barrier)) { return false }
  }

  true
}

fn Route.can_tip(self, course: Course, piece: Piece) -> Bool {
  (some(before), some(after)) = (@lying.last(), @upright.first()) else return false
  needed = @posture.floor_to_tip(piece, course.ceiling) else return false
  floor = @tipping_floor(piece) else return false
  center = Spot { x: (floor.left + floor.right) / 2, y: (floor.top + floor.bottom) / 2 }

  // Together, the footprints are this size only if they're edge to edge.
  before.heading == after.heading
    and after.heading.is_square()
    and floor.width() == 2 * needed.reach(after.heading, 1, 0)
    and floor.height() == 2 * needed.reach(after.heading, 0, 1)
    and course.outline.contains(center)
    and is_open([Pose { ..after, center }], needed, course.with_door_shut())
}

// Whether the route takes the piece from the hall to this place, by every rule of carrying.
pub fn Route.is_safe(self, course: Course, piece: Piece, place: Placement) -> Bool {
  claim if result {
    every barrier in course.fixed { @stays_clear_of(piece, barrier) }
  }

  claim if result { @has_headroom(piece, course.door.height, course.ceiling) }
  claim if result { @upright.last() == final_pose(piece, place) }

  load = @posture.load(piece) else return false
  start = @lying.first() else @upright.first() else return false
  load.fits_through(course.door)
    and fits_under(load.height, course.ceiling)
    and course.is_in_hall(load.base, start)
    and is_open(@lying, load.base, course.barriers(load.height))
    and (if @posture is :upright { @lying.is_empty() } else { @can_tip(course, piece) })
    and is_open(@upright, standing(piece).base, course.barriers(piece.height))
    and @upright.last() == final_pose(piece, place)
}
