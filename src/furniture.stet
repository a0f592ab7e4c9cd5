// A piece of furniture, and the floor that it takes up once it's placed.
import ./geometry { Direction, Distance, Face, Length, Point, Rect }
import ./names { Name }

// Left and right are as seen by someone who faces the front. These are in clockwise order.
pub type Side = front | left | back | right

// Where a person stands to use a piece.
pub table Access | title: Str {
  front          | "front"
  either_side    | "either side"
  both_sides     | "both sides"
  anywhere       | "anywhere"
  not_used       | "not used"
}

// A person has to be able to get to at least one side in each of these groups.
pub fn Access.side_groups(self) -> List<List<Side>> {
  match self {
    :front => [[:front]]
    :either_side => [[:left, :right]]
    :both_sides => [[:left], [:right]]
    :anywhere => [[:front, :left, :back, :right]]
    :not_used => []
  }
}

// How far drawers, doors or chairs come out from each side.
pub data WorkingSpace {
  front: Distance = 0,
  left: Distance = 0,
  back: Distance = 0,
  right: Distance = 0,
}

pub fn WorkingSpace.at(self, side: Side) -> Distance {
  match side {
    :front => @front
    :left => @left
    :back => @back
    :right => @right
  }
}

// The width is measured along the front. A rug has no use for the fields after `is_rug`.
pub data Piece {
  name: Name,
  width: Length,
  depth: Length,
  is_rug: Bool = false,
  space: WorkingSpace = WorkingSpace {},
  access: Access = :front,
  height: Length? = none,
  comes_apart: Bool = false,
  goes_first: Bool = false,
}

// `corner` is the top left one on the plan, whichever way the piece's front is facing.
pub data Placement { corner: Point, facing: Direction = :down }

// Returns the width and the height on the plan.
pub fn Piece.extent(self, facing: Direction) -> (Length, Length) {
  if facing.is_vertical() { (@width, @depth) } else { (@depth, @width) }
}

pub fn Piece.footprint(self, place: Placement) -> Rect {
  claim result.left == place.corner.x and result.top == place.corner.y
  claim (result.right - result.left, result.bottom - result.top)
    == if place.facing.dx == 0 { (@width, @depth) } else { (@depth, @width) }

  (width, height) = @extent(place.facing)
  Point { x, y } = place.corner
  Rect { left: x, top: y, right: x + width, bottom: y + height }
}

pub fn Piece.face(self, place: Placement, side: Side) -> Face {
  claim result.is_side_of(@footprint(place))
  claim (result.facing.dx, result.facing.dy) == match side {
    :front => (place.facing.dx, place.facing.dy)
    :left => (-place.facing.dy, place.facing.dx)
    :back => (-place.facing.dx, -place.facing.dy)
    :right => (place.facing.dy, -place.facing.dx)
  }

  facing = place.facing.turned(Int(side))
  Face { edge: @footprint(place).beside(facing, 0), facing }
}

pub spec fn Piece.working_area(self, place: Placement, side: Side) -> Rect? {
  depth = match side {
    :front => @space.front
    :left => @space.left
    :back => @space.back
    :right => @space.right
  }

  if @is_rug or depth == 0 { none } else { @face(place, side).ahead(depth) }
}

pub fn Piece.working_areas(self, place: Placement) -> List<(Side, Rect)> {
  claim every (side, area) in result { @working_area(place, side) == area and area.has_area() }
  claim every side: Side {
    if @working_area(place, side) is some(area) { result.has((side, area)) }
  }

  if @is_rug { return [] }
  Side.all
    .filter(side => @space.at(side) > 0)
    .map(side => (side, @face(place, side).ahead(@space.at(side))))
}

// Turns the piece about its middle. Division rounds toward 0, so turning never makes a piece drift.
// Returns none if that would take it off the edge of the largest plan.
pub fn Piece.turned(self, place: Placement, clockwise_quarters: Int) -> Placement? {
  facing = place.facing.turned(clockwise_quarters)
  (before, after) = (@extent(place.facing), @extent(facing))
  Placement {
    corner: try place.corner.moved((before.0 - after.0) / 2, (before.1 - after.1) / 2),
    facing,
  }
}
