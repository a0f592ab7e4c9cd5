// The walls of a room, which make one loop that never touches itself.
part proofs/outline

import json { Json }
import ./geometry {
  ExactPoint, Face, Length, Point, Rect, Segment, Shift, Spot, entering_is_straddling, max_length,
}

// Wall n runs from corner n to the next corner.
pub type Outline { pub readonly corners: List<Point> }
  claim @corners.size >= 3, "a room needs three walls or more"
  claim every corner in @corners { corner.x >= 0 and corner.y >= 0 }
  claim is_simple(@corners), "the walls run into each other"

pub Outline is Json

fn wall_from(corners: [Point], index: Size) -> Segment {
  require index < corners.size

  Segment {
    from: corners[index],
    to: corners[if index + 1 < corners.size { index + 1 } else { 0 }],
  }
}

// Whether the second of two walls in a row runs back along the first.
fn doubles_back(first: Segment, second: Segment) -> Bool {
  first.meets(Segment { from: second.to, to: second.to })
    or second.meets(Segment { from: first.from, to: first.from })
}

fn is_simple(corners: [Point]) -> Bool {
  claim if result and corners.size >= 3 {
    every i in 0..corners.size { wall_from(corners, i).from != wall_from(corners, i).to }
  }

  for j in 0..corners.size {
    for i in 0..j {
      (earlier, later) = (wall_from(corners, i), wall_from(corners, j))
      collides = if j == i + 1 {
        doubles_back(earlier, later)
      } else if i == 0 and j == corners.size - 1 {
        doubles_back(later, earlier)
      } else {
        earlier.meets(later)
      }

      if collides { return false }
    }
  }

  true
}

pub fn Outline.of(take corners: List<Point>) -> Outline? {
  if corners.size < 3 or corners.any(corner => corner.x < 0 or corner.y < 0) { return none }
  if is_simple(corners) { Outline { corners } } else { none }
}

pub fn Outline.rectangle(width: Length, height: Length) -> Outline {
  Outline.of([
    Point { x: 0, y: 0 },
    Point { x: width, y: 0 },
    Point { x: width, y: height },
    Point { x: 0, y: height },
  ]) else panic("a rectangle's walls don't cross")
}

// Whether each wall starts where the one before it ends, and the first where the last does.
spec fn is_loop(walls: [Segment]) -> Bool {
  walls.size > 0
    and walls[0].from == walls[walls.size - 1].to
    and every i in 1..walls.size { walls[i].from == walls[i - 1].to }
}

pub fn Outline.walls(self) -> List<Segment> {
  claim is_loop(result) and result.size == @corners.size
  claim every i, wall in result { wall.from == @corners[i] and wall.from != wall.to }

  List.filled_by(@corners.size, index => wall_from(@corners, index))
}

pub fn Outline.bounds(self) -> Rect {
  var bounds = wall_from(@corners, 0).bounds()
  for corner in @corners {
    bounds.left = min(bounds.left, corner.x)
    bounds.top = min(bounds.top, corner.y)
    bounds.right = max(bounds.right, corner.x)
    bounds.bottom = max(bounds.bottom, corner.y)
  }

  bounds
}

// The same walls, with their leftmost and topmost points at 0.
pub fn Outline.at_origin(self) -> Outline {
  Rect { left, top, .. } = @bounds()
  if left == 0 and top == 0 { return self }
  Outline.of(@corners.map(corner => Point { x: corner.x - left, y: corner.y - top }))
    else panic("moving walls doesn't make them cross")
}

spec fn count_at(corners: [Point], from: Point, way: Shift) -> Int {
  corners.count(to => to.x == from.x + way.dx and to.y == from.y + way.dy)
}

// How many pairs of an old corner and a new one coincide, if the old figures change this way.
spec fn matches(before: [Point], after: [Point], way: Shift) -> Int {
  before.sum(from => count_at(after, from, way))
}

// Whether the first way of lining up is at least as good as the second.
spec fn is_as_good(before: [Point], after: [Point], a: Shift, b: Shift) -> Bool {
  (a_change, b_change) = (a.dx.abs() + a.dy.abs(), b.dx.abs() + b.dy.abs())
  if matches(before, after, a) != matches(before, after, b) {
    matches(before, after, a) > matches(before, after, b)
  } else if a_change != b_change {
    a_change < b_change
  } else {
    a.dx < b.dx or (a.dx == b.dx and a.dy <= b.dy)
  }
}

// How every position's figures change when this room is given new walls. Those are laid over the
// old so that the most corners coincide, and of equal ways, so that the figures change least.
pub fn Outline.shift_to(self, new: Outline) -> Shift {
  claim new == self or every other: Shift { is_as_good(@corners, new.corners, result, other) }

  if new == self { return Shift { dx: 0, dy: 0 } }
  var coinciding = Map<Shift, Int>()
  for i, from in @corners {
    invariant every way: Shift {
      (coinciding.get(way) else 0) == matches(@corners[..i], new.corners, way)
    }

    invariant every _, count in coinciding { count > 0 }

    for j, to in new.corners {
      invariant every way: Shift {
        (coinciding.get(way) else 0)
          == matches(@corners[..i], new.corners, way) + count_at(new.corners[..j], from, way)
      }

      invariant every _, count in coinciding { count > 0 }

      coinciding.get_or_insert(Shift { dx: to.x - from.x, dy: to.y - from.y }, 0) += 1
    }
  }

  coinciding.keys().min_by(way => (-coinciding[way], way.dx.abs() + way.dy.abs(), way.dx, way.dy))
    else panic("a room has corners")
}

spec fn is_below(corner: Point, point: ExactPoint) -> Bool { point.scale * corner.y > point.y }

// Whether a line that runs to the right from the point crosses the wall.
spec fn is_right_of(wall: Segment, point: ExactPoint) -> Bool {
  (dx, dy) = (wall.to.x - wall.from.x, wall.to.y - wall.from.y)
  (x, y) = (point.x - point.scale * wall.from.x, point.y - point.scale * wall.from.y)
  is_below(wall.from, point) != is_below(wall.to, point) and (dx * y > dy * x) == (dy > 0)
}

// A point is in the room if it takes an odd number of crossings to get out.
pub spec fn encloses(walls: [Segment], point: ExactPoint) -> Bool {
  walls.count(wall => is_right_of(wall, point)) % 2 == 1
}

// Whether every point inside the rectangle is in the room, and none is on a wall.
pub spec fn has_floor_for(walls: [Segment], rect: Rect) -> Bool {
  opaque
  every wall in walls { not wall.enters(rect) } and every point: ExactPoint {
    if rect.surrounds(point) { encloses(walls, point) }
  }
}

// Counts the walls to the right of the spot. A spot that's on a wall may go either way.
pub fn Outline.contains(self, spot: Spot) -> Bool {
  claim result == encloses(@walls(), ExactPoint { x: spot.x, y: spot.y, scale: 2 })

  @walls().count(wall => passes_right_of(wall, spot)) % 2 == 1
}

fn passes_right_of(wall: Segment, spot: Spot) -> Bool {
  claim result == is_right_of(wall, ExactPoint { x: spot.x, y: spot.y, scale: 2 })

  if (2 * wall.from.y > spot.y) == (2 * wall.to.y > spot.y) { return false }
  (wall.side_of(spot) > 0) == (wall.to.y > wall.from.y)
}

// Whether all of the rectangle is in the room. It may touch the walls.
pub fn Outline.holds(self, rect: Rect) -> Bool {
  claim if rect.has_area() { result == has_floor_for(@walls(), rect) }

  proof middle_decides(@walls(), rect)
  @contains(rect.middle()) and not @walls().any(wall => wall.cuts(rect))
}

// The side of a wall that faces into the room, unless the wall slants.
pub fn Outline.face(self, wall: Segment) -> Face? {
  // The room is on the right hand of someone who walks clockwise along its walls.
  is_clockwise = @walls().sum(each => each.from.x * each.to.y - each.to.x * each.from.y) > 0
  along = try wall.direction()
  Face { edge: wall.bounds(), facing: along.turned(if is_clockwise { 1 } else { -1 }) }
}
