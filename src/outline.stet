// The walls of a room, which make one loop that never touches itself.
import json { Json }
import ./geometry { Face, Length, Point, Rect, Segment, Spot }

// Wall n runs from corner n to the next corner.
pub type Outline { pub readonly corners: List<Point> }
  claim @corners.size >= 3, "a room needs three walls or more"
  claim every corner in @corners { corner.x >= 0 and corner.y >= 0 }
  claim is_simple(@corners), "the walls run into each other"

pub Outline is Json

fn wall_from(corners: [Point], index: Size) -> Segment {
  require index < corners.size

  Segment {
    from: corners[index],
    to: corners[if index + 1 < corners.size { index + 1 } else { 0 }],
  }
}

// Whether the second of two walls in a row runs back along the first.
fn doubles_back(first: Segment, second: Segment) -> Bool {
  first.meets(Segment { from: second.to, to: second.to })
    or second.meets(Segment { from: first.from, to: first.from })
}

fn is_simple(corners: [Point]) -> Bool {
  for j in 0..corners.size {
    for i in 0..j {
      (earlier, later) = (wall_from(corners, i), wall_from(corners, j))
      collides = if j == i + 1 {
        doubles_back(earlier, later)
      } else if i == 0 and j == corners.size - 1 {
        doubles_back(later, earlier)
      } else {
        earlier.meets(later)
      }

      if collides { return false }
    }
  }

  true
}

pub fn Outline.of(take corners: List<Point>) -> Outline? {
  if corners.size < 3 or corners.any(corner => corner.x < 0 or corner.y < 0) { return none }
  if is_simple(corners) { Outline { corners } } else { none }
}

pub fn Outline.rectangle(width: Length, height: Length) -> Outline {
  Outline.of([
    Point { x: 0, y: 0 },
    Point { x: width, y: 0 },
    Point { x: width, y: height },
    Point { x: 0, y: height },
  ]) else panic("a rectangle's walls don't cross")
}

pub fn Outline.walls(self) -> List<Segment> {
  List.filled_by(@corners.size, index => wall_from(@corners, index))
}

pub fn Outline.bounds(self) -> Rect {
  var bounds = wall_from(@corners, 0).bounds()
  for corner in @corners {
    bounds.left = min(bounds.left, corner.x)
    bounds.top = min(bounds.top, corner.y)
    bounds.right = max(bounds.right, corner.x)
    bounds.bottom = max(bounds.bottom, corner.y)
  }

  bounds
}

// Counts the walls to the right of the spot. A spot that's on a wall may go either way.
pub fn Outline.contains(self, spot: Spot) -> Bool {
  @walls().count(wall => passes_right_of(wall, spot)) % 2 == 1
}

fn passes_right_of(wall: Segment, spot: Spot) -> Bool {
  if (2 * wall.from.y > spot.y) == (2 * wall.to.y > spot.y) { return false }
  (wall.side_of(spot) > 0) == (wall.to.y > wall.from.y)
}

// Whether all of the rectangle is in the room. It may touch the walls.
pub fn Outline.holds(self, rect: Rect) -> Bool {
  claim if result {
    every wall in @walls() { not wall.cuts(rect) }
  }

  @contains(rect.middle()) and not @walls().any(wall => wall.cuts(rect))
}

// The side of a wall that faces into the room, unless the wall slants.
pub fn Outline.face(self, wall: Segment) -> Face? {
  // The room is on the right hand of someone who walks clockwise along its walls.
  is_clockwise = @walls().sum(each => each.from.x * each.to.y - each.to.x * each.from.y) > 0
  along = try wall.direction()
  Face { edge: wall.bounds(), facing: along.turned(if is_clockwise { 1 } else { -1 }) }
}
