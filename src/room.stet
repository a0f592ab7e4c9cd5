// A room's walls and its doors.
part proofs/room

import json { Json }
import ./geometry { Direction, Distance, ExactPoint, Face, Length, Rect }
import ./names { Name }
import ./outline { Outline }

// How a door opens into the room. Left and right are as seen from inside, facing the door.
pub table Swing | title: Str {
  left          | "hinge left"
  right         | "hinge right"
  double        | "double"
  away          | "slides or out"
}

// A closet is known by its door. `offset` is measured from the wall's left or top end on the plan.
// `hall` is the width of the hall outside.
pub data Door {
  name: Name,
  wall: Size,
  offset: Distance,
  width: Length,
  swing: Swing,
  height: Length? = none,
  hall: Length? = none,
}

// The first door is the way in.
pub type Room { pub readonly outline: Outline, pub readonly doors: List<Door> }
  claim every door in @doors { misfit(@outline, door) is none }, "a door doesn't fit its wall"
  // allow(slow-guard): a room has only a few doors.
  claim not has_overlap(@doors), "two doors overlap"

pub Room is Json

pub type DoorProblem = no_such_wall | slanted_wall | past_the_end | overlaps_another
pub data BadDoor { name: Text, problem: DoorProblem }

fn misfit(outline: Outline, door: Door) -> DoorProblem? {
  wall = outline.walls().get(door.wall) else return :no_such_wall
  if wall.direction() is none { return :slanted_wall }
  length = wall.bounds().width() + wall.bounds().height()
  if door.offset + door.width > length { :past_the_end } else { none }
}

fn Door.overlaps(self, other: Door) -> Bool {
  @wall == other.wall and @offset < other.offset + other.width and other.offset < @offset + @width
}

spec fn has_overlap(doors: [Door]) -> Bool {
  any j in 0..doors.size {
    any i in 0..j { doors[i].overlaps(doors[j]) }
  }
}

pub fn Room.without_doors(take outline: Outline) -> Room { Room { outline, doors: [] } }

pub fn Room.of(take outline: Outline, take doors: List<Door>) -> Room {
  claim if succeeds { result.outline == old outline and result.doors == old doors }

  for index, door in doors {
    if misfit(outline, door) is some(problem) { fail BadDoor { name: door.name, problem } }
    if doors[..index].any(other => other.overlaps(door)) {
      fail BadDoor { name: door.name, problem: :overlaps_another }
    }
  }

  Room { outline, doors }
}

pub fn Room.without_door(take self, index: Size) -> Room {
  _ = @doors.remove(index)
  self
}

// Whether the face lies along the wall, at the door's offset and with its width.
pub spec fn is_opening(face: Face, wall: Rect, door: Door) -> Bool {
  Rect { left, top, right, bottom } = face.edge
  if face.facing.dx == 0 {
    top == wall.top == wall.bottom == bottom
      and left == wall.left + door.offset
      and right == left + door.width <= wall.right
  } else {
    left == wall.left == wall.right == right
      and top == wall.top + door.offset
      and bottom == top + door.width <= wall.bottom
  }
}

// The opening in the wall, facing into the room.
pub fn Room.doorway(self, index: Size) -> Face {
  claim is_opening(result, @outline.walls()[@doors[index].wall].bounds(), @doors[index])

  door = @doors[index]
  wall = @outline.face(@outline.walls()[door.wall]) else panic("a door is never in a slanted wall")
  var edge = wall.edge
  if wall.facing.is_vertical() {
    edge.left += door.offset
    edge.right = edge.left + door.width
  } else {
    edge.top += door.offset
    edge.bottom = edge.top + door.width
  }

  Face { ..wall, edge }
}

// The room after it's measured again. A door stays where it is if one new wall holds its whole
// opening, and otherwise keeps its wall's number and its distance from the corner.
pub fn Room.with_walls(self, outline: Outline) -> Room {
  spec lined_up = @outline.shift_to(outline)
  claim if succeeds {
    result.outline == outline and result.doors.size == @doors.size
  }

  claim if succeeds {
    every i, door in result.doors {
      door == Door { ..@doors[i], wall: door.wall, offset: door.offset }
    }
  }

  // No door is turned to face another way, and none moves if a wall still holds its opening.
  claim if succeeds {
    every i in 0..@doors.size { result.doorway(i).facing == @doorway(i).facing }
  }

  claim if succeeds {
    every i in 0..@doors.size {
      every wall in outline.walls() {
        if outline.face(wall) is some(face) and face.includes(@doorway(i).moved(lined_up)) {
          result.doorway(i) == @doorway(i).moved(lined_up)
        }
      }
    }
  }

  shift = @outline.shift_to(outline)
  faces = outline.walls().map(wall => outline.face(wall))
  openings = List.filled_by(@doors.size, i => @doorway(i).moved(shift))
  stayed = List.filled_by(@doors.size, i => @doors[i].set_in(faces, openings[i]))
  for i, door in @doors {
    invariant every j in 0..i {
      stayed[j] is not none
        or (faces.get(@doors[j].wall) is some(some(face)) and face.facing == openings[j].facing)
    }

    if stayed[i] is none
        and @problem_in_following(door, openings[i], faces, stayed) is some(problem) {
      fail BadDoor { name: door.name, problem }
    }
  }

  Room.of(outline, List.filled_by(@doors.size, i => stayed[i] else @doors[i]))
}

// The door as it's measured along the wall that holds all of this opening, if there's one.
fn Door.set_in(self, faces: [Face?], opening: Face) -> Door? {
  claim if opening.has_width(@width) {
    match result {
      some(door) => door == Door { ..self, wall: door.wall, offset: door.offset }
        and door.wall < faces.size
        and faces[door.wall] is some(face)
        and face.facing == opening.facing
        and is_opening(opening, face.edge, door)
      none => every found in faces { not (found is some(face) and face.includes(opening)) }
    }
  }

  for wall, found in faces {
    if found is some(face) and face.shared_length(opening) == @width {
      offset = opening.edge.left - face.edge.left + opening.edge.top - face.edge.top
      return Door { ..self, wall, offset }
    }
  }

  none
}

// Why a door that can't stay at its opening can't keep its wall's number either.
fn Room.problem_in_following(
  self,
  door: Door,
  opening: Face,
  faces: [Face?],
  stayed: [Door?],
) -> DoorProblem? {
  // If two walls in a line share the opening, it's still there, and so the door mustn't move.
  if faces.sum(face => face?.shared_length(opening) else 0) == door.width { return :past_the_end }
  if faces.size != @outline.corners.size { return :no_such_wall }
  face = faces[door.wall] else return :slanted_wall
  if face.facing != opening.facing { return :no_such_wall }
  if stayed.any(each => each is some(other) and other.overlaps(door)) {
    :overlaps_another
  } else {
    none
  }
}

// The quarter circle that one leaf of a door passes over. The hinge is one corner of the square.
pub data Sweep { square: Rect, hinge: Rect }

pub spec fn Sweep.is_quarter_circle(self) -> Bool {
  @square.has_area()
    and @square.right - @square.left == @square.bottom - @square.top
    and (@hinge.left == @square.left or @hinge.left == @square.right)
    and (@hinge.top == @square.top or @hinge.top == @square.bottom)
}

pub spec fn Sweep.passes_over(self, point: ExactPoint) -> Bool {
  (dx, dy) = (point.x - point.scale * @hinge.left, point.y - point.scale * @hinge.top)
  radius = point.scale * (@square.right - @square.left)
  @square.surrounds(point) and dx * dx + dy * dy < radius * radius
}

// Whether the leaf passes over any point inside the rectangle.
pub spec fn Sweep.enters(self, rect: Rect) -> Bool {
  opaque
  any point: ExactPoint { rect.surrounds(point) and @passes_over(point) }
}

// Whether this is a leaf of that width, which swings from the doorway into the room.
pub spec fn Sweep.is_leaf(self, doorway: Face, is_hinged_left: Bool, width: Int) -> Bool {
  Face { edge, facing } = doorway
  (dx, dy) = if is_hinged_left { (-facing.dy, facing.dx) } else { (facing.dy, -facing.dx) }
  x = if dx < 0 { edge.left } else { edge.right }
  y = if dy < 0 { edge.top } else { edge.bottom }
  (far_x, far_y) = (x + (facing.dx - dx) * width, y + (facing.dy - dy) * width)
  @hinge.left == x
    and @hinge.top == y
    and (@square.left, @square.right) == (min(x, far_x), max(x, far_x))
    and (@square.top, @square.bottom) == (min(y, far_y), max(y, far_y))
}

pub fn Room.sweeps(self, index: Size) -> List<Sweep> {
  spec opening = @doorway(index)
  spec width = @doors[index].width
  claim every sweep in result { sweep.is_quarter_circle() }
  claim match @doors[index].swing {
    :left => result is [leaf] and leaf.is_leaf(opening, true, width)
    :right => result is [leaf] and leaf.is_leaf(opening, false, width)
    :double => result is [first, second]
      and first.is_leaf(opening, true, (width + 1) / 2)
      and second.is_leaf(opening, false, (width + 1) / 2)
    :away => result.is_empty()
  }

  (door, doorway) = (@doors[index], @doorway(index))
  (left, right) = (doorway.facing.turned(1), doorway.facing.turned(-1))
  hinged_ends: List<Direction> = match door.swing {
    :left => [left]
    :right => [right]
    :double => [left, right]
    :away => []
  }

  hinged_ends.map(end => {
    radius = door.width.ceil_div(hinged_ends.size)
    hinge = doorway.edge.beside(end, 0)
    Sweep { square: hinge.beside(end.turned(2), radius).beside(doorway.facing, radius), hinge }
  })
}

pub fn Sweep.hits(self, rect: Rect) -> Bool {
  claim if @is_quarter_circle() and rect.has_area() { result == @enters(rect) } by {
    nearest_point_decides(self, rect)
  }

  dx = max(0, max(rect.left - @hinge.left, @hinge.left - rect.right))
  dy = max(0, max(rect.top - @hinge.top, @hinge.top - rect.bottom))
  rect.overlaps(@square) and dx * dx + dy * dy < @square.width() * @square.width()
}
