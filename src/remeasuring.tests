// A slow model of measuring a room again, and drawn changes to the walls to try it on.
import random
import ./app { App }
import ./drafts { RoomDraft }
import ./geometry { Direction, Point }
import ./outline { Outline }
import ./outline_text { read_outline, write_outline }
import ./plan { Plan }
import ./room { Door, Room }
import ./samples { at, drawn_plan }

// Tries every way of laying one over the other, and returns how much the figures grow by the best.
fn best_shift(before: Outline, after: Outline) -> (Int, Int) {
  var ways = List<(Int, Int, Int, Int)>()
  for dx in -before.bounds().right..=after.bounds().right {
    for dy in -before.bounds().bottom..=after.bounds().bottom {
      coinciding =
        before.corners.count(a => after.corners.any(b => b.x == a.x + dx and b.y == a.y + dy))
      ways.push((-coinciding, dx.abs() + dy.abs(), dx, dy))
    }
  }

  (_, _, dx, dy) = ways.min() else panic("there's always a way")
  (dx, dy)
}

// One tick's length of a wall, by its left or top end and the side that the room is on.
data Brick { x: Int, y: Int, inward: Direction }

// These run from the wall's left or top end. A slanted wall has none.
fn bricks(outline: Outline, wall: Size) -> List<Brick> {
  face = outline.face(outline.walls()[wall]) else return []
  (x, y, inward) = (face.edge.left, face.edge.top, face.facing)
  List.filled_by(face.edge.width(), i => Brick { x: x + i, y, inward })
    + List.filled_by(face.edge.height(), i => Brick { x, y: y + i, inward })
}

// Returns none if the door has no place in the new walls.
fn expected_door(before: Outline, after: Outline, shift: (Int, Int), door: Door) -> Door? {
  opening = bricks(before, door.wall)[door.offset..door.offset + door.width]
    .map(brick => Brick { ..brick, x: brick.x + shift.0, y: brick.y + shift.1 })
  walls = List.filled_by(after.corners.size, wall => bricks(after, wall))
  for wall, row in walls {
    if opening.all(brick => row.has(brick)) {
      return Door { ..door, wall, offset: try row.find(opening[0]) }
    }
  }

  is_still_there = opening.all(brick => walls.any(row => row.has(brick)))
  if is_still_there or walls.size != before.corners.size { return none }
  last = try walls[door.wall].get(door.offset + door.width - 1)
  if last.inward == opening[0].inward { door } else { none }
}

// The doors that have a place, and the names of those that have none.
fn expected_doors(room: Room, after: Outline) -> (List<Door>, List<Text>) {
  shift = best_shift(room.outline, after)
  placed = room.doors.filter_map(door => expected_door(room.outline, after, shift, door))
  apart = placed.filter(
    a => placed.all(
      b => a == b
        or a.wall != b.wall
        or a.offset + a.width <= b.offset
        or b.offset + b.width <= a.offset
    )
  )
  (apart, room.doors.map(door => door.name).filter(name => apart.all(door => door.name != name)))
}

// Makes one change that somebody might, to a list of corners that starts with a drawn one.
fn redrawn(corners: [Point], edit rng: random.Rng) -> List<Point> {
  if rng.below(20) == 0 { return drawn_plan(u64(rng.below(1000))).room.outline.corners }
  start = rng.below(corners.size)
  var points = corners[start..] + corners[..start]
  (first, second) = (points[0], points[1])
  (dx, dy) = ((second.x - first.x).sign(), (second.y - first.y).sign())
  (near, width, out) = (rng.between(1, 12), rng.between(1, 8), rng.between(-5, 5))
  (near_x, near_y) = (first.x + near * dx, first.y + near * dy)
  match rng.below(7) {
    // An alcove or a chimney breast.
    0 => points = [first]
      + [(0, 0), (0, out), (width, out), (width, 0)].map(((along, aside)) => Point {
        x: near_x + along * dx + aside * dy,
        y: near_y + along * dy - aside * dx,
      })
      + points[1..]
    // A wall that's further in or out.
    1 | 2 => for i in 0..2 {
      points[i] = Point { x: points[i].x + out * dy, y: points[i].y - out * dx }
    }
    // One wall that's typed as two.
    3 => points.insert(1, Point { x: near_x, y: near_y })
    4 => points[0] = Point { x: first.x + out * dx, y: first.y + out * dy }
    5 => _ = points.remove(0)
    else => points.reverse()
  }

  // Mostly the walk starts where it did, so that the walls keep their numbers.
  back = if rng.below(4) == 0 { 0 } else { (corners.size - start) % points.size }
  points[back..] + points[..back]
}

// The walls after one change or two, as they'd be typed.
fn drawn_walls(outline: Outline, edit rng: random.Rng) -> Text {
  loop {
    var corners = redrawn(outline.corners, edit rng)
    if rng.below(2) == 0 { corners = redrawn(corners, edit rng) }
    shape = Outline.of(corners.map(corner => Point { x: corner.x + 100, y: corner.y + 100 }))
    return write_outline(shape else continue, :centimeters)
  }
}

// Types new walls several times over. `judge` gets the plan from before, those walls, the program
// as it is afterward, and any refusal.
fn measure_again<E>(seed: u64, judge: fn(Plan, Outline, App, Text?) fails E) {
  var rng = random.new(seed), plan = drawn_plan(seed)
  plan.save_arrangement("A")
  for index in 0..plan.pieces.size {
    plan.place(index, at(rng.below(20), rng.below(16), Direction.all[rng.below(4)])) catch _ {}
  }

  var program = App(plan)
  for _ in 0..8 {
    before = program.editor.plan
    walls = drawn_walls(before.room.outline, edit rng)
    var refusal: Text? = none
    program.editor.notice = ""
    program.accept(:room(RoomDraft { walls })) catch e { refusal = e.message }
    judge(before, read_outline(walls, :centimeters), program, refusal)
  }
}

test "whatever the new walls, each piece stays on its spot, or it doesn't fit and the user is told" (
  seed: u64,
) {
  measure_again(seed, (before, outline, program, refusal) => {
    if refusal is not none { return }
    (dx, dy) = best_shift(before.room.outline, outline)
    after = program.editor.plan
    var losses = List<Text>()
    for i, piece in before.pieces {
      for (name, was, now) in [
        (piece.name, before.layout[i], after.layout[i]),
        ("{piece.name} in \"A\"", before.saved[0].layout[i], after.saved[0].layout[i]),
      ] {
        spot = was.map(place => at(place.corner.x + dx, place.corner.y + dy, place.facing))
        is_lost = spot is some(place) and not outline.holds(piece.footprint(place))
        expect now == if is_lost { none } else { spot }
        if is_lost { losses.push(name) }
      }
    }

    told = "Left out for lack of room: {losses.join(", ")}. u undoes it."
    expect program.editor.notice == if losses.is_empty() { "" } else { told }
  })
}

test "whatever the new walls, each door goes where the rule says, or they're refused" (seed: u64) {
  measure_again(seed, (before, outline, program, refusal) => {
    (doors, homeless) = expected_doors(before.room, outline)
    var editor = copy program.editor
    if refusal is some(message) {
      expect homeless.any(name => message.starts_with(name))
    } else {
      expect homeless.is_empty()
      expect editor.plan.room.outline == outline and editor.plan.room.doors == doors
      if editor.plan != before { editor.undo() }
    }

    expect editor.plan == before
  })
}
