import ./outline_text { read_outline }

const door = Door { name: "Door", wall: 0, offset: 20, width: 80, swing: :left }

fn room_with(walls: Str, doors: List<Door>) -> Room {
  Room.of(read_outline(walls, :centimeters), doors)
}

fn is_hit(swing: Swing, left: Int, top: Int) -> Bool {
  box = Rect { left, top, right: left + 5, bottom: top + 5 }
  room_with("400 x 300", [Door { ..door, swing }]).sweeps(0).any(sweep => sweep.hits(box))
}

test "a doorway faces into the room, whichever way the walls were listed" {
  (walls, wall) = each(("400 x 300", 3), ("d 300, r 400, u 300", 0))
  expect room_with(walls, [Door { ..door, wall }]).doorway(0)
    == Face { edge: Rect { left: 0, top: 20, right: 0, bottom: 100 }, facing: :right }
}

test "a door has to fit in a straight wall, beside the others" {
  expect room_with("100 x 300", [door, Door { ..door, offset: 0, width: 20 }]).doors.size == 2
  expect room_with("99 x 300", [door]) fails BadDoor { problem: :past_the_end, .. }
  expect room_with("400 x 300", [Door { ..door, wall: 4 }]) fails BadDoor {
    problem: :no_such_wall,
    ..,
  }

  expect room_with("r 300 d 300, l 300", [door]) fails BadDoor { problem: :slanted_wall, .. }
  expect room_with("400 x 300", [door, Door { ..door, offset: 99 }]) fails BadDoor {
    problem: :overlaps_another,
    ..,
  }
}

test "a door sweeps a quarter circle about its hinge" {
  // The point 48 across and 64 down from the hinge is exactly 80 away.
  expect is_hit(:left, 67, 64) and not is_hit(:left, 68, 64)
  expect is_hit(:left, 16, 10) and not is_hit(:left, 15, 10)
  expect is_hit(:right, 90, 70) and not is_hit(:right, 20, 70)
}

test "a double door needs half the depth, and a sliding one needs none" {
  expect is_hit(:double, each(20, 95), 39)
    and not is_hit(:double, 20, 40)
    and not is_hit(:double, 57, 30)
  expect not is_hit(:away, 50, 0)
}

test "a door isn't moved when its stretch of wall is typed as two" {
  room = room_with("r 200, r 200, d 300, l 400", [Door { ..door, wall: 1 }])
  expect room.with_walls(read_outline("r 220, r 180, d 300, l 400", :centimeters)).doors
    == [Door { ..door, wall: 1, offset: 0 }]
  expect room.with_walls(read_outline("r 250, r 150, d 300, l 400", :centimeters)) fails BadDoor {
    name: "Door",
    problem: :past_the_end,
  }
}

test "a door doesn't follow its wall's number to another side of the room" {
  room = room_with("400 x 300", [Door { ..door, wall: 2 }])
  expect room.with_walls(read_outline("l 400, u 310, r 400", :centimeters)) fails BadDoor {
    problem: :no_such_wall,
    ..,
  }
}

test "of two doors that would overlap, the one that has to move is named" {
  closet = Door { ..door, name: "Closet", wall: 2 }
  room = room_with("r 200, d 50, r 200, d 250, l 400", [door, closet])
  walls = read_outline("r 200, d 250, l 400, u 200, r 200", :centimeters)
  expect room.with_walls(walls) fails BadDoor { name: "Door", problem: :overlaps_another }
}
