import ./geometry { Direction }
import ./plan { Plan }
import ./room { Door }
import ./samples { at, box, empty_room, entrance, furnished, sofa_room }

// How the first piece is carried into the empty room.
fn way_in(plan: Plan) -> Way? {
  (course, piece, place) = (Course(plan, []), plan.pieces[0], try plan.layout[0])
  var effort = Effort { left: Int.max_value() }
  found = try find_route(course, piece, place, edit effort)
  expect found.is_safe(course, piece, place)
  found.way()
}

test "a sofa goes in on its back, or failing that on end" {
  expect way_in(sofa_room()) == :on_back
  expect way_in(sofa_room(hall: 100)) == :on_end
  expect way_in(sofa_room(hall: 69)) is none
}

test "an upright piece may turn in the doorway only if it's no taller than the door" {
  // Its diagonal is 50, and the room is 44 deep. So it can be tipped only while it faces sideways.
  (height, facing, expected) =
    each((60, Direction.down, some(Way.upright)), (59, :right, some(:on_back)), (59, :down, none))
  door = Door { ..entrance, offset: 0, width: 95, height }
  chest = Piece { ..box("Chest", 40, 30), height: 60 }
  plan = furnished(empty_room("95 x 44", [door]), [(chest, at(0, 0, facing))])
  expect way_in(plan) == expected
}

test "a piece may turn on its back between being rolled and being tipped" {
  // It can only be rolled with its height running down the room, and tipped with that running
  // across. Its diagonal on its back is just over 128, though a corner may swing into the doorway.
  (walls, offset, expected) = each(
    ("300 x 133", 0, some(Way.rolled)),
    ("300 x 128", 0, none),
    ("300 x 128", 100, some(:rolled)),
  )
  room = empty_room(walls, [Door { ..entrance, offset, width: 70, height: 90 }]).room
  cupboard = Piece { ..box("Cupboard", 80, 70), height: 100 }
  plan = furnished(Plan(:centimeters, room, 125), [(cupboard, at(220, 0))])
  expect way_in(plan) == expected
}
