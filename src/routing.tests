import ./geometry { Direction }
import ./plan { Plan }
import ./room { Door }
import ./samples { at, box, empty_room, entrance, furnished, sofa_room }

// How the first piece is carried into the empty room.
fn posture_in(plan: Plan) -> Posture? {
  (course, piece, place) = (Course(plan, []), plan.pieces[0], try plan.layout[0])
  var effort = Effort { left: Int.max_value() }
  found = try find_route(course, piece, place, edit effort)
  expect found.is_safe(course, piece, place)
  found.posture
}

test "a sofa goes in on its back, or failing that on end" {
  expect posture_in(sofa_room()) == :on_back
  expect posture_in(sofa_room(hall: 100)) == :on_end
  expect posture_in(sofa_room(hall: 69)) is none
}

test "an upright piece may turn in the doorway only if it's no taller than the door" {
  // Its diagonal is 50, and the room is 44 deep. So it can be tipped only while it faces sideways.
  (height, facing, expected) = each(
    (60, Direction.down, some(Posture.upright)),
    (59, :right, some(:on_back)),
    (59, :down, none),
  )
  door = Door { ..entrance, offset: 0, width: 95, height }
  chest = Piece { ..box("Chest", 40, 30), height: 60 }
  plan = furnished(empty_room("95 x 44", [door]), [(chest, at(0, 0, facing))])
  expect posture_in(plan) == expected
}
