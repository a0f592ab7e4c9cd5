import ./furniture { Piece, Placement, Side }
import ./room { Door }
import ./samples { at, box, empty_room, entrance, furnished }

// Asks about one side of the first piece.
fn is_reachable(items: [(Piece, Placement)], side: Side, width: Length) -> Bool {
  (piece, place) = items[0]
  path_to(Reach(Site(furnished(empty_room(), items)), width), piece.face(place, side)) is not none
}

test "a side needs the full width in front of it" {
  expect is_reachable([(box("Desk", 100, 50), at(200, 190))], :front, 60)
  expect not is_reachable([(box("Desk", 100, 50), at(200, 191))], :front, 60)
}

test "a side that's against a wall can't be reached from outside the room" {
  expect not is_reachable([(box("Desk", 100, 50), at(100, 0, :up))], :front, each(1, 2, 60))
}

test "a side can't be reached through the thinnest screen" {
  items = [(box("Desk", 100, 50), at(200, 0)), (box("Screen", 100, 1), at(200, 50))]
  expect not is_reachable(items, :front, each(1, 60)) and is_reachable(items, :left, 60)
}

test "touching the corner of a bed doesn't reach its side" {
  expect not is_reachable([(box("Bed", 140, 200), at(215, 0))], :right, 60)
  expect is_reachable([(box("Bed", 140, 200), at(215, 0))], :right, 45)
}

test "a narrow nightstand beside a bed can be reached by a wide person" {
  items = [(box("Nightstand", 30, 30), at(230, 0)), (box("Bed", 140, 200), at(260, 0))]
  expect is_reachable(items, :front, 80)
}

test "a side can't be reached from the doorway through a wall that's across from it" {
  // The door opens from a slot 30 cm wide, so a person in it touches the slot's other wall.
  slotted = "r 100, d 150, r 30, u 150, r 270, d 300, l 400"
  (desk, place) = (box("Desk", 100, 50), at(50, 10, :right))
  plan = furnished(empty_room(slotted, [Door { ..entrance, wall: 3 }]), [(desk, place)])
  reach = Reach(Site(plan), 60)
  expect path_to(reach, desk.face(place, :front)) is none
  expect path_to(reach, desk.face(place, :left)) is not none
}

test "a side that's flat against a wall isn't reached by touching its end at a door jamb" {
  door = Door { ..entrance, wall: 2, offset: 0, width: 60 }
  (desk, place) = (box("Desk", 100, 50), at(150, 150, :right))
  plan = furnished(empty_room("r 400, d 150, l 200, d 150, l 200", [door]), [(desk, place)])
  expect path_to(Reach(Site(plan), 60), desk.face(place, :front)) is none
}
