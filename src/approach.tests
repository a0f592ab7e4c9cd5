import ./furniture { Piece, Placement, Side }
import ./samples { at, box, empty_room, furnished }

// Asks about one side of the first piece.
fn is_reachable(items: [(Piece, Placement)], side: Side, width: Length) -> Bool {
  (piece, place) = items[0]
  path_to(Reach(Site(furnished(empty_room(), items)), width), piece.face(place, side)) is not none
}

test "a side needs the full width in front of it" {
  expect is_reachable([(box("Desk", 100, 50), at(200, 190))], :front, 60)
  expect not is_reachable([(box("Desk", 100, 50), at(200, 191))], :front, 60)
}

test "a side that's against a wall can't be reached from outside the room" {
  expect not is_reachable([(box("Desk", 100, 50), at(100, 0, :up))], :front, each(1, 2, 60))
}

test "a side can't be reached through the thinnest screen" {
  items = [(box("Desk", 100, 50), at(200, 0)), (box("Screen", 100, 1), at(200, 50))]
  expect not is_reachable(items, :front, each(1, 60)) and is_reachable(items, :left, 60)
}

test "touching the corner of a bed doesn't reach its side" {
  expect not is_reachable([(box("Bed", 140, 200), at(215, 0))], :right, 60)
  expect is_reachable([(box("Bed", 140, 200), at(215, 0))], :right, 45)
}

test "a narrow nightstand beside a bed can be reached by a wide person" {
  items = [(box("Nightstand", 30, 30), at(230, 0)), (box("Bed", 140, 200), at(260, 0))]
  expect is_reachable(items, :front, 80)
}
