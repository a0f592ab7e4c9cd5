import ./furniture { WorkingSpace }
import ./samples { at, box, empty_room, furnished }

fn sofa_and_desk() -> Plan {
  furnished(empty_room(), [(box("Sofa", 200, 90), at(0, 210)), (box("Desk", 100, 50), at(300, 0))])
}

test "solid pieces may touch, but not overlap" {
  var plan = sofa_and_desk()
  plan.place(1, at(200, 210))
  expect plan.place(1, at(199, 161)) fails :piece(0)
  expect plan.layout == [at(0, 210), at(200, 210)]
}

test "no piece goes through a wall, even a rug" {
  piece = Piece { ..box("Thing", 100, 50), is_rug: each(false, true) }
  expect furnished(empty_room(), [
    (piece, each(at(301, 0), at(0, 201, :left), at(500, 0))),
  ]) fails :wall
}

test "rugs lie under pieces and under each other" {
  rug = Piece { ..box("Rug", 400, 300), is_rug: true }
  var plan = furnished(sofa_and_desk(), [(rug, at(0, 0)), (rug, at(0, 0))])
  plan.place(1, at(100, 100))
  expect plan.layout.all(place => place is not none)
}

test "a piece may be put in another's working space" {
  dresser = Piece { ..box("Dresser", 100, 50), space: WorkingSpace { front: 60 } }
  expect furnished(empty_room(), [(dresser, at(200, 0)), (dresser, at(200, 50, :up))]).layout.size
    == 2
}

test "removing a piece leaves the others where they are" {
  var plan = sofa_and_desk()
  plan.remove_piece(0)
  expect plan.pieces == [box("Desk", 100, 50)] and plan.layout == [at(300, 0)]
}

test "a saved arrangement comes back as it was saved" {
  var plan = sofa_and_desk()
  plan.save_arrangement("First")
  plan.place(1, at(100, 100))
  plan.save_arrangement("Second")
  plan.place(1, none)
  plan.save_arrangement("Second")
  plan.open_arrangement(0)
  expect plan.layout == sofa_and_desk().layout
  plan.delete_arrangement(0)
  expect plan.saved == [Arrangement { name: "Second", layout: [at(0, 210), none] }]
}

test "a piece that has grown leaves only the arrangements that it doesn't fit" {
  var plan = sofa_and_desk()
  plan.save_arrangement("Apart")
  plan.place(1, at(200, 210))
  plan.save_arrangement("Together")
  plan.replace_piece(0, box("Sofa", 201, 90))
  expect plan.layout == [none, at(200, 210)] and plan.saved[1].layout == plan.layout
  expect plan.saved[0].layout == sofa_and_desk().layout
}

test "a smaller room keeps the pieces that still fit" {
  var plan = sofa_and_desk()
  plan.save_arrangement("First")
  plan.replace_room(empty_room("399 x 300").room)
  expect plan.layout == [at(0, 210), none] and plan.saved[0].layout == plan.layout
}
