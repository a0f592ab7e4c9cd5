import ./samples { at, bedroom, box, empty_room, furnished }

test "each arrangement has its own figures" {
  var plan = bedroom()
  plan.save_arrangement("First")
  plan.take_out(3)
  plan.place(0, at(200, 0))
  plan.place(1, at(150, 280))
  expect entries(plan).map(entry => entry.figures()[2..].join(" ")) == ["1 0 1 1", "1 1 0 0"]
}

test "a wall of shelves across the middle leaves almost half of the floor" {
  plan = furnished(empty_room(), [(box("Shelves", 400, 30), at(0, 150))])
  expect entries(plan)[0].walkable_percent == 49
}
