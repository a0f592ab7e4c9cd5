import ./samples { at, bedroom, box, empty_room, furnished, sofa_room }

test "each arrangement has its own figures" {
  var plan = bedroom()
  plan.save_arrangement("First")
  plan.take_out(3)
  plan.place(0, at(200, 0))
  plan.place(1, at(150, 280))
  expect entries(plan).map(entry => entry.figures()[2..].join(" ")) == ["1 0 1 1 1", "1 1 0 0 1"]
}

test "a wall of shelves across the middle leaves almost half of the floor" {
  plan = furnished(empty_room(), [(box("Shelves", 400, 30), at(0, 150))])
  expect entries(plan)[0].walkable_percent == 49
}

test "each arrangement has a count of what's stuck, unless there's no door" {
  var plan = sofa_room(height: 81)
  plan.save_arrangement("A")
  plan.take_out(0)
  expect headings[6] == "Stuck" and entries(plan).map(entry => entry.figures()[6]) == ["0", "1"]
  plan.replace_room(plan.room.without_door(0))
  expect entries(plan).map(entry => entry.figures()[6]) == ["-", "-"]
}

test "an earlier comparison doesn't leave a count out of date" {
  earlier = entries(sofa_room(hall: 100)).map(entry => entry.answer())
  var emptied = sofa_room(hall: 100)
  emptied.take_out(0)
  for plan in [
    sofa_room(hall: 100),
    sofa_room(hall: 60),
    sofa_room(ceiling: 60, hall: 100),
    sofa_room(height: 81, hall: 100),
    emptied,
  ] {
    expect entries(plan, earlier)[0].day == moving_day.check(plan)
  }
}
