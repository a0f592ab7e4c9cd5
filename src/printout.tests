import ./samples { at, bedroom, box, empty_room, furnished }

test "each arrangement has a page, with its places and its problems" {
  var plan = bedroom()
  plan.save_arrangement("Tight")
  plan.place(0, at(230, 0))
  plan.take_out(3)
  [now, tight] =
    pages(plan).split('\x0c').map(part => Text(part)) else panic("there aren't two pages")
  expect now.contains("Bed      150 × 200 cm  reachable  230 from left, 0 from top, facing down")
  expect now.contains("left out") and now.ends_with("Nothing is blocked.\n")
  expect tight.starts_with("Tight\n") and tight.contains("◄45►")
  expect tight.ends_with(
    "Chest blocks Closet.\nBed's right side is cut off: only 45 cm between Bed and wall 2.\n"
  )
  expect pages(plan).lines().all(line => tui.display_width(line) <= 80)
}

test "a layout that's been saved isn't printed twice" {
  var plan = bedroom()
  plan.save_arrangement("Only")
  expect not pages(plan).contains("(now)") and pages(plan).count(drawing.legend) == 1
}

test "a room with no door isn't given the all clear" {
  expect pages(empty_room(doors: [])).ends_with("no walkways were checked.\n")
}

test "long names don't push a piece's place or an arrangement's figures off the paper" {
  var plan = furnished(empty_room(), [(box("Chest of drawers", 120, 45), at(200, 100, :right))])
  plan.save_arrangement("Chest under the window")
  printed = pages(plan)
  expect printed.lines().filter(line => tui.display_width(line) > 80).is_empty()
  expect printed.contains("120 × 45 cm  reachable  200 from left, 100 from top, facing right")
}
