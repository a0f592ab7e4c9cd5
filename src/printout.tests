import random
import ./geometry { Direction }
import ./samples { at, bedroom, box, corridor, empty_room, furnished, marked, study }
import ./units { Unit }

test "each arrangement has a page, with its places and its problems" {
  var plan = bedroom()
  plan.save_arrangement("Tight")
  plan.place(0, at(230, 0))
  plan.take_out(3)
  [now, tight] =
    pages(plan).split('\x0c').map(part => Text(part)) else panic("there aren't two pages")
  expect now.contains("Bed      150 × 200 cm  reachable  230 from left, 0 from top, facing down")
  expect now.contains("left out")
    and now.ends_with(
      "Nothing is blocked.\n\nMoving day\n1. Rug, rolled up\n2. Dresser, upright\n"
        + "Bed is stuck because of the doorway.\n"
    )
  expect tight.starts_with("Tight\n") and tight.contains("◄45►")
  expect tight.ends_with(
    "Chest blocks Closet.\nBed's right side is cut off: only 45 cm between Bed and wall 2.\n"
      + "\nMoving day\n1. Rug, rolled up\n2. Dresser, upright\n3. Chest, upright\n"
      + "Bed is stuck because of the doorway.\n"
  )
  expect pages(plan).lines().all(line => tui.display_width(line) <= 80)
}

test "each page has its own order for moving day" {
  var plan = corridor(chest: 200, desk: 0)
  plan.save_arrangement("A")
  plan.take_out(1)
  plan.place(0, at(15, 0))
  plan.place(1, at(15, 200))
  plan.save_arrangement("B")
  expect pages(plan).split('\x0c').map(sheet => Text(sheet.cut_text("Moving day\n").1 else "")) == [
    "1. Rug, rolled up\n2. Desk, upright\n3. Chest, upright\nNothing is stuck.\n",
    "1. Rug, rolled up\n2. Chest, upright\n3. Desk, upright\nNothing is stuck.\n",
  ]
}

test "a mark counts on the page of each arrangement that has the piece" {
  var plan = study()
  plan.save_arrangement("A")
  plan.take_out(1)
  plan.save_arrangement("B")
  plan = marked(plan, ["Chest"])
  expect pages(plan).split('\x0c').map(sheet => Text(sheet.cut_text("Moving day\n").1 else "")) == [
    "1. Rug, rolled up\n2. Chest, upright\n3. Desk, upright\n4. Bed, in parts\nNothing is stuck.\n",
    "1. Rug, rolled up\n2. Desk, upright\n3. Bed, in parts\nNothing is stuck.\n",
  ]
  expect comparison.entries(plan)[1..].map(entry => entry.figures()[6]) == ["0", "0"]
}

test "a layout that's been saved isn't printed twice" {
  var plan = bedroom()
  plan.save_arrangement("Only")
  expect not pages(plan).contains("(now)") and pages(plan).count(drawing.legend) == 1
}

test "a room with no door isn't given the all clear" {
  expect pages(empty_room(doors: [])).ends_with(
    "no walkways were checked.\n\nMoving day\nThe room has no door, so nothing was checked.\n"
  )
}

test "long names don't push a piece's place or an arrangement's figures off the paper" {
  var plan = furnished(empty_room(), [(box("Chest of drawers", 120, 45), at(200, 100, :right))])
  plan.save_arrangement("Chest under the window")
  printed = pages(plan)
  expect printed.lines().filter(line => tui.display_width(line) > 80).is_empty()
  expect printed.contains("120 × 45 cm  reachable  200 from left, 100 from top, facing right")
}

// Names are made of a letter that nothing else prints, so that none of it can be lost unnoticed.
fn drawn_name(edit rng: random.Rng, letter: Str) -> Text {
  List.filled_by(rng.between(1, 3), _ => letter.repeat(rng.between(1, 50))).join(" ")
}

test "every line fits the paper, and no name or place is cut short" (seed: u64, unit: Unit) {
  var rng = random.new(seed), plan = Plan(unit, empty_room("10000 x 10000", []).room)
  for index in 0..rng.between(1, 3) {
    piece = box(drawn_name(edit rng, "Ж"), rng.between(1, 3000), rng.between(1, 3000))
    place = at(3000 * index + 1, rng.below(7000), Direction.all[rng.below(4)])
    plan = furnished(plan, [(piece, place)]) catch _ { continue }
  }

  title = drawn_name(edit rng, "漢")
  plan.save_arrangement(title)
  printed = pages(plan)
  expect printed.lines().filter(line => tui.display_width(line) > 80).is_empty()

  (above, some(below)) = printed.cut_text(drawing.legend) else panic("a page has a legend")
  expect above.count("漢") == 2 * title.count("漢")
  expect below.count("Ж") == plan.pieces.sum(piece => piece.name.count("Ж"))
  for place in plan.layout {
    expect below.contains(wording.describe_place(plan, place else continue))
  }
}
