import ./furniture { Piece, Placement }
import ./geometry { Length }
import ./room { Door }
import ./samples {
  at, bookcase_room, box, corridor, empty_room, entrance, furnished, jammed_room, marked, sofa_room,
  study,
}

// The order, then each piece that's stuck, and then those that block each other.
fn outcome(plan: Plan) -> Text {
  :checked(found) = check(plan) else return "not checked"
  steps = found.steps.map(step => "{plan.pieces[step.piece].name} {step.method.title()}")
  stuck = found.stuck.map(((piece, reason)) => "{plan.pieces[piece].name}: {reason.name}")
  (steps + stuck + found.deadlocked.map(piece => "{plan.pieces[piece].name}: blocked")).join(", ")
}

test "a sofa goes in on its back if it's no higher than the door is wide" {
  expect outcome(sofa_room(height: each(70, 80))) == "Sofa on its back"
  expect outcome(sofa_room(height: 81)) == "Sofa: doorway"
  expect outcome(sofa_room(height: none)) == "Sofa: doorway"
}

test "a piece that comes apart is stuck only if it's taller than the ceiling" {
  expect outcome(sofa_room(height: each(81, 240), comes_apart: true)) == "Sofa in parts"
  expect outcome(sofa_room(height: none, comes_apart: true)) == "Sofa in parts"
  expect outcome(sofa_room(height: 241, comes_apart: true)) == "Sofa: ceiling"
}

test "from a narrow hall, a sofa goes in on end if the door and the ceiling allow it" {
  (ceiling, door_height, expected) = each(
    (240, 200, "Sofa on end"),
    (212, 200, "Sofa on end"),
    (211, 200, "Sofa: ceiling"),
    (60, 200, "Sofa: ceiling"),
    (240, 199, "Sofa: hall"),
    (60, 199, "Sofa: hall"),
  )
  expect outcome(sofa_room(ceiling: ceiling, door_height: door_height, hall: 100)) == expected
}

test "a bookcase is rolled onto its back if the ceiling is too low to tip it from its end" {
  expect outcome(bookcase_room(each(213, 240, 241))) == "Bookcase on end, then on its back"
  expect outcome(bookcase_room(242)) == "Bookcase on end"
  expect outcome(bookcase_room(212)) == "Bookcase: ceiling"
}

test "a wardrobe that's just taller than the door is rolled too" {
  var plan = bookcase_room()
  plan.replace_piece(0, Piece { ..box("Wardrobe", 150, 58), height: 201 })
  expect outcome(plan) == "Wardrobe on end, then on its back"
}

test "an exact fit is enough for rolling" {
  expect outcome(bookcase_room(240, "150 x 400", 35)) == "Bookcase on end, then on its back"
  expect outcome(bookcase_room(240, "149 x 400", 35)) == "Bookcase: ceiling"
}

test "a bench swings through the doorway at a slant" {
  (hall, expected) = each((110, "Bench upright"), (85, "Bench: hall"))
  var plan = sofa_room(hall: hall)
  plan.remove_piece(0)
  expect outcome(furnished(plan, [(box("Bench", 180, 40), at(0, 0))])) == expected
}

test "rugs come first, and then the piece at the far end" {
  expect outcome(corridor(chest: 200, desk: 0)) == "Rug rolled up, Desk upright, Chest upright"
  expect outcome(corridor(chest: 0, desk: 200)) == "Rug rolled up, Chest upright, Desk upright"
}

test "a sideboard gets along a passage only on end" {
  (height, expected) = each((none, "Sideboard: walls"), (Length.of(70), "Sideboard on end"))
  walls = "right 420, down 350, left 330, down 250, left 90, up 600"
  room = empty_room(walls, [Door { ..entrance, wall: 5, offset: 510, width: 76 }])
  expect outcome(furnished(room, [(Piece { ..box("Sideboard", 150, 60), height }, at(270, 0))]))
    == expected
}

test "an exact fit is enough for tipping" {
  (walls, expected) = each(("160 x 120", "Armchair on its back"), ("159 x 120", "Armchair: walls"))
  room = empty_room(walls, [Door { ..entrance, wall: 2, offset: 40 }])
  armchair = Piece { ..box("Armchair", 100, 90), height: 70 }
  expect outcome(furnished(room, [(armchair, at(0, 0, :right))])) == expected
}

test "pieces that are stuck, in parts or left out are in nobody's way" {
  var plan = furnished(corridor(chest: 0, desk: 50), [
    (Piece { ..box("Shelves", 100, 20), comes_apart: true }, at(0, 380)),
    (box("Safe", 100, 81), at(0, 200)),
    (Piece { ..box("Cot", 100, 20), comes_apart: true }, at(0, 100)),
    (box("Crate", 100, 20), at(0, 150)),
    (Piece { ..box("Mat", 100, 100), is_rug: true }, at(0, 0)),
  ])
  plan.take_out(6)
  expect outcome(plan)
    == "Rug rolled up, Mat rolled up, Chest upright, Desk upright, "
      + "Shelves in parts, Cot in parts, Safe: doorway"
}

test "pieces that block each other are stuck, and so don't change how another is carried" {
  expect outcome(jammed_room()) == "Stool upright, Sofa: blocked, Bed: blocked"
}

test "other doors stay shut" {
  doors = [Door { ..entrance, width: 40 }, Door { ..entrance, wall: 2, width: 200 }]
  expect outcome(furnished(empty_room(doors: doors), [(box("Desk", 50, 50), at(0, 0))]))
    == "Desk: doorway"
}

test "the hall's far wall doesn't cut off a wing of the room" {
  room = empty_room("r 300, d 300, l 100, u 200, l 200", [Door { ..entrance, wall: 4, hall: 90 }])
  expect outcome(furnished(room, [(box("Desk", 50, 50), at(250, 250))])) == "Desk upright"
}

test "nothing is checked with no door, or if it's too much work" {
  expect check(empty_room(doors: [])) is :no_door
  expect check(sofa_room(), allowed_effort: 1000) is :too_large
}

test "marked pieces follow the rugs, ordered by the usual rules, and the others keep their order" {
  expect outcome(study()) == "Rug rolled up, Desk upright, Chest upright, Bed in parts"
  expect outcome(marked(study(), ["Chest"]))
    == "Rug rolled up, Chest upright, Desk upright, Bed in parts"
  expect outcome(marked(study(), ["Bed"]))
    == "Rug rolled up, Bed in parts, Desk upright, Chest upright"
  expect outcome(marked(study(), ["Bed", "Chest"]))
    == "Rug rolled up, Chest upright, Bed in parts, Desk upright"
  expect outcome(marked(corridor(chest: 200, desk: 0), ["Chest", "Desk"]))
    == "Rug rolled up, Desk upright, Chest upright"
}

test "a marked sofa goes first only if it isn't stuck" {
  (height, expected) = each(
    (none, "Rug rolled up, Desk upright, Chest upright, Bed in parts, Sofa: doorway"),
    (Length.of(70), "Rug rolled up, Sofa on its back, Desk upright, Chest upright, Bed in parts"),
  )
  sofa = Piece { ..box("Sofa", 200, 90), height, goes_first: true }
  expect outcome(furnished(study(), [(sofa, at(0, 310))])) == expected
}

test "marked pieces that block each other stay stuck" {
  var plan = marked(jammed_room(), ["Sofa", each("Sofa", "Bed")])
  if each(false, true) { plan = marked(plan, ["Stool"]) }
  expect outcome(plan) == "Stool upright, Sofa: blocked, Bed: blocked"
}

test "pieces that block each other count in ordering the marked ones only if they're marked too" {
  var plan = jammed_room()
  stool = plan.pieces[2]
  plan.remove_piece(2)

  // The post plugs the gap between the sofa and the bed.
  plan = furnished(plan, [(box("Post", 6, 6), at(30, 20)), (stool, at(23, 0, :right))])
  expect outcome(marked(plan, ["Post", "Stool"]))
    == "Post upright, Stool on its back, Sofa: blocked, Bed: blocked"
  expect outcome(marked(plan, ["Post", "Stool", "Sofa", "Bed"]))
    == "Stool upright, Post upright, Sofa: blocked, Bed: blocked"
}

test "a mark on a rug, in a file that was edited by hand, changes nothing" {
  expect check(marked(study(), ["Rug"])) == check(study())
}

test "a marked piece waits for just those that it would shut out" {
  (comes_apart, method) = each((false, "upright"), (true, "in parts"))
  plan = furnished(corridor(chest: 300, desk: 0), [
    (Piece { ..box("Piano", 70, 50), comes_apart, goes_first: true }, at(15, 150)),
  ])
  expect outcome(plan) == "Rug rolled up, Desk upright, Piano {method}, Chest upright"
}

// The stool's place is behind the cot and the desk, and it can come by either's floor.
fn two_ways_in(cot_width: Length) -> Plan {
  furnished(empty_room("100 x 200", [Door { ..entrance, wall: 2, offset: 10 }]), [
    (box("Desk", 50, 40), at(50, 60)),
    (Piece { ..box("Stool", 30, 30), height: 10 }, at(0, 0)),
    (Piece { ..box("Cot", cot_width, 40), comes_apart: true }, at(0, 60)),
  ])
}

test "a piece is carried another way if it has to be, to pass one that's been built" {
  expect outcome(two_ways_in(cot_width: 40)) == "Desk upright, Stool upright, Cot in parts"
  expect outcome(marked(two_ways_in(cot_width: 40), ["Cot"]))
    == "Cot in parts, Desk upright, Stool on its back"
}

test "the others change places, if that lets a marked piece go first" {
  expect outcome(two_ways_in(cot_width: 50)) == "Desk upright, Stool upright, Cot in parts"
  expect outcome(marked(two_ways_in(cot_width: 50), ["Cot"]))
    == "Cot in parts, Stool upright, Desk upright"
}
