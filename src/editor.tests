import ./samples { at, box, empty_room, furnished }

fn desk_and_shelves() -> Editor {
  Editor(furnished(empty_room(), [
    (box("Desk", 100, 50), at(200, 0)),
    (box("Shelves", 280, 30), at(120, 80)),
  ]))
}

test "a run of slides is undone as one" {
  var editor = desk_and_shelves()
  for _ in 0..5 { editor.slide(:down, 10) }
  expect editor.plan.layout[0] == at(200, 30)
  expect editor.notice == "Desk is against Shelves. Space lifts it."
  editor.undo()
  expect editor.plan == desk_and_shelves().plan and editor.scene.plan == editor.plan
}

test "a lifted piece passes over another, but can't be put down on it" {
  var editor = desk_and_shelves()
  editor.lift_or_put_down()
  editor.slide(:down, 70)
  editor.lift_or_put_down()
  expect editor.notice == "Desk can't go here: Shelves is in the way."
  expect editor.scene.ghost?.place == at(200, 70) and editor.plan.layout[0] == at(200, 0)

  editor.slide(:down, 70)
  expect editor.scene.ghost is none and editor.scene.plan.layout[0] == at(200, 140)
  editor.lift_or_put_down()
  expect editor.lift is none and editor.plan.layout[0] == at(200, 140)
}

test "a lifted piece can't be carried out of sight" {
  var editor = desk_and_shelves()
  editor.lift_or_put_down()
  for _ in 0..10 { editor.slide(:up, 10) }
  expect editor.lift?.place == at(200, -40)
}

test "a lifted piece that's turned at the edge of the plan can be carried back" {
  var editor = Editor(furnished(empty_room(), [(box("Sofa", 200, 90), at(100, 100))]))
  editor.lift_or_put_down()
  for _ in 0..30 { editor.slide(:left, 10) }
  editor.turn(1)
  for _ in 0..20 { editor.slide(:right, 10) }
  editor.lift_or_put_down()
  expect editor.lift is none and editor.plan.layout[0]?.facing == :left
}

type Handling = carry(Direction) | turn | lift_or_put_down | leave_out
type Extent = Int where 1 <= it <= 40

test "however a piece is handled, part of it is over the plan" (
  size: (Extent, Extent),
  steps: [Handling; 12],
) {
  var editor = Editor(empty_room("24 x 20", []))
  editor.add(box("Sofa", size.0, size.1))
  editor.lift_or_put_down()
  for step in steps {
    match step {
      :carry(way) => for _ in 0..15 { editor.slide(way, 3) }
      :turn => editor.turn(1)
      :lift_or_put_down => editor.lift_or_put_down()
      :leave_out => editor.leave_out()
    }

    (_, place) = editor.in_hand() else continue
    shown = editor.plan.pieces[0].footprint(place)
    expect shown.left < 24 and shown.right > 0 and shown.top < 20 and shown.bottom > 0
  }
}

test "a piece is nudged off the wall to turn" {
  var editor = Editor(furnished(empty_room(), [(box("Desk", 100, 50), at(200, 0))]))
  editor.turn(1)
  expect editor.lift is none and editor.plan.layout[0] == at(225, 0, :left)
}

test "a piece with no room to turn is lifted, and can be put back" {
  var editor = desk_and_shelves()
  editor.turn(1)
  expect editor.lift?.place == at(225, -25, :left)
  editor.put_back()
  expect editor.scene.plan == desk_and_shelves().plan
}

test "a piece that's left out comes back in where there's room" {
  var editor = desk_and_shelves()
  editor.leave_out()
  expect editor.plan.layout[0] is none
  for _ in 0..2 { editor.lift_or_put_down() }
  expect editor.plan.layout[0] == at(150, 125)
}

test "the selection goes around the pieces and the doors" {
  var editor = desk_and_shelves()
  editor.select_next(-1)
  expect editor.selected == :door(0)
  editor.select_next(1)
  expect editor.selected == :piece(0)
}
