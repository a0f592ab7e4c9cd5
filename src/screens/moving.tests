import /src/driver { Driver, down, escape, moving_list, moving_picture, right, up }
import /src/furniture { Piece }
import /src/samples {
  at, bookcase_room, box, corridor, empty_room, furnished, jammed_room, marked, sofa_room, study,
}

test "m is in the hints and the help, and Esc goes back with nothing changed" {
  var user = Driver(sofa_room())
  expect user.press("").contains("c compare m moving ? help q quit")
  expect user.press("?").contains("m               moving day")
  expect user.press("qm").contains("Moving day")
  expect user.press(escape).contains("Person") and user.plan() == sofa_room()
}

test "a route is drawn from the hall, with the floor where the piece is tipped" {
  var user = Driver(sofa_room(hall: 100))
  expect user.press("m").trim_end() == """
      ████████████████████████████████████████████    Moving day
      ██          ┌──────────────────┐          ██    1. Sofa, on end
      ██          │                  │          ██    Nothing is stuck.
      ██          │       Sofa       │←         ██
      ██          │                  │↑         ██
      ██          └══════════════════┘↑         ██
      ██                              ↑         ██
      ██                              ↑         ██
      ██                              ↑         ██
      ██                              ↑         ██
      ██                              ↑         ██
      ██                              ↑         ██
      ██             ░░░░░░░░░░░░░░░░░↑░░░░░░░░░██
      ██             ░░░░←←←←░░░░░T░░░↑░░░░░░░░░██
      ██             ░░░░░░░↑░░░░░░░░░░░░░░░░░░░██
      ██             ░░░░░░░↑░░░░░░░░░░░░░░░░░░░██
      ██████████████████ ▒▒▒↑▒▒▒██████████████████
                         ▒▒▒↑▒▒▒
                         ▒▒▒↑▒▒▒
                         ▒▒▒▒▒▒▒
                         ▒▒▒▒▒▒▒
    █████████████████████████████████████████████████
    ▒ start  ←↑↓→ route of its middle  ↻↺ turn  T tip upright, on the floor marked ░
    ↑↓ choose a piece  Esc back
    """
}

test "a route shows where the piece is rolled, as well as where it's tipped" {
  var user = Driver(bookcase_room())
  expect user.press("m").trim_end() == """
           ███████████████████████████████████        Moving day
           ██═Bookca…═←←←←←←←←←←←←←         ██        1. Bookcase, on end, then on
           ██                     ↑         ██        its back
           ██                 ░░░░↑░░░░     ██        Nothing is stuck.
           ██              ░░░░░░░░░░░░     ██
           ██              ░░░░░░░░░░░░     ██
           ██              ░░░░░░░░░░░░     ██
           ██              ░░░░░░░T░░░░     ██
           ██              ░░░░░░R░░░░░     ██
           ██              ░↑░░░░░░░░░░     ██
           ██              ░↑░░░░░░░░░░     ██
           ██              ░↑░░░░░░░░░░     ██
           ██              ░↑░░░░░░░░░░     ██
           ██████████████ D▒↑▒ ███████████████
                           ▒↑▒
                           ▒↑▒
                           ▒↑▒
                           ▒▒▒
                           ▒▒▒
                           ▒▒▒
                           ▒▒▒

    ▒ start  ←↑↓→ route of its middle  ↻↺ turn  R roll, T tip upright, on floor ░
    ↑↓ choose a piece  Esc back
    """
}

test "neither mark hides the other, however close together the piece is rolled and tipped" {
  var plan = bookcase_room(240, "400 x {each(300, 500, 900)}", each(40, 160))
  plan.replace_piece(0, Piece { ..plan.pieces[0], depth: each(1, 5, 30) })
  var user = Driver(plan)
  shown = moving_picture(user.press("m"))
  expect shown.count("R") == 1 and shown.count("T") == 1
}

test "a piece is drawn among just those that are already in" {
  var user = Driver(furnished(empty_room(), [
    (box("Desk", 150, 60), at(250, 240)),
    (box("Chest", 80, 60), at(0, 240)),
    (box("Safe", 90, 90), at(300, 0)),
  ]))
  first = moving_picture(user.press("m"))
  expect first.contains("Desk") and not first.contains("Chest")
  expect first.contains("↻") or first.contains("↺")
  second = moving_picture(user.press(down))
  expect second.contains("Desk") and second.contains("Chest") and second.contains("↓")
  expect not second.contains("↻") and not second.contains("↺") and not second.contains("T")
  last = user.press(down)
  expect last.contains("Safe is stuck because of the") and moving_picture(last).contains("Chest")
  expect not moving_picture(last).contains("Safe") and not moving_picture(last).contains("↓")
}

test "the list is for the plan as it is now, with a lifted piece put back" {
  var user = Driver(corridor(chest: 200, desk: 0))
  expect user.press(" kkkkkkkkkkkkkkkkkkkkm").contains("3. Chest, upright")
  expect user.app.editor.lift is none
  expect not user.press("qom").contains("Chest")
}

test "pieces that block each other are named together" {
  var user = Driver(jammed_room())
  expect moving_list(user.press("m"))
    == "1. Stool, upright Sofa and Bed are stuck because they block each other."
}

test "marking a piece changes the list, and one u brings back the first" {
  usual = "1. Rug, rolled up 2. Desk, upright 3. Chest, upright 4. Bed, in parts Nothing is stuck."
  var user = Driver(study())
  expect moving_list(user.press("m")) == usual
  expect moving_list(user.press("q\te{up}{right}\rm"))
    == "1. Rug, rolled up 2. Chest, upright 3. Desk, upright 4. Bed, in parts Nothing is stuck."
  expect moving_list(user.press("qum")) == usual
}

test "a marked bed is built before the next piece comes in" {
  var user = Driver(marked(study(), ["Bed"]))
  expect moving_list(user.press("m"))
    == "1. Rug, rolled up 2. Bed, in parts 3. Desk, upright 4. Chest, upright Nothing is stuck."
  shown = moving_picture(user.press(down.repeat(2)))
  expect shown.contains("Bed") and shown.contains("Desk") and not shown.contains("Chest")
}

test "the list says why a marked piece isn't first" {
  var user = Driver(marked(corridor(chest: 200, desk: 0), ["Chest"]))
  expect moving_list(user.press("m"))
    == "1. Rug, rolled up 2. Desk, upright 3. Chest, upright "
      + "Desk is brought in early, or a marked piece would block the way. Nothing is stuck."
}

test "a long list scrolls to what's stuck" {
  stools = List.filled_by(30, i => (box("Stool {i}", 10, 10), at(10 * i, 290)))
  var user = Driver(furnished(empty_room(), stools + [(box("Safe", 90, 90), at(300, 0))]))
  expect not user.press("m").contains("Safe")
  expect user.press("\x1b[F").contains("Safe is stuck")
}

test "with the door deleted, nothing was checked" {
  var user = Driver(sofa_room())
  expect user.press("\txm").contains("nothing was checked.")
}

test "moving day can be drawn on a screen of any size" {
  var user = Driver(jammed_room(), each(0, 1, 33, 250), each(0, 1, 4, 80))
  user.press("m{down}q")
  expect user.app.screen is :arranging
}
