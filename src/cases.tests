// Short sessions, from the first key to the answer.
import ./driver { Driver, clear, escape, moving_list, right, up }
import ./furniture { Piece }
import ./plan { Plan }
import ./room { Door }
import ./samples { at, bookcase_room, box, empty_room, entrance, furnished }

fn plain_room() -> Plan {
  empty_room("400 x 300", [Door { ..entrance, wall: 2, offset: 160 }])
}

// README.md's example presses these keys.
test "a sofa is stuck at the doorway until it's given a height" {
  var user = Driver(none)
  screen = user.press("400 x 300\r\t3\t160\t80\raSofa\t200\t90\r")
  expect screen.contains("Sofa: 200 × 90 cm, 100 from left, 105 from top, facing down")
  expect screen.contains("Nothing is blocked.")
  expect moving_list(user.press("m")) == "Sofa is stuck because of the doorway."
  user.press(escape)
  expect moving_list(user.press("e{up.repeat(3)}70\rm")) == "1. Sofa, on its back Nothing is stuck."
}

test "a bookcase that has to be rolled needs a wide enough hall" {
  (hall, expected) = each(
    (120, "1. Bookcase, on end, then on its back Nothing is stuck."),
    (60, "Bookcase is stuck because of the hall."),
  )
  var user = Driver(bookcase_room())
  user.press("\te{up}{hall}\r")
  expect user.plan().room.doors[0].hall == hall
  expect moving_list(user.press("m")) == expected
}

test "a stool on the floor for rolling waits for the bookcase, even if it's marked" {
  room = empty_room("150 x 400", [Door { ..entrance, wall: 2, offset: 35, height: 200 }]).room
  var user = Driver(furnished(Plan(:centimeters, room, 240), [
    (box("Stool", 30, 30), at(0, 190)),
    (Piece { ..box("Bookcase", 120, 30), height: 210 }, at(0, 0)),
  ]))
  order = "1. Bookcase, on end, then on its back 2. Stool, upright"
  expect moving_list(user.press("m")) == "{order} Nothing is stuck."
  expect moving_list(user.press("qe{up}{right}\rm"))
    == "{order} Bookcase is brought in early, or a marked piece would block the way. "
      + "Nothing is stuck."
}

test "turning a piece the other way and widening the person are undone in turn" {
  var user = Driver(furnished(plain_room(), [(box("Desk", 120, 60), at(100, 100))]))
  expect user.press("u").contains("There's nothing to undo.")
  expect user.press("R").contains("130 from left, 70 from top, facing right")
  expect user.press("=").contains("Person: 65 cm wide")
  expect user.press("uu").contains("100 from left, 100 from top, facing down")
}

test "in inches, a slide is 4 or a half, and the person widens by 2" {
  var user = Driver(none)
  expect user.press("12' x 10'\t{right}\r\t3\t56\t32\raSofa\t80\t36\r")
    .contains("32 from left, 42 from top")
  expect user.press("l").contains("36 from left")
  expect user.press("L").contains("36.5 from left")
  expect user.press("+").contains("Person: 26 in wide")
}

test "a wider desk is left out of just the arrangement that it no longer fits" {
  var user = Driver(furnished(plain_room(), [
    (box("Desk", 120, 60), at(0, 0)),
    (box("Chest", 80, 50), at(120, 0)),
  ]))
  user.press("sA\r\tlsB\r\t\t")
  expect user.press("e\t{clear}125\r")
    .lines()
    .has(`Left out for lack of room: Desk in "A". u undoes it.`)
}
