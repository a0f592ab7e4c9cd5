import /src/driver { Driver, escape, right }
import /src/outline { Outline }
import /src/room { Door }
import /src/samples { at, bedroom, box, empty_room, furnished }

const clear = "\x15"

test "a new plan asks for the room, and then for its door" {
  var user = Driver(none)
  expect user.press("12' x 10'\t{right}").contains("████")
  expect user.press("\r").contains("A door or a closet, in inches")
  expect user.press("\t3\t6\t32\t{right}\r").contains("Person: 24 in wide")
  expect user.plan().room.outline == Outline.rectangle(288, 240)
  expect user.plan().room.doors
    == [Door { name: "Door", wall: 2, offset: 12, width: 64, swing: :right }]
}

test "a mistake keeps the form open, with the focus on its field" {
  var user = Driver(empty_room())
  expect user.press("dCloset\r").contains("Give a wall's number, from 1 to 4.")
  expect user.press("1\r90\r60\r").contains("Closet would overlap another door.")
  expect user.plan() == empty_room()
  expect user.press("{clear}100\r").contains("Closet: 60 cm wide, 100 cm along wall 1")
}

test "another door can become the way in" {
  var user = Driver(bedroom())
  expect user.press("\x1b[Ze\x1b[Z{right}\r")
    .contains("Closet: 120 cm wide, 20 cm along wall 7, the way in")
  expect user.plan().room.doors == bedroom().room.doors.reversed()
}

test "a form that's canceled, or accepted as it was, changes nothing" {
  var user = Driver(bedroom())
  expect user.press(each("w\r", "\x1b[Ze\r", "w{clear}5 x 5{escape}", "W7{escape}"))
    .contains("Person")
  expect user.plan() == bedroom()
}

test "new walls have to hold the doors, and may push pieces out" {
  var plan = furnished(empty_room(), [(box("Desk", 100, 50), at(300, 0))])
  plan.save_arrangement("First")
  var user = Driver(plan)
  expect user.press("w{clear}90 x 300\r").contains("Door would run past the end of its wall.")
  expect user.press("{clear}390 x 300\r")
    .contains(`Left out for lack of room: Desk, Desk in "First".`)
  user.press("u")
  expect user.plan() == plan
}

test "the person's width can be typed" {
  var user = Driver(bedroom())
  expect user.press("W0\r").contains("It can't be 0.")
  expect user.press("{clear}67\r").contains("Person: 67 cm wide")
}
