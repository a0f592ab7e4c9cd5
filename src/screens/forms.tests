import /src/driver { Driver, clear, down, escape, left, right, up }
import /src/furniture { Piece, WorkingSpace }
import /src/outline { Outline }
import /src/room { Door }
import /src/samples { at, bedroom, box, drawn_plan, empty_room, furnished, marked, study }

test "a new plan asks for the room, and then for its door" {
  var user = Driver(none)
  expect user.press("12' x 10'\t{right}").contains("████")
  expect user.press("\r").contains("A door or a closet, in inches")
  expect user.press("\t3\t6\t32\t{right}\r").contains("Person: 24 in wide")
  expect user.plan().room.outline == Outline.rectangle(288, 240)
  expect user.plan().room.doors
    == [Door { name: "Door", wall: 2, offset: 12, width: 64, swing: :right }]
}

test "the door's form shows each wall's number by itself" {
  var user = Driver(none)
  user.press("right 130, down 30, right 120, up 30, right 150, down 400, left 300, ")
  picture = user.press("down 20, left 80, up 20, left 20\r").lines()[..12]
  numbers = picture.map(line => line.replace("█", " ").words().list().join(" "))
  for wall in ["1", "3", "5", "6", "7", "9", "12"] {
    expect numbers.any(row => row.words().has(wall))
  }

  expect numbers[11] == "10 9 8 7"
}

test "a mistake keeps the form open, with the focus on its field" {
  var user = Driver(empty_room())
  expect user.press("dCloset\r").contains("Give a wall's number, from 1 to 4.")
  expect user.press("1\r90\r60\r").contains("Closet would overlap another door.")
  expect user.plan() == empty_room()
  expect user.press("{clear}100\r").contains("Closet: 60 cm wide, 100 cm along wall 1")
}

test "another door can become the way in" {
  var user = Driver(bedroom())
  expect user.press("\x1b[Ze\x1b[Z{right}\r")
    .contains("Closet: 120 cm wide, 20 cm along wall 7, the way in")
  expect user.plan().room.doors == bedroom().room.doors.reversed()
}

test "a form that's canceled, or accepted as it was, changes nothing" {
  var user = Driver(bedroom())
  expect user.press(
    each("w\r", "e\r", "\te\r", "\t\te\r", "\x1b[Ze\r", "w{clear}5 x 5{escape}", "W7{escape}")
  ).contains("Person")
  expect user.plan() == bedroom()
}

test "new walls have to hold the doors, and may push pieces out" {
  var plan = furnished(empty_room(), [(box("Desk", 100, 50), at(300, 0))])
  plan.save_arrangement("First")
  var user = Driver(plan)
  expect user.press("w{clear}90 x 300\r").contains("Door would run past the end of its wall.")
  expect user.press("{clear}390 x 300\r")
    .contains(`Left out for lack of room: Desk, Desk in "First".`)
  user.press("u")
  expect user.plan() == plan
}

test "the person's width can be typed" {
  var user = Driver(bedroom())
  expect user.press("W0\r").contains("It can't be 0.")
  expect user.press("{clear}67\r").contains("Person: 67 cm wide")
}

test "a new piece is put in the room, and selected" {
  var user = Driver(empty_room())
  expect user.press("aTable\t1.2m\t80\t\t{right.repeat(3)}\t60\t10\t20\t70\r")
    .contains("Table: 120 × 80 cm, 140 from left")
  space = WorkingSpace { front: 60, left: 10, right: 20, back: 70 }
  expect user.plan().pieces == [Piece { ..box("Table", 120, 80), space, access: :anywhere }]
  user.press("aRug\t400\t300\t{right}\r")
  expect user.plan().layout == [at(140, 110), at(0, 0)]
}

test "a sofa that won't fit is left out" {
  var user = Driver(empty_room())
  expect user.press("aSofa\t401\t90\r").contains("No room was found for Sofa")
  expect user.press("  ").contains("Sofa can't go here: a wall is in the way.")
}

test "deleting can be undone" {
  var user = Driver(bedroom())
  expect user.press("xxxxx").contains("Closet is now")
  expect user.press("xxer o\tj").contains("Press d to add a door")
  user.press("uuuuuu")
  expect user.plan() == bedroom()
}

test "Up and Down move between the fields" {
  var user = Driver(empty_room())
  user.press("aDesk{down}120{down}60{down.repeat(3)}70{up.repeat(9)}5\r")
  expect user.plan().pieces
    == [Piece { ..box("Desk", 120, 60), space: WorkingSpace { front: 70, back: 5 } }]
}

test "heights and a hall can be typed, and are kept when their forms are accepted again" {
  var user = Driver(none)
  user.press("12' x 10'\t{right}\t8'\r\t3\t6\t32\t\t6'8\t40.5\r")
  user.press("aSofa\t80\t36{down.repeat(7)}28\t{right}\r")
  plan = user.plan()
  expect plan.ceiling == 192 and plan.room.doors[0].height == 160 and plan.room.doors[0].hall == 81
  expect plan.pieces == [Piece { ..box("Sofa", 160, 72), height: 56, comes_apart: true }]
  expect user.press("e\r\te\rw\r").contains("Person") and user.plan() == plan
}

test "a height or a hall may be blank, but not 0" {
  keys = each("w\t", "e{up}{up}{up}", "\x1b[Ze{up}{up}", "\x1b[Ze{up}{up}{up}")
  var user = Driver(bedroom())
  expect user.press("{keys}0\r").contains("It can't be 0.")
  expect user.press("{clear} \r").contains("Person") and user.plan() == bedroom()
}

test "a piece's form ends with the mark, which starts as no, and fits 80 by 24" {
  var user = Driver(study())
  rows = user.press("aPiano\t150\t60{up.repeat(3)}").lines()
  expect rows[6].contains("█") and rows[7].contains("A piece of furniture")
  expect rows[18].contains("Comes apart") and rows[19].contains("Goes in first")
  expect rows[21].contains("it follows the rugs") and rows[23].contains("Enter accept")
  user.press("\raHarp\t50\t60{up.repeat(3)}{right}\r")
  expect user.plan().pieces[4..].map(piece => piece.goes_first) == [false, true]
}

test "a mark is kept when its form is accepted again, and lost by a change to a rug" {
  var user = Driver(study())
  user.press("\te{up}{right}\re\r")
  expect user.plan() == marked(study(), ["Chest"])
  user.press("e{down.repeat(3)}{right}\r")
  expect user.plan().pieces[1] == Piece { ..box("Chest", 80, 50), is_rug: true }
  user.press("e{down.repeat(3)}{left}\r")
  expect user.plan() == study()
}

test "marking a piece moves nothing in any arrangement, and u undoes it" (seed: u64) {
  var plan = drawn_plan(seed)
  plan.save_arrangement("A")
  plan.take_out(0)
  index = plan.pieces.find_where(piece => not piece.is_rug) else return
  var user = Driver(plan)
  user.press("{"\t".repeat(index)}e{up}{right}\r")
  expect user.plan().pieces[index] == Piece { ..plan.pieces[index], goes_first: true }
  expect user.plan().layout == plan.layout and user.plan().saved == plan.saved
  user.press("u")
  expect user.plan() == plan
}
