import /src/driver { Driver, escape, up }
import /src/room { Door }
import /src/samples { at, bedroom, box, empty_room, entrance, furnished, sofa_room }

fn with_two_saved() -> Driver {
  var user = Driver(bedroom())
  user.press("sTight\rhhsRoomy\rj")
  user
}

test "any two arrangements can be shown side by side" {
  var user = with_two_saved()
  screen = user.press("c")
  expect screen.lines()[0].words().list() == ["(now)", "Roomy"] and not screen.contains("◄45►")
  pinned = user.press(" {up}")
  expect pinned.lines()[0].words().list() == ["Roomy", "Tight"] and pinned.contains("◄45►")
}

test "moving a piece doesn't change the arrangement that was opened" {
  var user = with_two_saved()
  user.press("c{up}\rl")
  expect user.plan().layout[0] == at(255, 0) and user.plan().saved[0].layout == bedroom().layout
  user.press("uu")
  expect user.plan().layout[0] == at(225, 10)
}

test "saving over an arrangement or deleting one can be undone" {
  var user = with_two_saved()
  expect user.press(each("sTight\r", "cx")).contains("u undoes it")
  expect user.plan() != with_two_saved().plan()
  user.press("u")
  expect user.plan() == with_two_saved().plan()
}

test "saving an arrangement again unchanged doesn't offer an undo that would delete it" {
  var user = Driver(bedroom())
  expect not user.press("sKept\rsKept\r").contains("u undoes it")
}

test "the working layout can't be deleted" {
  var user = Driver(bedroom())
  expect user.press("cx").contains("Nothing is saved yet")
  expect user.press(escape).contains("Person") and user.plan() == bedroom()
}

test "the last column counts what's stuck" {
  var user = Driver(sofa_room(height: 81))
  rows = user.press("sA\roc").lines()[20..23].map(line => line.words().map(word => Text(word)))
  expect rows.map(row => "{row[0]} {row[row.size - 1]}") == ["Arrangement Stuck", "(now) 0", "A 1"]
}

test "a plan that's too large is said to be not checked" {
  room = empty_room("10000 x 10000", [Door { ..entrance, width: 4000, hall: 4000 }])
  var user = Driver(furnished(room, [(box("Stage", 9000, 3000), at(0, 7000))]))
  expect user.press("c").contains("0 not checked")
  expect user.press("qm").contains("it was not checked.")
}
