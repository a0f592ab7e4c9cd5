import ./driver { Driver, down, escape, left }
import ./samples { at, bedroom }

test "sliding the bed opens the way to its side" {
  var user = Driver(bedroom())
  expect user.press("").contains("◄45►")
  expect user.press("{left}HHH\x1b[1;2D").contains("◄59►")
  screen = user.press("H")
  expect not screen.contains("cut off")
  expect screen.contains("Bed: 150 × 200 cm, 230 from left, 0 from top, facing down")
}

test "a narrower person gets through" {
  var user = Driver(bedroom())
  expect user.press("--").contains("cut off")
  screen = user.press("-")
  expect screen.contains("Person: 45 cm wide") and not screen.contains("cut off")
}

test "Tab selects the piece to move" {
  var user = Driver(bedroom())
  expect user.press("\t\t\t\t\x1b[Z").contains("Chest blocks Closet.")
  expect not user.press("ll").contains("Chest blocks Closet.")
  expect user.press("u").contains("Chest blocks Closet.")
}

test "a notice lasts until the next key" {
  var user = Driver(bedroom())
  expect user.press("k").contains("Bed is against a wall.")
  expect not user.press("j").contains("against")
}

test "the arrows still slide when the problems have to scroll" {
  var user = Driver(bedroom(), rows: 11)
  expect not user.press(down).contains("Chest blocks")
  expect user.plan().layout[0] == at(245, 10)
  expect user.press("\x1b[6~\x1b[6~").contains("Chest blocks")
}

test "help opens and closes" {
  var user = Driver(bedroom())
  expect user.press("?").contains("walkable")
  expect user.press(escape).contains("Person")
}

test "a screen of any size can be drawn" {
  var user = Driver(bedroom(), each(0, 1, 20, 33, 250), each(0, 1, 4, 80))
  user.press("j?q")
  expect user.plan().layout[0] == at(245, 10)
}
