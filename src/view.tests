import json
import ./driver { Driver, clear, down, escape, left }
import ./plan { Plan }
import ./samples { at, bedroom }
import ./storage

test "sliding the bed opens the way to its side" {
  var user = Driver(bedroom())
  expect user.press("").contains("◄45►")
  expect user.press("{left}HHH\x1b[1;2D").contains("◄59►")
  screen = user.press("H")
  expect not screen.contains("cut off")
  expect screen.contains("Bed: 150 × 200 cm, 230 from left, 0 from top, facing down")
}

test "a narrower person gets through" {
  var user = Driver(bedroom())
  expect user.press("--").contains("cut off")
  screen = user.press("-")
  expect screen.contains("Person: 45 cm wide") and not screen.contains("cut off")
}

test "Tab selects the piece to move" {
  var user = Driver(bedroom())
  expect user.press("\t\t\t\t\x1b[Z").contains("Chest blocks Closet.")
  expect not user.press("ll").contains("Chest blocks Closet.")
  expect user.press("u").contains("Chest blocks Closet.")
}

test "a notice lasts until the next key" {
  var user = Driver(bedroom())
  expect user.press("k").contains("Bed is against a wall.")
  expect not user.press("j").contains("against")
}

test "the arrows still slide when the problems have to scroll" {
  var user = Driver(bedroom(), rows: 11)
  expect not user.press(down).contains("Chest blocks")
  expect user.plan().layout[0] == at(245, 10)
  expect user.press("\x1b[6~\x1b[6~").contains("Chest blocks")
}

test "help opens and closes" {
  var user = Driver(bedroom())
  expect user.press("?").contains("walkable")
  expect user.press(escape).contains("Person")
}

test "a screen of any size can be drawn" {
  var user = Driver(bedroom(), each(0, 1, 20, 33, 250), each(0, 1, 4, 80))
  user.press("j?q")
  expect user.plan().layout[0] == at(245, 10)
}

table Action  | keys: Str {
  next        | "\t"
  left        | "hhhhh"
  right       | "lllll"
  up          | "kkkkk"
  down        | "jjjjJ"
  turn        | "r"
  lift        | " "
  leave_out   | "o"
  delete      | "x"
  undo        | "u"
  widen       | "+"
  add_piece   | "aSofa\t180\t85\t\t\t40\r"
  add_door    | "dHatch\t1\t0\t70\r\x1b"
  resize      | "e\t{clear}130\r\x1b"
  shrink_room | "w{clear}r 400, d 260, l 40 d 40, l 120, d 60, l 240\r"
  save        | "sKept\r"
  reopen      | "c\r"
  forget      | "cx\x1b"
}

test "after any keys, no solid pieces overlap, the plan reads back, and all can be undone" (
  actions: [Action; 12],
) {
  var user = Driver(bedroom())
  for action in actions {
    user.press(action.keys)
    solids = user.app.editor.scene.plan.solids()
    for (i, a) in solids {
      for (j, b) in solids {
        expect i == j
          or a.right <= b.left
          or b.right <= a.left
          or a.bottom <= b.top
          or b.bottom <= a.top
      }
    }
  }

  expect json.decode_saved<Plan>(storage.encode(user.plan())) == user.plan()
  user.press("u".repeat(actions.size + 1))
  expect user.plan() == bedroom()
}

test "whenever the screen offers u, that brings back the plan from before the last keys" (
  first: Action,
) {
  // A key that's pressed twice often has nothing left to change.
  second = each(Action.all)
  var user = Driver(bedroom())
  for action in [first, second, second] {
    before = user.plan()
    user.press(action.keys)
    if user.app.editor.notice.contains(" u ") {
      var undone = copy user.app.editor
      undone.undo()
      expect undone.plan == before
    }
  }
}
