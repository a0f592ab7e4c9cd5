import ./room { Door }
import ./samples { bedroom, empty_room, entrance }

fn picture(plan: Plan, columns: Int, rows: Int) -> Text {
  var frame = Frame((columns, rows))
  draw_plan(edit frame, plan, Survey(plan))
  frame.text().trim_end()
}

test "a bedroom with a blocked closet, and a side of the bed that's cut off" {
  expect picture(bedroom(), 48, 20) == """
    ███████████████████████1████████████████████████
    ██    ┌─Chest─┐ ░░░░░░░░░░ ┌─────────────┐    ██
    C × × └═══════┘░░░░░░░░░░░░║             ║    ██
    l ×░×░×░░░░░░░░░░░░░░░░░░░░║             ║    ██
    o ×░×░░░░░░░░░░░░░░░░░░░░░░║             ║    ██
    s ×░×░░░░░░░░░░░░░░░░░░░░░░║     Bed     ║    ██
    e ×░×░×░░░░░░┌╌╌╌╌╌╌╌╌╌╌╌╌╌║             ║    ██
    t ×░×░×░░░░░░╎░░░░░░░░░░░░░║             ║    2█
    ██░░░░░░░░░░░╎░░░░░Rug░░░░░║             ║    ██
    7█░░░░░░░░░░░╎░░░░░░░░░░░░░║             ║    ██
    ██░░░░░░░░░░░╎░░░░░░░░░░░░░└─────────────┘    ██
    ██░░░░░░░░░░░└╌╌╌╌╌╌╌╌╌╌╌╌╌╌┘░░░░░░░░░░░░◄45►░██
    ██░░░░░░░░░░░░░░░░░░░░░░░░░░░░░░░░░░░░░░░░░░░░██
    ██░░░░░░░░░░░░░░░░░░░░░░░░░░░░░░░░░░░░░░░░░░░░██
    ██░░░░░░░░░░░░░░░░░░░░░░░░░░░░░░░░░░░░░░░░░░░███
    ██░░░◦░◦░░░░░░░░░•░•░•░•░•░•░░░░░░░░░░░░░░░█3██
    ██░░░◦░◦░◦░░░░░░░•░•░•░•░•░•░ █████4█████████
    ██░░░◦░◦░◦░◦░░░░░┌══════════┐ 5█
    ██ ░░◦░◦░◦░◦░░░░ └─Dresser──┘ ██
    █████  Door  ██6████████████████
    """
}

test "a partition that's thinner than a cell is still drawn" {
  plan = empty_room("r 202, d 100, r 2, u 100, r 196, d 200, l 400", [])
  expect picture(plan, 24, 7).lines()[1] == "██        ████        ██"
}

test "a door isn't walled off when its wall runs through the middle of a row" {
  plan = empty_room("400 x 300", [Door { ..entrance, wall: 2, swing: :away }])
  lines = picture(plan, 39, 19).lines()
  expect lines[lines.size - 2].contains("░░░░") and lines[lines.size - 1].contains("Door")
}

test "a frame of any size can be drawn on" {
  expect picture(bedroom(), each(0, 1, 5, 300), each(0, 1, 3, 100)).lines().size <= 100
}
