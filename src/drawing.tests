import random
import ./furniture { WorkingSpace }
import ./room { Door }
import ./samples { at, bedroom, box, drawn_plan, empty_room, entrance }

fn picture(plan: Plan, columns: Int, rows: Int) -> Text {
  var frame = Frame((columns, rows))
  draw_plan(edit frame, plan, Survey(plan))
  frame.text().trim_end()
}

test "a bedroom with a blocked closet, and a side of the bed that's cut off" {
  expect picture(bedroom(), 48, 20) == """
    ███████████████████████1████████████████████████
    ██    ┌─Chest─┐ ░░░░░░░░░░ ┌─────────────┐    ██
    C × × └═══════┘░░░░░░░░░░░░║             ║    ██
    l ×░×░×░░░░░░░░░░░░░░░░░░░░║             ║    ██
    o ×░×░░░░░░░░░░░░░░░░░░░░░░║             ║    ██
    s ×░×░░░░░░░░░░░░░░░░░░░░░░║     Bed     ║    ██
    e ×░×░×░░░░░░┌╌╌╌╌╌╌╌╌╌╌╌╌╌║             ║    ██
    t ×░×░×░░░░░░╎░░░░░░░░░░░░░║             ║    2█
    ██░░░░░░░░░░░╎░░░░░Rug░░░░░║             ║    ██
    7█░░░░░░░░░░░╎░░░░░░░░░░░░░║             ║    ██
    ██░░░░░░░░░░░╎░░░░░░░░░░░░░└─────────────┘    ██
    ██░░░░░░░░░░░└╌╌╌╌╌╌╌╌╌╌╌╌╌╌┘░░░░░░░░░░░░◄45►░██
    ██░░░░░░░░░░░░░░░░░░░░░░░░░░░░░░░░░░░░░░░░░░░░██
    ██░░░░░░░░░░░░░░░░░░░░░░░░░░░░░░░░░░░░░░░░░░░░██
    ██░░░░░░░░░░░░░░░░░░░░░░░░░░░░░░░░░░░░░░░░░░░███
    ██░░░◦░◦░░░░░░░░░•░•░•░•░•░•░░░░░░░░░░░░░░░█3██
    ██░░░◦░◦░◦░░░░░░░•░•░•░•░•░•░ █████4█████████
    ██░░░◦░◦░◦░◦░░░░░┌══════════┐ 5█
    ██ ░░◦░◦░◦░◦░░░░ └─Dresser──┘ ██
    █████  Door  ██6████████████████
    """
}

test "a partition that's thinner than a cell is still drawn" {
  plan = empty_room("r 202, d 100, r 2, u 100, r 196, d 200, l 400", [])
  expect picture(plan, 24, 7).lines()[1] == "██        ██2█        ██"
}

test "a door isn't walled off when its wall runs through the middle of a row" {
  plan = empty_room("400 x 300", [Door { ..entrance, wall: 2, swing: :away }])
  lines = picture(plan, 39, 19).lines()
  expect lines[lines.size - 2].contains("░░░░") and lines[lines.size - 1].contains("Door")
}

test "a frame of any size can be drawn on" {
  expect picture(bedroom(), each(0, 1, 5, 300), each(0, 1, 3, 100)).lines().size <= 100
}

test "a number moves aside to make room, and of two equal walls, the higher is left off" {
  expect picture(empty_room("r 40, r 10, r 10, d 40, l 60", []), 7, 3) == """
    ██1█2██
    6█   █4
    ███5███
    """
}

test "a wall that's all door has its number in front of it" {
  door = Door { ..entrance, wall: 2, offset: 0, width: 100, swing: :away }
  lines = picture(empty_room("100 x 100", [door]), 12, 6).lines()
  expect lines[4].contains("3") and lines[5] == "██  Door  ██"
}

// Up to about 120 walls. The top and the right side have steps of any size, some of which slant.
fn stepped_room(edit rng: random.Rng) -> Plan {
  var walls = List<Text>(), width = 0
  steps = each(3, 15)
  for (along, out, back) in [("r", "u", "d"), ("d", "r", "l")] {
    for _ in 0..=rng.below(steps) {
      (first, second, depth) = (rng.between(5, 90), rng.between(5, 90), rng.between(5, 60))
      slant = if rng.below(4) == 0 { " {along} 20" } else { "" }
      walls.push("{along} {first}, {out} {depth}{slant}, {along} {second}, {back} {depth}")
      if along == "r" {
        width += first + second + if slant.is_empty() { 0 } else { 20 }
      }
    }

    walls.push("{along} 100")
  }

  empty_room("{walls.join(", ")}, l {width + 100}", [])
}

// Each run of characters in the style of a wall's number, and its cells.
fn numbers_in(frame: Frame) -> List<(Text, Rect)> {
  var found = List<(Text, Rect)>()
  for top, runs in frame.runs() {
    var left = 0
    for run in runs {
      right = left + tui.display_width(run.text)
      if run.style == Style { ..wall_style, reverse: true } {
        found.push((run.text, Rect { left, top, right, bottom: top + 1 }))
      }

      left = right
    }
  }

  found
}

fn squared_length(wall: Segment) -> Int { wall.from.spot().squared_distance(wall.to.spot()) }

test "each wall's number is whole, by its wall and apart, unless a longer wall's has the room" (
  seed: u64,
) {
  var rng = random.new(seed), plan = stepped_room(edit rng)
  is_bare = each(true, false)
  if not is_bare {
    plan = if seed % 2 == 0 { drawn_plan(seed, scale: 10) } else { plan }
    for _ in 0..10 {
      plan.add_piece(Piece { ..box("Chest", 30, 30), space: WorkingSpace { front: 90 } })
      place = at(rng.below(400), rng.below(400), Direction.all[rng.below(4)])
      plan.place(plan.pieces.size - 1, place) catch _ {}
    }
  }

  var frame = Frame((rng.between(10, 80), rng.between(5, 30)))
  draw_plan(edit frame, plan, Survey(plan))
  grid = Grid(plan.room.outline.bounds(), frame.columns, frame.rows)
  (walls, numbers) = (plan.room.outline.walls(), numbers_in(frame))
  var shown = Map<Int, Rect>()
  for (text, cells) in numbers {
    index = (text.to_int() else panic("it's a number")) - 1
    expect 0 <= index < walls.size and not shown.has(index)
    expect cells.overlaps(grid.cells(walls[index].bounds()).grown(wall_columns, wall_rows))
    expect shown.all((_, other) => not other.grown(1, 1).overlaps(cells))
    shown[index] = cells
  }

  for index, wall in walls {
    if shown.has(index) or not is_bare { continue }
    near = grid.cells(wall.bounds()).grown(wall_columns + 3, wall_rows + 1)
    expect shown.any(
      (other, cells) => cells.overlaps(near)
        and (squared_length(walls[other]), index) > (squared_length(wall), other)
    )
  }
}
