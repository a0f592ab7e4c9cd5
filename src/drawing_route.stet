// One step of moving day, drawn on the floor plan.
part of drawing

pub table route_legend(is_rolled: Bool) -> Str {
  false => "▒ start  ←↑↓→ route of its middle  ↻↺ turn  T tip upright, on the floor marked ░"
  true  => "▒ start  ←↑↓→ route of its middle  ↻↺ turn  R roll, T tip upright, on floor ░"
}

// Draws the pieces that are in by the end of this step, and its route. With no step, it's the room
// as the day leaves it.
pub fn draw_step(edit frame: Frame, plan: Plan, steps: [Step], position: Size?) {
  grid = Grid(bounds_of_day(plan, steps), frame.columns, frame.rows)
  draw_room_after(edit frame, grid, plan, steps[..position else steps.size])
  Step { piece, method } = steps[position else return]
  match method {
    :whole(route) => draw_carried(edit frame, grid, plan, piece, route)
    :rolled_up | :in_parts => draw_placed(edit frame, grid, plan, piece, is_selected: true)
  }
}

// This holds the room and the start of every route, so the scale stays the same from step to step.
fn bounds_of_day(plan: Plan, steps: [Step]) -> Rect {
  var bounds = plan.room.outline.bounds()
  for step in steps {
    if step.method is :whole(route) {
      (base, pose) = start_of(route, plan.pieces[step.piece])
      bounds = bounds.joined(base.bounds(pose).in_ticks())
    }
  }

  bounds
}

fn draw_room_after(edit frame: Frame, grid: Grid, plan: Plan, steps: [Step]) {
  if not plan.room.doors.is_empty() { draw_hall(edit frame, grid, Course(plan, [])) }
  draw_walls(edit frame, grid, plan)
  for index in 0..plan.room.doors.size {
    draw_doorway(edit frame, grid, plan, index, Style { bold: true })
  }

  for step in steps {
    draw_placed(edit frame, grid, plan, step.piece, is_selected: false)
  }
}

// The piece at its place covers its slides, but not the marks for its turns and pivots.
fn draw_carried(edit frame: Frame, grid: Grid, plan: Plan, piece: Size, route: Route) {
  style = piece_style(piece)
  floors = route.pivot_floors(plan.pieces[piece]).map(((pivot, floor)) => (pivot, floor.in_ticks()))
  draw_start(edit frame, grid, route, plan.pieces[piece], style)
  for (_, floor) in floors { fill_all(edit frame, grid.cells(floor), "░", style) }
  for leg in route.legs { draw_slides(edit frame, grid, leg.path) }
  draw_placed(edit frame, grid, plan, piece, is_selected: true)
  for leg in route.legs { draw_turns(edit frame, grid, leg.path) }
  draw_pivot_letters(edit frame, grid, floors)
}

fn draw_pivot_letters(edit frame: Frame, grid: Grid, floors: [(Pivot, Rect)]) {
  // If two pivots are in one cell, the earlier one's letter goes just before the other's.
  var taken: (Int, Int)? = none
  for (pivot, floor) in reverse floors {
    var (column, row) = grid.cell_at(floor.middle())
    if taken == (column, row) { column -= 1 }
    frame.put(column, row, pivot_letter(pivot), Style { bold: true, reverse: true })
    taken = (column, row)
  }
}

table pivot_letter(pivot: Pivot) -> Str {
  :roll                           => "R"
  :tip_from_back or :tip_from_end => "T"
}

fn start_of(route: Route, piece: Piece) -> (Base, Pose) {
  first = route.legs[0]
  load = first.posture.load(piece) else panic("a route's posture suits its piece")
  (load.base, first.path[0])
}

fn draw_start(edit frame: Frame, grid: Grid, route: Route, piece: Piece, style: Style) {
  (base, pose) = start_of(route, piece)
  fill(edit frame, grid.cells(base.bounds(pose).in_ticks()), "▒", style, (column, row) => {
    spot = grid.middle_of(column, row)
    not base.can_move(pose, pose, :block(between(spot, spot)))
  })
}

fn draw_hall(edit frame: Frame, grid: Grid, course: Course) {
  for part in course.far_wall() {
    face = Face { edge: part.in_ticks(), facing: course.doorway.facing }
    fill_all(edit frame, behind(grid, face), "█", wall_style)
  }
}

fn draw_slides(edit frame: Frame, grid: Grid, path: [Pose]) {
  for i in 1..path.size {
    (from, to) = (path[i - 1].center, path[i].center)
    (column, row) = grid.cell_at(from)
    (to_column, to_row) = grid.cell_at(to)
    (dx, dy) = ((to.x - from.x).sign(), (to.y - from.y).sign())
    for n in 0..(to_column - column).abs() + (to_row - row).abs() {
      frame.put(column + n * dx, row + n * dy, arrow(dx, dy), Style { bold: true })
    }
  }
}

// A turn is marked where it's of 5 degrees or more in one cell.
fn draw_turns(edit frame: Frame, grid: Grid, path: [Pose]) {
  var turns = Map<(Int, Int), F64>()
  for i in 1..path.size {
    turns.get_or_insert(grid.cell_at(path[i].center), 0.0) += radians(
      path[i - 1].heading,
      path[i].heading,
    )
  }

  for (column, row), turn in turns {
    if turn.abs() >= F64(5).to_radians() {
      frame.put(column, row, if turn > 0.0 { "↻" } else { "↺" }, Style { bold: true })
    }
  }
}

table arrow(dx: Int, dy: Int) -> Str {
  -1 | _  => "←"
  1  | _  => "→"
  _  | -1 => "↑"
  _  | _  => "↓"
}

// The size of a small turn, clockwise.
fn radians(from: Heading, to: Heading) -> F64 {
  (F64(from.dx * to.dy - from.dy * to.dx) / F64(from.dx * to.dx + from.dy * to.dy)).atan()
}
