// The floor plan in characters. Color only adds emphasis, so the same drawing can be printed.
part drawing_numbers, drawing_route

import extra/tui { Color, Frame, Style }
import ./course { Course }
import ./furniture { Piece, Placement }
import ./geometry { Direction, Face, Rect, Segment, Spot }
import ./grid { Grid, wall_columns, wall_rows }
import ./moving_day { Step }
import ./outline { Outline }
import ./pinch { Pinch }
import ./plan { Plan }
import ./pose { Base, Heading, Pose, between }
import ./route { Pivot, Route }
import ./survey { Item, Survey }

pub const legend = "░ walkable  ═ usable side  • working space  ◦ door swing  × blocked  ◄► pinch"

const piece_colors: [Color; 4] = [:cyan, :magenta, :yellow, :numbered(33)]
const wall_style = Style { color: :numbered(245) }
const alarm_style = Style { color: :red, bold: true }

// A lifted piece that doesn't fit where it's being held, and so isn't in the plan's layout.
pub data Ghost { piece: Size, place: Placement }

pub fn draw_plan(
  edit frame: Frame,
  plan: Plan,
  survey: Survey,
  selected: Item? = none,
  ghost: Ghost? = none,
) {
  grid = Grid(plan.room.outline.bounds(), frame.columns, frame.rows)
  draw_floor(edit frame, grid, plan, survey)
  draw_walls(edit frame, grid, plan)
  draw_pieces(edit frame, grid, plan, selected, are_rugs: true)
  for index in 0..plan.room.doors.size {
    draw_door(edit frame, grid, plan, survey, index, is_selected: selected == :door(index))
  }

  draw_working_space(edit frame, grid, plan, survey)
  draw_pieces(edit frame, grid, plan, selected, are_rugs: false)
  var covered = List.filled_by(plan.room.doors.size, i => behind(grid, plan.room.doorway(i)))
  for index, piece in plan.pieces {
    covered.push(grid.cells(piece.footprint(plan.layout[index] else continue)))
  }

  for (_, outcome) in survey.walks {
    if outcome is :cut_off(pinch) { covered.push(draw_pinch(edit frame, grid, plan, pinch)) }
  }

  if ghost is some(Ghost { piece, place }) {
    draw_piece(edit frame, grid, plan.pieces[piece], place, Style { ..alarm_style, reverse: true })
    covered.push(grid.cells(plan.pieces[piece].footprint(place)))
  }

  draw_wall_numbers(edit frame, grid, plan.room.outline, covered)
}

fn one_cell(column: Int, row: Int) -> Rect {
  Rect { left: column, top: row, right: column + 1, bottom: row + 1 }
}

fn cells_in(area: Rect) -> List<Rect> {
  List.filled_by(
    area.width() * area.height(),
    i => one_cell(area.left + i % area.width(), area.top + i / area.width()),
  )
}

// Puts a mark in each of the cells that `wants` picks.
fn fill(edit frame: Frame, cells: Rect, mark: Str, style: Style, wants: fn(Int, Int) -> Bool) {
  for row in max(0, cells.top)..min(frame.rows, cells.bottom) {
    for column in max(0, cells.left)..min(frame.columns, cells.right) {
      if wants(column, row) { frame.put(column, row, mark, style) }
    }
  }
}

fn fill_all(edit frame: Frame, cells: Rect, mark: Str, style: Style) {
  fill(edit frame, cells, mark, style, (_, _) => true)
}

// Marks every other column, so that the shading of the floor shows through.
fn stipple(
  edit frame: Frame,
  grid: Grid,
  area: Rect,
  mark: Str,
  style: Style,
  wants: fn(Spot) -> Bool,
) {
  cells = grid.cells(area)
  fill(
    edit frame,
    cells,
    mark,
    style,
    (column, row) => (column - cells.left) % 2 == 0 and wants(grid.middle_of(column, row)),
  )
}

fn put_centered(edit frame: Frame, cells: Rect, row: Int, text: Str, style: Style) {
  shown = tui.truncate(text, max(0, cells.width()))
  frame.put(cells.left + (cells.width() - tui.display_width(shown)) / 2, row, shown, style)
}

// Writes a name across the cells, a word to a row, or downward, whichever shows the most of it.
fn label(edit frame: Frame, cells: Rect, name: Str, style: Style) {
  words = name.words().map(word => Text(word))
  lines: List<Text> = if tui.display_width(name) <= cells.width() {
    [name]
  } else if words.size <= cells.height()
      and words.all(word => tui.display_width(word) <= cells.width()) {
    words
  } else if cells.height() >= cells.width() {
    name.char_list().first_items(cells.height()).map(char => "{char}")
  } else {
    [name]
  }

  top = cells.top + (cells.height() - lines.size) / 2
  for row, line in lines { put_centered(edit frame, cells, top + row, line, style) }
}

fn draw_floor(edit frame: Frame, grid: Grid, plan: Plan, survey: Survey) {
  reach = survey.reach else return
  outline = plan.room.outline
  fill(edit frame, grid.cells(outline.bounds()), "░", Style { color: :green }, (column, row) => {
    spot = grid.middle_of(column, row)
    outline.contains(spot) and reach.covers(spot)
  })
}

// The cells just behind a wall's or a doorway's face.
fn behind(grid: Grid, face: Face) -> Rect {
  thickness = if face.facing.is_vertical() { wall_rows } else { wall_columns }
  cells = grid.lines(face.edge).beside(face.facing.turned(2), thickness)
  Rect {
    ..cells,
    right: max(cells.right, cells.left + 1),
    bottom: max(cells.bottom, cells.top + 1),
  }
}

fn draw_walls(edit frame: Frame, grid: Grid, plan: Plan) {
  outline = plan.room.outline
  floor = Set.of(
    cells_in(grid.cells(outline.bounds()))
      .filter(cell => outline.contains(grid.middle_of(cell.left, cell.top)))
  )
  for cell in floor {
    around = cell.grown(wall_columns, wall_rows)
    fill(edit frame, around, "█", wall_style, (column, row) => not floor.has(one_cell(column, row)))
  }

  // A partition can be too thin to have the middle of any cell in it.
  for wall in outline.walls() {
    if outline.face(wall) is some(face) {
      fill_all(edit frame, behind(grid, face), "█", wall_style)
    }
  }
}

fn draw_door(
  edit frame: Frame,
  grid: Grid,
  plan: Plan,
  survey: Survey,
  index: Size,
  is_selected: Bool,
) {
  is_blocked = survey.blockages.any(problem => problem.victim() == :door(index))
  (mark, style) = if is_blocked { ("×", alarm_style) } else { ("◦", Style { bold: true }) }
  for sweep in plan.room.sweeps(index) {
    radius = 2 * sweep.square.width()
    stipple(
      edit frame,
      grid,
      sweep.square,
      mark,
      style,
      spot => spot.squared_distance(sweep.hinge.middle()) <= radius * radius
        and plan.room.outline.contains(spot),
    )
  }

  draw_doorway(edit frame, grid, plan, index, Style { ..style, reverse: is_selected })
}

fn draw_doorway(edit frame: Frame, grid: Grid, plan: Plan, index: Size, style: Style) {
  cells = behind(grid, plan.room.doorway(index))
  fill_all(edit frame, cells, " ", style)
  label(edit frame, cells, plan.room.doors[index].name, style)
}

fn piece_style(index: Size) -> Style { Style { color: piece_colors[index % piece_colors.size] } }

fn draw_working_space(edit frame: Frame, grid: Grid, plan: Plan, survey: Survey) {
  for index, piece in plan.pieces {
    for (side, area) in piece.working_areas(plan.layout[index] else continue) {
      is_blocked = survey.blockages.any(
        problem => problem is :space_blocked(victim, its_side, _)
          and victim == index
          and its_side == side
      )
      (mark, style) = if is_blocked { ("×", alarm_style) } else { ("•", piece_style(index)) }
      stipple(edit frame, grid, area, mark, style, _ => true)
    }
  }
}

fn draw_pieces(edit frame: Frame, grid: Grid, plan: Plan, selected: Item?, are_rugs: Bool) {
  for index, piece in plan.pieces {
    if piece.is_rug == are_rugs {
      draw_placed(edit frame, grid, plan, index, is_selected: selected == :piece(index))
    }
  }
}

fn draw_placed(edit frame: Frame, grid: Grid, plan: Plan, index: Size, is_selected: Bool) {
  style = Style { ..piece_style(index), reverse: is_selected }
  draw_piece(edit frame, grid, plan.pieces[index], plan.layout[index] else return, style)
}

table edge_mark(is_rug: Bool, is_usable: Bool, side: Direction) -> Str {
  true | _    | :up or :down => "╌"
  true | _    | _            => "╎"
  _    | true | :up or :down => "═"
  _    | true | _            => "║"
  _    | _    | :up or :down => "─"
  _    | _    | _            => "│"
}

fn draw_piece(edit frame: Frame, grid: Grid, piece: Piece, place: Placement, style: Style) {
  cells = grid.cells(piece.footprint(place))
  if not piece.is_rug { fill_all(edit frame, cells, " ", style) }

  // In a piece that's one cell thick, the usable edge is drawn over the opposite one.
  usable =
    piece.access.side_groups().flat_map(sides => sides.map(side => piece.face(place, side).facing))
  for side in Direction.all.sorted_by(way => usable.has(way)) {
    fill_all(edit frame, cells.rim(side), edge_mark(piece.is_rug, usable.has(side), side), style)
  }

  if cells.width() > 1 and cells.height() > 1 {
    frame.put(cells.left, cells.top, "┌", style)
    frame.put(cells.right - 1, cells.top, "┐", style)
    frame.put(cells.left, cells.bottom - 1, "└", style)
    frame.put(cells.right - 1, cells.bottom - 1, "┘", style)
  }

  // If there's no room inside the edges, the name goes on the back one.
  var inside =
    cells.grown(if cells.width() > 2 { -1 } else { 0 }, if cells.height() > 2 { -1 } else { 0 })
  if cells.height() == 2 {
    inside = inside.rim(if place.facing is :up { :down } else { :up })
  }

  if cells.width() == 2 {
    inside = inside.rim(if place.facing is :left { :right } else { :left })
  }

  label(edit frame, inside, piece.name, Style { ..style, bold: not piece.is_rug })
}

// Returns the cells that it takes.
fn draw_pinch(edit frame: Frame, grid: Grid, plan: Plan, pinch: Pinch) -> Rect {
  (spot, text) = match pinch {
    :between(_, _, gap) => {
      width = plan.unit.number(gap.width)
      is_upright = (gap.to.y - gap.from.y).abs() > (gap.to.x - gap.from.x).abs()
      (gap.middle(), if is_upright { "▲{width}▼" } else { "◄{width}►" })
    }
    :crowded(_, nearest) | :doorway_crowded(_, nearest) => (nearest, Text("◄!►"))
  }

  (column, row) = grid.cell_at(spot)
  left = column - text.char_count() / 2
  frame.put(left, row, text, Style { ..alarm_style, reverse: true })
  Rect { ..one_cell(left, row), right: left + text.char_count() }
}
