// Fitting a room onto a grid of character cells, which are twice as tall as they are wide.
import ./geometry { Point, Rect, Spot, round_div }

// Walls are drawn outside the floor, and look about as thick in both directions.
pub const wall_columns = 2
pub const wall_rows = 1

// `scale` is the number of ticks in a column, and `left` and `top` are the cell where the plan's
// origin is.
pub data Grid { scale: Size, left: Int, top: Int }

// Centers the room, as large as will fit.
pub fn Grid.new(room: Rect, columns: Size, rows: Size) -> Grid {
  (floor_columns, floor_rows) = (max(1, columns - 2 * wall_columns), max(1, rows - 2 * wall_rows))
  scale = max(room.width().ceil_div(floor_columns), room.height().ceil_div(2 * floor_rows))
  floor = Grid { scale, left: 0, top: 0 }.cells(room)
  Grid {
    scale,
    left: (columns - floor.width()) / 2 - floor.left,
    top: (rows - floor.height()) / 2 - floor.top,
  }
}

// Moves each edge to the nearest line between cells, so that things which touch are drawn touching.
pub fn Grid.lines(self, rect: Rect) -> Rect {
  Rect {
    left: @left + round_div(rect.left, @scale),
    top: @top + round_div(rect.top, 2 * @scale),
    right: @left + round_div(rect.right, @scale),
    bottom: @top + round_div(rect.bottom, 2 * @scale),
  }
}

// However thin the rectangle is, it gets a cell.
pub fn Grid.cells(self, rect: Rect) -> Rect {
  var cells = @lines(rect)
  (column, row) = @cell_at(rect.middle())
  if cells.width() == 0 { (cells.left, cells.right) = (column, column + 1) }
  if cells.height() == 0 { (cells.top, cells.bottom) = (row, row + 1) }
  cells
}

pub fn Grid.cell_at(self, spot: Spot) -> (Int, Int) {
  (@left + spot.x.floor_div(2 * @scale), @top + spot.y.floor_div(4 * @scale))
}

// Edges lie on whole ticks, so a middle that would be on one is moved half a tick up or left.
pub fn Grid.middle_of(self, column: Int, row: Int) -> Spot {
  (x, y) = ((2 * (column - @left) + 1) * @scale, (2 * (row - @top) + 1) * 2 * @scale)
  Spot { x: if @scale % 2 == 0 { x - 1 } else { x }, y: y - 1 }
}

// A cell is judged by its middle, so that has to be on the same side of every edge as the cell is
// drawn, and never on the edge.
pub proof fn a_cell_and_its_middle_agree(grid: Grid, column: Int, row: Int, corner: Point) {
  require grid.scale > 0

  spec drawn = grid.lines(Rect { left: corner.x, top: corner.y, right: corner.x, bottom: corner.y })
  spec middle = grid.middle_of(column, row)
  claim if column < drawn.left { middle.x < 2 * corner.x } else { middle.x > 2 * corner.x }
  claim if row < drawn.top { middle.y < 2 * corner.y } else { middle.y > 2 * corner.y }
}
