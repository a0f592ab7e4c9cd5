// The walls' numbers, each whole and apart from the others.
part of drawing

// These are drawn last, and keep off the `covered` cells, so that they hide nothing that matters.
fn draw_wall_numbers(edit frame: Frame, grid: Grid, outline: Outline, covered: [Rect]) {
  walls = outline.walls()
  page = Rect { left: 0, top: 0, right: frame.columns, bottom: frame.rows }
  choices = List.filled_by(
    walls.size,
    index => places_for_number(
      grid,
      outline,
      walls[index],
      "{index + 1}".size,
      place => page.joined(place) == page and not covered.any(area => area.overlaps(place)),
    ),
  )

  // The longest walls choose first. Of equals, that's the one with the lowest number.
  var numbers = Map<Int, Rect>()
  for index in List
      .filled_by(walls.size, i => i)
      .sorted_by(i => -walls[i].from.spot().squared_distance(walls[i].to.spot())) {
    add_number(edit numbers, choices, index)
  }

  for index, place in numbers {
    frame.put(place.left, place.top, "{index + 1}", Style { ..wall_style, reverse: true })
  }
}

// The places on a wall for a number of this width, nearest the middle first. If none is free, as
// when a door takes up the whole wall, they're the places in front of it.
fn places_for_number(
  grid: Grid,
  outline: Outline,
  wall: Segment,
  width: Size,
  is_free: fn(Rect) -> Bool,
) -> List<Rect> {
  face = outline.face(wall) else {
    (column, row) = grid.cell_at(wall.bounds().middle())
    return places_over(cells_along(grid, wall), one_cell(column, row), width).filter(is_free)
  }

  for side in [face, Face { ..face, facing: face.facing.turned(2) }] {
    strip = behind(grid, side)
    places = places_over(cells_in(strip), strip, width).filter(is_free)
    if not places.is_empty() { return places }
  }

  []
}

// Each place that has one of the cells in it, nearest the middle of `area` first.
fn places_over(cells: [Rect], area: Rect, width: Size) -> List<Rect> {
  places = cells.flat_map(cell => List.filled_by(width, i => Rect {
    ..cell,
    left: cell.left - i,
    right: cell.left - i + width,
  }))

  Set.of(places)
    .keys()
    .sorted_by(
      place => (
        area.joined(place).width() > area.width(),
        place.middle().squared_distance(area.middle()),
      )
    )
}

fn cells_along(grid: Grid, wall: Segment) -> List<Rect> {
  (from, to) = (wall.from.spot(), wall.to.spot())
  area = grid.cells(wall.bounds())
  steps = 2 * max(area.width(), area.height())
  List.filled_by(steps + 1, i => {
    spot = Spot { x: from.x + (to.x - from.x) * i / steps, y: from.y + (to.y - from.y) * i / steps }
    (column, row) = grid.cell_at(spot)
    one_cell(column, row)
  })
}

fn touches(a: Rect, b: Rect) -> Bool { a.grown(1, 1).overlaps(b) }

fn first_apart(places: [Rect], numbers: Map<Int, Rect>) -> Rect? {
  places.first_where(place => not numbers.any((_, other) => touches(other, place)))
}

// If a wall has no room for its number, others move along their walls to make some, if they can.
fn add_number(edit numbers: Map<Int, Rect>, choices: [List<Rect>], wall: Size) {
  if first_apart(choices[wall], numbers) is some(place) { return numbers.put(wall, place) }
  for place in choices[wall] {
    if make_way(edit numbers, choices, wall, place) { return }
  }
}

// Gives the wall this place, if another can be found for each number that it would touch.
fn make_way(edit numbers: Map<Int, Rect>, choices: [List<Rect>], wall: Size, place: Rect) -> Bool {
  var changed = numbers
  changed.retain((_, other) => not touches(other, place))
  changed[wall] = place
  for other, was in numbers {
    if touches(was, place) {
      changed[other] = first_apart(choices[other], changed) else return false
    }
  }

  numbers = changed
  true
}
