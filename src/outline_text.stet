// An outline as it's typed: either "400 x 300", or a walk around the walls, such as
// "right 400, down 250, left 50 down 50, left 350", in which the third wall slants.
import ./geometry { Coordinate, Direction, Point, max_length }
import ./outline { Outline }
import ./units { BadInput, Unit }

const syntax_help =
  "Give width x length, or each wall in turn, as right, down, left or up and a length."

pub fn read_outline(typed: Str, unit: Unit) -> Outline {
  text = typed.lower_ascii()
  if text.cut('x') is (before, some(after)) {
    (width, length) = unit.read_width_and_length(before, after)
    return Outline.rectangle(width, length)
  }

  var corners = List<(Int, Int)>(), x = 0, y = 0
  for wall in text.trim().trim_suffix(",").split(',') {
    corners.push((x, y))
    (dx, dy) = read_wall(wall, unit)
    x += dx
    y += dy
  }

  // A slanted last wall is likelier to be a slip in measuring, so only a straight one is filled in.
  if x != 0 and y != 0 {
    fail BadInput {
      message: "The walls don't meet yet. The start is {write_wall(-x, -y, unit)} from the end.",
    }
  }

  if x != 0 or y != 0 { corners.push((x, y)) }
  if corners.size < 3 {
    fail BadInput { message: "A room needs three walls or more." }
  }

  points = moved_to_origin(corners)
    else fail BadInput { message: "A room can't be over {unit.show(max_length)} across." }

  Outline.of(points) else fail BadInput { message: "The walls run into each other." }
}

fn read_direction(word: Str) -> Direction? {
  Direction.all.first_where(way => word == way.name or word == way.name.first_bytes(1))
}

// Returns how far the wall goes to the right and down.
fn read_wall(text: Str, unit: Unit) -> (Int, Int) {
  var moves = List<(Direction, Text)>()
  for word in text.words() {
    if read_direction(word) is some(way) {
      moves.push((way, ""))
    } else {
      edit move = moves.last() else fail BadInput { message: syntax_help }
      move.1.add(" {word}")
    }
  }

  is_slanted = moves is [first, second] and first.0.is_vertical() != second.0.is_vertical()
  if moves.is_empty() { fail BadInput { message: syntax_help } }
  if moves.size > 1 and not is_slanted { fail BadInput { message: "Put a comma between walls." } }

  var dx = 0, dy = 0
  for (way, length_text) in moves {
    length = unit.read_length(length_text)
    dx += way.dx * length
    dy += way.dy * length
  }

  (dx, dy)
}

// Returns none if the room is too large.
fn moved_to_origin(corners: [(Int, Int)]) -> List<Point>? {
  left = try corners.map(corner => corner.0).min()
  top = try corners.map(corner => corner.1).min()
  var points = List<Point>()
  for (x, y) in corners {
    points.push(Point { x: try Coordinate.of(x - left), y: try Coordinate.of(y - top) })
  }

  points
}

pub fn write_outline(shape: Outline, unit: Unit) -> Text {
  shape.walls()
    .map(wall => write_wall(wall.to.x - wall.from.x, wall.to.y - wall.from.y, unit))
    .join(", ")
}

fn write_wall(dx: Int, dy: Int, unit: Unit) -> Text {
  var moves = List<Text>()
  for way in [Direction.right, Direction.left, Direction.down, Direction.up] {
    length = way.dx * dx + way.dy * dy
    if length > 0 { moves.push("{way.name} {unit.number(length)}") }
  }

  moves.join(" ")
}
