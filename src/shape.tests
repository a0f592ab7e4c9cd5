import ./geometry { Point }

type Small = Int where 0 <= it <= 12
type Width = Int where 1 <= it <= 9

test "a person may touch a block, and rounds its corners" {
  block: Shape = :block(Rect { left: 10, top: 10, right: 20, bottom: 20 })
  expect block.blocked(30, 5) == Span { start: 16, end: 45 }
  expect block.blocked(44, 5) == Span { start: 18, end: 43 }
  expect block.blocked(45, 5).is_empty()
}

fn distance_to(wall: Segment, x: Int, y: Int) -> F64 {
  (u, v) = (F64(x - 2 * wall.from.x), F64(y - 2 * wall.from.y))
  (dx, dy) = (F64(2 * (wall.to.x - wall.from.x)), F64(2 * (wall.to.y - wall.from.y)))
  share = ((u * dx + v * dy) / (dx * dx + dy * dy)).clamp(0.0, 1.0)
  (u - share * dx).hypot(v - share * dy)
}

test "a slanted wall blocks just the spots that are too near it" (
  to_x: Small,
  to_y: Small,
  width: Width,
) {
  wall = Segment { from: Point { x: 6, y: 6 }, to: Point { x: to_x, y: to_y } }
  if wall.from == wall.to { return }
  for y in -10..35 {
    span = Shape.slant(wall).blocked(y, width)
    for x in -10..35 {
      expect (span.start <= x < span.end) == (distance_to(wall, x, y) < F64(width) - 1e-9)
    }
  }
}

test "the longest wall and the widest person overflow nothing" {
  wall = Segment { from: Point { x: 10_000, y: 0 }, to: Point { x: 0, y: each(1, 10_000) } }
  expect not Shape.slant(wall).blocked(0, 10_000).is_empty()
}
