import ./geometry { Point, Segment }
import ./model { Line }

type Position = Int where 0 <= it <= 30

test "a gap to a slanted wall is its true width, rounded down" (to: (Position, Position)) {
  wall = Segment { from: Point { x: 40, y: 0 }, to: Point { x: to.0, y: to.1 + 1 } }
  line = Line { from: wall.from.spot(), to: wall.to.spot() }
  for x in 0..40 {
    for y in 0..10 {
      (post, spot) =
        (Shape.block(Rect { left: x, top: y, right: x, bottom: y }), Point { x, y }.spot())
      expected = (line.distance(spot) / 2.0).floor()
      expect F64(gap_between(post, :slant(wall), spot).width) == expected
      expect F64(gap_between(:slant(wall), post, spot).width) == expected
    }
  }
}

test "the longest wall and the farthest corner overflow nothing" {
  wall = Segment { from: Point { x: 10_000, y: 0 }, to: Point { x: 0, y: 10_000 } }
  expect distance(:slant(wall), Spot { x: 0, y: 0 }) == 14_142
}
