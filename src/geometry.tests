const square = Rect { left: 0, top: 0, right: 10, bottom: 10 }

fn line(x1: Coordinate, y1: Coordinate, x2: Coordinate, y2: Coordinate) -> Segment {
  Segment { from: Point { x: x1, y: y1 }, to: Point { x: x2, y: y2 } }
}

test "turns go around in both directions" {
  expect Direction.left.turned(1) == :up and Direction.up.turned(-1) == :left
}

test "rectangles that touch don't overlap" {
  expect not square.overlaps(square.beside(each(Direction.all), 5))
  expect square.overlaps(Rect { left: 9, top: 9, right: 20, bottom: 20 })
}

test "segments meet where they cross, touch or run along each other" {
  expect line(0, 0, 10, 10).meets(each(line(0, 10, 10, 0), line(5, 5, 9, 0), line(8, 8, 12, 12)))
}

test "segments that only come close don't meet" {
  expect not line(0, 0, 10, 10).meets(each(line(6, 5, 9, 0), line(11, 11, 12, 12)))
}

test "a segment cuts a rectangle only by passing through its inside" {
  expect line(5, -5, 5, 1).cuts(square) and line(0, 19, 19, 0).cuts(square)
  expect line(2, 2, 3, 3).cuts(square)
  expect not line(0, -5, 0, 15).cuts(square) and not line(0, 20, 20, 0).cuts(square)
  expect not line(5, -5, 5, 0).cuts(square)
}
