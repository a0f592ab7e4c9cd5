const dresser = Piece {
  name: "Dresser",
  width: 100,
  depth: 40,
  space: WorkingSpace { front: 30, left: 5 },
}

const corner = Point { x: 200, y: 100 }

test "working space turns with its piece" {
  expect dresser.working_areas(Placement { corner, facing: :down }) == [
    (:front, Rect { left: 200, top: 140, right: 300, bottom: 170 }),
    (:left, Rect { left: 195, top: 100, right: 200, bottom: 140 }),
  ]
  expect dresser.working_areas(Placement { corner, facing: :left }) == [
    (:front, Rect { left: 170, top: 100, right: 200, bottom: 200 }),
    (:left, Rect { left: 200, top: 95, right: 240, bottom: 100 }),
  ]
}

test "a piece turns about its middle" {
  expect dresser.turned(Placement { corner }, 1)
    == Placement { corner: Point { x: 230, y: 70 }, facing: :left }
}

test "four turns bring a piece back to where it was" (piece: Piece, facing: Direction) {
  var place = Placement { corner, facing }
  for _ in 0..4 {
    place = piece.turned(place, 1) else panic("it left the plan")
  }

  expect place == Placement { corner, facing }
}
