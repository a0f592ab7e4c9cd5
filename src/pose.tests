import ./geometry { Length, Point, Segment }

const bench = Base { width: 40, depth: 10 }
const post = Barrier.block(Rect { left: 100, top: 100, right: 102, bottom: 102 })

fn at(x: Int, y: Int, heading: Heading = across) -> Pose { Pose { center: Spot { x, y }, heading } }

test "a slide may touch a post, but not clip it or jump it" {
  expect bench.can_move(at(0, 90), at(200, 90), post)
  expect not bench.can_move(at(0, 91), at(200, 91), post)
  expect bench.can_move(at(112, 0, down), at(112, 200, down), post)
  expect not bench.can_move(at(111, 0, down), at(111, 200, down), post)
}

test "a piece may lie along a slanted wall" {
  wall = Barrier.of(:slant(Segment { from: Point { x: 0, y: 0 }, to: Point { x: 80, y: 60 } }))
  along = Heading { dx: 4, dy: 3, length: 5 }
  expect bench.can_move(at(74, 100, along), at(74, 68, along), wall)
  expect not bench.can_move(at(74, 100, along), at(74, 67, along), wall)
}

test "a turn has to be small, on the spot, and have room" {
  next = Heading.after(1, bench.steps_per_quarter())
  expect bench.can_move(at(70, 89), at(70, 89, next), post)
  expect not bench.can_move(at(70, 90), at(70, 90, next), post)
  expect not bench.can_move(at(0, 0), each(at(0, 0, down), at(1, 0, next)), post)
}

test "each step of half a turn is small and clockwise" (width: Length, depth: Length, pick: u16) {
  base = Base { width, depth }
  steps = base.steps_per_quarter()
  step = each(0, steps - 1, 2 * steps - 1, Int(pick) % (2 * steps))
  (from, to) = (Heading.after(step, steps), Heading.after(step + 1, steps))
  expect base.is_small_turn(from, to)

  // The last step ends at `across`, which is the same line as its opposite.
  (sine, cosine) = (from.dx * to.dy - from.dy * to.dx, from.dx * to.dx + from.dy * to.dy)
  expect sine.sign() * cosine.sign() == 1
}
