// Ways of choosing a piece's next place. The plan has the last word on whether it fits there.
import ./furniture { Placement }
import ./geometry { Coordinate, Direction, Point }
import ./layout { Obstruction, fits }
import ./plan { Plan }

// Slides a piece a tick at a time, so that it stops against what's in its way and never jumps it.
pub fn slide(edit plan: Plan, index: Size, way: Direction, ticks: Size) fails Obstruction {
  claim plan.saved == old plan.saved

  // It stops short only where the next tick wouldn't fit.
  claim if fails
      and plan.layout[index] is some(place)
      and place.corner.moved(way.dx, way.dy) is some(corner) {
    not fits(plan.room.outline, plan.pieces, plan.layout, index, Placement { ..place, corner })
  }

  for _ in 0..ticks {
    place = plan.layout[index] else return
    corner = place.corner.moved(way.dx, way.dy) else fail Obstruction.wall
    plan.place(index, Placement { ..place, corner })
  }
}

// Finds the closest place to `wanted` where the piece fits, facing the same way. It tries places
// that line up with a wall's end or another piece, so it can miss one between two slanted walls.
pub fn nearest_fit(plan: Plan, index: Size, wanted: Placement) -> Placement? {
  var neighbors = plan.room.outline.walls().map(wall => wall.bounds())
  for (other, footprint) in plan.solids() {
    if other != index { neighbors.push(footprint) }
  }

  (width, height) = plan.pieces[index].extent(wanted.facing)
  xs = positions(wanted.corner.x, neighbors.flat_map(rect => [rect.right, rect.left - width]))
  ys = positions(wanted.corner.y, neighbors.flat_map(rect => [rect.bottom, rect.top - height]))
  var places = xs.flat_map(x => ys.map(y => Placement { ..wanted, corner: Point { x, y } }))
  places.sort_by_int(place => place.corner.spot().squared_distance(wanted.corner.spot()))
  places.first_where(place => plan.obstruction(index, place) is none)
}

fn positions(wanted: Int, others: List<Int>) -> List<Coordinate> {
  Set.of(others + [wanted]).keys().filter_map(position => Coordinate.of(position))
}

// The place that would center the piece on the room, whether or not it fits there.
pub fn centered(plan: Plan, index: Size, facing: Direction) -> Placement {
  middle = plan.room.outline.bounds().middle()
  (width, height) = plan.pieces[index].extent(facing)
  Placement { corner: Point { x: (middle.x - width) / 2, y: (middle.y - height) / 2 }, facing }
}

// Looks for room near the middle, and turns the piece if it has to.
pub fn find_room(plan: Plan, index: Size) -> Placement? {
  nearest_fit(plan, index, centered(plan, index, :down))
    else nearest_fit(plan, index, centered(plan, index, :right))
}
