// Ways of choosing a piece's next place. The plan has the last word on whether it fits there.
import ./furniture { Placement }
import ./geometry { Direction, Length, Point, Rect }
import ./layout { Obstruction, fits }
import ./plan { Plan }

spec fn progress(from: Placement, to: Placement, way: Direction) -> Int {
  (to.corner.x - from.corner.x) * way.dx + (to.corner.y - from.corner.y) * way.dy
}

// Slides a piece a tick at a time, so that it stops against what's in its way and never jumps it.
pub fn slide(edit plan: Plan, index: Size, way: Direction, ticks: Size) fails Obstruction {
  claim plan.saved == old plan.saved

  // It stops short only where the next tick wouldn't fit.
  claim if fails
      and plan.layout[index] is some(place)
      and place.corner.moved(way.dx, way.dy) is some(corner) {
    not fits(plan.room.outline, plan.pieces, plan.layout, index, Placement { ..place, corner })
  }

  // Only this piece moves, straight along its way, and all of it unless it's stopped.
  claim if (old plan.layout).get(index) is some(some(start)) {
    plan.layout[index] is some(end)
      and plan.layout == (old plan.layout).with_item_at(index, end)
      and end.facing == start.facing
      and 0 <= progress(start, end, way) <= ticks
      and progress(start, end, way.turned(1)) == 0
      and succeeds == (progress(start, end, way) == ticks)
  }

  for done in 0..ticks {
    invariant if (old plan.layout).get(index) is some(some(start)) {
      plan.layout[index] is some(now)
        and plan.layout == (old plan.layout).with_item_at(index, now)
        and now.facing == start.facing
        and now.corner.x == start.corner.x + done * way.dx
        and now.corner.y == start.corner.y + done * way.dy
    }

    place = plan.layout[index] else return
    corner = place.corner.moved(way.dx, way.dy) else fail Obstruction.wall
    plan.place(index, Placement { ..place, corner })
  }
}

// Finds the closest place to `wanted` where the piece fits, facing the same way.
pub fn nearest_fit(plan: Plan, index: Size, wanted: Placement) -> Placement? {
  piece = plan.pieces[index]
  (width, height) = piece.extent(wanted.facing)
  (walls, bounds) = (plan.room.outline.walls(), plan.room.outline.bounds())
  others =
    plan.solids().filter(solid => solid.0 != index and not piece.is_rug).map(solid => solid.1)

  // Each row has one place to try in each opening, though some openings are outside the room.
  var places = List<Placement>()
  for y in bounds.top..=bounds.bottom - height {
    obstacles = walls.filter_map(wall => wall.bounds_between(y, y + height))
      + others.filter(rect => rect.top < y + height and y < rect.bottom)
    for (left, right) in openings(obstacles, width) {
      x = wanted.corner.x.clamp(left, right - width)
      places.push(Placement { ..wanted, corner: Point { x, y } })
    }
  }

  places.sort_by_int(place => place.corner.spot().squared_distance(wanted.corner.spot()))
  places.first_where(place => plan.obstruction(index, place) is none)
}

// The left and right ends of each gap between the obstacles that's at least this wide.
fn openings(take obstacles: List<Rect>, width: Length) -> List<(Int, Int)> {
  obstacles.sort_by_int(rect => rect.left)
  var found = List<(Int, Int)>(), left = obstacles.first()?.right else return []
  for rect in obstacles {
    if rect.left - left >= width { found.push((left, rect.left)) }
    left = max(left, rect.right)
  }

  found
}

// The place that would center the piece on the room, whether or not it fits there.
pub fn centered(plan: Plan, index: Size, facing: Direction) -> Placement {
  middle = plan.room.outline.bounds().middle()
  (width, height) = plan.pieces[index].extent(facing)
  Placement { corner: Point { x: (middle.x - width) / 2, y: (middle.y - height) / 2 }, facing }
}

// The closest place to `wanted` where some of the piece is over the plan, whether or not it fits.
pub fn in_sight(plan: Plan, index: Size, wanted: Placement) -> Placement {
  bounds = plan.room.outline.bounds()
  (width, height) = plan.pieces[index].extent(wanted.facing)
  x = wanted.corner.x.clamp(bounds.left - width + 1, bounds.right - 1)
  y = wanted.corner.y.clamp(bounds.top - height + 1, bounds.bottom - 1)
  Placement { ..wanted, corner: Point { x, y } }
}

// Looks for room near the middle, and turns the piece if it has to.
pub fn find_room(plan: Plan, index: Size) -> Placement? {
  nearest_fit(plan, index, centered(plan, index, :down))
    else nearest_fit(plan, index, centered(plan, index, :right))
}
