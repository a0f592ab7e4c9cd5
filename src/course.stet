// The hall and the room, as a piece that's carried in meets them.
import ./geometry { Face, Length, Rect, Segment, max_length }
import ./outline { Outline }
import ./plan { Plan }
import ./pose { Barrier, Base, Pose }
import ./room { Door }
import ./site { Site }

// `fixed` has the room's walls, less the way in, and the pieces that are already there.
pub data Course {
  outline: Outline,
  door: Door,
  doorway: Face,
  ceiling: Length?,
  fixed: List<Barrier>,
}

// Whether the barrier is all of a wall, the part on one side of the way in, or a solid piece that's
// already in.
pub spec fn is_in_the_way(plan: Plan, already_in: [Size], gap: Rect, barrier: Barrier) -> Bool {
  (any piece in already_in {
    plan.solid_floor(piece) is some(floor) and is_block(barrier, floor)
  })
    or any i, wall in plan.room.outline.walls() {
      is_part_of(barrier, wall, if i == plan.room.doors[0].wall { gap } else { none })
    }
}

spec fn is_block(barrier: Barrier, rect: Rect) -> Bool {
  barrier is :block(Rect { left, top, right, bottom })
    and (left, top, right, bottom) == (2 * rect.left, 2 * rect.top, 2 * rect.right, 2 * rect.bottom)
}

spec fn is_part_of(barrier: Barrier, wall: Segment, opening: Rect?) -> Bool {
  if opening is some(gap) {
    is_block(barrier, Rect { ..wall.bounds(), right: gap.left, bottom: gap.top })
      or is_block(barrier, Rect { ..wall.bounds(), left: gap.right, top: gap.bottom })
  } else if wall.from.x == wall.to.x or wall.from.y == wall.to.y {
    is_block(barrier, wall.bounds())
  } else {
    barrier is :slant(from, to)
      and (from.x, from.y, to.x, to.y)
        == (2 * wall.from.x, 2 * wall.from.y, 2 * wall.to.x, 2 * wall.to.y)
  }
}

pub fn Course.new(plan: Plan, already_in: [Size]) -> Course {
  require plan.room.doors.size > 0
  claim result.door == plan.room.doors[0] and result.ceiling == plan.ceiling
  claim every barrier: Barrier {
    if is_in_the_way(plan, already_in, plan.room.doorway(0).edge, barrier) {
      result.fixed.has(barrier)
    }
  }

  Site { doorway, obstacles, .. } = Site(plan)
  fixed = obstacles.filter_map(obstacle => match obstacle.owner {
    :piece(index) if not already_in.has(index) => none
    :piece(_) | :wall(_) => Barrier.of(obstacle.shape)
  })

  Course {
    outline: plan.room.outline,
    door: plan.room.doors[0],
    doorway,
    ceiling: plan.ceiling,
    fixed,
  }
}

// A blank limits nothing.
pub fn fits_under(height: Length?, limit: Length?) -> Bool {
  (some(tall), some(room)) = (height, limit) else return true
  tall <= room
}

// What's in the way of something that has to stay inside the room.
pub fn Course.with_door_shut(self) -> List<Barrier> { @fixed + [Barrier.of(:block(@doorway.edge))] }

// What's in the way of something this tall, which may include the wall over the doorway.
pub fn Course.barriers(self, height: Length?) -> List<Barrier> {
  if fits_under(height, @door.height) {
    @fixed + @far_wall().map(part => Barrier.block(part))
  } else {
    @with_door_shut()
  }
}

// No piece that's in the room or near its door reaches this far, in half ticks.
const endless = 10 * max_length

// The parts of the hall's far wall that are outside the room, in half ticks. One that meets a
// slanted wall stops at the last whole half tick, which leaves too small a gap for any move.
pub fn Course.far_wall(self) -> List<Rect> {
  hall = @door.hall else return []
  Face { edge, facing } = @doorway
  runs_across = facing.is_vertical()
  line = if runs_across { edge.top - hall * facing.dy } else { edge.left - hall * facing.dx }

  // Each place where it goes into the room or comes out, rounded down and up.
  var crossings: List<(Int, Int)> = [(-endless, -endless), (endless, endless)]
  for Segment { from, to } in @outline.walls() {
    (x, y, to_x, to_y) = if runs_across {
      (from.x, from.y, to.x, to.y)
    } else {
      (from.y, from.x, to.y, to.x)
    }

    if (y > line) == (to_y > line) { continue }
    (run, rise) = (2 * (to_x - x) * (line - y).abs(), (to_y - y).abs())
    crossings.push((2 * x + run.floor_div(rise), 2 * x + run.ceil_div(rise)))
  }

  crossings.sort()
  var parts = List<Rect>()
  for i in 0..crossings.size by 2 {
    (start, end) = (crossings[i].1, crossings[i + 1].0)
    if start > end { continue }
    parts.push(
      if runs_across {
        Rect { left: start, top: 2 * line, right: end, bottom: 2 * line }
      } else {
        Rect { left: 2 * line, top: start, right: 2 * line, bottom: end }
      }
    )
  }

  parts
}

// Whether a piece that crosses no wall is wholly outside the way in, in the hall.
pub fn Course.is_in_hall(self, base: Base, pose: Pose) -> Bool {
  behind = -@doorway.distance_ahead(pose.center)
  reach = base.reach(pose.heading, @doorway.facing.dx, @doorway.facing.dy)
  if behind < reach or (@door.hall is some(hall) and behind + reach > 2 * hall) { return false }
  not @outline.contains(pose.center)
}
