// Finds a route for one piece, by working backward from its place to the hall.
import ./course { Course, fits_under, in_half_ticks }
import ./flood { Clearance, Effort, Flood, Lane, Stop }
import ./furniture { Piece, Placement }
import ./geometry { Spot }
import ./pose { Base, Pose, across, down }
import ./route { Posture, Route, final_pose, floor_to_roll, standing }
import ./shape { Span }

// Whether the door and the ceiling let the piece be carried like this, and then stood up.
fn is_allowed(posture: Posture, course: Course, piece: Piece) -> Bool {
  load = posture.load(piece) else return false
  load.fits_through(course.door)
    and fits_under(load.height, course.ceiling)
    and (posture is :upright or posture.floor_to_tip(piece, course.ceiling) is not none)
    and (posture is not :rolled or floor_to_roll(piece, course.ceiling) is not none)
}

pub fn find_route(course: Course, piece: Piece, place: Placement, edit effort: Effort) -> Route? {
  postures = Posture.all.filter(posture => is_allowed(posture, course, piece))
  if postures.is_empty() { return none }

  Pose { center, heading } = final_pose(piece, place)
  home = Lane { heading, y: center.y, span: Span { start: center.x, end: center.x + 1 } }
  var upright = Flood(course, standing(piece))
  if upright.spread(course, [home], edit effort) is some(exit) {
    return Route { posture: :upright, lying: [], upright: upright.path_from(exit).0 }
  }

  var on_back = try Leg(course, piece, :on_back), on_end = try Leg(course, piece, :on_end)
  if postures.has(:on_back)
      and on_back.tip_into(upright, course, piece, edit effort) is some(exit) {
    (lying, stood) = on_back.path_from(exit)
    return Route { posture: :on_back, lying, upright: upright.path_from(stood).0 }
  }

  if postures.has(:on_end) and on_end.tip_into(upright, course, piece, edit effort) is some(exit) {
    (lying, stood) = on_end.path_from(exit)
    return Route { posture: :on_end, lying, upright: upright.path_from(stood).0 }
  }

  if not postures.has(:rolled) { return none }

  // A piece that can't pass the door on its back may still lie that way inside. Trying every turn
  // there is slow and seldom needed, so that's left until last, and skipped if it can't help.
  if not postures.has(:on_back) {
    _ = on_back.tip_into(upright, course, piece, edit effort, may_turn: false)
  }

  var exit = on_end.roll_into(on_back.flood, course, piece, edit effort)
  if exit is none
      and on_back.flood.has_turns_to_try()
      and reaches_floor_to_roll(on_end.flood, course, piece, edit effort) {
    _ = on_back.flood.spread(course, [], edit effort)
    exit = on_end.roll_into(on_back.flood, course, piece, edit effort)
  }

  (lying, laid) = on_end.path_from(try exit)
  (rolled, stood) = on_back.path_from(laid)
  Route { posture: :rolled, lying, rolled, upright: upright.path_from(stood).0 }
}

// Where a piece can lie, to be tipped or rolled into a node of the next flood, `dx` to the left.
data Tip { lying: Lane, node: Size, dx: Int }

// The search for a piece that's on its back or on end. Each of the flood's seeds is one of `tips`.
type Leg { posture: Posture, flood: Flood, tips: List<Tip> = [] }

fn Leg.new(course: Course, piece: Piece, posture: Posture) -> Leg? {
  Leg { posture, flood: Flood(course, try posture.load(piece)) }
}

fn Leg.tip_into(
  edit self,
  upright: Flood,
  course: Course,
  piece: Piece,
  edit effort: Effort,
  may_turn: Bool = true,
) -> Stop? {
  floor = try @posture.floor_to_tip(piece, course.ceiling)
  tips = find_tips(course, upright, @flood.base, floor, edit effort)
  @tips.extend(tips)
  @flood.spread(course, tips.map(tip => tip.lying), edit effort, may_turn)
}

fn Leg.roll_into(
  edit self,
  on_back: Flood,
  course: Course,
  piece: Piece,
  edit effort: Effort,
) -> Stop? {
  floor = try floor_to_roll(piece, course.ceiling)

  // The two footprints are headed across each other.
  var rolls = find_tips(course, on_back, @flood.base.crossed(), floor, edit effort)
  for edit roll in rolls { roll.lying.heading = roll.lying.heading.crossed() }
  @tips.extend(rolls)
  @flood.spread(course, rolls.map(roll => roll.lying), edit effort)
}

// Whether the piece can get from the hall, on end, to anywhere that it could be rolled.
fn reaches_floor_to_roll(
  take on_end: Flood,
  course: Course,
  piece: Piece,
  edit effort: Effort,
) -> Bool {
  floor = floor_to_roll(piece, course.ceiling) else return false
  room = in_half_ticks(course.outline.bounds())
  var seeds = List<Lane>()
  for heading in [across, down] {
    clearance = Clearance(floor, heading, course.with_door_shut(), room)
    (dx, dy) = floor.margin_around(on_end.base.crossed(), heading)
    for y in room.top..room.bottom {
      for clear in clearance.free_spans(y, edit effort) {
        if not course.outline.contains(Spot { x: clear.start, y }) { continue }
        for way in [-1, 1] {
          seeds.push(Lane {
            heading: heading.crossed(),
            y: y + way * dy,
            span: moved(clear, way * dx),
          })
        }
      }
    }
  }

  on_end.spread(course, seeds, edit effort) is not none
}

// The poses from a stop to where the piece is tipped or rolled, and its stop in the next flood.
fn Leg.path_from(self, stop: Stop) -> (List<Pose>, Stop) {
  (path, chosen) = @flood.path_from(stop)
  (path, Stop { node: @tips[chosen].node, x: path[path.size - 1].center.x - @tips[chosen].dx })
}

fn moved(span: Span, dx: Int) -> Span { Span { start: span.start + dx, end: span.end + dx } }

fn find_tips(
  course: Course,
  next: Flood,
  lying: Base,
  floor: Base,
  edit effort: Effort,
) -> List<Tip> {
  lanes = next.lanes()
  var tips = List<Tip>()
  for heading in [across, down] {
    clearance = Clearance(floor, heading, course.with_door_shut(), next.area)

    // The two footprints are at opposite ends of the floor.
    (floor_dx, floor_dy) = floor.margin_around(next.base, heading)
    (lying_dx, lying_dy) = floor.margin_around(lying, heading)
    for (node, lane) in lanes.filter(each => each.1.heading == heading) {
      for way in [-1, 1] {
        (dx, y) = (way * (floor_dx + lying_dx), lane.y + way * (floor_dy + lying_dy))
        for clear in clearance.free_spans(lane.y + way * floor_dy, edit effort) {
          span = moved(lane.span, dx).shared_with(moved(clear, way * lying_dx))
          if not span.is_empty() {
            tips.push(Tip { lying: Lane { heading, y, span }, node, dx })
          }
        }
      }
    }
  }

  tips
}
