// Finds a route for one piece, by working backward from its place to the hall.
import ./course { Course, fits_under }
import ./flood { Clearance, Effort, Flood, Lane, Stop }
import ./furniture { Piece, Placement }
import ./pose { Base, Pose, across, down }
import ./route { Load, Posture, Route, final_pose, standing }
import ./shape { Span }

// Whether the door and the ceiling let the piece be carried like this, and then stood up.
fn is_allowed(posture: Posture, course: Course, piece: Piece) -> Bool {
  load = posture.load(piece) else return false
  load.fits_through(course.door)
    and fits_under(load.height, course.ceiling)
    and (posture is :upright or posture.floor_to_tip(piece, course.ceiling) is not none)
}

pub fn find_route(course: Course, piece: Piece, place: Placement, edit effort: Effort) -> Route? {
  postures = Posture.all.filter(posture => is_allowed(posture, course, piece))
  if postures.is_empty() { return none }

  Pose { center, heading } = final_pose(piece, place)
  home = Lane { heading, y: center.y, span: Span { start: center.x, end: center.x + 1 } }
  upright = Flood(course, standing(piece), [home], edit effort)
  if upright.exit is some(exit) {
    return Route { posture: :upright, lying: [], upright: upright.path_from(exit).0 }
  }

  for posture in postures {
    (some(load), some(floor)) =
      (posture.load(piece), posture.floor_to_tip(piece, course.ceiling)) else continue
    tips = find_tips(course, upright, load, floor, edit effort)
    tipped = Flood(course, load, tips.map(tip => tip.lying), edit effort)
    (lying, chosen) = tipped.path_from(tipped.exit else continue)
    stop = Stop { node: tips[chosen].node, x: lying[lying.size - 1].center.x - tips[chosen].dx }
    return Route { posture, lying, upright: upright.path_from(stop).0 }
  }

  none
}

// Where a piece can lie, to be tipped up into a node of the upright flood, `dx` to the left.
data Tip { lying: Lane, node: Size, dx: Int }

fn moved(span: Span, dx: Int) -> Span { Span { start: span.start + dx, end: span.end + dx } }

fn find_tips(
  course: Course,
  upright: Flood,
  load: Load,
  floor: Base,
  edit effort: Effort,
) -> List<Tip> {
  lanes = upright.lanes()
  var tips = List<Tip>()
  for heading in [across, down] {
    clearance = Clearance(floor, heading, course.with_door_shut(), upright.area)

    // The two footprints are at opposite ends of the floor.
    (floor_dx, floor_dy) = floor.margin_around(upright.base, heading)
    (lying_dx, lying_dy) = floor.margin_around(load.base, heading)
    for (node, lane) in lanes.filter(each => each.1.heading == heading) {
      for way in [-1, 1] {
        (dx, y) = (way * (floor_dx + lying_dx), lane.y + way * (floor_dy + lying_dy))
        for clear in clearance.free_spans(lane.y + way * floor_dy, edit effort) {
          span = moved(lane.span, dx).shared_with(moved(clear, way * lying_dx))
          if not span.is_empty() {
            tips.push(Tip { lying: Lane { heading, y, span }, node, dx })
          }
        }
      }
    }
  }

  tips
}
