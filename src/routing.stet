// Finds a route for one piece, by working backward from its place to the hall.
import ./course { Course }
import ./flood { Clearance, Effort, Flood, Lane, Stop }
import ./furniture { Piece, Placement }
import ./geometry { Rect, Spot }
import ./pose { Base, Heading, Pose, across, down }
import ./route { Leg, Pivot, Posture, Route, Way, final_pose }
import ./shape { Span }

pub fn find_route(course: Course, piece: Piece, place: Placement, edit effort: Effort) -> Route? {
  ways = Way.all.filter(way => way.is_allowed(course, piece))
  if ways.is_empty() { return none }

  // Every way ends upright, so that's searched first even if the piece can't come in like that.
  Pose { center, heading } = final_pose(piece, place)
  home = Lane { heading, y: center.y, span: Span { start: center.x, end: center.x + 1 } }
  var search = Search { course, piece }
  if search.stage(:upright).flood.spread(course, [home], edit effort) is some(exit) {
    return search.route_from(:upright, exit)
  }

  for way in ways {
    first = way.pivots.first() else continue
    if search.find_exit(first, way.pivots[1..], edit effort) is some(exit) {
      return search.route_from(first.from, exit)
    }
  }

  none
}

// Where a pivot leads: to a node of the flood for the next posture, `dx` to the left.
data Link { next: Posture, node: Size, dx: Int }

// The search in one posture. Unless that's upright, each of the flood's seeds has one of `links`.
type Stage { flood: Flood, links: List<Link> = [] }

// The ways share their stages, so nothing is searched twice.
type Search { course: read Course, piece: read Piece, stages: Map<Posture, Stage> = Map() }

fn Search.stage(edit self, posture: Posture) -> edit Stage {
  load = posture.load(@piece) else panic("a way that's allowed suits the piece")
  @stages.get_or_insert_by(posture, () => Stage { flood: Flood(@course, load) })
}

// Returns where the piece starts in the hall, if it can reach its place by these pivots.
fn Search.find_exit(edit self, first: Pivot, later: [Pivot], edit effort: Effort) -> Stop? {
  // A piece may lie inside in a posture that can't pass the door, and so hasn't been searched.
  // Trying every turn there is slow and seldom needed, so that's left until last, and skipped if it
  // can't help.
  for pivot in reverse later {
    if not @stages.has(pivot.from) { _ = @spread_before(pivot, edit effort, may_turn: false) }
  }

  if @spread_before(first, edit effort) is some(exit) { return exit }
  if not @stages[first.to].flood.has_turns_to_try() or not @reaches_floor(first, edit effort) {
    return none
  }

  _ = @stages[first.to].flood.spread(@course, [], edit effort)
  @spread_before(first, edit effort)
}

// Searches the posture before a pivot, from wherever that leads to a place that's been reached.
fn Search.spread_before(
  edit self,
  pivot: Pivot,
  edit effort: Effort,
  may_turn: Bool = true,
) -> Stop? {
  next = @stages[pivot.to].flood
  lanes = next.lanes()
  var seeds = List<Lane>(), links = List<Link>()
  for heading in [across, down] {
    floor = PivotFloor(@course, @piece, pivot, heading, next.area)
    for (node, lane) in lanes.filter(each => each.1.heading == heading) {
      for side in [-1, 1] {
        (dx, y) = (side * (floor.after.dx + floor.before.dx), lane.y + side * floor.after.dy)
        for clear in floor.clearance.free_spans(y, edit effort) {
          var seed = floor.lane_before(y, clear, side)
          seed.span = moved(lane.span, dx).shared_with(seed.span)
          if seed.span.is_empty() { continue }
          seeds.push(seed)
          links.push(Link { next: pivot.to, node, dx })
        }
      }
    }
  }

  course = @course
  edit stage = @stage(pivot.from)
  stage.links.append(links)
  stage.flood.spread(course, seeds, edit effort, may_turn)
}

// Whether the piece can get from the hall to any floor that's large enough for this pivot.
fn Search.reaches_floor(self, pivot: Pivot, edit effort: Effort) -> Bool {
  room = @course.outline.bounds().in_half_ticks()
  var seeds = List<Lane>()
  for heading in [across, down] {
    floor = PivotFloor(@course, @piece, pivot, heading, room)
    for y in room.top..room.bottom {
      for clear in floor.clearance.free_spans(y, edit effort) {
        if not @course.outline.contains(Spot { x: clear.start, y }) { continue }
        for side in [-1, 1] { seeds.push(floor.lane_before(y, clear, side)) }
      }
    }
  }

  // These seeds have no links, so the stage itself mustn't keep them.
  var trial = copy @stages[pivot.from].flood
  trial.spread(@course, seeds, edit effort) is not none
}

fn Search.route_from(self, start: Posture, exit: Stop) -> Route {
  var legs = List<Leg>(), posture = start, stop = exit
  loop {
    stage = @stages[posture]
    (path, seed) = stage.flood.path_from(stop)
    end = path[path.size - 1].center
    legs.push(Leg { posture, path })
    if posture is :upright { return Route { legs } }

    Link { next, node, dx } = stage.links[seed]
    (posture, stop) = (next, Stop { node, x: end.x - dx })
  }
}

// How far a footprint's center is from the middle of a pivot's floor, in half ticks.
data Offset { dx: Int, dy: Int }

// Where there's floor for a pivot that leaves the piece at one heading. The footprints before and
// after it are at opposite ends of the floor.
type PivotFloor { clearance: Clearance, heading_before: Heading, before: Offset, after: Offset }

fn PivotFloor.new(
  course: Course,
  piece: Piece,
  pivot: Pivot,
  heading: Heading,
  area: Rect,
) -> PivotFloor {
  (some(floor), some(before), some(after)) = (
    pivot.floor(piece, course.ceiling),
    pivot.from.load(piece),
    pivot.to.load(piece),
  ) else panic("a way that's allowed suits the piece")
  heading_before = pivot.heading_before(heading)
  PivotFloor {
    clearance: Clearance(floor, heading, course.with_door_shut(), area),
    heading_before,
    before: offset_in(floor, heading, before.base, heading_before),
    after: offset_in(floor, heading, after.base, heading),
  }
}

fn offset_in(floor: Base, heading: Heading, footprint: Base, its_heading: Heading) -> Offset {
  Offset {
    dx: floor.reach(heading, 1, 0) - footprint.reach(its_heading, 1, 0),
    dy: floor.reach(heading, 0, 1) - footprint.reach(its_heading, 0, 1),
  }
}

// Where the piece is before the pivot, if the floor's middle is in this span of row y. `side` is 1
// for the floor's right or bottom end, and -1 for the other.
fn PivotFloor.lane_before(self, y: Int, middles: Span, side: Int) -> Lane {
  Lane {
    heading: @heading_before,
    y: y + side * @before.dy,
    span: moved(middles, side * @before.dx),
  }
}

fn moved(span: Span, dx: Int) -> Span { Span { start: span.start + dx, end: span.end + dx } }
