// The order in which an arrangement's pieces are brought in, and why any of them can't be.
import ./course { Course, fits_under, is_in_the_way }
import ./flood { Effort }
import ./plan { Plan }
import ./pose { Barrier }
import ./room { Door }
import ./route { Posture, Route, final_pose }
import ./routing { find_route }

pub type Method = rolled_up | whole(Route) | in_parts

pub fn Method.title(self) -> Str {
  match self {
    :rolled_up => "rolled up"
    :whole(route) => route.way().title
    :in_parts => "in parts"
  }
}

pub data Step { piece: Size, method: Method }

pub type Reason = doorway | ceiling | hall | walls

// `deadlocked` has the pieces that block each other. Marks are ignored if they're too much work.
pub data Schedule {
  steps: List<Step>,
  stuck: List<(Size, Reason)>,
  deadlocked: List<Size>,
  ignores_marks: Bool = false,
}

pub fn Schedule.stuck_count(self) -> Int { @stuck.size + @deadlocked.size }

// The solid pieces that get in, in order.
fn Schedule.solids(self, plan: Plan) -> List<Size> {
  pieces_of(@steps).filter(index => not plan.pieces[index].is_rug)
}

// The unmarked solid pieces that have to go in ahead of a marked one.
pub fn Schedule.ahead_of_marks(self, plan: Plan) -> List<Size> {
  if @ignores_marks { return [] }
  solids = @solids(plan)
  last_marked = solids.find_last_where(index => plan.pieces[index].goes_first) else return []
  solids[..last_marked].filter(index => not plan.pieces[index].goes_first)
}

pub type MovingDay = no_door | too_large | checked(Schedule)

// Using all of this takes up to about 15 seconds. The hardest 6 by 5 m room with 15 pieces in
// test/moving_day.py uses three fifths of it, in about seven.
const max_effort = 3_000_000_000

// Whether a piece that's carried whole ends at its place, and meets no wall, ceiling or earlier
// piece.
spec fn does_no_harm(plan: Plan, step: Step, earlier: [Size]) -> Bool {
  :whole(route) = step.method else return true
  (some(piece), some(some(place))) =
    (plan.pieces.get(step.piece), plan.layout.get(step.piece)) else return false
  door = plan.room.doors.first() else return false
  route.ends_upright_at(final_pose(piece, place))
    and route.has_headroom(piece, door.height, plan.ceiling)
    and every barrier: Barrier {
      if is_in_the_way(plan, earlier, plan.room.doorway(0).edge, barrier) {
        route.stays_clear_of(piece, barrier)
      }
    }
}

pub fn check(plan: Plan, allowed_effort: Int = max_effort) -> MovingDay {
  claim (result is :no_door) == plan.room.doors.is_empty()
  claim if result is :checked(Schedule { steps, .. }) {
    every i, step in steps { does_no_harm(plan, step, pieces_of(steps[..i])) }
  }

  // Once the usual order is found, marks can neither take the answer away nor change what's stuck.
  claim every schedule(_, _) returned usual {
    result is :checked(found)
      and found.stuck == usual.stuck
      and found.deadlocked == usual.deadlocked
  }

  if plan.room.doors.is_empty() { return :no_door }

  // Marks have an allowance of their own, so that they don't use up what the usual order needs.
  var effort = Effort { left: allowed_effort }, effort_for_marks = Effort { left: allowed_effort }
  usual = schedule(plan, edit effort) catch _ { return :too_large }
  found = with_marks(plan, usual, edit effort_for_marks) catch _ {
    Schedule { ..usual, ignores_marks: true }
  }

  for position in 0..found.steps.size {
    if not can_follow(plan, found.steps, position) { panic("a route that was found isn't safe") }
  }

  :checked(found)
}

// Whether a step can be taken once those before it have been.
fn can_follow(plan: Plan, steps: [Step], position: Size) -> Bool {
  claim if result {
    does_no_harm(plan, steps[position], pieces_of(steps[..position]))
  }

  Step { piece, method } = steps[position]
  :whole(route) = method else return true
  course = Course(plan, pieces_of(steps[..position]))
  route.is_safe(course, plan.pieces[piece], plan.layout[piece] else return false)
}

pub fn pieces_of(steps: [Step]) -> List<Size> { steps.map(step => step.piece) }

// The schedule as it would be with nothing marked to go in first.
fn schedule(plan: Plan, edit effort: Effort) -> Schedule {
  var rugs = List<Step>(), whole = List<Size>(), in_parts = List<Step>()
  var stuck = List<(Size, Reason)>()
  for index, piece in plan.pieces {
    if plan.layout[index] is none { continue }
    if piece.is_rug {
      rugs.push(Step { piece: index, method: :rolled_up })
    } else if why_stuck(plan, index, edit effort) is some(reason) {
      stuck.push((index, reason))
    } else if piece.comes_apart {
      in_parts.push(Step { piece: index, method: :in_parts })
    } else {
      whole.push(index)
    }
  }

  (carried, deadlocked) = order(plan, whole, edit effort)
  Schedule { steps: rugs + carried + in_parts, stuck, deadlocked }
}

// Brings the marked pieces forward, as far as still lets everything in. What's stuck stays stuck.
fn with_marks(plan: Plan, take usual: Schedule, edit effort: Effort) -> Schedule {
  solids = usual.solids(plan)
  if not solids.any(index => plan.pieces[index].goes_first) { return usual }

  // The marked pieces are ordered as if they were the only furniture, so those that come apart
  // follow those that are carried whole. Any that block each other count in finding that order, as
  // they do in the usual one, but are then dropped since they never arrive.
  marked = (solids + usual.deadlocked).filter(index => plan.pieces[index].goes_first).sorted()
  (alone, _) = order(plan, marked.filter(index => not plan.pieces[index].comes_apart), edit effort)
  marked_whole = pieces_of(alone).filter(index => solids.has(index))
  marked_in_parts = marked.filter(index => plan.pieces[index].comes_apart)

  // The rest follow in their usual order. This gives way only where it would shut a piece out.
  unmarked = solids.filter(index => not plan.pieces[index].goes_first)
  (steps, shut_out) = order(plan, marked_whole + marked_in_parts + unmarked, edit effort)
  if not shut_out.is_empty() { panic("these pieces all get in, in the usual order") }
  Schedule { ..usual, steps: usual.steps.filter(step => step.method is :rolled_up) + steps }
}

fn route_for(plan: Plan, index: Size, course: Course, edit effort: Effort) -> Route? {
  place = plan.layout[index] else panic("a piece that's left out isn't carried")
  find_route(course, plan.pieces[index], place, edit effort)
}

// Why a solid piece can't reach its place even in the empty room.
fn why_stuck(plan: Plan, index: Size, edit effort: Effort) -> Reason? {
  piece = plan.pieces[index]
  if piece.comes_apart {
    return if fits_under(piece.height, plan.ceiling) { none } else { :ceiling }
  }

  course = Course(plan, [])
  if not Posture.all.any(
    each => each.load(piece) is some(load) and load.fits_through(course.door)
  ) {
    return :doorway
  }

  if route_for(plan, index, course, edit effort) is not none { return none }

  // The ceiling is blamed if the piece gets in without it, and the hall if it does without both.
  no_ceiling = Course { ..course, ceiling: none }
  if course.ceiling is not none and route_for(plan, index, no_ceiling, edit effort) is not none {
    return :ceiling
  }

  no_limits = Course { ..no_ceiling, door: Door { ..course.door, hall: none } }
  if course.door.hall is not none and route_for(plan, index, no_limits, edit effort) is not none {
    return :hall
  }

  :walls
}

// Works backward from the last piece in, so the order that's given is kept if it works. Returns the
// steps, and the pieces that block each other.
fn order(plan: Plan, take remaining: List<Size>, edit effort: Effort) -> (List<Step>, List<Size>) {
  var steps = List<Step>()
  while last_in(plan, remaining, edit effort) is some(step) {
    remaining.retain(index => index != step.piece)
    steps.insert(0, step)
  }

  // Those that remain will never be there, so the others may have an easier way.
  if not remaining.is_empty() {
    pieces = pieces_of(steps)
    for position, piece in pieces {
      route = route_for(plan, piece, Course(plan, pieces[..position]), edit effort)
      steps[position].method = :whole(route else panic("taking pieces away closes no route"))
    }
  }

  (steps, remaining)
}

// The latest of these pieces that can get in with all the rest in place.
fn last_in(plan: Plan, pieces: [Size], edit effort: Effort) -> Step? {
  for piece in reverse pieces {
    // Only `with_marks` asks about a piece that comes apart, since `schedule` puts those last. It
    // needs no way in, but once it's built, the pieces after it have to get around it.
    if plan.pieces[piece].comes_apart { return Step { piece, method: :in_parts } }
    course = Course(plan, pieces.filter(other => other != piece))
    if route_for(plan, piece, course, edit effort) is some(route) {
      return Step { piece, method: :whole(route) }
    }
  }

  none
}
