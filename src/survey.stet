// What an arrangement blocks: doors, working space, and the ways to pieces and closets.
import ./approach { leads_to, path_to }
import ./furniture { Side }
import ./geometry { Face, Spot }
import ./layout { Obstruction }
import ./pinch { Pinch, PinchFinder }
import ./plan { Plan }
import ./reach { Reach }
import ./site { Owner, Site }

pub type Item = piece(Size) | door(Size)

// Something that a person has to get to, by any one of its faces. A door has no `sides`.
pub data Goal { item: Item, sides: List<Side>, faces: List<Face> }

pub type Outcome = reached(List<Spot>) | cut_off(Pinch)

pub type Problem =
  | door_blocked(door: Size, by: Size)
  | space_blocked(piece: Size, side: Side, by: Obstruction)
  | cut_off(Goal, Pinch)

// A room with no door has no `reach`, and no walks are tried in it.
pub data Survey { reach: Reach?, walks: List<(Goal, Outcome)>, blockages: List<Problem> }

pub fn Survey.new(plan: Plan) -> Survey {
  claim every (goal, outcome) in result.walks {
    if outcome is :reached(path) {
      plan.room.doors.size > 0
        and any face in goal.faces { leads_to(Site(plan), plan.walker, face, path) }
    }
  }

  claim plan.room.doors.is_empty() or result.walks.map(walk => walk.0) == goals(plan)

  blockages = blocked_doors(plan) + blocked_spaces(plan)
  if plan.room.doors.is_empty() { return Survey { reach: none, walks: [], blockages } }

  reach = Reach(Site(plan), plan.walker)
  var finder = PinchFinder(reach.site), walks = List<(Goal, Outcome)>()
  for goal in goals(plan) {
    if path_to_any(reach, goal.faces) is some(path) {
      walks.push((goal, :reached(path)))
    } else {
      walks.push((goal, :cut_off(finder.find(owner(plan, goal.item), goal.faces, plan.walker))))
    }
  }

  Survey { reach, walks, blockages }
}

fn path_to_any(reach: Reach, faces: [Face]) -> List<Spot>? {
  claim if result is some(path) {
    any face in faces { leads_to(reach.site, reach.width, face, path) }
  }

  for face in faces {
    if path_to(reach, face) is some(path) { return path }
  }

  none
}

pub fn Survey.problems(self) -> List<Problem> {
  @blockages + @walks.filter_map(((goal, outcome)) => if outcome is :cut_off(pinch) {
    Problem.cut_off(goal, pinch)
  } else {
    none
  })
}

fn owner(plan: Plan, item: Item) -> Owner {
  match item {
    :piece(index) => :piece(index)
    :door(index) => :wall(plan.room.doors[index].wall)
  }
}

fn goals(plan: Plan) -> List<Goal> {
  var found = List<Goal>()
  for index, piece in plan.pieces {
    place = plan.layout[index] else continue
    if piece.is_rug { continue }
    for sides in piece.access.side_groups() {
      found.push(Goal {
        item: :piece(index),
        sides,
        faces: sides.map(side => piece.face(place, side)),
      })
    }
  }

  for index in 0..plan.room.doors.size {
    found.push(Goal { item: :door(index), sides: [], faces: [plan.room.doorway(index)] })
  }

  found
}

// A piece blocks a door by standing in its swing, or right against its opening.
fn blocked_doors(plan: Plan) -> List<Problem> {
  var problems = List<Problem>()
  solids = plan.solids()
  for door in 0..plan.room.doors.size {
    (sill, sweeps) = (plan.room.doorway(door).ahead(1), plan.room.sweeps(door))
    for (piece, footprint) in solids {
      if footprint.overlaps(sill) or sweeps.any(sweep => sweep.hits(footprint)) {
        problems.push(:door_blocked(door, piece))
      }
    }
  }

  problems
}

fn blocked_spaces(plan: Plan) -> List<Problem> {
  var problems = List<Problem>()
  solids = plan.solids()
  for index, piece in plan.pieces {
    place = plan.layout[index] else continue
    for (side, area) in piece.working_areas(place) {
      if not plan.room.outline.holds(area) { problems.push(:space_blocked(index, side, :wall)) }
      for (other, footprint) in solids {
        if footprint.overlaps(area) { problems.push(:space_blocked(index, side, :piece(other))) }
      }
    }
  }

  problems
}

// The door or the piece that suffers from the problem.
pub fn Problem.victim(self) -> Item {
  match self {
    :door_blocked(door, _) => :door(door)
    :space_blocked(piece, _, _) => :piece(piece)
    :cut_off(goal, _) => goal.item
  }
}

pub fn Problem.is_caused_by(self, piece: Size) -> Bool {
  match self {
    :door_blocked(_, culprit) => culprit == piece
    :space_blocked(_, _, culprit) => culprit == :piece(piece)
    :cut_off(_, :between(first, second, _)) => first == :piece(piece) or second == :piece(piece)
    :cut_off(_, :crowded(culprit, _)) => culprit == :piece(piece)
  }
}

// `placed` is for something that nobody tries to walk to, such as a rug.
pub table Status | title: Str  | is_bad: Bool {
  reachable      | "reachable" | false
  placed         | "placed"    | false
  left_out       | "left out"  | false
  blocked        | "blocked"   | true
  cut_off        | "cut off"   | true
}

pub fn Survey.status(self, plan: Plan, item: Item) -> Status {
  claim if result is :reachable {
    any (goal, _) in @walks { goal.item == item }
      and every (goal, outcome) in @walks { goal.item != item or outcome is :reached(_) }
  }

  if item is :piece(index) and plan.layout[index] is none { return :left_out }
  if @walks.any(((goal, outcome)) => goal.item == item and outcome is :cut_off(_)) {
    return :cut_off
  }

  if @blockages.any(problem => problem.victim() == item) { return :blocked }
  if @walks.any(((goal, _)) => goal.item == item) { :reachable } else { :placed }
}
