// What an arrangement blocks: doors, working space, and the ways to pieces and closets.
part proofs/survey

import ./approach { leads_to, path_to }
import ./blockers { blocks_door, blocks_side, blocks_space, door_blockers, space_blockers }
import ./furniture { Piece, Placement, Side }
import ./geometry { Face, Spot }
import ./layout { Obstruction }
import ./pinch { Pinch, PinchFinder }
import ./plan { Plan }
import ./reach { Reach }
import ./site { Owner, Site }

pub type Item = piece(Size) | door(Size)

// Something that a person has to get to, by any one of its faces. A door has no `sides`.
pub data Goal { item: Item, sides: List<Side>, faces: List<Face> }

pub type Outcome = reached(List<Spot>) | cut_off(Pinch)

pub type Problem =
  | door_blocked(door: Size, by: Size)
  | space_blocked(piece: Size, side: Side, by: Obstruction)
  | cut_off(Goal, Pinch)

// A room with no door has no `reach`, and no walks are tried in it.
pub data Survey { reach: Reach?, walks: List<(Goal, Outcome)>, blockages: List<Problem> }

// Whether there's a walk to the item, and none of its walks is cut off.
pub spec fn Survey.reaches(self, item: Item) -> Bool {
  any (goal, _) in @walks { goal.item == item }
    and every (goal, outcome) in @walks { goal.item != item or outcome is :reached(_) }
}

// Whether the survey holds a path of this width from the way in to the face.
pub spec fn Survey.has_path_to(self, site: Site, width: Int, face: Face) -> Bool {
  any (_, outcome) in @walks {
    outcome is :reached(path) and leads_to(site, width, face, path)
  }
}

// This doesn't use `side_groups`, so that a slip in that can't hide a side from both.
pub spec fn Survey.has_paths_to_use(
  self,
  site: Site,
  width: Int,
  piece: Piece,
  place: Placement,
) -> Bool {
  front = @has_path_to(site, width, piece.face(place, :front))
  left = @has_path_to(site, width, piece.face(place, :left))
  back = @has_path_to(site, width, piece.face(place, :back))
  right = @has_path_to(site, width, piece.face(place, :right))
  match piece.access {
    :front => front
    :either_side => left or right
    :both_sides => left and right
    :anywhere => front or left or back or right
    :not_used => false
  }
}

// For drawing a room with no findings on it.
pub fn Survey.blank() -> Survey { Survey { reach: none, walks: [], blockages: [] } }

pub fn Survey.new(plan: Plan) -> Survey {
  claim every i, piece in plan.pieces {
    if result.reaches(:piece(i)) {
      plan.layout[i] is some(place)
        and result.has_paths_to_use(Site(plan), plan.walker, piece, place)
    }
  }

  claim every i in 0..plan.room.doors.size {
    if result.reaches(:door(i)) {
      result.has_path_to(Site(plan), plan.walker, plan.room.doorway(i))
    }
  }

  claim every (goal, outcome) in result.walks {
    if outcome is :reached(path) {
      plan.room.doors.size > 0
        and any face in goal.faces { leads_to(Site(plan), plan.walker, face, path) }
    }
  }

  claim every door in 0..plan.room.doors.size {
    every piece: Size {
      result.blockages.has(:door_blocked(door, piece))
        == blocks_door(plan, piece, plan.room.doorway(door).ahead(1), plan.room.sweeps(door))
    }
  }

  claim every problem: Problem {
    if problem is :space_blocked(piece, side, culprit) {
      result.blockages.has(problem) == blocks_side(plan, culprit, piece, side)
    }
  }

  claim plan.room.doors.is_empty() or result.walks.map(walk => walk.0) == goals(plan)

  blockages = blocked_doors(plan) + blocked_spaces(plan)
  if plan.room.doors.is_empty() { return Survey { reach: none, walks: [], blockages } }

  (reach, wanted) = (Reach(Site(plan), plan.walker), goals(plan))
  var finder = PinchFinder(reach.site), walks = List<(Goal, Outcome)>()
  for done, goal in wanted {
    invariant walks.size == done and every i in 0..done { walks[i].0 == wanted[i] }

    if path_to_any(reach, goal.faces) is some(path) {
      walks.push((goal, :reached(path)))
    } else {
      walks.push((goal, :cut_off(finder.find(owner(plan, goal.item), goal.faces, plan.walker))))
    }
  }

  survey = Survey { reach, walks, blockages }
  prove every i, piece in plan.pieces {
    if survey.reaches(:piece(i)) {
      plan.layout[i] is some(place)
        and survey.has_paths_to_use(Site(plan), plan.walker, piece, place)
    }
  } by {
    prove is_used(plan, :piece(i))
    if plan.layout[i] is some(place) {
      reached_piece_has_paths(survey, wanted, Site(plan), plan.walker, i, piece, place)
    }
  }

  prove every i in 0..plan.room.doors.size {
    if survey.reaches(:door(i)) {
      survey.has_path_to(Site(plan), plan.walker, plan.room.doorway(i))
    }
  }

  survey
}

fn path_to_any(reach: Reach, faces: [Face]) -> List<Spot>? {
  claim if result is some(path) {
    any face in faces { leads_to(reach.site, reach.width, face, path) }
  }

  for face in faces {
    if path_to(reach, face) is some(path) { return path }
  }

  none
}

pub fn Survey.problems(self) -> List<Problem> {
  claim every problem in @blockages { result.has(problem) }
  claim every (goal, outcome) in @walks {
    if outcome is :cut_off(pinch) { result.has(:cut_off(goal, pinch)) }
  }

  @blockages + @walks.filter_map(((goal, outcome)) => if outcome is :cut_off(pinch) {
    Problem.cut_off(goal, pinch)
  } else {
    none
  })
}

fn owner(plan: Plan, item: Item) -> Owner {
  match item {
    :piece(index) => :piece(index)
    :door(index) => :wall(plan.room.doors[index].wall)
  }
}

// Whether one of the goals is to get to the item by any of just these faces.
spec fn has_goal(found: [Goal], item: Item, faces: [Face]) -> Bool {
  any goal in found { goal.item == item and goal.faces == faces }
}

spec fn has_goals_for(found: [Goal], index: Size, piece: Piece, place: Placement) -> Bool {
  (front, back) = (piece.face(place, :front), piece.face(place, :back))
  (left, right) = (piece.face(place, :left), piece.face(place, :right))
  item: Item = :piece(index)
  match piece.access {
    :front => has_goal(found, item, [front])
    :either_side => has_goal(found, item, [left, right])
    :both_sides => has_goal(found, item, [left]) and has_goal(found, item, [right])
    :anywhere => has_goal(found, item, [front, left, back, right])
    :not_used => true
  }
}

spec fn is_used(plan: Plan, item: Item) -> Bool {
  match item {
    :piece(i) => i < plan.pieces.size
      and plan.layout[i] is not none
      and not plan.pieces[i].is_rug
      and plan.pieces[i].access != :not_used
    :door(i) => i < plan.room.doors.size
  }
}

fn goals(plan: Plan) -> List<Goal> {
  claim every i, piece in plan.pieces {
    if plan.layout[i] is some(place) and not piece.is_rug { has_goals_for(result, i, piece, place) }
  }

  claim every i in 0..plan.room.doors.size { has_goal(result, :door(i), [plan.room.doorway(i)]) }
  claim every goal in result { is_used(plan, goal.item) }

  var found = List<Goal>()
  for index, piece in plan.pieces {
    place = plan.layout[index] else continue
    if piece.is_rug { continue }
    for sides in piece.access.side_groups() {
      found.push(Goal {
        item: :piece(index),
        sides,
        faces: sides.map(side => piece.face(place, side)),
      })
    }
  }

  for index in 0..plan.room.doors.size {
    found.push(Goal { item: :door(index), sides: [], faces: [plan.room.doorway(index)] })
  }

  found
}

fn blocked_doors(plan: Plan) -> List<Problem> {
  claim every problem in result {
    problem is :door_blocked(door, _) and door < plan.room.doors.size
  }

  claim every door in 0..plan.room.doors.size {
    every piece: Size {
      result.has(:door_blocked(door, piece))
        == blocks_door(plan, piece, plan.room.doorway(door).ahead(1), plan.room.sweeps(door))
    }
  }

  var problems = List<Problem>()
  for door in 0..plan.room.doors.size {
    invariant every problem in problems { problem is :door_blocked(each, _) and each < door }
    invariant every each in 0..door {
      every piece: Size {
        problems.has(:door_blocked(each, piece))
          == blocks_door(plan, piece, plan.room.doorway(each).ahead(1), plan.room.sweeps(each))
      }
    }

    problems += door_blockers(plan, door).map(piece => Problem.door_blocked(door, piece))
  }

  problems
}

fn blocked_sides(plan: Plan, index: Size) -> List<Problem> {
  require index < plan.pieces.size
  claim every problem: Problem {
    result.has(problem)
      == (problem is :space_blocked(i, side, culprit)
        and i == index
        and blocks_side(plan, culprit, index, side))
  }

  place = plan.layout[index] else return []
  var problems = List<Problem>()
  areas = plan.pieces[index].working_areas(place)
  for done, (side, area) in areas {
    invariant every problem in problems {
      problem is :space_blocked(i, each, culprit)
        and i == index
        and blocks_side(plan, culprit, index, each)
    }

    invariant every k in 0..done {
      every culprit: Obstruction {
        if blocks_space(plan, culprit, areas[k].1) {
          problems.has(:space_blocked(index, areas[k].0, culprit))
        }
      }
    }

    problems += space_blockers(plan, area)
      .map(culprit => Problem.space_blocked(index, side, culprit))
  }

  problems
}

fn blocked_spaces(plan: Plan) -> List<Problem> {
  claim every problem: Problem {
    result.has(problem)
      == (problem is :space_blocked(i, side, culprit) and blocks_side(plan, culprit, i, side))
  }

  var problems = List<Problem>()
  for index in 0..plan.pieces.size {
    invariant every problem: Problem {
      problems.has(problem)
        == (problem is :space_blocked(i, side, culprit)
          and i < index
          and blocks_side(plan, culprit, i, side))
    }

    problems += blocked_sides(plan, index)
  }

  problems
}

// The door or the piece that suffers from the problem.
pub fn Problem.victim(self) -> Item {
  match self {
    :door_blocked(door, _) => :door(door)
    :space_blocked(piece, _, _) => :piece(piece)
    :cut_off(goal, _) => goal.item
  }
}

pub fn Problem.is_caused_by(self, piece: Size) -> Bool {
  match self {
    :door_blocked(_, culprit) => culprit == piece
    :space_blocked(_, _, culprit) => culprit == :piece(piece)
    :cut_off(_, :between(first, second, _)) => first == :piece(piece) or second == :piece(piece)
    :cut_off(_, :crowded(culprit, _) | :doorway_crowded(culprit, _)) => culprit == :piece(piece)
  }
}

// `placed` is for something that nobody tries to walk to, such as a rug.
pub table Status | title: Str  | is_bad: Bool {
  reachable      | "reachable" | false
  placed         | "placed"    | false
  left_out       | "left out"  | false
  blocked        | "blocked"   | true
  cut_off        | "cut off"   | true
}

pub fn Survey.status(self, plan: Plan, item: Item) -> Status {
  claim if result is :reachable { @reaches(item) }

  // What's in the room is marked as bad just if it has a problem.
  claim result is :left_out
    or result.is_bad
      == (any problem in @blockages { problem.victim() == item }
        or any (goal, outcome) in @walks { goal.item == item and outcome is :cut_off(_) })
  claim (result is :left_out) == (item is :piece(index) and plan.layout[index] is none)

  if item is :piece(index) and plan.layout[index] is none { return :left_out }
  if @walks.any(((goal, outcome)) => goal.item == item and outcome is :cut_off(_)) {
    return :cut_off
  }

  if @blockages.any(problem => problem.victim() == item) { return :blocked }
  if @walks.any(((goal, _)) => goal.item == item) { :reachable } else { :placed }
}
