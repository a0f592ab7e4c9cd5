// Findings in words, for the screen and for paper.
import ./furniture { Piece, Placement, Side }
import ./layout { Obstruction }
import ./moving_day { MovingDay, Schedule }
import ./pinch { Pinch }
import ./plan { Plan }
import ./site { Owner }
import ./survey { Goal, Item, Problem, Survey }

pub fn item_name(plan: Plan, item: Item) -> Text {
  match item {
    :piece(index) => plan.pieces[index].name
    :door(index) => plan.room.doors[index].name
  }
}

pub fn obstruction_name(plan: Plan, obstruction: Obstruction) -> Text {
  match obstruction {
    :wall => "a wall"
    :piece(index) => plan.pieces[index].name
  }
}

fn owner_name(plan: Plan, owner: Owner) -> Text {
  match owner {
    :wall(index) => "wall {index + 1}"
    :piece(index) => plan.pieces[index].name
  }
}

table side_name(side: Side) -> Str {
  :front => "front"
  :left  => "left side"
  :back  => "back"
  :right => "right side"
}

// One sentence, and the problems that it tells of.
pub data Finding { text: Text, problems: List<Problem> }

// Everything that one pinch cuts off shares a sentence.
pub fn findings(plan: Plan, survey: Survey) -> List<Finding> {
  claim every problem in survey.problems() {
    any finding in result { finding.problems.has(problem) }
  }

  groups = survey.problems().group_by(problem => if problem is :cut_off(_, pinch) {
    describe_pinch(plan, pinch)
  } else {
    describe(plan, [problem])
  })

  groups.map((_, problems) => Finding { text: describe(plan, problems), problems })
}

fn describe(plan: Plan, group: [Problem]) -> Text {
  match group[0] {
    :door_blocked(door, piece) => "{plan.pieces[piece].name} blocks {plan.room.doors[door].name}."
    :space_blocked(index, side, culprit) => {
      piece = plan.pieces[index]
      needs = "{piece.name} needs {plan.unit.show(piece.space.at(side))} at its {side_name(side)}"
      "{needs}, but {obstruction_name(plan, culprit)} is in the way."
    }
    :cut_off(_, pinch) => {
      names = group.filter_map(each => if each is :cut_off(goal, _) {
        goal_name(plan, goal)
      } else {
        none
      })

      "{subject(names)} cut off: {describe_pinch(plan, pinch)}."
    }
  }
}

fn subject(names: [Text]) -> Text {
  last = names.size - 1
  if last == 0 { "{names[0]} is" } else { "{names[..last].join(", ")} and {names[last]} are" }
}

fn goal_name(plan: Plan, goal: Goal) -> Text {
  name = item_name(plan, goal.item)
  if goal.sides is [side] and side != :front { "{name}'s {side_name(side)}" } else { name }
}

fn describe_pinch(plan: Plan, pinch: Pinch) -> Text {
  match pinch {
    :between(first, second, gap) if first == second =>
      "the doorway is only {plan.unit.show(gap.width)} wide"
    :between(first, second, gap) => {
      size = if gap.width == 0 { "no gap" } else { "only {plan.unit.show(gap.width)}" }
      "{size} between {owner_name(plan, first)} and {owner_name(plan, second)}"
    }
    :crowded(owner, _) => "{owner_name(plan, owner)} leaves no room to stand there"
    :doorway_crowded(owner, _) => "{owner_name(plan, owner)} leaves no room to stand in the doorway"
  }
}

pub fn describe_size(plan: Plan, piece: Piece) -> Text {
  "{plan.unit.number(piece.width)} × {plan.unit.show(piece.depth)}"
}

// A lifted piece may hang over the edge of the plan, and then its position is negative.
pub fn describe_place(plan: Plan, place: Placement) -> Text {
  (x, y) = (plan.unit.number(place.corner.x), plan.unit.number(place.corner.y))
  "{x} from left, {y} from top, facing {place.facing.name}"
}

// `step` is the position of the step that the line tells of, if any.
pub data MovingLine { text: Text, step: Size? = none }

// A line for each step, in order, and then the remarks.
pub fn moving_list(plan: Plan, day: MovingDay) -> List<MovingLine> {
  schedule = match day {
    :no_door => return [MovingLine { text: "The room has no door, so nothing was checked." }]
    :too_large =>
      return [MovingLine { text: "This arrangement is too large, so it was not checked." }]
    :checked(found) => found
  }

  var lines = List<MovingLine>()
  for position, step in schedule.steps {
    text = "{position + 1}. {plan.pieces[step.piece].name}, {step.method.title()}"
    lines.push(MovingLine { text, step: position })
  }

  lines + remarks(plan, schedule).map(text => MovingLine { text })
}

// Whether the marks had to give way, and what's stuck and why.
fn remarks(plan: Plan, schedule: Schedule) -> List<Text> {
  var lines = List<Text>()
  early = schedule.ahead_of_marks(plan).map(piece => item_name(plan, :piece(piece)))
  if not early.is_empty() {
    lines.push("{subject(early)} brought in early, or a marked piece would block the way.")
  }

  if schedule.ignores_marks {
    lines.push("The marks were too much to work out, so this order ignores them.")
  }

  for (piece, reason) in schedule.stuck {
    lines.push("{plan.pieces[piece].name} is stuck because of the {reason.name}.")
  }

  if not schedule.deadlocked.is_empty() {
    names = schedule.deadlocked.map(piece => item_name(plan, :piece(piece)))
    lines.push("{subject(names)} stuck because they block each other.")
  }

  if schedule.stuck_count() == 0 { lines.push("Nothing is stuck.") }
  lines
}
