// The arrangements of a plan, each with its survey, to be set side by side.
import parallel
import ./geometry { Spot }
import ./moving_day { MovingDay }
import ./plan { Plan }
import ./survey { Item, Survey }

// `plan` has this arrangement as its layout.
pub data Entry { name: Text, plan: Plan, survey: Survey, walkable_percent: Int?, day: MovingDay }

fn Entry.new(name: Str, plan: Plan, day: MovingDay) -> Entry {
  survey = Survey(plan)
  Entry { name, plan, walkable_percent: walkable_percent(plan, survey), survey, day }
}

// The part of an entry that's worth keeping. Its survey is large, and quick to make again.
pub data Answer { plan: Plan, day: MovingDay }

pub fn Entry.answer(self) -> Answer { Answer { plan: @plan, day: @day } }

// Checking takes seconds, so an earlier answer is used if nothing that it rests on differs.
fn day_for(plan: Plan, earlier: [Answer]) -> MovingDay {
  same = earlier.first_where(
    answer => answer.plan.layout == plan.layout
      and answer.plan.pieces == plan.pieces
      and answer.plan.room == plan.room
      and answer.plan.ceiling == plan.ceiling
  )
  same?.day else moving_day.check(plan)
}

// The layout that's being worked on comes first, and then each saved one.
pub fn entries(plan: Plan, earlier: [Answer] = []) -> List<Entry> {
  claim result.size == plan.saved.size + 1 and result[0].plan.layout == plan.layout
  claim every i, each in plan.saved {
    result[i + 1].name == each.name and result[i + 1].plan.layout == each.layout
  }

  // Only --print gets several cores here. A key is handled on one.
  days = parallel.filled_by(plan.saved.size + 1, row => {
    var shown = copy plan
    if row > 0 { shown.open_arrangement(row - 1) }
    day_for(shown, earlier)
  })

  var found: List<Entry> = [Entry("(now)", plan, days[0])], opened = copy plan
  for index, arrangement in plan.saved {
    opened.open_arrangement(index)
    found.push(Entry(arrangement.name, opened, days[index + 1]))
  }

  found
}

const samples_across = 100

// Estimates how much of the floor is shaded, from evenly spread samples.
fn walkable_percent(plan: Plan, survey: Survey) -> Int? {
  reach = try survey.reach
  bounds = plan.room.outline.bounds()
  var floor = 0, walkable = 0
  for row in 0..samples_across {
    for column in 0..samples_across {
      spot = Spot {
        x: 2 * bounds.left + (2 * column + 1) * bounds.width() / samples_across,
        y: 2 * bounds.top + (2 * row + 1) * bounds.height() / samples_across,
      }

      if not plan.room.outline.contains(spot) { continue }
      floor += 1
      if reach.covers(spot) { walkable += 1 }
    }
  }

  (100 * walkable).checked_div(floor)
}

pub const headings: [Str; 7] = [
  "Arrangement", "Walkable", "Cut off", "Doors blocked", "Pieces blocked", "Left out", "Stuck",
]

pub const not_checked = "not checked"

// One text for each of the headings.
pub fn Entry.figures(self) -> List<Text> {
  cut_off = Set.of(@survey.walks.filter_map(((goal, outcome)) => if outcome is :cut_off(_) {
    goal.item
  } else {
    none
  }))

  blocked: Set<Item> = Set.of(@survey.blockages.map(problem => problem.victim()))
  [
    @name,
    if @walkable_percent is some(percent) { "{percent}%" } else { "-" },
    if @survey.reach is none { "-" } else { "{cut_off.size}" },
    "{blocked.count(item => item is :door(_))}",
    "{blocked.count(item => item is :piece(_))}",
    "{@plan.layout.count(place => place is none)}",
    match @day {
      :no_door => "-"
      :too_large => not_checked
      :checked(schedule) => "{schedule.stuck_count()}"
    },
  ]
}
