import random
import ./blame
import ./furniture { Piece, Placement, WorkingSpace }
import ./geometry { Direction }
import ./model { Model }
import ./room { Door }
import ./samples { at, box, drawn_plan, empty_room, entrance, furnished }
import ./wording { Finding }

const closet = Door { name: "Closet", wall: 2, offset: 0, width: 100, swing: :away }
const dresser = Piece { name: "Dresser", width: 100, depth: 50, space: WorkingSpace { front: 70 } }
const plant = Piece { name: "Plant", width: 20, depth: 20, access: :not_used }

fn sentences(plan: Plan) -> List<Text> {
  wording.findings(plan, Survey(plan)).map(finding => finding.text)
}

fn findings(items: [(Piece, Placement)]) -> List<Text> {
  plan = furnished(empty_room(doors: [entrance, closet]), items)
  sentences(plan)
}

test "a piece blocks a door by standing in its swing or against its opening" {
  expect findings([(plant, at(5, 79))]) == ["Plant blocks Door."]
  expect findings([(plant, at(90, 280))]) == ["Plant blocks Closet."]
  expect findings([(plant, each(at(5, 80), at(100, 280)))]).is_empty()
}

test "drawers are blocked by a piece or a wall" {
  expect findings([(dresser, at(200, 0)), (plant, at(290, 119))])
    == ["Dresser needs 70 cm at its front, but Plant is in the way."]
  expect findings([(dresser, at(200, 181))])
    == ["Dresser needs 70 cm at its front, but a wall is in the way."]
  expect findings([(dresser, at(200, 0)), (plant, at(290, 120))]).is_empty()
}

test "two pieces may share working space" {
  expect findings([(dresser, at(200, 0)), (dresser, at(200, 120, :up))]).is_empty()
}

test "a rug blocks nothing" {
  rug = Piece { ..box("Rug", 400, 300), is_rug: true }
  expect findings([(dresser, at(200, 0)), (rug, at(0, 0))]).is_empty()
}

test "a closet can be cut off" {
  screen = Piece { ..box("Screen", 350, 5), access: :not_used }
  expect findings([(screen, at(0, 150))])
    == ["Closet is cut off: only 50 cm between Screen and wall 2."]
}

test "what one pinch cuts off is told in one sentence" {
  screen = Piece { ..box("Screen", 350, 5), access: :front }
  expect findings([(screen, at(0, 100)), (box("Desk", 100, 50), at(200, 250, :up))])
    == ["Screen, Desk and Closet are cut off: only 50 cm between Screen and wall 2."]
}

test "a bed for two needs both of its sides" {
  bed = Piece { ..box("Bed", 140, 200), access: :both_sides }
  expect findings([(bed, at(215, 0))])
    == ["Bed's right side is cut off: only 45 cm between Bed and wall 2."]
  expect findings([(Piece { ..bed, access: :either_side }, at(215, 0))]).is_empty()
}

test "only the usable side counts" {
  desk = box("Desk", 100, 50)
  expect findings([(desk, at(200, 0, :up))]) == ["Desk is cut off: no gap between Desk and wall 1."]
  expect findings([(Piece { ..desk, access: :anywhere }, at(200, 0, :up))]).is_empty()
}

test "a doorway that's too narrow is pointed out, even in an empty room" {
  var plan = empty_room()
  plan.walker = 81
  expect sentences(plan) == ["Door is cut off: the doorway is only 80 cm wide."]
}

test "each piece has a status" {
  var plan = furnished(empty_room(), [
    (dresser, at(200, 0)),
    (dresser, at(200, 181)),
    (dresser, at(300, 0, :up)),
    (plant, at(0, 280)),
  ])
  plan.add_piece(dresser)
  statuses = List.filled_by(5, index => Survey(plan).status(plan, :piece(index)))
  expect statuses == [:reachable, :blocked, :cut_off, :placed, :left_out]
}

test "nothing is reachable in a room with no door" {
  plan = furnished(empty_room(doors: []), [(dresser, at(200, 0))])
  expect Survey(plan).status(plan, :piece(0)) == :placed
}

test "the way to a closet around the corner of an L can be cut off" {
  start = empty_room("r 400, d 150, l 250, d 250, l 150", [entrance, Door { ..closet, wall: 4 }])
  (gap, expected) =
    each((60, List<Text>()), (59, ["Closet is cut off: only 59 cm between Screen and wall 4."]))
  screen = Piece { ..box("Screen", 150 - gap, 5), access: :not_used }
  expect sentences(furnished(start, [(screen, at(0, 200))])) == expected
}

// This is none for something that nobody has to walk to.
fn model_can_use(model: Model, floor: Set<Spot>, item: Item) -> Bool? {
  width = model.plan.walker
  :piece(index) = item else {
    :door(door) = item else panic("an item is a piece or a door")
    return model.gets_to(floor, width, [model.doorway(door)])
  }

  if model.plan.pieces[index].is_rug or model.plan.layout[index] is none { return none }
  [front, left, back, right] = Side.all.map(side => model.gets_to(floor, width, [
    model.side(index, side),
  ])) else panic("a piece has four sides")
  match model.plan.pieces[index].access {
    :front => front
    :either_side => left or right
    :both_sides => left and right
    :anywhere => front or left or back or right
    :not_used => none
  }
}

test "it calls the same pieces and closets reachable or cut off as a slow model" (seed: u64) {
  plan = drawn_plan(seed)
  (survey, model) = (Survey(plan), Model(plan))
  floor = model.walkable(plan.walker)
  pieces = List.filled_by(plan.pieces.size, i => Item.piece(i))
  for item in pieces + List.filled_by(plan.room.doors.size, i => Item.door(i)) {
    status = survey.status(plan, item)
    is_blocked = survey.blockages.any(problem => problem.victim() == item)
    match model_can_use(model, floor, item) {
      some(true) => expect status == if is_blocked { :blocked } else { :reachable }
      some(false) => expect status == :cut_off
      none => expect status is :placed | :left_out | :blocked
    }
  }
}

// What's wrong with each pinch that the survey names, according to the slow model.
fn wrong_pinches(plan: Plan) -> List<Text> {
  model = Model(plan)
  Survey(plan).walks.filter_map(((goal, outcome)) => {
    :cut_off(pinch) = outcome else return none
    fronts = match goal.item {
      :piece(index) => goal.sides.map(side => model.side(index, side))
      :door(index) => [model.doorway(index)]
    }

    "{goal.item}, {pinch}: {try blame.fault(model, fronts, pinch)}"
  })
}

test "each pinch is truly named and measured, and is the narrowest on the best way" (seed: u64) {
  expect wrong_pinches(drawn_plan(seed)) == []
}

test "pinches are right in larger rooms too, where a gap's mouth is many steps long" {
  set_time_limit(120s)
  expect wrong_pinches(drawn_plan(u64(each(0..20)), scale: 3)) == []
}

const once_wrong: List<u64> = [
  5, 8, 9, 19, 28, 77, 82, 96, 122, 166, 298, 471, 671, 733, 802, 1656, 3039, 3749, 4190, 12378,
  13690, 15569, 18707, 18992, 26856, 40073, 60927, 65453, 69650, 71222, 85315, 103154,
  17900546197556799213, 16106742106312776191,
]

test "the drawn plans that once had a wrong pinch" {
  expect wrong_pinches(drawn_plan(each(once_wrong))) == []
}

test "a doorway of exactly the person's width isn't blamed for a piece that faces it" {
  start = empty_room("40 x 40", [Door { ..entrance, wall: 3, offset: 4, width: 7, swing: :away }])
  var plan = furnished(start, [(box("Chest", 8, 9), at(3, 0, :left))])
  plan.walker = 7
  expect sentences(plan) == [
    "Chest is cut off: wall 4 leaves no room to stand there.",
    "Door is cut off: only 3 cm between Chest and wall 4.",
  ]
  expect wrong_pinches(plan) == []
}

test "a piece that faces a wall is told so, whatever stands next to it" {
  chest = Piece { ..box("Chest", 50, 50), access: :not_used }
  expect findings([(box("Desk", 100, 50), at(200, 0, :up)), (chest, at(150, 0))])
    == ["Desk is cut off: no gap between Desk and wall 1."]
}

test "a thin screen over the door is blamed, in any wall" {
  (wall, place) =
    each((0, at(10, 0)), (1, at(399, 10, :left)), (2, at(10, 299)), (3, at(0, 10, :left)))
  screen = Piece { ..box("Screen", 100, 1), access: :not_used }
  start = empty_room(doors: [Door { ..entrance, wall }])
  expect sentences(furnished(start, [(screen, place), (box("Desk", 100, 50), at(200, 100))])) == [
    "Screen blocks Door.",
    "Desk and Door are cut off: no gap between Screen and wall {wall + 1}.",
  ]
}

test "a wall just outside the door is blamed if it leaves no room in the doorway" {
  slotted = "r 100, d 150, r 29, u 150, r 271, d 300, l 400"
  expect sentences(empty_room(slotted, [Door { ..entrance, wall: 3 }]))
    == ["Door is cut off: wall 2 leaves no room to stand in the doorway."]
}

test "a wall that slants past the outside of the door is blamed too" {
  notched = "l 200, u 200, r 400, d 400, l 400, u 154, r 200 u 46"
  expect sentences(empty_room(notched, [Door { ..entrance, offset: 50 }]))
    == ["Door is cut off: wall 7 leaves no room to stand in the doorway."]
}

test "a small side isn't called crowded if the person would have room there" {
  // Someone 60 wide can reach around the bench to the lamp, though someone 45 wide can't.
  bench = Piece { ..box("Bench", 60, 10), access: :not_used }
  screen = Piece { ..box("Screen", 345, 5), access: :not_used }
  items = [(box("Lamp", 20, 20), at(200, 280, :up)), (bench, at(145, 270))]
  expect findings(items).is_empty()
  expect findings(items + [(screen, at(0, 100))])
    == ["Lamp and Closet are cut off: only 55 cm between Screen and wall 2."]
}

fn name_of(owner: Owner) -> Text {
  match owner {
    :piece(index) => "Piece {index}"
    :wall(index) => "wall {index + 1}"
  }
}

test "each sentence names what suffers, and what's in the way" (seed: u64) {
  plan = drawn_plan(seed)
  for Finding { text, problems } in wording.findings(plan, Survey(plan)) {
    for problem in problems {
      match problem {
        :door_blocked(door, piece) => expect text == "Piece {piece} blocks Door {door}."
        :space_blocked(piece, _, culprit) => {
          name = if culprit is :piece(other) { "Piece {other}" } else { "a wall" }
          expect text.starts_with("Piece {piece} needs ")
          expect text.ends_with(", but {name} is in the way.")
        }
        :cut_off(goal, pinch) => {
          (subjects, reason) = text.cut_text(" cut off: ")
          expect subjects.contains(match goal.item {
            :piece(index) => "Piece {index}"
            :door(index) => "Door {index}"
          })

          expect reason == expected_reason(pinch)
        }
      }
    }
  }
}

fn expected_reason(pinch: Pinch) -> Text {
  match pinch {
    :between(first, second, gap) => {
      if first == second { return "the doorway is only {gap.width} cm wide." }
      size = if gap.width == 0 { "no gap" } else { "only {gap.width} cm" }
      "{size} between {name_of(first)} and {name_of(second)}."
    }
    :crowded(culprit, _) => "{name_of(culprit)} leaves no room to stand there."
    :doorway_crowded(culprit, _) => "{name_of(culprit)} leaves no room to stand in the doorway."
  }
}

// The way in opens from a notch, whose far wall is close to the door and may be at any angle.
fn notched_plan(seed: u64) -> Plan {
  var rng = random.new(seed)
  (length, mouth, tip) = (rng.between(12, 18), rng.between(1, 8), rng.between(0, 8))
  far_wall = if mouth == tip {
    ""
  } else if mouth > tip {
    " u {mouth - tip}"
  } else {
    " d {tip - mouth}"
  }

  end_wall = if tip == 0 { "" } else { " u {tip}," }
  walls = "l {length}, u 10, r 24, d 22, l 24, u {12 - mouth}, r {length}{far_wall},{end_wall}"
  width = rng.between(3, 12)
  var plan = empty_room(walls, [Door { ..entrance, offset: rng.between(0, length - width), width }])
  plan.walker = rng.between(2, 12)
  for _ in 0..rng.below(3) {
    piece = box("Box", rng.between(1, 8), rng.between(1, 4))
    place = at(rng.below(20), rng.below(10), Direction.all[rng.below(4)])
    plan = furnished(plan, [(piece, place)]) catch _ { continue }
  }

  plan
}

// About one in 2,000 of these plans is known to fail, so a long run such as `--for 5m` will find
// one. The search for a pinch is a heuristic, and can name the wrong thing where both a piece and a
// wall outside crowd the doorway. A failure with no piece near the doorway is a new fault.
test "pinches are right when there's a wall just outside the door" (seed: u64) {
  expect wrong_pinches(notched_plan(seed)) == []
}

test "a door that a slanted wall all but touches is told so" {
  expect sentences(notched_plan(445))
    == ["Door is cut off: wall 7 leaves no room to stand in the doorway."]
}
