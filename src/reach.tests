import ./geometry { Rect }
import ./model { Model }
import ./plan { Plan }
import ./room { Door }
import ./samples { at, box, drawn_plan, empty_room, entrance, furnished }

fn can_reach(plan: Plan, width: Length, x: Int, y: Int) -> Bool {
  Reach(Site(plan), width).way_out(Spot { x: 2 * x, y: 2 * y }) is not none
}

test "a gap of exactly the person's width is enough, and one tick less isn't" {
  gap = each(44, 45)
  plan = furnished(empty_room(), [(box("Shelves", 400 - gap, 30), at(0, 100))])
  expect can_reach(plan, gap, 200, 220) and not can_reach(plan, gap + 1, 200, 220)
}

test "the doorway has to be wide enough too, in any wall" {
  plan = empty_room(doors: [Door { ..entrance, wall: each(0..4) }])
  expect can_reach(plan, 80, 200, 150) and not can_reach(plan, 81, 200, 150)
}

test "a thin mirror across half of the doorway keeps a person out" {
  plan = furnished(empty_room(), [(box("Mirror", 50, 1), at(0, 0))])
  expect can_reach(plan, 50, 200, 150) and not can_reach(plan, 51, 200, 150)
}

test "a gap between two corners is measured along the diagonal" {
  plan =
    furnished(empty_room(), [(box("A", 150, 120), at(0, 180)), (box("B", 220, 140), at(180, 0))])
  expect can_reach(plan, 49, 300, 220) and not can_reach(plan, 51, 300, 220)
}

test "the shading runs up to a wall, but not into a corner" {
  reach = Reach(Site(empty_room()), 60)
  expect reach.covers(Spot { x: 800, y: 300 }) and not reach.covers(Spot { x: 790, y: 590 })
}

// The model's room is 14 by 12, with its bottom right corner cut off. Each door is 6 wide.
const model_walls = "r 14, d 8, l 4 d 4, l 10"

table ModelDoor | wall: Size | edge: Rect {
  top           | 0          | Rect { left: 1, top: 0, right: 7, bottom: 0 }
  right         | 1          | Rect { left: 14, top: 1, right: 14, bottom: 7 }
  bottom        | 3          | Rect { left: 1, top: 12, right: 7, bottom: 12 }
  left          | 4          | Rect { left: 0, top: 1, right: 0, bottom: 7 }
}

type Position = Int where 0 <= it <= 11
type Small = Int where 1 <= it <= 6

// The model looks at each point under the person, a quarter of a tick apart.
fn model_has_room(door: Rect, solids: [Rect], width: Int, spot: Spot) -> Bool {
  if not (0 <= spot.x <= 28 and 0 <= spot.y <= 24) { return false }
  for dy in -2 * width..=2 * width {
    for dx in -2 * width..=2 * width {
      (x, y) = (2 * spot.x + dx, 2 * spot.y + dy)
      if dx * dx + dy * dy >= 4 * width * width or not (0 <= x <= 56 and 0 <= y <= 48) { continue }
      is_in_doorway = (y == 4 * door.top and 4 * door.left < x < 4 * door.right)
        or (x == 4 * door.left and 4 * door.top < y < 4 * door.bottom)
      if (x == 0 or y == 0 or x == 56 or y == 48 or x + y == 88) and not is_in_doorway {
        return false
      }

      if solids.any(r => 4 * r.left <= x <= 4 * r.right and 4 * r.top <= y <= 4 * r.bottom) {
        return false
      }
    }
  }

  true
}

fn model_reach(door: Rect, solids: [Rect], width: Int) -> Set<Spot> {
  var reached = Set<Spot>(), waiting = List<Spot>()
  for y in 2 * door.top..=2 * door.bottom {
    for x in 2 * door.left..=2 * door.right { waiting.push(Spot { x, y }) }
  }

  while waiting.pop() is some(spot) {
    if reached.has(spot) or not model_has_room(door, solids, width, spot) { continue }
    reached.add(spot)
    for (dx, dy) in [(1, 0), (-1, 0), (0, 1), (0, -1)] {
      waiting.push(Spot { x: spot.x + dx, y: spot.y + dy })
    }
  }

  reached
}

test "it reaches the same spots as a slow model" (
  door: ModelDoor,
  width: Small,
  boxes: [(Position, Position, Small, Small); 4],
) {
  var plan = empty_room(model_walls, [Door { ..entrance, wall: door.wall, offset: 1, width: 6 }])
  var solids = List<Rect>()
  for (x, y, across, down) in boxes {
    plan = furnished(plan, [(box("Box", across, down), at(x, y))]) catch _ { continue }
    solids.push(Rect { left: x, top: y, right: x + across, bottom: y + down })
  }

  (reach, expected) = (Reach(Site(plan), width), model_reach(door.edge, solids, width))
  for y in -2..=26 {
    for x in -2..=30 {
      expect (reach.run_at(Spot { x, y }) is not none) == expected.has(Spot { x, y })
    }
  }
}

test "it reaches the same spots as a slow model in rooms with inside corners" (seed: u64) {
  plan = drawn_plan(seed)
  (reach, expected) = (Reach(Site(plan), plan.walker), Model(plan).walkable(plan.walker))
  for y in -2..=42 {
    for x in -2..=50 {
      expect (reach.run_at(Spot { x, y }) is not none) == expected.has(Spot { x, y })
    }
  }
}
