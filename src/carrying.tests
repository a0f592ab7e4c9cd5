// A slow model of carrying, and drawn plans to try moving day on. It has its own geometry, in ticks
// and floats.
import math { pi }
import random
import ./course { Course }
import ./flood { Effort }
import ./furniture { Piece }
import ./geometry { Direction, Length, Rect }
import ./moving_day { Schedule, pieces_of }
import ./plan { Plan }
import ./pose { Pose }
import ./room { Door, Room }
import ./route { Posture, Route }
import ./routing { find_route }
import ./samples { at, box, drawn_plan, empty_room, entrance, furnished, jammed_room, marked }

data Held { x: F64, y: F64, angle: F64, width: Int, depth: Int, height: Int }

const hair = 0.000001

fn is_under(height: Int, limit: Length?) -> Bool { height <= (limit else height) }

fn held(piece: Piece, posture: Posture, x: F64, y: F64, angle: F64) -> Held {
  (w, d, h) = (Int(piece.width), Int(piece.depth), piece.height.map(n => Int(n)) else 0)
  (width, depth, height) = [(w, d, h), (w, h, d), (h, d, w)][Int(posture)]
  Held { x, y, angle, width, depth, height }
}

// Whether any of the line from (x, y) to (to_x, to_y) is inside the piece.
fn Held.is_cut(self, x: F64, y: F64, to_x: F64, to_y: F64) -> Bool {
  (cos, sin) = (@angle.cos(), @angle.sin())
  var first = 0.0, last = 1.0
  for (a, b, size) in [(cos, sin, @width), (-sin, cos, @depth)] {
    (start, change) = ((x - @x) * a + (y - @y) * b, (to_x - x) * a + (to_y - y) * b)
    half = F64(size) / 2.0 - hair
    if change == 0.0 {
      if start.abs() > half { return false }
    } else {
      (one, other) = ((-half - start) / change, (half - start) / change)
      (first, last) = (max(first, min(one, other)), min(last, max(one, other)))
    }
  }

  first <= last
}

fn Held.meets(self, rect: Rect) -> Bool {
  (l, t, r, b) = (F64(rect.left), F64(rect.top), F64(rect.right), F64(rect.bottom))
  sides = [(l, t, r, t), (l, b, r, b), (l, t, l, b), (r, t, r, b)]
  (l < @x < r and t < @y < b) or sides.any(side => @is_cut(side.0, side.1, side.2, side.3))
}

data World { walls: List<[F64; 4]>, solids: List<Rect>, plan: Plan, gap: Rect, inward: Direction }

fn World.new(plan: Plan, already_in: [Size]) -> World {
  doorway = plan.room.doorway(0)
  gap = doorway.edge
  var walls =
    plan.room.outline.walls().map(wall => [Int(wall.from.x), wall.from.y, wall.to.x, wall.to.y])
  [a, b, c, d] = walls.remove(plan.room.doors[0].wall)
  walls.push([min(a, c), min(b, d), gap.left, gap.top])
  walls.push([max(a, c), max(b, d), gap.right, gap.bottom])
  World {
    walls: walls.map(ends => [F64(ends[0]), F64(ends[1]), F64(ends[2]), F64(ends[3])]),
    solids: plan.solids().filter(solid => already_in.has(solid.0)).map(solid => solid.1),
    plan,
    gap,
    inward: doorway.facing,
  }
}

fn World.is_indoors(self, x: F64, y: F64) -> Bool {
  shut = @walls + [[F64(@gap.left), F64(@gap.top), F64(@gap.right), F64(@gap.bottom)]]
  shut.count(([a, b, c, d]) => (b > y) != (d > y) and x < a + (c - a) * (y - b) / (d - b)) % 2 == 1
}

// Whether the piece is on the line this far out from the door's wall, anywhere outside the room.
fn World.is_on_line(self, piece: Held, out: Int) -> Bool {
  reach = piece.width + piece.depth
  for i in -5 * reach..=5 * reach {
    (x, y) = if @inward.is_vertical() {
      (piece.x + F64(i) / 10.0, F64(@gap.top - out * @inward.dy))
    } else {
      (F64(@gap.left - out * @inward.dx), piece.y + F64(i) / 10.0)
    }

    if piece.is_cut(x, y, x, y) and not @is_indoors(x, y) { return true }
  }

  false
}

fn World.allows(self, piece: Held) -> Bool {
  door = @plan.room.doors[0]
  if not is_under(piece.height, @plan.ceiling)
      or @walls.any(([a, b, c, d]) => piece.is_cut(a, b, c, d))
      or @solids.any(solid => piece.meets(solid)) {
    return false
  }

  if @is_indoors(piece.x, piece.y) and not piece.meets(@gap) { return true }
  is_under(piece.height, door.height) and not (door.hall is some(hall) and @is_on_line(piece, hall))
}

fn World.is_in_hall(self, piece: Held) -> Bool {
  (dx, dy) = (F64(@inward.dx), F64(@inward.dy))
  (cos, sin) = (piece.angle.cos(), piece.angle.sin())
  not @is_indoors(piece.x, piece.y) and [(-1, -1), (-1, 1), (1, -1), (1, 1)].all(((i, j)) => {
    (a, b) = (F64(i * piece.width) / 2.0, F64(j * piece.depth) / 2.0)
    (x, y) = (piece.x + a * cos - b * sin, piece.y + a * sin + b * cos)
    out = (F64(@gap.left) - x) * dx + (F64(@gap.top) - y) * dy
    -hair < out < F64(@plan.room.doors[0].hall else 10_000) + hair
  })
}

// Where the piece may have lain, if it was tipped upright here.
fn World.lying_places(self, piece: Piece, posture: Posture, upright: Held) -> List<Held> {
  lying = held(piece, posture, upright.x, upright.y, upright.angle)
  (side, height) = (lying.height, upright.height)
  diagonal = F64(side * side + height * height).sqrt()
  if posture is :upright or height == 0 or diagonal > F64(@plan.ceiling else 10_000) { return [] }

  towards = upright.angle + if posture is :on_back { pi / 2.0 } else { 0.0 }
  [-0.5, 0.5].filter_map(half => {
    (dx, dy) = (half * towards.cos().round(), half * towards.sin().round())
    var floor = Held { ..upright, x: upright.x + dx * F64(height), y: upright.y + dy * F64(height) }
    if posture is :on_back { floor.depth += height } else { floor.width += height }
    if not @allows(floor) or floor.meets(@gap) or not @is_indoors(floor.x, floor.y) { return none }
    Held { ..lying, x: lying.x + dx * F64(height + side), y: lying.y + dy * F64(height + side) }
  })
}

// Where the piece may have stood on end, if it was rolled onto its back here.
fn World.places_on_end(self, piece: Piece, on_back: Held) -> List<Held> {
  (width, depth) = (F64(piece.width), F64(piece.depth))
  if (width * width + depth * depth).sqrt() > F64(@plan.ceiling else 10_000) { return [] }

  [-0.5, 0.5].filter_map(half => {
    Held { x, y, angle, .. } = on_back
    (dx, dy) = (half * angle.cos().round(), half * angle.sin().round())
    floor = Held {
      ..on_back,
      x: x + dx * depth,
      y: y + dy * depth,
      width: piece.width + piece.depth,
    }

    if not @allows(floor) or floor.meets(@gap) or not @is_indoors(floor.x, floor.y) { return none }
    held(piece, :on_end, x + dx * (width + depth), y + dy * (width + depth), pi / 2.0 - angle)
  })
}

fn at_home(plan: Plan, index: Size) -> Held {
  place = plan.layout[index] else panic("it's in the room")
  middle = plan.pieces[index].footprint(place).middle()
  angle = if place.facing.is_vertical() { 0.0 } else { pi / 2.0 }
  held(plan.pieces[index], :upright, F64(middle.x) / 2.0, F64(middle.y) / 2.0, angle)
}

// Whether there's a way of just square slides, rolling, tipping, and turns on the spot with room to
// spare. It tries the first few of these ways: upright, on its back, on end, and rolled.
fn has_plain_way(plan: Plan, index: Size, others: [Size], ways: Size = 4) -> Bool {
  if ways == 0 { return false }
  world = World(plan, others.filter(other => other != index))
  var seen = Set<Text>(), waiting: List<(Held, Posture)> = [(at_home(plan, index), :upright)]
  while waiting.pop() is some((now, posture)) {
    key = "{now.x} {now.y} {now.angle == 0.0} {posture.name}"
    if seen.has(key) { continue }
    seen.add(key)
    if not world.allows(now) { continue }
    if world.is_in_hall(now) { return true }
    for way in Direction.all {
      // A piece that's one tick thick would otherwise jump a wall.
      (dx, dy) = (F64(way.dx), F64(way.dy))
      if not world.allows(Held { ..now, x: now.x + dx / 2.0, y: now.y + dy / 2.0 }) { continue }
      waiting.push((Held { ..now, x: now.x + dx, y: now.y + dy }, posture))
    }

    across = (now.width * now.width + now.depth * now.depth).isqrt() + 5
    if world.allows(Held { ..now, width: across, depth: across }) {
      waiting.push((Held { ..now, angle: pi / 2.0 - now.angle }, posture))
    }

    if posture is :on_back and ways == 4 {
      for on_end in world.places_on_end(plan.pieces[index], now) { waiting.push((on_end, :on_end)) }
    }

    for other in Posture.all[..min(ways, 3)].filter(_ => posture is :upright) {
      for lying in world.lying_places(plan.pieces[index], other, now) {
        waiting.push((lying, other))
      }
    }
  }

  false
}

// Goes along the path in small steps, and returns its two ends.
fn World.follow(self, piece: Piece, posture: Posture, path: [Pose]) -> (Held, Held) {
  stops = path.map((Pose { center, heading }) => {
    angle = F64(heading.dy).atan2(F64(heading.dx))
    held(piece, posture, F64(center.x) / 2.0, F64(center.y) / 2.0, angle)
  })

  for i, to in stops {
    from = stops[max(0, i - 1)]
    (dx, dy, turn) = (to.x - from.x, to.y - from.y, (to.angle - from.angle).tan().atan())
    count = 4 + (4.0 * (dx.abs() + dy.abs())).to_int_clamped(0, 10_000)
    for n in 0..=count {
      part = F64(n) / F64(count)
      (x, y) = (from.x + part * dx, from.y + part * dy)
      expect @allows(Held { ..from, x, y, angle: from.angle + part * turn })
    }
  }

  (stops[0], stops[stops.size - 1])
}

fn replay(plan: Plan, index: Size, already_in: [Size], route: Route) {
  (world, piece) = (World(plan, already_in), plan.pieces[index])
  (stood, end) = world.follow(piece, :upright, route.upright)
  expect end == at_home(plan, index)
  if route.posture is :upright {
    expect world.is_in_hall(stood)
  } else if route.posture is :rolled {
    (start, on_end) = world.follow(piece, :on_end, route.lying)
    (rolled, lay) = world.follow(piece, :on_back, route.rolled)
    expect world.is_in_hall(start) and world.places_on_end(piece, rolled).has(on_end)
    expect world.lying_places(piece, :on_back, stood).has(lay)
  } else {
    (start, lay) = world.follow(piece, route.posture, route.lying)
    expect world.is_in_hall(start) and world.lying_places(piece, route.posture, stood).has(lay)
  }
}

fn perhaps(edit rng: random.Rng, low: Int, high: Int) -> Length? {
  if rng.below(4) == 0 { none } else { Length.of(rng.between(low, high)) }
}

fn drawn_move(seed: u64) -> Plan {
  var rng = random.new(seed +% 1), plan = drawn_plan(seed)
  var door = plan.room.doors[0]
  door.width = rng.between(2, door.width)
  (door.height, door.hall) = (perhaps(edit rng, 5, 12), perhaps(edit rng, 3, 12))
  plan.replace_room(Room.of(plan.room.outline, [door] + plan.room.doors[1..]))
  plan.ceiling = perhaps(edit rng, 6, 14)
  for index, piece in copy plan.pieces {
    (height, comes_apart) = (perhaps(edit rng, 1, 8), rng.below(10) == 0)
    plan.replace_piece(index, Piece { ..piece, height, comes_apart })
  }

  plan
}

// Pieces that are taller than the door, and mostly too wide to be tipped up from an end.
fn tall_move(seed: u64) -> Plan {
  var rng = random.new(seed +% 3)
  room = drawn_plan(seed).room
  door = Door { ..room.doors[0], height: rng.between(6, 8), hall: perhaps(edit rng, 6, 14) }
  var plan = Plan(:centimeters, Room.of(room.outline, [door]), rng.between(9, 10))
  for index in 0..4 {
    piece = box("Piece {index}", rng.between(4, 8), rng.between(1, 4))
    plan.add_piece(Piece { ..piece, height: rng.between(8, 9) })
    for _ in 0..3 {
      plan.place(index, at(rng.below(22), rng.below(18), Direction.all[rng.below(4)])) catch _ {}
    }
  }

  plan
}

fn schedule_of(plan: Plan) -> Schedule {
  :checked(schedule) = moving_day.check(plan) else panic("a small plan is always checked")
  schedule
}

test "following the list takes no piece through a wall, the ceiling or an earlier piece" (
  seed: u64,
) {
  plan = each(drawn_move(seed), tall_move(seed))
  steps = schedule_of(plan).steps
  for i, step in steps {
    if step.method is :whole(route) { replay(plan, step.piece, pieces_of(steps[..i]), route) }
  }
}

test "no plain way is missed in choosing the order, how each is carried, or why it's stuck" (
  seed: u64,
) {
  // Drawn pieces hardly ever block each other.
  plan = if seed == 0 { jammed_room() } else { each(drawn_move(seed), tall_move(seed)) }
  Schedule { steps, stuck, deadlocked, .. } = schedule_of(plan)
  expect (pieces_of(steps) + stuck.map(each => each.0) + deadlocked).sorted()
    == List.filled_by(plan.pieces.size, i => i).filter(i => plan.layout[i] is not none)

  for piece in deadlocked { expect not has_plain_way(plan, piece, deadlocked) }
  for i, step in steps {
    :whole(route) = step.method else continue
    expect not has_plain_way(plan, step.piece, pieces_of(steps[..i]), ways: Int(route.posture))
    rest = pieces_of(steps[..i + 1].filter(each => each.method is :whole(_))) + deadlocked
    expect not rest.any(later => later > step.piece and has_plain_way(plan, later, rest))
  }

  var lofty = plan
  lofty.ceiling = none
  var open = lofty
  open.replace_room(Room.of(plan.room.outline, [Door { ..plan.room.doors[0], hall: none }]))
  for (piece, reason) in stuck {
    (still_stuck, freed): (Plan, Plan?) = match reason {
      :ceiling => (plan, some(lofty))
      :hall => (lofty, some(open))
      :doorway | :walls => (open, none)
    }

    expect not has_plain_way(still_stuck, piece, [])
    if freed is some(eased) { expect schedule_of(eased).stuck.all(each => each.0 != piece) }
  }
}

// Larger pieces than most drawn plans have, behind a wide door, so that they often shut others out.
fn crowded_move(seed: u64) -> Plan {
  var rng = random.new(seed)
  var plan = empty_room("12 x 22", [Door { ..entrance, offset: 2, width: 8 }])
  for index in 0..8 {
    piece = Piece {
      ..box("Piece {index}", rng.between(3, 9), rng.between(2, 6)),
      height: perhaps(edit rng, 1, 6),
      comes_apart: rng.below(5) == 0,
    }

    plan.add_piece(piece)
    for _ in 0..3 {
      plan.place(index, at(rng.below(10), rng.below(20))) catch _ {}
    }
  }

  plan
}

// The order that the ticket asks for, from two plans that have nothing marked.
fn wanted_order(plan: Plan, marks: [Size]) -> List<Size> {
  var alone = plan
  for index in 0..plan.pieces.size {
    if not marks.has(index) { alone.take_out(index) }
  }

  usual = pieces_of(schedule_of(plan).steps)
  usual.filter(index => plan.pieces[index].is_rug)
    + pieces_of(schedule_of(alone).steps).filter(index => usual.has(index))
    + usual.filter(index => not plan.pieces[index].is_rug and not marks.has(index))
}

test "marks leave no more stuck, do no harm, and give way only where they have to" (seed: u64) {
  unmarked = if seed == 0 {
    jammed_room()
  } else if seed % 2 == 0 {
    each(drawn_move(seed), tall_move(seed))
  } else {
    crowded_move(seed)
  }

  var rng = random.new(seed +% 2), plan = copy unmarked, marks = List<Size>()
  for index, piece in unmarked.pieces {
    if piece.is_rug or rng.below(2) == 0 { continue }
    plan.replace_piece(index, Piece { ..piece, goes_first: true })
    marks.push(index)
  }

  (usual, found, wanted) = (schedule_of(unmarked), schedule_of(plan), wanted_order(unmarked, marks))
  order = pieces_of(found.steps)
  expect found.stuck == usual.stuck and found.deadlocked == usual.deadlocked
  expect order.sorted() == pieces_of(usual.steps).sorted()
  for i, step in found.steps {
    piece = plan.pieces[step.piece]
    expect (step.method is :rolled_up) == piece.is_rug
    expect (step.method is :in_parts) == (piece.comes_apart and not piece.is_rug)
    if step.method is :whole(route) {
      replay(plan, step.piece, order[..i], route)
      expect not has_plain_way(plan, step.piece, order[..i], ways: Int(route.posture))
    }

    // A piece that was wanted later than this one is earlier only if it can't get in after it.
    position = wanted.find(step.piece) else panic("the same pieces are listed")
    for early in wanted[position + 1..].filter(later => order[..i].has(later)) {
      expect not plan.pieces[early].is_rug and not plan.pieces[early].comes_apart
      expect not has_plain_way(plan, early, order[..i + 1])
    }
  }
}

test "however little work is allowed, a plan that's answered without marks is answered with them" (
  seed: u64,
) {
  var rng = random.new(seed +% 2)
  unmarked = crowded_move(seed)
  plan =
    marked(unmarked, unmarked.pieces.filter(_ => rng.below(2) == 0).map(piece => piece.name[..]))

  // This is about the least that the usual order can be found with.
  var allowed = 1000
  while moving_day.check(unmarked, allowed) is :too_large {
    expect moving_day.check(plan, allowed) is :too_large
    allowed += allowed / 2
  }

  :checked(found) = moving_day.check(plan, allowed) else panic("the marks took the answer away")
  usual = schedule_of(unmarked)
  expect found.stuck == usual.stuck and found.deadlocked == usual.deadlocked
  expect found
    == if found.ignores_marks {
      Schedule { ..usual, ignores_marks: true }
    } else {
      schedule_of(plan)
    }
}

// How far the nearest corner of a 1 cm post is from the piece, or the piece's from the post.
fn Held.distance_to_post(self, x: Int, y: Int) -> F64 {
  (cos, sin) = (@angle.cos(), @angle.sin())
  (a, b) = (F64(@width) / 2.0, F64(@depth) / 2.0)
  (dx, dy) = (F64(x) + 0.5 - @x, F64(y) + 0.5 - @y)
  var nearest = F64.infinity()
  for (i, j) in [(-1.0, -1.0), (-1.0, 1.0), (1.0, -1.0), (1.0, 1.0)] {
    (px, py) = (dx + i / 2.0, dy + j / 2.0)
    for (u, v) in [
      ((px * cos + py * sin).abs() - a, (py * cos - px * sin).abs() - b),
      ((i * a * cos - j * b * sin - dx).abs() - 0.5, (i * a * sin + j * b * cos - dy).abs() - 0.5),
    ] {
      nearest = min(nearest, max(u, 0.0).hypot(max(v, 0.0)))
    }
  }

  nearest
}

test "a winding way is found when there are posts 2 cm from it all around" (seed: u64) {
  var rng = random.new(seed)
  piece = box("Bench", rng.between(8, 20), rng.between(1, 6))
  var plan = furnished(empty_room("44 x 50", [Door { ..entrance, offset: 0, width: 44 }]), [
    (piece, at(12, 34)),
  ])
  var way: List<Held> = [at_home(plan, 0)]
  for y in [26.0, 14.0, 2.0, -12.0] {
    from = way[way.size - 1]
    (dx, turn) = (13.0 + 18.0 * rng.float() - from.x, 3.0 * rng.float() - 1.5)
    for n in 1..=100 {
      part = F64(n) / 100.0
      way.push(Held {
        ..from,
        x: from.x + part * dx,
        y: from.y + part * (y - from.y),
        angle: from.angle + part * turn,
      })
    }
  }

  // No point of the piece moves by over 0.4 cm from one of those poses to the next.
  for x in 0..44 {
    for y in 0..50 {
      near = way.filter(now => (now.x - F64(x)).abs() < 15.0 and (now.y - F64(y)).abs() < 15.0)
      if near.all(now => now.distance_to_post(x, y) >= 2.2)
          and near.any(now => now.distance_to_post(x, y) < 3.2) {
        plan = furnished(plan, [(box("Post", 1, 1), at(x, y))])
      }
    }
  }

  posts: List<Size> = List.filled_by(plan.pieces.size - 1, i => i + 1)
  var effort = Effort { left: Int.max_value() }
  expect find_route(Course(plan, posts), piece, at(12, 34), edit effort) is not none
}
