// A slow model of carrying a piece. It has its own geometry, in ticks and floats.
import math { pi }
import ./furniture { Piece }
import ./geometry { Direction, Length, Rect }
import ./plan { Plan }
import ./pose { Pose }
import ./route { Posture, Route, Way }

pub data Held { x: F64, y: F64, angle: F64, width: Int, depth: Int, height: Int }

const hair = 0.000001

fn is_under(height: Int, limit: Length?) -> Bool { height <= (limit else height) }

fn held(piece: Piece, posture: Posture, x: F64, y: F64, angle: F64) -> Held {
  (w, d, h) = (Int(piece.width), Int(piece.depth), piece.height.map(n => Int(n)) else 0)
  (width, depth, height) = [(w, d, h), (w, h, d), (h, d, w)][Int(posture)]
  Held { x, y, angle, width, depth, height }
}

// Whether any of the line from (x, y) to (to_x, to_y) is inside the piece.
fn Held.is_cut(self, x: F64, y: F64, to_x: F64, to_y: F64) -> Bool {
  (cos, sin) = (@angle.cos(), @angle.sin())
  var first = 0.0, last = 1.0
  for (a, b, size) in [(cos, sin, @width), (-sin, cos, @depth)] {
    (start, change) = ((x - @x) * a + (y - @y) * b, (to_x - x) * a + (to_y - y) * b)
    half = F64(size) / 2.0 - hair
    if change == 0.0 {
      if start.abs() > half { return false }
    } else {
      (one, other) = ((-half - start) / change, (half - start) / change)
      (first, last) = (max(first, min(one, other)), min(last, max(one, other)))
    }
  }

  first <= last
}

fn Held.meets(self, rect: Rect) -> Bool {
  (l, t, r, b) = (F64(rect.left), F64(rect.top), F64(rect.right), F64(rect.bottom))
  sides = [(l, t, r, t), (l, b, r, b), (l, t, l, b), (r, t, r, b)]
  (l < @x < r and t < @y < b) or sides.any(side => @is_cut(side.0, side.1, side.2, side.3))
}

data World { walls: List<[F64; 4]>, solids: List<Rect>, plan: Plan, gap: Rect, inward: Direction }

fn World.new(plan: Plan, already_in: [Size]) -> World {
  doorway = plan.room.doorway(0)
  gap = doorway.edge
  var walls =
    plan.room.outline.walls().map(wall => [Int(wall.from.x), wall.from.y, wall.to.x, wall.to.y])
  [a, b, c, d] = walls.remove(plan.room.doors[0].wall)
  walls.push([min(a, c), min(b, d), gap.left, gap.top])
  walls.push([max(a, c), max(b, d), gap.right, gap.bottom])
  World {
    walls: walls.map(ends => [F64(ends[0]), F64(ends[1]), F64(ends[2]), F64(ends[3])]),
    solids: plan.solids().filter(solid => already_in.has(solid.0)).map(solid => solid.1),
    plan,
    gap,
    inward: doorway.facing,
  }
}

fn World.is_indoors(self, x: F64, y: F64) -> Bool {
  shut = @walls + [[F64(@gap.left), F64(@gap.top), F64(@gap.right), F64(@gap.bottom)]]
  shut.count(([a, b, c, d]) => (b > y) != (d > y) and x < a + (c - a) * (y - b) / (d - b)) % 2 == 1
}

// Whether the piece is on the line this far out from the door's wall, anywhere outside the room.
fn World.is_on_line(self, piece: Held, out: Int) -> Bool {
  reach = piece.width + piece.depth
  for i in -5 * reach..=5 * reach {
    (x, y) = if @inward.is_vertical() {
      (piece.x + F64(i) / 10.0, F64(@gap.top - out * @inward.dy))
    } else {
      (F64(@gap.left - out * @inward.dx), piece.y + F64(i) / 10.0)
    }

    if piece.is_cut(x, y, x, y) and not @is_indoors(x, y) { return true }
  }

  false
}

fn World.allows(self, piece: Held) -> Bool {
  door = @plan.room.doors[0]
  if not is_under(piece.height, @plan.ceiling)
      or @walls.any(([a, b, c, d]) => piece.is_cut(a, b, c, d))
      or @solids.any(solid => piece.meets(solid)) {
    return false
  }

  if @is_indoors(piece.x, piece.y) and not piece.meets(@gap) { return true }
  is_under(piece.height, door.height) and not (door.hall is some(hall) and @is_on_line(piece, hall))
}

fn World.is_in_hall(self, piece: Held) -> Bool {
  (dx, dy) = (F64(@inward.dx), F64(@inward.dy))
  (cos, sin) = (piece.angle.cos(), piece.angle.sin())
  not @is_indoors(piece.x, piece.y) and [(-1, -1), (-1, 1), (1, -1), (1, 1)].all(((i, j)) => {
    (a, b) = (F64(i * piece.width) / 2.0, F64(j * piece.depth) / 2.0)
    (x, y) = (piece.x + a * cos - b * sin, piece.y + a * sin + b * cos)
    out = (F64(@gap.left) - x) * dx + (F64(@gap.top) - y) * dy
    -hair < out < F64(@plan.room.doors[0].hall else 10_000) + hair
  })
}

// Where the piece may have lain, if it was tipped upright here.
fn World.lying_places(self, piece: Piece, posture: Posture, upright: Held) -> List<Held> {
  lying = held(piece, posture, upright.x, upright.y, upright.angle)
  (side, height) = (lying.height, upright.height)
  diagonal = F64(side * side + height * height).sqrt()
  if posture is :upright or height == 0 or diagonal > F64(@plan.ceiling else 10_000) { return [] }

  towards = upright.angle + if posture is :on_back { pi / 2.0 } else { 0.0 }
  [-0.5, 0.5].filter_map(half => {
    (dx, dy) = (half * towards.cos().round(), half * towards.sin().round())
    var floor = Held { ..upright, x: upright.x + dx * F64(height), y: upright.y + dy * F64(height) }
    if posture is :on_back { floor.depth += height } else { floor.width += height }
    if not @allows(floor) or floor.meets(@gap) or not @is_indoors(floor.x, floor.y) { return none }
    Held { ..lying, x: lying.x + dx * F64(height + side), y: lying.y + dy * F64(height + side) }
  })
}

// Where the piece may have stood on end, if it was rolled onto its back here.
fn World.places_on_end(self, piece: Piece, on_back: Held) -> List<Held> {
  (width, depth) = (F64(piece.width), F64(piece.depth))
  if (width * width + depth * depth).sqrt() > F64(@plan.ceiling else 10_000) { return [] }

  [-0.5, 0.5].filter_map(half => {
    Held { x, y, angle, .. } = on_back
    (dx, dy) = (half * angle.cos().round(), half * angle.sin().round())
    floor = Held {
      ..on_back,
      x: x + dx * depth,
      y: y + dy * depth,
      width: piece.width + piece.depth,
    }

    if not @allows(floor) or floor.meets(@gap) or not @is_indoors(floor.x, floor.y) { return none }
    held(piece, :on_end, x + dx * (width + depth), y + dy * (width + depth), pi / 2.0 - angle)
  })
}

pub fn at_home(plan: Plan, index: Size) -> Held {
  place = plan.layout[index] else panic("it's in the room")
  middle = plan.pieces[index].footprint(place).middle()
  angle = if place.facing.is_vertical() { 0.0 } else { pi / 2.0 }
  held(plan.pieces[index], :upright, F64(middle.x) / 2.0, F64(middle.y) / 2.0, angle)
}

// Whether there's a way of just square slides, rolling, tipping, and turns on the spot with room to
// spare. If `better_than` is given, only the ways that are preferred to that one count.
pub fn has_plain_way(plan: Plan, index: Size, others: [Size], better_than: Way? = none) -> Bool {
  ways = [Way.upright, :on_back, :on_end, :rolled]
  counted = ways[..ways.find_where(way => better_than == way) else ways.size]
  if not counted.has(:upright) { return false }
  world = World(plan, others.filter(other => other != index))
  var seen = Set<Text>(), waiting: List<(Held, Posture)> = [(at_home(plan, index), :upright)]
  while waiting.pop() is some((now, posture)) {
    key = "{now.x} {now.y} {now.angle == 0.0} {posture.name}"
    if seen.has(key) { continue }
    seen.add(key)
    if not world.allows(now) { continue }
    if world.is_in_hall(now) { return true }
    for way in Direction.all {
      // A piece that's one tick thick would otherwise jump a wall.
      (dx, dy) = (F64(way.dx), F64(way.dy))
      if not world.allows(Held { ..now, x: now.x + dx / 2.0, y: now.y + dy / 2.0 }) { continue }
      waiting.push((Held { ..now, x: now.x + dx, y: now.y + dy }, posture))
    }

    across = (now.width * now.width + now.depth * now.depth).isqrt() + 5
    if world.allows(Held { ..now, width: across, depth: across }) {
      waiting.push((Held { ..now, angle: pi / 2.0 - now.angle }, posture))
    }

    if posture is :on_back and counted.has(:rolled) {
      for on_end in world.places_on_end(plan.pieces[index], now) { waiting.push((on_end, :on_end)) }
    }

    for (way, other) in [(Way.on_back, Posture.on_back), (:on_end, :on_end)] {
      if posture is not :upright or not counted.has(way) { continue }
      for lying in world.lying_places(plan.pieces[index], other, now) {
        waiting.push((lying, other))
      }
    }
  }

  false
}

// Goes along the path in small steps, and returns its two ends.
fn World.follow(self, piece: Piece, posture: Posture, path: [Pose]) -> (Held, Held) {
  stops = path.map((Pose { center, heading }) => {
    angle = F64(heading.dy).atan2(F64(heading.dx))
    held(piece, posture, F64(center.x) / 2.0, F64(center.y) / 2.0, angle)
  })

  for i, to in stops {
    from = stops[max(0, i - 1)]
    (dx, dy, turn) = (to.x - from.x, to.y - from.y, (to.angle - from.angle).tan().atan())
    count = 4 + (4.0 * (dx.abs() + dy.abs())).to_int_clamped(0, 10_000)
    for n in 0..=count {
      part = F64(n) / F64(count)
      (x, y) = (from.x + part * dx, from.y + part * dy)
      expect @allows(Held { ..from, x, y, angle: from.angle + part * turn })
    }
  }

  (stops[0], stops[stops.size - 1])
}

pub fn replay(plan: Plan, index: Size, already_in: [Size], route: Route) {
  (world, piece) = (World(plan, already_in), plan.pieces[index])
  ends = route.legs.map(leg => world.follow(piece, leg.posture, leg.path))
  expect world.is_in_hall(ends[0].0) and ends[ends.size - 1].1 == at_home(plan, index)
  postures = route.legs.map(leg => leg.posture)
  expect postures == match route.way() {
    :upright => [:upright]
    :on_back => [:on_back, :upright]
    :on_end => [:on_end, :upright]
    :rolled => [:on_end, :on_back, :upright]
  }

  for i in 1..ends.size {
    (before, after) = (ends[i - 1].1, ends[i].0)
    if postures[i] is :upright {
      expect world.lying_places(piece, postures[i - 1], after).has(before)
    } else {
      expect world.places_on_end(piece, after).has(before)
    }
  }
}

// How far the nearest corner of a 1 cm post is from the piece, or the piece's from the post.
pub fn Held.distance_to_post(self, x: Int, y: Int) -> F64 {
  (cos, sin) = (@angle.cos(), @angle.sin())
  (a, b) = (F64(@width) / 2.0, F64(@depth) / 2.0)
  (dx, dy) = (F64(x) + 0.5 - @x, F64(y) + 0.5 - @y)
  var nearest = F64.infinity()
  for (i, j) in [(-1.0, -1.0), (-1.0, 1.0), (1.0, -1.0), (1.0, 1.0)] {
    (px, py) = (dx + i / 2.0, dy + j / 2.0)
    for (u, v) in [
      ((px * cos + py * sin).abs() - a, (py * cos - px * sin).abs() - b),
      ((i * a * cos - j * b * sin - dx).abs() - 0.5, (i * a * sin + j * b * cos - dy).abs() - 0.5),
    ] {
      nearest = min(nearest, max(u, 0.0).hypot(max(v, 0.0)))
    }
  }

  nearest
}
