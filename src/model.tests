// A slow model of where a person can walk, for other modules' tests. It's written from NOTES.md,
// and shares no geometry with the program: it tries each spot in turn, with floating-point
// distances. Like the program, it counts in half ticks, so a person's width is their radius.
import ./furniture { Placement, Side }
import ./geometry { Direction, Rect, Spot }
import ./plan { Plan }
import ./site { Owner }

// A straight edge, in half ticks.
pub data Line { from: Spot, to: Spot }

fn line(x1: Int, y1: Int, x2: Int, y2: Int) -> Line {
  Line { from: Spot { x: 2 * x1, y: 2 * y1 }, to: Spot { x: 2 * x2, y: 2 * y2 } }
}

pub fn Line.distance(self, spot: Spot) -> F64 {
  (u, v) = (F64(spot.x - @from.x), F64(spot.y - @from.y))
  (dx, dy) = (F64(@to.x - @from.x), F64(@to.y - @from.y))
  share = if @from == @to { 0.0 } else { ((u * dx + v * dy) / (dx * dx + dy * dy)).clamp(0.0, 1.0) }

  // This makes a distance exact if it's a whole number.
  ((u - share * dx).hypot(v - share * dy) * 1e9).round() / 1e9
}

// A side of a piece or an opening in a wall, and the way that leads away from it.
pub data Front { edge: Line, way: Direction }

pub data Barrier { owner: Owner, edge: Line }

// `clearances` has each spot's distance from the nearest barrier, or -1 if there's no floor there.
pub type Model {
  pub readonly plan: Plan,
  pub readonly barriers: List<Barrier> = [],
  columns: Int,
  rows: Int,
  clearances: List<F64> = [],
}

fn walls(plan: Plan) -> List<Line> {
  corners = plan.room.outline.corners
  List.filled_by(corners.size, i => {
    next = corners[(i + 1) % corners.size]
    line(corners[i].x, corners[i].y, next.x, next.y)
  })
}

// The walls go all the way around a point that's in the room.
fn go_around(walls: [Line], x: F64, y: F64) -> Bool {
  turn = walls.sum(wall => {
    (ax, ay) = (F64(wall.from.x) - x, F64(wall.from.y) - y)
    (bx, by) = (F64(wall.to.x) - x, F64(wall.to.y) - y)
    (ax * by - ay * bx).atan2(ax * bx + ay * by)
  })

  turn.abs() > 6.0
}

fn is_indoors(walls: [Line], spot: Spot) -> Bool {
  go_around(walls, F64(spot.x), F64(spot.y)) or walls.any(wall => wall.distance(spot) == 0.0)
}

fn footprint(plan: Plan, index: Size, place: Placement) -> Rect {
  (piece, x, y) = (plan.pieces[index], place.corner.x, place.corner.y)
  match place.facing {
    :up | :down => Rect { left: x, top: y, right: x + piece.width, bottom: y + piece.depth }
    :left | :right => Rect { left: x, top: y, right: x + piece.depth, bottom: y + piece.width }
  }
}

fn edge(rect: Rect, way: Direction) -> Line {
  match way {
    :up => line(rect.left, rect.top, rect.right, rect.top)
    :right => line(rect.right, rect.top, rect.right, rect.bottom)
    :down => line(rect.left, rect.bottom, rect.right, rect.bottom)
    :left => line(rect.left, rect.top, rect.left, rect.bottom)
  }
}

// The wall before a door, the opening, and the wall after it.
fn split_wall(plan: Plan, index: Size) -> (Line, Line, Line) {
  door = plan.room.doors[index]
  Line { from, to } = walls(plan)[door.wall]
  (low, high) = if from.x + from.y < to.x + to.y { (from, to) } else { (to, from) }
  (dx, dy) = (2 * (high.x - low.x).sign(), 2 * (high.y - low.y).sign())
  start = Spot { x: low.x + dx * door.offset, y: low.y + dy * door.offset }
  end = Spot { x: start.x + dx * door.width, y: start.y + dy * door.width }
  (Line { from: low, to: start }, Line { from: start, to: end }, Line { from: end, to: high })
}

pub fn Model.new(plan: Plan) -> Model {
  (corners, outline) = (plan.room.outline.corners, walls(plan))
  var model = Model {
    plan,
    columns: 2 * (corners.map(corner => corner.x).max() else 0) + 1,
    rows: 2 * (corners.map(corner => corner.y).max() else 0) + 1,
  }

  (before, _, after) = split_wall(plan, 0)
  for index, wall in outline {
    parts: List<Line> = if index == plan.room.doors[0].wall { [before, after] } else { [wall] }
    for part in parts {
      model.barriers.push(Barrier { owner: :wall(index), edge: part })
    }
  }

  var solids = List<Rect>()
  for index, piece in plan.pieces {
    if plan.layout[index] is some(place) and not piece.is_rug {
      rect = footprint(plan, index, place)
      solids.push(rect)
      for way in Direction.all {
        model.barriers.push(Barrier { owner: :piece(index), edge: edge(rect, way) })
      }
    }
  }

  for y in 0..model.rows {
    for x in 0..model.columns {
      has_floor = is_indoors(outline, Spot { x, y })
        and not solids.any(r => 2 * r.left < x < 2 * r.right and 2 * r.top < y < 2 * r.bottom)
      var nearest = if has_floor { F64.infinity() } else { -1.0 }
      for barrier in model.barriers { nearest = min(nearest, barrier.edge.distance(Spot { x, y })) }
      model.clearances.push(nearest)
    }
  }

  model
}

pub fn Model.has_room(self, spot: Spot, width: Int) -> Bool {
  0 <= spot.x < @columns
    and 0 <= spot.y < @rows
    and @clearances[spot.y * @columns + spot.x] >= F64(width)
}

pub fn Model.doorway(self, index: Size) -> Front {
  opening = split_wall(@plan, index).1
  (x, y) = ((opening.from.x + opening.to.x) / 2, (opening.from.y + opening.to.y) / 2)
  inward = Direction.all.first_where(way => {
    ahead = Spot { x: x + way.dx, y: y + way.dy }
    opening.distance(ahead) > 0.0 and is_indoors(walls(@plan), ahead)
  })

  Front { edge: opening, way: inward else panic("one side of a door is indoors") }
}

// Left and right are those of someone who looks at the front.
table outward(facing: Direction) -> [Direction; 4] {
  :down  => [:down, :left, :up, :right]
  :up    => [:up, :right, :down, :left]
  :left  => [:left, :up, :right, :down]
  :right => [:right, :down, :left, :up]
}

pub fn Model.side(self, index: Size, side: Side) -> Front {
  place = @plan.layout[index] else panic("the piece is in the room")
  way = outward(place.facing)[Int(side)]
  Front { edge: edge(footprint(@plan, index, place), way), way }
}

// Where a person would stand to touch the front, whether or not there's room there.
pub fn Front.standing_spots(self, width: Int) -> List<Spot> {
  Line { from, to } = @edge
  length = to.x - from.x + to.y - from.y
  var spots = List<Spot>()
  for along in -width..=length + width {
    is_opposite = 0 <= along <= length
    if not is_opposite and max(along, length - along) > width { continue }
    var spot = Spot { x: from.x + along * @way.dy.abs(), y: from.y + along * @way.dx.abs() }
    while @edge.distance(spot) < F64(width) {
      spot = Spot { x: spot.x + @way.dx, y: spot.y + @way.dy }
    }

    spots.push(spot)
  }

  spots
}

pub fn neighbors(spot: Spot) -> List<Spot> {
  Direction.all.map(way => Spot { x: spot.x + way.dx, y: spot.y + way.dy })
}

// The spots that a person can walk to from any of `starts`, by way of those that are allowed.
pub fn Model.flood(self, starts: [Spot], width: Int, is_allowed: fn(Spot) -> Bool) -> Set<Spot> {
  var reached = Set<Spot>(), waiting = copy starts
  while waiting.pop() is some(spot) {
    if not @has_room(spot, width) or reached.has(spot) or not is_allowed(spot) { continue }
    reached.add(spot)
    waiting += neighbors(spot)
  }

  reached
}

pub fn Model.threshold(self) -> List<Spot> { @doorway(0).standing_spots(0) }

pub fn Model.walkable(self, width: Int) -> Set<Spot> { @flood(@threshold(), width, _ => true) }

// The spots on this floor from which a person touches one of the fronts, with a part of them that's
// in the room.
pub fn Model.arrivals(self, floor: Set<Spot>, width: Int, fronts: [Front]) -> List<Spot> {
  fronts.flat_map(front => front.standing_spots(width).filter(spot => {
    if not floor.has(spot) { return false }
    if width == 0 { return true }
    Line { from, to } = front.edge

    // They reach toward the front itself, and not just for one of its ends.
    (inset_x, inset_y) = ((to.x - from.x).sign(), (to.y - from.y).sign())
    dx = spot.x.clamp(from.x + inset_x, to.x - inset_x) - spot.x
    dy = spot.y.clamp(from.y + inset_y, to.y - inset_y) - spot.y
    share = (F64(width) - 0.01) / F64(dx).hypot(F64(dy))
    x = F64(spot.x) + share * F64(dx)
    y = F64(spot.y) + share * F64(dy)

    // A point on the line of the doorway counts as in the room.
    way_in = @doorway(0).way
    go_around(walls(@plan), x + 1e-6 * F64(way_in.dx), y + 1e-6 * F64(way_in.dy))
  }))
}

pub fn Model.gets_to(self, floor: Set<Spot>, width: Int, fronts: [Front]) -> Bool {
  not @arrivals(floor, width, fronts).is_empty()
}
