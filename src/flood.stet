// Finds all the poses that a piece can be moved to, until one of them is in the hall.
//
// A layer has the places for the piece's center at one heading, as spans of rows. The two square
// layers are exact, and have a row at every half tick. The others are at odd steps of a turn, and
// have a row at every tick. There the piece is padded, so that it's also clear halfway to the next
// row and the next layer.
//
// No way with 2 ticks to spare is missed. The nearest place in a layer is 0.56 ticks away at most,
// turning to the nearest layer moves a corner by 0.71, and a padded corner sticks out by 0.71.
import ./course { Course }
import ./geometry { Direction, Rect, Spot }
import ./pose { Band, Barrier, Base, Heading, Pose, across }
import ./route { Load }
import ./shape { Span }

pub data TooLarge {}

// How much more work may be done. A unit is about what it takes to pass over one barrier in a row.
pub data Effort { left: Int }

fn Effort.spend(edit self, units: Int) {
  @left -= units
  if @left < 0 { fail TooLarge {} }
}

const effort_per_span = 20
const effort_per_barrier = 200

// This keeps one search within about 200 MB.
const max_rows = 16_000_000
const max_nodes = 2_000_000

// The centers that one barrier rules out: those in all of the bands from `first` up to `end`.
data Zone { rows: Span, columns: Span, first: Size, end: Size }

// Where in `area` a piece's center may be, at one heading.
pub type Clearance { area: Rect, zones: List<Zone>, bands: List<Band> }

pub fn Clearance.new(base: Base, heading: Heading, barriers: [Barrier], area: Rect) -> Clearance {
  var zones = List<Zone>(), bands = List<Band>()
  for barrier in barriers {
    (found, first) = (barrier.bands(base, heading), bands.size)
    bands.extend(found[2..])
    zones.push(Zone { rows: within(found[0]), columns: within(found[1]), first, end: bands.size })
  }

  // This leaves each row's spans almost sorted.
  zones.sort_by(zone => zone.columns.start)
  Clearance { area, zones, bands }
}

fn within(band: Band) -> Span { Span { start: band.low + 1, end: band.high } }

fn span_in_row(band: Band, y: Int) -> Span {
  (low, high) = (band.low - band.b * y, band.high - band.b * y)
  (first, last) = if band.a > 0 { (low, high) } else { (-high, -low) }
  Span { start: first.floor_div(band.a.abs()) + 1, end: last.ceil_div(band.a.abs()) }
}

pub fn Clearance.free_spans(self, y: Int, edit effort: Effort) -> List<Span> {
  row = Span { start: @area.left, end: @area.right + 1 }
  var blocked = List<Span>()
  blocked.reserve(16)
  for zone in @zones {
    if not zone.rows.start <= y < zone.rows.end { continue }
    var span = row.shared_with(zone.columns)
    for band in @bands[zone.first..zone.end] { span = span.shared_with(span_in_row(band, y)) }
    if not span.is_empty() { blocked.push(span) }
  }

  effort.spend(@zones.size + effort_per_span * (blocked.size + 1))
  blocked.sort_by(span => span.start)
  var free = List<Span>(), start = row.start
  for span in blocked {
    if start < span.start { free.push(Span { start, end: span.start }) }
    start = max(start, span.end)
  }

  if start < row.end { free.push(Span { start, end: row.end }) }
  free
}

// Centers in one row, with the piece square to the plan.
pub data Lane { heading: Heading, y: Int, span: Span }

type Source = unreached | seed(u32) | node(u32)

// `angle` is in steps of a turn.
data Node { angle: Size, y: Int, span: Span, source: Source = :unreached }

// Each row that's been looked at has the range of its nodes. `reach` is how far outside the
// doorway the center has to be for the whole piece to be.
data Layer { heading: Heading, clearance: Clearance, reach: Int, rows: List<(u32, u32)?> }

// A node, and the x of a center in it.
pub data Stop { node: Size, x: Int }

pub type Flood {
  pub readonly area: Rect,
  base: Base,
  facing: Direction,
  // A spot that's straight out from the doorway.
  goal: Spot,
  barriers: List<Barrier>,
  seeds: List<Lane> = [],
  layers: List<Layer?>,
  row_count: Int = 0,
  nodes: List<Node> = [],
  // The nodes of the square layers that were reached, nearest first.
  square: List<Size> = [],
  // The other nodes that are still to be spread from, each with its distance from `goal`.
  slanted: Heap<(Int, Size)> = Heap(),
}

pub fn Flood.new(course: Course, load: Load) -> Flood {
  base = load.base
  margin = (base.width + base.depth) / 2 + 3
  area = course.outline.bounds().joined(course.doorway.edge.grown(margin, margin)).in_half_ticks()
  Flood {
    area,
    base,
    facing: course.doorway.facing,
    goal: course.doorway.edge.beside(course.doorway.facing.turned(2), 2 * margin).middle(),
    barriers: course.barriers(load.height),
    layers: List.filled(2 * base.steps_per_quarter(), none),
  }
}

// Returns where the piece is in the hall, if it can get there. If it can't, this may be called
// again with more seeds, and searches only what's new. Square slides are tried first, so that a
// piece isn't turned unless it has to be.
pub fn Flood.spread(
  edit self,
  course: Course,
  seeds: [Lane],
  edit effort: Effort,
  may_turn: Bool = true,
) -> Stop? {
  var squares_done = @square.size
  for seed in seeds {
    angle = if seed.heading == across { 0 } else { @base.steps_per_quarter() }
    @enter(Node { angle, y: seed.y, span: seed.span, source: :seed(u32(@seeds.size)) }, edit effort)
    @seeds.push(seed)
  }

  loop {
    if not may_turn and squares_done == @square.size { return none }
    index = @square.get(squares_done) else (try @slanted.pop((a, b) => a < b)).1
    if squares_done < @square.size { squares_done += 1 }
    if @way_out(course, index) is some(stop) { return stop }

    next = Node { ..@nodes[index], source: :node(u32(index)) }
    for way in [-1, 1] {
      @enter(Node { ..next, y: next.y + way * row_height(next.angle) }, edit effort)
      if next.y % 2 == 0 {
        @enter(Node { ..next, angle: @next_angle(next.angle, way) }, edit effort)
      }
    }
  }
}

pub fn Flood.has_turns_to_try(self) -> Bool { not @slanted.is_empty() }

fn is_square(angle: Int) -> Bool { angle % 2 == 0 }

fn row_height(angle: Int) -> Int {
  if is_square(angle) { 1 } else { 2 }
}

fn Flood.next_angle(self, angle: Int, way: Int) -> Size {
  quarter = @base.steps_per_quarter()
  steps = if is_square(angle) or (angle + way) % quarter == 0 { 1 } else { 2 }
  (angle + way * steps).floor_mod(2 * quarter)
}

fn Flood.way_out(self, course: Course, index: Size) -> Stop? {
  Node { angle, y, span, .. } = @nodes[index]
  layer = @layers[angle] else panic("a node is in a layer")
  wanted = course.doorway.edge.middle().x - course.doorway.facing.dx * layer.reach
  center = Spot { x: nearest_in(span, wanted), y }
  is_out = course.doorway.distance_ahead(center) <= -layer.reach
    and course.is_in_hall(@base, Pose { center, heading: layer.heading })
  if is_out { Stop { node: index, x: center.x } } else { none }
}

fn nearest_in(span: Span, x: Int) -> Int { x.clamp(span.start, span.end - 1) }

// Reaches each new node that shares a center with `wanted`, from its source.
fn Flood.enter(edit self, wanted: Node, edit effort: Effort) {
  if not @area.top <= wanted.y <= @area.bottom { return }
  (first, end) = @row(wanted.angle, wanted.y, edit effort)
  for index in Int(first)..Int(end) {
    node = @nodes[index]
    if node.source is not :unreached or node.span.shared_with(wanted.span).is_empty() { continue }
    @nodes[index].source = wanted.source
    if is_square(wanted.angle) {
      @square.push(index)
    } else {
      distance = (nearest_in(node.span, @goal.x) - @goal.x).abs() + (node.y - @goal.y).abs()
      @slanted.push((distance, index), (a, b) => a < b)
    }
  }
}

fn Flood.row(edit self, angle: Size, y: Int, edit effort: Effort) -> (u32, u32) {
  if @layers[angle] is none { @add_layer(angle, edit effort) }
  position = (y - @area.top) / row_height(angle)
  edit layer = @layers[angle] else panic("the layer was just added")
  if layer.rows[position] is some(known) { return known }

  first = u32(@nodes.size)
  for span in layer.clearance.free_spans(y, edit effort) { @nodes.push(Node { angle, y, span }) }
  if @nodes.size > max_nodes { fail TooLarge {} }
  layer.rows[position] = (first, u32(@nodes.size))
  (first, u32(@nodes.size))
}

fn Flood.add_layer(edit self, angle: Size, edit effort: Effort) {
  row_count = @area.height() / row_height(angle) + 1
  @row_count += row_count
  if @row_count > max_rows { fail TooLarge {} }
  effort.spend(row_count + effort_per_barrier * @barriers.size)

  heading = Heading.after(angle, @base.steps_per_quarter())
  base = if is_square(angle) { @base } else { @base.padded() }
  @layers[angle] = Layer {
    heading,
    clearance: Clearance(base, heading, @barriers, @area),
    reach: @base.reach(heading, @facing.dx, @facing.dy),
    rows: List.filled(row_count, none),
  }
}

// Each square lane that was reached, nearest first, with its node.
pub fn Flood.lanes(self) -> List<(Size, Lane)> {
  @square.map(index => {
    Node { angle, y, span, .. } = @nodes[index]
    (index, Lane { heading: Heading.after(angle, @base.steps_per_quarter()), y, span })
  })
}

// The poses from a stop back to the seed that it was reached from, and which seed that is.
pub fn Flood.path_from(self, stop: Stop) -> (List<Pose>, Size) {
  var path = List<Pose>(), node = @nodes[stop.node], x = stop.x
  loop {
    @extend(edit path, x, node.y, node.angle)
    match node.source {
      :unreached => panic("a stop was reached")
      :seed(seed) => {
        @extend(
          edit path,
          nearest_in(node.span.shared_with(@seeds[seed].span), x),
          node.y,
          node.angle,
        )
        return (path, seed)
      }
      :node(index) => {
        next = @nodes[index]
        x = nearest_in(node.span.shared_with(next.span), x)
        @extend(edit path, x, node.y, node.angle)
        if (next.angle - node.angle).abs() == 2 {
          @extend(edit path, x, node.y, (node.angle + next.angle) / 2)
        }

        node = next
      }
    }
  }
}

// Slides along one line are joined into one.
fn Flood.extend(self, edit path: List<Pose>, x: Int, y: Int, angle: Size) {
  pose = Pose { center: Spot { x, y }, heading: Heading.after(angle, @base.steps_per_quarter()) }
  if path.last() == pose { return }
  if path.last_items(2) is [a, b]
      and a.heading == b.heading == pose.heading
      and (a.center.x == b.center.x == x or a.center.y == b.center.y == y) {
    path.pop()
  }

  path.push(pose)
}
