// The floor that a person of some width can walk to from the door.
//
// It's flooded a run of spots at a time, so the work grows with the room's length and not its area.
import ./geometry { Length, Spot }
import ./shape { Span, squared_distance }
import ./site { Site }

// Part of one row. It's reached from an earlier run, or else straight from the doorway.
data Run { y: Int, span: Span, from: Size? }

// `rows` lists the runs in each row.
pub type Reach {
  pub readonly site: Site,
  pub readonly width: Length,
  runs: List<Run>,
  rows: Map<Int, List<Size>>,
}
  claim every i in 0..@runs.size { is_reached(@site, @width, @runs, i) }
  claim every y, row in @rows {
    every i in row { i < @runs.size and @runs[i].y == y }
  }

spec fn is_all_free(site: Site, width: Int, y: Int, span: Span) -> Bool {
  every x in span.start..span.end { site.is_free(x, y, width) }
}

spec fn is_reached(site: Site, width: Int, runs: [Run], index: Int) -> Bool {
  run = runs[index]
  is_all_free(site, width, run.y, run.span) and match run.from {
    some(from) => from < index
      and (runs[from].y - run.y).abs() == 1
      and not run.span.shared_with(runs[from].span).is_empty()
    none => not run.span.shared_with(site.threshold(run.y)).is_empty()
  }
}

pub fn Reach.new(site: Site, width: Length) -> Reach {
  runs = flood(site, width)
  var rows = Map<Int, List<Size>>()
  for index, run in runs { rows.get_or_insert(run.y, []).push(index) }
  Reach { site, width, runs, rows }
}

fn flood(site: Site, width: Length) -> List<Run> {
  claim every i in 0..result.size { is_reached(site, width, result, i) }

  top = 2 * site.bounds.top
  var runs = List<Run>(), unvisited = List<List<Span>>()
  for row in 0..2 * site.bounds.height() + 1 {
    invariant unvisited.size == row

    var spans = site.free_spans(top + row, width)
    enter(edit runs, edit spans, Run { y: top + row, span: site.threshold(top + row), from: none })
    unvisited.push(spans)
  }

  var next: Size = 0
  while next < runs.size {
    invariant every r, spans in unvisited {
      every span in spans { is_all_free(site, width, top + r, span) }
    }

    Run { y, span, .. } = runs[next]
    row = y - top
    if row > 0 {
      enter(edit runs, edit unvisited[row - 1], Run { y: y - 1, span, from: next })
    }

    if row + 1 < unvisited.size {
      enter(edit runs, edit unvisited[row + 1], Run { y: y + 1, span, from: next })
    }

    next += 1
  }

  runs
}

// Makes a run of each unvisited span in a row that shares a spot with the way into that row.
fn enter(edit runs: List<Run>, edit unvisited: List<Span>, way_in: Run) {
  claim (old runs).is_prefix_of(runs)
  claim every span in unvisited { (old unvisited).has(span) }
  claim every i in (old runs).size..runs.size {
    runs[i].y == way_in.y
      and runs[i].from == way_in.from
      and (old unvisited).has(runs[i].span)
      and not runs[i].span.shared_with(way_in.span).is_empty()
  }

  for span in unvisited {
    if not span.shared_with(way_in.span).is_empty() { runs.push(Run { ..way_in, span }) }
  }

  unvisited.retain(span => span.shared_with(way_in.span).is_empty())
}

fn Reach.run_at(self, spot: Spot) -> Size? {
  claim if result is some(i) {
    i < @runs.size and @runs[i].y == spot.y and @runs[i].span.has(spot.x)
  }

  (try @rows.get(spot.y)).first_where(i => @runs[i].span.start <= spot.x < @runs[i].span.end)
}

// Whether there's no room for the person anywhere in the doorway.
pub fn Reach.is_empty(self) -> Bool { @runs.is_empty() }

// Whether the person's center can be at this very spot.
pub fn Reach.has(self, spot: Spot) -> Bool { @run_at(spot) is not none }

// Whether each spot is half a tick from the one before, and has room for the person.
pub spec fn is_walk(site: Site, width: Int, path: [Spot]) -> Bool {
  every spot in path { site.is_free(spot.x, spot.y, width) } and every i in 1..path.size {
    (path[i].x - path[i - 1].x).abs() + (path[i].y - path[i - 1].y).abs() == 1
  }
}

pub spec fn is_way_out(site: Site, width: Int, path: [Spot]) -> Bool {
  path.last() is some(end)
    and squared_distance(site.doorway.edge, end.x, end.y) == 0
    and is_walk(site, width, path)
}

// The steps from a spot to the doorway, if the spot can be reached.
pub fn Reach.way_out(self, start: Spot) -> List<Spot>? {
  claim if result is some(path) { is_way_out(@site, @width, path) and path[0] == start }

  var index = try @run_at(start), x = start.x
  var path: List<Spot> = [start]
  loop {
    invariant index < @runs.size and @runs[index].span.has(x)
    invariant path.last() == Spot { x, y: @runs[index].y } and path[0] == start
    invariant is_walk(@site, @width, path)

    run = @runs[index]
    exit = run.span.shared_with(
      if run.from is some(from) { @runs[from].span } else { @site.threshold(run.y) }
    )
    if x < exit.start {
      x += 1
    } else if x >= exit.end {
      x -= 1
    } else {
      index = run.from else return path
    }

    path.push(Spot { x, y: @runs[index].y })
  }
}

// Whether the person's center can come within `radius` half ticks of the spot.
pub fn Reach.comes_within(self, radius: Int, spot: Spot) -> Bool {
  for dy in -radius..=radius {
    for index in @rows.get(spot.y + dy) else continue {
      span = @runs[index].span
      dx = max(0, max(span.start - spot.x, spot.x - (span.end - 1)))
      if dx * dx + dy * dy <= radius * radius { return true }
    }
  }

  false
}

// Whether some part of the person can be over the spot.
pub fn Reach.covers(self, spot: Spot) -> Bool { @comes_within(@width, spot) }
