// Judges a pinch against the slow model. A fault is a few words on what's wrong with it.
import ./gap { Gap }
import ./geometry { Spot }
import ./model { Front, Line, Model }
import ./pinch { Pinch }
import ./site { Owner }

// A person who gets there, though someone a tick wider doesn't. If nobody does, the width is 0,
// which is a point that slips between things that touch. `ends` is where their walks may end.
data Best {
  fronts: List<Front>,
  width: Int,
  floor: Set<Spot>,
  ends: List<Spot>,
  wider_floor: Set<Spot>,
}

// It's enough to get to a spot where the plan's own person would have room to stand.
fn Best.new(model: Model, fronts: [Front], width: Int) -> Best {
  (floor, walker) = (model.walkable(width), model.plan.walker)
  roomy = model.arrivals(floor.filter(spot => model.has_room(spot, walker)), walker, fronts)
  ends = model.arrivals(floor, width, fronts) + roomy
  Best { fronts, width, floor, ends, wider_floor: model.walkable(width + 1) }
}

fn Best.standing_spots(self, width: Int) -> List<Spot> {
  @fronts.flat_map(front => front.standing_spots(width))
}

// There's nearly always just one best. But a wide person can reach around to a small side that a
// narrower one can't, and then the pinch may be the one that stops either.
pub fn fault(model: Model, fronts: [Front], pinch: Pinch) -> Text? {
  var found: Text? = none, wider_gets_there = false
  for width in reverse 0..model.plan.walker {
    best = Best(model, fronts, width)
    gets_there = width == 0 or not best.ends.is_empty()
    if gets_there and not wider_gets_there {
      problem = try match pinch {
        :between(first, second, gap) => gap_fault(model, best, first, second, gap)
        :crowded(owner, _) => crowding_fault(model, best, owner)
        :doorway_crowded(owner, _) => doorway_fault(model, best, owner)
      }

      found = found else problem
    }

    wider_gets_there = gets_there
  }

  found
}

// A spot on a slanted wall has been rounded, by no more than this.
const rounding = 0.71

// The owner's edges, if the spot is on one. Of a door's two jambs, it's just the one with the spot.
fn edges_at(model: Model, owner: Owner, spot: Spot) -> List<Line> {
  edges = model.barriers.filter(barrier => barrier.owner == owner).map(barrier => barrier.edge)
  touched = edges.filter(edge => edge.distance(spot) < rounding)
  if owner is :wall(_) or touched.is_empty() { touched } else { edges }
}

fn gap_fault(model: Model, best: Best, first: Owner, second: Owner, gap: Gap) -> Text? {
  (near, far) = (edges_at(model, first, gap.from), edges_at(model, second, gap.to))
  distances = near.flat_map(
    a => far.map(
      b => min(min(a.distance(b.from), a.distance(b.to)), min(b.distance(a.from), b.distance(a.to)))
    )
  )

  distance = distances.min() else return "its ends aren't on what it names"
  if (distance / 2.0).floor() != F64(gap.width) { return "it's measured wrongly" }

  // Only a diagonal gap may stop someone who has less than a tick to spare.
  is_straight = F64(max((gap.to.x - gap.from.x).abs(), (gap.to.y - gap.from.y).abs())) == distance
  if gap.width > best.width + if is_straight { 0 } else { 1 } {
    return "it isn't the narrowest on the best way"
  }

  if gap.width < best.width { return "there's a wider way" }
  if not leads_on(model, best, Line { from: gap.from, to: gap.to }) { return "it isn't on the way" }
  none
}

// Whether the widest person can come from the door, pass through the gap, and get there without
// coming back through it, or back to floor that a wider person could have walked to anyway.
fn leads_on(model: Model, best: Best, across: Line) -> Bool {
  crossings = best.floor.filter(spot => across.distance(spot) < rounding)

  // It's enough that the widest person, or one a tick wider, has to stand in the gap.
  places = best.ends
    + best.standing_spots(best.width + 1).filter(spot => model.has_room(spot, best.width + 1))
  if places.any(spot => crossings.has(spot)) { return true }

  before = model.flood(model.threshold(), best.width, spot => not crossings.has(spot))
  after = model.flood(
    best.ends,
    best.width,
    spot => not crossings.has(spot)
      and (across.distance(spot) <= 3.0
        or not around(spot).any(each => best.wider_floor.has(each))),
  )

  // A gap with no width has no two sides.
  banks = crossings.keys().flat_map(spot => around(spot))
  if best.width == 0 { return banks.any(spot => after.has(spot)) }

  starts_in_it = crossings.any(spot => model.threshold().has(spot))
  banks.any(
    b => after.has(b)
      and (starts_in_it or banks.any(a => before.has(a) and side(across, a) * side(across, b) < 0))
  )
}

fn side(line: Line, spot: Spot) -> Int {
  (line.to.x - line.from.x) * (spot.y - line.from.y)
    - (line.to.y - line.from.y) * (spot.x - line.from.x)
}

// The spot and the eight next to it.
fn around(spot: Spot) -> List<Spot> {
  List.filled_by(9, i => Spot { x: spot.x + i % 3 - 1, y: spot.y + i / 3 - 1 })
}

// There has to be a place where the widest person stands, but the owner keeps a wider one from it.
fn crowding_fault(model: Model, best: Best, owner: Owner) -> Text? {
  wider = best.width + 1
  (wider_spots, entrance) = (best.standing_spots(wider), model.plan.room.doors[0].wall)
  var found: Text = "there's room to stand"
  for spot in model.arrivals(best.floor, best.width, best.fronts) {
    nearby = wider_spots.filter(each => each.squared_distance(spot) <= 5)
    if nearby.any(each => model.has_room(each, wider)) { continue }
    found = "what it names isn't in the way"
    for each in nearby {
      is_outside = owner == :wall(entrance) and not model.has_room(each, 0)
      if is_outside
          or model.barriers.any(it => it.owner == owner and it.edge.distance(each) < F64(wider)) {
        return none
      }
    }
  }

  found
}

// The owner has to be beyond the door, and keep a wider person from where the widest comes in.
fn doorway_fault(model: Model, best: Best, owner: Owner) -> Text? {
  Front { edge: opening, way } = model.doorway(0)
  is_in_the_way = model.barriers.any(
    it => it.owner == owner
      and [it.edge.from, it.edge.to].any(
        end => (end.x - opening.from.x) * way.dx + (end.y - opening.from.y) * way.dy < 0
      )
      and model.threshold()
        .any(spot => best.floor.has(spot) and it.edge.distance(spot) < F64(best.width + 1))
  )
  if not is_in_the_way { return "what it names isn't outside the door" }
  if best.wider_floor.is_empty() { none } else { "there's room in the doorway" }
}
