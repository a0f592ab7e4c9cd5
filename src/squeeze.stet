// The gaps along one person's path that would stop someone a tick wider.
import ./gap { Gap, distance, gap_between }
import ./geometry { Spot }
import ./reach { Reach }

// A gap can be this many half ticks wider than the widest person who gets through it, since people
// are whole ticks wide and can't step diagonally.
const slack = 4

// Two obstacles that a person only just fits between, by their indexes. `gap` is as it really is,
// and `walked` is as that person meets it, which differs only if they slip through cracks.
pub data Squeeze { pair: (Size, Size), gap: Gap, walked: Gap }

// The gaps at this spot that have room for the person, but may not for the wider one.
fn squeezes(person: Reach, wider: Reach, spot: Spot) -> List<Squeeze> {
  var found = List<Squeeze>()
  for (i, j) in flanking_pairs(person, spot) {
    // Two obstacles that make a corner are close too, but nobody passes between them.
    walked = gap_between(person.site.obstacles[i].shape, person.site.obstacles[j].shape, spot)
    if walked.width < person.width or not walked.is_abreast_of(spot) { continue }

    gap = gap_between(wider.site.obstacles[i].shape, wider.site.obstacles[j].shape, spot)
    if gap.may_stop(wider.width) { found.push(Squeeze { pair: (i, j), gap, walked }) }
  }

  found
}

// The indexes of each two obstacles that are both about as near to this spot as they can be.
fn flanking_pairs(person: Reach, spot: Spot) -> List<(Size, Size)> {
  limit = 2 * person.width + slack
  var near = List<(Size, Int)>(), pairs = List<(Size, Size)>()
  for j, obstacle in person.site.obstacles {
    away = distance(obstacle.shape, spot)
    if away > limit { continue }
    for (i, other_away) in near {
      if away + other_away <= limit { pairs.push((i, j)) }
    }

    near.push((j, away))
  }

  pairs
}

// Whether it's a step or two from the spot to the wider person's floor, through no gap.
pub fn joins(person: Reach, wider: Reach, spot: Spot) -> Bool {
  if not wider.comes_within(3, spot) { return false }
  for dy in -1..=1 {
    for dx in -1..=1 {
      for steps in 1..=2 {
        next = Spot { x: spot.x + steps * dx, y: spot.y + steps * dy }
        if not person.has(next) { break }
        if not wider.has(next) { continue }
        near = squeezes(person, wider, spot) + squeezes(person, wider, next)
        if not near.any(each => each.walked.separates(spot, next)) { return true }
      }
    }
  }

  false
}

// A gap that the path is in at one of its steps.
data Crossing { step: Size, squeeze: Squeeze }

// The narrowest gap that the path goes through. Of equals, it's the last.
pub fn tightest(person: Reach, wider: Reach, path: [Spot]) -> Squeeze? {
  var crossings = List<Crossing>()
  for step, spot in path {
    next = spot_at(path, step + 1)
    for squeeze in squeezes(person, wider, spot) {
      if squeeze.walked.side_of(spot) == 0 or squeeze.walked.separates(spot, next) {
        crossings.push(Crossing { step, squeeze })
      }
    }
  }

  groups = crossings.group_by(each => each.squeeze.pair)
  passed = groups.filter_map((_, group) => way_through(path, group))
  passed.min_by(each => (each.squeeze.gap.width, -each.step))?.squeeze
}

// The last of one gap's crossings, unless the path only goes in and back out.
fn way_through(path: [Spot], crossings: [Crossing]) -> Crossing? {
  (first, last) = (try crossings.first(), try crossings.last())
  came_from = first.squeeze.walked.side_of(spot_at(path, first.step - 1))
  went_to = last.squeeze.walked.side_of(spot_at(path, last.step + 1))
  if came_from * went_to > 0 { none } else { last }
}

// Before its start and after its end, a path stands still.
fn spot_at(path: [Spot], step: Int) -> Spot { path[step.clamp(0, path.size - 1)] }

// The wider person may get past the middle of a diagonal gap before they're stuck in it, so it can
// be just beyond where the path joins their floor. How far grows with the root of their width.
pub fn just_beyond(person: Reach, wider: Reach, rest: [Spot]) -> Squeeze? {
  stretch = rest.first_items(slack * wider.width.isqrt())
  if tightest(person, wider, stretch) is some(squeeze) { return squeeze }

  // If the stretch goes through none, it's the diagonal one that it comes closest to.
  var closest: Squeeze? = none, least = Int.max_value()
  for spot in stretch {
    for squeeze in squeezes(person, wider, spot) {
      away = squeeze.walked.middle().squared_distance(spot)
      if not squeeze.walked.is_straight and away < least { (closest, least) = (squeeze, away) }
    }
  }

  closest
}
