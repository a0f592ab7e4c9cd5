// Why a face can't be reached. This finds the widest person who can get there, follows them, and
// notes where they only just squeeze through.
import ./approach { contact, path_to, standing_spots }
import ./gap { Gap, distance, gap_between, nearest_spot }
import ./geometry { Face, Length, Rect, Spot }
import ./reach { Reach }
import ./site { Owner, Site }
import ./squeeze { Squeeze }

pub type Pinch =
  // A doorway that's too narrow has its wall on both sides.
  | between(Owner, Owner, Gap)
  // The way is open, but this leaves no room to stand at the face.
  | crowded(Owner, Spot)
  // This wall is just outside the door, and leaves no room to stand in the doorway.
  | doorway_crowded(Owner, Spot)

// Floods a site once for each width that's asked about.
pub type PinchFinder { site: Site, floods: Map<Length, Frozen<Reach>> }

pub fn PinchFinder.new(take site: Site) -> PinchFinder { PinchFinder { site, floods: Map() } }

fn PinchFinder.reach(edit self, width: Length) -> Frozen<Reach> {
  @floods.get_or_insert_by(width, () => Frozen.of(Reach(@site, width)))
}

// Any of these faces will do. So will a spot where the person who was cut off would have room to
// stand, since a narrower one can't always reach around to a small face as they can.
data Target { owner: Owner, faces: List<Face>, roomy_spots: List<Spot> }

fn Target.is_reached(self, person: Reach) -> Bool {
  @roomy_spots.any(spot => person.has(spot))
    or @faces.any(face => path_to(person, face) is not none)
}

// The width of the widest person who gets there, or 0 if nobody does.
fn PinchFinder.widest(edit self, target: Target, too_wide: Length) -> Size {
  var low = 0, high: Int = too_wide
  while high - low > 1 {
    middle = (low + high) / 2
    if target.is_reached(@reach(middle)) { low = middle } else { high = middle }
  }

  low
}

// Explains why a person who is `too_wide` can reach none of the faces of `owner`. If there are
// several ways there, it's the pinch on the best of them.
pub fn PinchFinder.find(edit self, owner: Owner, faces: [Face], too_wide: Length) -> Pinch {
  require faces.size > 0

  uncovered = faces.filter(face => cover(@site, owner, face) is none)
  if uncovered.is_empty() and cover(@site, owner, faces[0]) is some(pinch) { return pinch }

  roomy_spots = uncovered.flat_map(face => spots_with_room(@site, face, too_wide))
  target = Target { owner, faces: uncovered, roomy_spots }
  widest = @widest(target, too_wide)
  if widest > 0 { return @follow(target, @reach(widest), widest + 1) }

  // The way is sealed, so the person is imagined to slip through the cracks between pieces.
  slim = Reach(with_cracks(@site), 1)
  if slim.is_empty() { walled_doorway(@site) } else { @follow(target, slim, 1) }
}

// Only a wall that slants right past the door can keep out someone who slips through cracks.
fn walled_doorway(site: Site) -> Pinch {
  middle = site.doorway.edge.middle()
  walls = site.obstacles.filter(each => each.owner is :wall(index) and index != site.door_wall)
  nearest =
    walls.min_by(each => distance(each.shape, middle)) else panic("a room has three walls or more")
  :doorway_crowded(nearest.owner, nearest_spot(nearest.shape, middle))
}

// Someone a tick wider stands a step farther back, and perhaps a little to one side. In all, that's
// at most this many half ticks.
const shift = 3

// Looks along the person's path for the place that stops someone who is `too_wide`.
fn PinchFinder.follow(edit self, target: Target, person: Reach, too_wide: Length) -> Pinch {
  wider = @reach(too_wide)
  if target.roomy_spots.first_where(spot => person.has(spot)) is some(spot)
      and person.way_out(spot) is some(path)
      and bottleneck(person, wider, path, can_stand: true) is some(pinch) {
    return pinch
  }

  ways = target.faces.filter_map(face => (face, try path_to(person, face)))
  (face, path) = ways.min_by(way => way.1.size) else return crowding(
    @site,
    target.owner,
    target.faces[0],
    target.faces[0].edge.middle(),
    too_wide,
  )

  can_stand = spots_with_room(@site, face, too_wide)
    .any(spot => spot.squared_distance(path[0]) <= shift * shift)
  bottleneck(person, wider, path, can_stand)
    else crowding(@site, target.owner, face, path[0], too_wide)
}

// The wider person could walk the path from where it joins their floor, so that part isn't to
// blame.
fn bottleneck(person: Reach, wider: Reach, take path: List<Spot>, can_stand: Bool) -> Pinch? {
  var end = path.find_where(spot => squeeze.joins(person, wider, spot))
  if end is none {
    // The wider person may have room in another part of the doorway.
    entry = try path.last()
    sidesteps = along_doorway(person, entry)
    if sidesteps.first_where(steps => steps.any(spot => wider.has(spot))) is some(steps) {
      path += steps
      end = path.find_where(spot => squeeze.joins(person, wider, spot))
    } else {
      for spot in [entry] + sidesteps.join([]) {
        if wall_outside(wider, spot) is some(pinch) { return pinch }
      }
    }
  }

  last = end else path.size - 1
  var found = squeeze.tightest(person, wider, path[..last + 1])
  if found is none and can_stand { found = squeeze.just_beyond(person, wider, path[last..]) }
  Squeeze { pair, gap, .. } = try found
  :between(wider.site.obstacles[pair.0].owner, wider.site.obstacles[pair.1].owner, gap)
}

// The steps that the person can take to each side, from a spot in the doorway.
fn along_doorway(person: Reach, start: Spot) -> List<List<Spot>> {
  [1, -1].map(quarters => {
    way = person.site.doorway.facing.turned(quarters)
    var steps = List<Spot>(), spot = start
    loop {
      spot = Spot { x: spot.x + way.dx, y: spot.y + way.dy }
      if not person.has(spot) { return steps }
      steps.push(spot)
    }
  })
}

// A person in the doorway is half outside the room, where another of its walls may be in their way.
fn wall_outside(person: Reach, spot: Spot) -> Pinch? {
  found = try person.site.obstacles.first_where(
    each => each.owner is :wall(_)
      and distance(each.shape, spot) < person.width
      and person.site.leads_out(spot, nearest_spot(each.shape, spot))
  )

  :doorway_crowded(found.owner, nearest_spot(found.shape, spot))
}

// Where a person could stand at the face, if only they could get there.
fn spots_with_room(site: Site, face: Face, width: Length) -> List<Spot> {
  standing_spots(face, width).filter(spot => {
    touched = contact(face, spot)
    is_through_doorway = site.leads_out(touched, spot) or site.leads_out(spot, touched)
    not is_through_doorway and site.obstacles.all(each => distance(each.shape, spot) >= width)
  })
}

// The gap of 0 between the owner and something that lies flat against all of its face.
fn cover(site: Site, owner: Owner, face: Face) -> Pinch? {
  (edge, middle) = (face.edge, face.edge.middle())
  ends = [
    Spot { x: 2 * edge.left, y: 2 * edge.top },
    Spot { x: 2 * edge.right, y: 2 * edge.bottom },
  ]
  lid = try site.obstacles.find_where(
    each => each.owner != owner
      and each.shape is :block(_)
      and ends.all(end => distance(each.shape, end) == 0)
  )
  own = try site.obstacles.find_where(
    each => each.owner == owner and distance(each.shape, ends[0]) == 0
  )
  (first, second) = (site.obstacles[min(lid, own)], site.obstacles[max(lid, own)])
  :between(first.owner, second.owner, gap_between(first.shape, second.shape, middle))
}

// Finds what keeps someone who is `too_wide` from standing at the face, near `start`.
fn crowding(site: Site, owner: Owner, face: Face, start: Spot, too_wide: Length) -> Pinch {
  spot = standing_spots(face, too_wide).min_by(each => each.squared_distance(start)) else start
  if site.leads_out(start, spot) {
    return :crowded(:wall(site.door_wall), nearest_spot(:block(site.doorway.edge), spot))
  }

  others = site.obstacles.filter(obstacle => obstacle.owner != owner)
  nearest = others.min_by(each => (distance(each.shape, spot), distance(each.shape, start)))
    else panic("a room has three walls or more")
  :crowded(nearest.owner, nearest_spot(nearest.shape, spot))
}

// Shaves a tick off every side of every piece. The obstacles stay in the same order.
fn with_cracks(take site: Site) -> Site {
  inward = site.doorway.facing
  for edit obstacle in site.obstacles {
    if obstacle.owner is :piece(_) and obstacle.shape is :block(rect) {
      (left, right) = shaved(rect.left, rect.right, inward.dx)
      (top, bottom) = shaved(rect.top, rect.bottom, inward.dy)
      obstacle.shape = :block(Rect { left, top, right, bottom })
    }
  }

  site
}

// What's one tick thick can lose only one side. That's the one toward the door, which it may cover.
fn shaved(low: Int, high: Int, inward: Int) -> (Int, Int) {
  if high - low > 1 { (low + 1, high - 1) } else if inward < 0 { (low, low) } else { (high, high) }
}
