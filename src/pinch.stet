// Why a face can't be reached. This finds the widest person who can get there, follows them, and
// notes where they only just squeeze through.
import ./approach { path_to }
import ./gap { Gap, gap_between, nearest_spot }
import ./geometry { Face, Length, Rect, Spot }
import ./reach { Reach }
import ./site { Owner, Site }

pub type Pinch =
  // A doorway that's too narrow has its wall on both sides.
  | between(Owner, Owner, Gap)
  // The way is open, but this leaves no room to stand at the face.
  | crowded(Owner, Spot)

// Floods a site once for each width that's asked about.
pub type PinchFinder { site: Site, floods: Map<Length, Frozen<Reach>> }

pub fn PinchFinder.new(take site: Site) -> PinchFinder { PinchFinder { site, floods: Map() } }

fn PinchFinder.reach(edit self, width: Length) -> Frozen<Reach> {
  @floods.get_or_insert_by(width, () => Frozen.of(Reach(@site, width)))
}

// The width of the widest person who can reach one of the faces, or 0 if nobody can.
fn PinchFinder.widest(edit self, faces: [Face], too_wide: Length) -> Size {
  var low = 0, high: Int = too_wide
  while high - low > 1 {
    middle = (low + high) / 2
    reach = @reach(middle)
    if faces.any(face => path_to(reach, face) is not none) { low = middle } else { high = middle }
  }

  low
}

// Explains why a person who is `too_wide` can reach none of the faces of `owner`. If there are
// several ways there, it's the pinch on the best of them.
pub fn PinchFinder.find(edit self, owner: Owner, faces: [Face], too_wide: Length) -> Pinch {
  require faces.size > 0

  widest = @widest(faces, too_wide)
  if widest > 0 { return @follow(owner, faces, @reach(widest), widest + 1) }

  // The way is sealed, so the person is imagined to slip through the cracks between pieces.
  shaved = faces.map(face => if owner is :piece(_) { set_back(face) } else { face })
  @follow(owner, shaved, Reach(with_cracks(@site), 1), 1)
}

// Looks along the person's path for the place that stops someone who is `too_wide`.
fn PinchFinder.follow(
  edit self,
  owner: Owner,
  faces: [Face],
  person: Reach,
  too_wide: Length,
) -> Pinch {
  paths = faces.filter_map(face => path_to(person, face))
  path = paths.min_by(each => each.size) else return crowding(@site, owner, faces[0].edge.middle())
  stretch = until_open_floor(path, @reach(too_wide))
  tightest(@site, person, stretch, at_most: too_wide) else crowding(@site, owner, path[0])
}

// A gap can be this many half ticks wider than the widest person who gets through it, since people
// are whole ticks wide and can't step diagonally.
const slack = 4

// The rest of the path could be walked by a wider person, so no gap along it is to blame.
fn until_open_floor(path: [Spot], wider: Reach) -> List<Spot> {
  end = path.find_where(spot => wider.comes_within(slack, spot)) else path.size
  copy path.first_items(end + 2 * slack)
}

// The narrowest gap that the person passes through. Of equals, it's the one nearest the door.
fn tightest(site: Site, person: Reach, path: [Spot], at_most: Int) -> Pinch? {
  var pinch: Pinch? = none, narrowest = at_most
  for spot in path {
    for (i, j) in flanking_pairs(person, spot) {
      (first, second) = (site.obstacles[i], site.obstacles[j])
      gap = gap_between(first.shape, second.shape, spot)
      if gap.width <= narrowest {
        (pinch, narrowest) = (:between(first.owner, second.owner, gap), gap.width)
      }
    }
  }

  pinch
}

// The indexes of each two obstacles that the person only just fits between at this spot.
fn flanking_pairs(person: Reach, spot: Spot) -> List<(Size, Size)> {
  (obstacles, limit) = (person.site.obstacles, 2 * person.width + slack)
  var near = List<(Size, Int)>(), pairs = List<(Size, Size)>()
  for j, obstacle in obstacles {
    distance = nearest_spot(obstacle.shape, spot).squared_distance(spot).isqrt()
    if distance > limit { continue }
    for (i, other_distance) in near {
      // Two obstacles that make a corner are close too, but nobody passes between them.
      if distance + other_distance <= limit
          and gap_between(obstacles[i].shape, obstacle.shape, spot).width >= person.width {
        pairs.push((i, j))
      }
    }

    near.push((j, distance))
  }

  pairs
}

fn crowding(site: Site, owner: Owner, spot: Spot) -> Pinch {
  others = site.obstacles.filter(obstacle => obstacle.owner != owner)
  nearest = others.min_by(obstacle => nearest_spot(obstacle.shape, spot).squared_distance(spot))
    else panic("a room has three walls or more")
  :crowded(nearest.owner, nearest_spot(nearest.shape, spot))
}

// Shaves a tick off every side of every piece. The obstacles stay in the same order.
fn with_cracks(take site: Site) -> Site {
  for edit obstacle in site.obstacles {
    if obstacle.owner is :piece(_) and obstacle.shape is :block(rect) {
      (left, top) = (rect.left + 1, rect.top + 1)
      obstacle.shape = :block(Rect {
        left,
        top,
        right: max(left, rect.right - 1),
        bottom: max(top, rect.bottom - 1),
      })
    }
  }

  site
}

fn set_back(face: Face) -> Face {
  behind = face.facing.turned(2)
  Face { ..face, edge: face.edge.beside(behind, 1).beside(behind, 0) }
}
