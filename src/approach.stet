// Walking up to the side of a piece, or to a door.
import ./geometry { Face, Length, Rect, Spot }
import ./reach { Reach, is_way_out }
import ./shape { Span, ceil_sqrt, squared_distance }
import ./site { Site }

// Whether a person at this spot is in front of the face, and less than half a tick from touching
// it.
pub spec fn stands_at(face: Face, width: Int, spot: Spot) -> Bool {
  Face { edge, facing } = face
  is_in_front = (spot.x - 2 * edge.left) * facing.dx + (spot.y - 2 * edge.top) * facing.dy > 0
  is_in_front
    and squared_distance(edge, spot.x, spot.y) < (width + 1) * (width + 1)
    and is_squarely_at(face, width, if facing.dx == 0 { spot.x } else { spot.y })
}

// Whether the person's center is opposite some part of the face, or all of it is within their
// width. The center is measured along the face.
pub spec fn is_squarely_at(face: Face, width: Int, center: Int) -> Bool {
  Rect { left, top, right, bottom } = face.edge
  (low, high) = if face.facing.dx == 0 { (2 * left, 2 * right) } else { (2 * top, 2 * bottom) }
  low <= center <= high or (center - width <= low and high <= center + width)
}

// Whether the path runs between the face and the doorway, with the full width at every step.
pub spec fn leads_to(site: Site, width: Int, face: Face, path: [Spot]) -> Bool {
  is_way_out(site, width, path) and stands_at(face, width, path[0])
}

// The path starts at the face, and ends in the doorway.
pub fn path_to(reach: Reach, face: Face) -> List<Spot>? {
  claim if result is some(path) { leads_to(reach.site, reach.width, face, path) }

  range = standing_range(face, reach.width)
  for along in range.start..range.end {
    spot = standing_spot(face, reach.width, along) else continue

    // Someone in the doorway might touch the outside of a wall that has the face right behind it.
    if reach.site.leads_out(spot, contact(face, spot)) { continue }
    if reach.way_out(spot) is some(path) { return path }
  }

  none
}

// The nearest spot on the face, other than its ends, which it shares with whatever lies around
// them.
pub fn contact(face: Face, spot: Spot) -> Spot {
  (low, high) = ends(face)
  if face.facing.is_vertical() {
    Spot { x: max(low + 1, min(spot.x, high - 1)), y: 2 * face.edge.top }
  } else {
    Spot { x: 2 * face.edge.left, y: max(low + 1, min(spot.y, high - 1)) }
  }
}

// Each place where a person would stand at the face, whether or not there's room there.
pub fn standing_spots(face: Face, width: Length) -> List<Spot> {
  range = standing_range(face, width)
  var spots = List<Spot>()
  for along in range.start..range.end {
    spots.push(standing_spot(face, width, along) else continue)
  }

  spots
}

// The face's extent along its own length, in half ticks, including both ends.
fn ends(face: Face) -> (Int, Int) {
  edge = face.edge
  if face.facing.is_vertical() {
    (2 * edge.left, 2 * edge.right)
  } else {
    (2 * edge.top, 2 * edge.bottom)
  }
}

// Brushing past a corner doesn't count, so the person's center has to be opposite the face. For a
// narrow face, such as a nightstand's beside a bed, it's enough to have all of it within their
// width.
fn standing_range(face: Face, width: Length) -> Span {
  (low, high) = ends(face)
  Span { start: min(low, high - width), end: max(high, low + width) + 1 }
}

// Where the person stops if they walk straight at the face. It's none if they'd miss it.
fn standing_spot(face: Face, width: Length, along: Int) -> Spot? {
  proved require is_squarely_at(face, width, along)
  claim if result is some(spot) { stands_at(face, width, spot) }

  (low, high) = ends(face)
  overshoot = max(0, max(low - along, along - high))
  if overshoot >= width { return none }
  away = ceil_sqrt(width * width - overshoot * overshoot)
  prove away > 0 and away * away + overshoot * overshoot < (width + 1) * (width + 1)
  if face.facing.is_vertical() {
    Spot { x: along, y: 2 * face.edge.top + away * face.facing.dy }
  } else {
    Spot { x: 2 * face.edge.left + away * face.facing.dx, y: along }
  }
}
