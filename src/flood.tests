import random
import ./plan { Plan }
import ./room { Door }
import ./route { Leg, Route, final_pose, standing }
import ./samples { at, box, empty_room, entrance, furnished }

// Whether the first piece can be carried in upright, past all the others.
fn gets_in(plan: Plan) -> Bool {
  (piece, place) = (plan.pieces[0], plan.layout[0] else panic("it's in the room"))
  course = Course(plan, List.filled_by(plan.pieces.size - 1, i => i + 1))
  Pose { center, heading } = final_pose(piece, place)
  seed = Lane { heading, y: center.y, span: Span { start: center.x, end: center.x + 1 } }
  var effort = Effort { left: Int.max_value() }
  var flood = Flood(course, standing(piece))
  exit = flood.spread(course, [seed], edit effort) else return false
  leg = Leg { posture: :upright, path: flood.path_from(exit).0 }
  expect Route { legs: [leg] }.is_safe(course, piece, place)
  true
}

test "an exact fit is enough to slide through a door and around a corner" {
  room = empty_room("r 21, d 50, r 60, d 30, l 81", [
    Door { ..entrance, offset: 0, width: 21, hall: 30 },
  ])
  expect gets_in(furnished(room, [(box("Chest", 21, 30), at(60, 50))]))
  expect not gets_in(furnished(room, [(box("Chest", 22, 30), at(59, 50))]))
}

test "the thinnest piece doesn't slip through a wall" {
  room = empty_room("40 x 10", [Door { ..entrance, offset: 18, width: 2 }])
  expect not gets_in(furnished(room, [(box("Mirror", 40, 1), at(0, 0))]))
}

// The classic rule for a box that goes around the corner between passages `p` and `q` wide.
fn rounds_corner(length: Int, width: Int, p: Int, q: Int) -> Bool {
  List
    .filled_by(901, tenths => (F64(tenths) / 10.0).to_radians())
    .all(
      angle => F64(p) * angle.sin() + F64(q) * angle.cos() - F64(length) * angle.sin() * angle.cos()
        >= F64(width)
    )
}

test "the longest box that rounds a corner with 2 cm to spare gets in, and none that can't" (
  seed: u64,
) {
  var rng = random.new(seed)
  width = rng.between(1, 12)
  (p, q) = (width + rng.between(12, 30), width + rng.between(12, 30))
  var roomy = 1, too_long = max(p, q) + 1
  while rounds_corner(roomy + 5, width + 4, p, q) { roomy += 1 }
  while rounds_corner(too_long, width, p, q) { too_long += 1 }

  room = empty_room("r {p}, d 130, r 130, d {q}, l {p + 130}", [
    Door { ..entrance, offset: 0, width: p },
  ])
  for length in [roomy, too_long] {
    plan = furnished(room, [(box("Bench", length, width), at(p + 130 - length, 130))])
    expect gets_in(plan) == (length == roomy)
  }
}

test "a piece goes along a slanted passage with 2 cm to spare" {
  (dx, dy) = each((60, 80), (80, 60), (70, 70), (97, 31), (23, 90))
  width = each(5, 12)
  slant = F64(dx * dx + dy * dy).sqrt()
  gap = (F64(width + 4) * slant / F64(dy)).ceil().to_int_clamped(0, 99)
  walls = "r 90, d 60, l {70 - gap}, r {dx} d {dy}, r {70 - gap}, d 60, l 90, u 60, r 20, l {dx} u {dy}, l 20"
  room = empty_room(walls, [Door { ..entrance, offset: 0 }])
  expect gets_in(furnished(room, [(box("Bench", 45, width), at(dx, dy + 100))]))
}
