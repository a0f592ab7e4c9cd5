import ./geometry { Spot }
import ./plan { Plan }
import ./samples { at, bookcase_room, box, furnished, sofa_room }

// These centers are in ticks.
fn leg(posture: Posture, centers: [(Int, Int)], heading: Heading = across) -> Leg {
  path = centers.map(((x, y)) => Pose { center: Spot { x: 2 * x, y: 2 * y }, heading })
  Leg { posture, path }
}

// The route with another leg in place of the one in the same posture.
fn Route.with_leg(self, other: Leg) -> Route {
  Route { legs: @legs.map(each => if each.posture == other.posture { other } else { each }) }
}

// The sofa comes up from the hall, and is tipped to the left.
fn on_end() -> Route {
  Route {
    legs: [
      leg(:on_end, [(200, 345), (200, 150), (235, 150)]),
      leg(:upright, [(100, 150), (200, 150), (200, 45)]),
    ],
  }
}

fn passes(route: Route, plan: Plan = sofa_room()) -> Bool {
  route.is_safe(Course(plan, [1]), plan.pieces[0], at(100, 0))
}

test "a route that only touches things is safe" {
  expect passes(
    on_end(),
    furnished(sofa_room(ceiling: 212, hall: 90), [(box("Lamp", 5, 5), at(0, 100))]),
  )
  expect on_end().pivot_floors(sofa_room().pieces[0])
    == [(:tip_from_end, Rect { left: 0, top: 105, right: 270, bottom: 195 }.in_half_ticks())]
}

test "the same route isn't safe if anything is a centimeter tighter" {
  expect not passes(
    on_end(),
    each(
      sofa_room(ceiling: 211),
      sofa_room(door_height: 199),
      sofa_room(hall: 89),
      sofa_room(height: 71),
      sofa_room(height: none),
    ),
  )
}

test "an earlier piece may be in the way before the tipping, at it, or after it" {
  lamp = each(at(234, 250), at(269, 194), at(299, 95))
  expect not passes(on_end(), furnished(sofa_room(), [(box("Lamp", 5, 5), lamp)]))
}

test "a route can't start inside, end elsewhere, go through a wall or jump as it's tipped" {
  good = on_end()
  expect not passes(
    each(
      good.with_leg(leg(:on_end, [(200, 344), (200, 150), (235, 150)])),
      good.with_leg(leg(:on_end, [(235, 345), (235, 150)])),
      good.with_leg(leg(:on_end, [(200, 345), (200, 150), (236, 150)])),
      good.with_leg(leg(:on_end, [(200, 345), (200, 151), (235, 151)])),
      good.with_leg(leg(:on_end, [])),
      good.with_leg(leg(:upright, [(100, 150), (200, 150), (200, 46)])),
      good.with_leg(leg(:upright, [])),
      Route { legs: good.legs.map(each => Leg { ..each, posture: :upright }) },
      Route { legs: [leg(:on_end, [(200, 345), (200, 45)]), leg(:upright, [(200, 45)])] },
      Route { legs: [leg(:on_end, [(200, 345), (200, 45)])] },
      Route { legs: [] },
    )
  )
}

// The bookcase comes up from the hall, is rolled to the left, and is tipped up against the top
// wall.
fn rolled() -> Route {
  Route {
    legs: [
      leg(:on_end, [(200, 405), (200, 150)], down),
      leg(:on_back, [(125, 150), (60, 150), (60, 135)]),
      leg(:upright, [(60, 15)]),
    ],
  }
}

fn brings_bookcase(route: Route, plan: Plan = bookcase_room()) -> Bool {
  route.is_safe(Course(plan, [1]), plan.pieces[0], at(0, 0))
}

test "a piece is rolled on the floor of its two footprints, which may touch things" {
  plan = furnished(bookcase_room(213), [(box("Lamp", 5, 5), at(215, 100))])
  expect brings_bookcase(rolled(), plan) and not brings_bookcase(rolled(), bookcase_room(212))
  expect rolled().pivot_floors(plan.pieces[0])[0]
    == (:roll, Rect { left: 65, top: 45, right: 215, bottom: 255 }.in_half_ticks())
}

test "the ceiling has to be as high as the diagonal that a piece is rolled through" {
  piece = Piece { name: "Chest", width: 120, depth: 50, height: 40 }
  expect Pivot.roll.floor(piece, 130) == Base { width: 170, depth: 40 }
  expect Pivot.roll.floor(piece, 129) is none
}

test "an earlier piece may be in the way before the rolling, at it, or after it" {
  lamp = each(at(214, 280), at(214, 41), at(0, 254))
  expect not brings_bookcase(rolled(), furnished(bookcase_room(), [(box("Lamp", 5, 5), lamp)]))
}

test "a piece can't jump as it's rolled, be rolled in the doorway, or skip the rolling" {
  good = rolled()
  expect not brings_bookcase(
    each(
      good.with_leg(leg(:on_back, [(124, 150), (60, 150), (60, 135)])),
      good.with_leg(leg(:on_back, [(126, 150), (60, 150), (60, 135)])),
      good.with_leg(leg(:on_back, [(125, 151), (60, 151), (60, 135)])),
      good.with_leg(leg(:on_back, [(125, 150), (60, 150), (60, 136)])),
      good
        .with_leg(leg(:on_end, [(200, 405), (200, 196)], down))
        .with_leg(leg(:on_back, [(125, 196), (125, 135), (60, 135)])),
      good.with_leg(leg(:on_back, [])),
      Route { legs: good.legs.filter(each => each.posture is not :on_back) },
    )
  )
}
