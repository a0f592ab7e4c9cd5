import ./geometry { Spot }
import ./plan { Plan }
import ./samples { at, box, furnished, sofa_room }

// These centers are in ticks.
fn path(centers: [(Int, Int)]) -> List<Pose> {
  centers.map(((x, y)) => Pose { center: Spot { x: 2 * x, y: 2 * y }, heading: across })
}

// The sofa comes up from the hall, and is tipped to the left.
fn on_end() -> Route {
  Route {
    posture: :on_end,
    lying: path([(200, 345), (200, 150), (235, 150)]),
    upright: path([(100, 150), (200, 150), (200, 45)]),
  }
}

fn passes(route: Route, plan: Plan = sofa_room()) -> Bool {
  route.is_safe(Course(plan, [1]), plan.pieces[0], at(100, 0))
}

test "a route that only touches things is safe" {
  expect passes(
    on_end(),
    furnished(sofa_room(ceiling: 212, hall: 90), [(box("Lamp", 5, 5), at(0, 100))]),
  )
  expect on_end().tipping_floor(sofa_room().pieces[0])
    == in_half_ticks(Rect { left: 0, top: 105, right: 270, bottom: 195 })
}

test "the same route isn't safe if anything is a centimeter tighter" {
  expect not passes(
    on_end(),
    each(
      sofa_room(ceiling: 211),
      sofa_room(door_height: 199),
      sofa_room(hall: 89),
      sofa_room(height: 71),
      sofa_room(height: none),
    ),
  )
}

test "an earlier piece may be in the way before the tipping, at it, or after it" {
  lamp = each(at(234, 250), at(269, 194), at(299, 95))
  expect not passes(on_end(), furnished(sofa_room(), [(box("Lamp", 5, 5), lamp)]))
}

test "a route can't start inside, end elsewhere, go through a wall or jump as it's tipped" {
  good = on_end()
  expect not passes(
    each(
      Route { ..good, lying: path([(200, 344), (200, 150), (235, 150)]) },
      Route { ..good, lying: path([(235, 345), (235, 150)]) },
      Route { ..good, lying: path([(200, 345), (200, 150), (236, 150)]) },
      Route { ..good, lying: path([(200, 345), (200, 151), (235, 151)]) },
      Route { ..good, lying: [] },
      Route { ..good, upright: path([(100, 150), (200, 150), (200, 46)]) },
      Route { ..good, upright: [] },
      Route { ..good, posture: :upright },
      Route { ..good, lying: path([(200, 345), (200, 45)]), upright: path([(200, 45)]) },
    )
  )
}
