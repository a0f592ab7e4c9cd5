import ./furniture { Piece }
import ./geometry { Spot }
import ./pose { across, down }
import ./samples { at, box, empty_room, entrance, furnished, sofa_room }

test "only solid pieces that are already in are in the way" {
  rug = Piece { ..box("Rug", 9, 9), is_rug: true }
  plan = furnished(sofa_room(), [(rug, at(0, 0)), (box("Desk", 9, 9), at(0, 0))])
  sofa = Barrier.block(Rect { left: 200, top: 0, right: 600, bottom: 180 })
  expect Course(plan, [0, 1]).fixed == [sofa] + Course(plan, []).fixed
}

test "the hall's far wall stops at a wing of the room, and goes on beyond it" {
  (walls, is_across) = each(
    ("r 300, d 300, l 90, l 10 u 200, l 200", true),
    ("d 300, r 300, u 90, u 10 l 200, u 200", false),
  )
  course = Course(empty_room(walls, [Door { ..entrance, wall: 4, hall: 95 }]), [])
  parts = course.far_wall().map(part => if is_across {
    (part.left, part.right, part.top, part.bottom)
  } else {
    (part.top, part.bottom, part.left, part.right)
  })

  expect parts == [(-endless, 409, 390, 390), (600, endless, 390, 390)]
}

test "a piece is in the hall only if it's between the hall's walls, and not in the room" {
  door = Door { ..entrance, wall: 4, hall: 50 }
  course = Course(empty_room("r 300, d 300, l 100, u 200, l 200", [door]), [])
  (x, y, heading, expected) = each(
    (100, 250, across, true),
    (100, 249, across, false),
    (100, 251, across, false),
    (100, 260, down, false),
    (500, 250, across, false),
  )
  expect course.is_in_hall(Base { width: 60, depth: 50 }, Pose { center: Spot { x, y }, heading })
    == expected
}
