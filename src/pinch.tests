import ./furniture { Piece, Placement, Side }
import ./plan { Plan }
import ./room { Door }
import ./samples { at, box, empty_room, entrance, furnished }

fn name(plan: Plan, owner: Owner) -> Text {
  match owner {
    :wall(index) => "wall {index}"
    :piece(index) => plan.pieces[index].name
  }
}

// Asks about the first piece.
fn pinch_for(
  items: [(Piece, Placement)],
  sides: [Side] = [:front],
  width: Length = 60,
  walls: Str = "400 x 300",
) -> Text {
  plan = furnished(empty_room(walls), items)
  var finder = PinchFinder(Site(plan))
  match finder.find(:piece(0), sides.map(side => items[0].0.face(items[0].1, side)), width) {
    :between(first, second, gap) => "{name(plan, first)}, {name(plan, second)}: {gap.width}"
    :crowded(owner, _) => "crowded by {name(plan, owner)}"
    :doorway_crowded(owner, _) => "doorway crowded by {name(plan, owner)}"
  }
}

fn far_desk() -> (Piece, Placement) { (box("Desk", 100, 50), at(200, 250, :up)) }

test "the pinch is on the better side of a bed" {
  items = [(box("Bed", 140, 200), at(215, 0)), (box("Shelves", 30, 220), at(160, 0))]
  expect pinch_for(items, [:left, :right]) == "Bed, wall 1: 45"
  expect pinch_for(items, [:left]) == "Bed, Shelves: 25"
}

test "the pinch may be far from what it cuts off, and is the wider of two ways around" {
  expect pinch_for([far_desk(), (box("Sofa", 330, 40), at(20, 100))]) == "Sofa, wall 1: 50"
}

test "of two pinches in a row, it's the narrower" {
  (first, second) = each((30, 50), (50, 30))
  items = [
    far_desk(),
    (box("A", 400 - first, 10), at(0, 90)),
    (box("B", 400 - second, 10), at(second, 170)),
  ]
  expect pinch_for(items) == if first < second { "A, wall 1: 30" } else { "B, wall 3: 30" }
}

test "a pinch between two corners, or a corner and a slanted wall" {
  corners = [far_desk(), (box("A", 150, 10), at(0, 150)), (box("B", 220, 10), at(180, 100))]
  expect pinch_for(corners) == "A, B: 50"
  across = [far_desk(), (box("Sofa", 250, 40), at(0, 100))]
  expect pinch_for(across, walls: "r 200, r 200 d 200, d 100, l 400") == "Sofa, wall 1: 35"
}

test "a doorway can be the pinch" {
  expect pinch_for([far_desk()], width: 90) == "wall 0, wall 0: 80"
  expect pinch_for([far_desk(), (box("Chest", 60, 40), at(0, 0))]) == "Chest, wall 0: 40"
}

test "a way that's sealed has a gap of 0" {
  expect pinch_for([far_desk(), (box("Sofa", 400, 40), at(0, 100))]) == "Sofa, wall 3: 0"
  expect pinch_for([far_desk(), (box("Chest", 120, 40), at(0, 0))]) == "Chest, wall 0: 0"
  expect pinch_for([far_desk()], [:back]) == "Desk, wall 2: 0"
}

test "a piece that covers most of a side crowds it" {
  expect pinch_for([far_desk(), (box("Chest", 90, 40), at(205, 210))]) == "crowded by Chest"
}

test "a doorway that the person fits through isn't blamed" {
  door = Door { ..entrance, width: 16 }
  plan = furnished(empty_room("40 x 40", [door]), [
    (box("Ledge", 5, 1), at(0, 16)),
    (box("Post", 1, 1), at(0, 13)),
  ])
  var finder = PinchFinder(Site(plan))
  (index, place) = each((0, at(0, 16)), (1, at(0, 13)))
  expect finder.find(:piece(index), [plan.pieces[index].face(place, :back)], 15) is :crowded(_, _)
}

type Position = Int where 0 <= it <= 36
type Extent = Int where 1 <= it <= 20

test "a gap that's blamed is never wider than the person" (
  width: Extent,
  boxes: [(Position, Position, Extent, Extent); 6],
  side: Side,
) {
  var plan = empty_room("r 40, d 20, l 15 d 20, l 25", [Door { ..entrance, width: 16 }])
  for (x, y, across, down) in boxes {
    plan = furnished(plan, [(box("Box", across, down), at(x, y))]) catch _ { continue }
  }

  var finder = PinchFinder(Site(plan))
  for index, piece in plan.pieces {
    face = piece.face(plan.layout[index] else panic("it was placed"), side)
    if path_to(finder.reach(width), face) is not none { continue }
    match finder.find(:piece(index), [face], width) {
      :between(_, _, gap) => expect gap.width <= width
      :crowded(owner, _) | :doorway_crowded(owner, _) => expect owner != :piece(index)
    }
  }
}
