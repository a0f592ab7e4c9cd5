import random
import ./furniture { Piece }
import ./outline { Outline }
import ./room { Room }
import ./samples { at, box, empty_room, furnished }

test "a slide stops against a wall or a piece, however thin" {
  var plan = furnished(empty_room(), [
    (box("Stool", 3, 3), at(100, 100)),
    (box("Screen", 1, 200), at(105, 0)),
  ])
  expect slide(edit plan, 0, :right, 10) fails :piece(1)
  expect slide(edit plan, 0, :up, 500) fails :wall
  slide(edit plan, 0, :down, 10)
  expect plan.layout[0] == at(102, 10)
}

test "the nearest fit is against what was in the way" {
  plan = furnished(empty_room(), [
    (box("Desk", 100, 50), at(0, 0)),
    (box("Bed", 140, 200), at(260, 100)),
  ])
  expect nearest_fit(plan, 0, at(20, 20)) == at(20, 20)
  expect nearest_fit(plan, 0, at(170, 270)) == at(160, 250)
}

test "a new piece goes in the middle, turned if that's the only way" {
  var plan = empty_room("200 x 300")
  for width in [200, 300, 301] { plan.add_piece(box("Sofa", width, 90)) }
  expect find_room(plan, 0) == at(0, 105)
  expect find_room(plan, 1) == at(55, 0, :right)
  expect find_room(plan, 2) is none
}

test "room is found between two slanted walls" {
  var plan = empty_room("r 100 u 300, r 300 d 300, l 400", [])
  plan.add_piece(box("Bed", 190, 150))
  expect find_room(plan, 0) == at(53, 143)
}

test "the nearest fit may be against a slanted wall" {
  var plan = empty_room("r 300 d 300, l 300", [])
  plan.add_piece(box("Chest", 50, 50))
  expect nearest_fit(plan, 0, at(105, 145)) == at(100, 150)
}

// Most of its walls slant. It's at most 20 by 20.
fn drawn_room(edit rng: random.Rng) -> Plan {
  loop {
    corners =
      List.filled_by(rng.between(3, 6), _ => Point { x: 4 * rng.below(6), y: rng.below(21) })
    return Plan(:centimeters, Room.without_doors(Outline.of(corners) else continue))
  }
}

// The square of the distance from `wanted` to the nearest place that fits, found by trying them
// all.
fn least_move(plan: Plan, index: Size, wanted: Placement) -> Int? {
  List
    .filled_by(25 * 25, i => at(i % 25, i / 25, wanted.facing))
    .filter(place => plan.obstruction(index, place) is none)
    .map(place => place.corner.spot().squared_distance(wanted.corner.spot()))
    .min()
}

test "a place is found whenever the piece fits anywhere, and no other is nearer" (seed: u64) {
  var rng = random.new(seed)
  var plan = if rng.below(3) == 0 { samples.drawn_plan(seed) } else { drawn_room(edit rng) }
  for _ in 0..6 {
    index = plan.pieces.size
    piece = box("Box", rng.between(1, 9), rng.between(1, 6))
    plan.add_piece(Piece { ..piece, is_rug: rng.below(5) == 0 })
    wanted = at(rng.between(-4, 24), rng.between(-4, 24), Direction.all[rng.below(4)])
    found = nearest_fit(plan, index, wanted)
    expect found.map(place => place.corner.spot().squared_distance(wanted.corner.spot()))
      == least_move(plan, index, wanted)
    expect found is none or found?.facing == wanted.facing
    plan.place(index, found)
  }
}
