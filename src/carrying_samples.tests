// Drawn plans to try moving day on.
import random
import ./furniture { Piece }
import ./geometry { Direction, Length }
import ./plan { Plan }
import ./room { Door, Room }
import ./samples { at, box, drawn_plan, empty_room, entrance }

fn perhaps(edit rng: random.Rng, low: Int, high: Int) -> Length? {
  if rng.below(4) == 0 { none } else { Length.of(rng.between(low, high)) }
}

// A drawn plan with heights, a hall and a ceiling, any of which may be blank.
pub fn drawn_move(seed: u64) -> Plan {
  var rng = random.new(seed +% 1), plan = drawn_plan(seed)
  var door = plan.room.doors[0]
  door.width = rng.between(2, door.width)
  (door.height, door.hall) = (perhaps(edit rng, 5, 12), perhaps(edit rng, 3, 12))
  plan.replace_room(Room.of(plan.room.outline, [door] + plan.room.doors[1..]))
  plan.ceiling = perhaps(edit rng, 6, 14)
  for index, piece in copy plan.pieces {
    (height, comes_apart) = (perhaps(edit rng, 1, 8), rng.below(10) == 0)
    plan.replace_piece(index, Piece { ..piece, height, comes_apart })
  }

  plan
}

// Pieces that are taller than the door, and mostly too wide to be tipped up from an end.
pub fn tall_move(seed: u64) -> Plan {
  var rng = random.new(seed +% 3)
  room = drawn_plan(seed).room
  door = Door { ..room.doors[0], height: rng.between(6, 8), hall: perhaps(edit rng, 6, 14) }
  var plan = Plan(:centimeters, Room.of(room.outline, [door]), rng.between(9, 10))
  for index in 0..4 {
    piece = box("Piece {index}", rng.between(4, 8), rng.between(1, 4))
    plan.add_piece(Piece { ..piece, height: rng.between(8, 9) })
    for _ in 0..3 {
      plan.place(index, at(rng.below(22), rng.below(18), Direction.all[rng.below(4)])) catch _ {}
    }
  }

  plan
}

// Larger pieces than most drawn plans have, behind a wide door, so that they often shut others out.
pub fn crowded_move(seed: u64) -> Plan {
  var rng = random.new(seed)
  var plan = empty_room("12 x 22", [Door { ..entrance, offset: 2, width: 8 }])
  for index in 0..8 {
    piece = Piece {
      ..box("Piece {index}", rng.between(3, 9), rng.between(2, 6)),
      height: perhaps(edit rng, 1, 6),
      comes_apart: rng.below(5) == 0,
    }

    plan.add_piece(piece)
    for _ in 0..3 {
      plan.place(index, at(rng.below(10), rng.below(20))) catch _ {}
    }
  }

  plan
}
