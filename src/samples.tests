// Plans for other modules' tests.
import json
import random
import ./furniture { Access, Piece, Placement, WorkingSpace }
import ./geometry { Coordinate, Direction, Length, Point }
import ./moves
import ./outline { Outline }
import ./outline_text { read_outline }
import ./plan { Plan }
import ./room { Door, Room, Swing }

pub const entrance = Door { name: "Door", wall: 0, offset: 20, width: 80, swing: :left }

pub fn empty_room(walls: Str = "400 x 300", doors: [Door] = [entrance]) -> Plan {
  Plan(:centimeters, Room.of(read_outline(walls, :centimeters), copy doors))
}

pub fn at(x: Coordinate, y: Coordinate, facing: Direction = :down) -> Placement {
  Placement { corner: Point { x, y }, facing }
}

pub fn box(name: Str, width: Length, depth: Length) -> Piece { Piece { name, width, depth } }

pub fn furnished(take start: Plan, items: [(Piece, Placement)]) -> Plan {
  for (piece, place) in items {
    start.add_piece(piece)
    start.place(start.pieces.size - 1, place)
  }

  start
}

// The two pieces are in the top corners, and are saved there as "A".
pub fn bed_and_desk_room() -> Plan {
  var plan = furnished(empty_room("400 x 300", [Door { ..entrance, wall: 2 }]), [
    (box("Bed", 140, 200), at(260, 0)),
    (box("Desk", 120, 60), at(0, 0)),
  ])
  plan.save_arrangement("A")
  plan
}

// The sofa is deeper than the door is wide, so it has to come in on its back or on end.
pub fn sofa_room(
  height: Length? = 70,
  comes_apart: Bool = false,
  ceiling: Length = 240,
  door_height: Length = 200,
  hall: Length? = none,
) -> Plan {
  door = Door { ..entrance, wall: 2, offset: 160, height: door_height, hall }
  sofa = Piece { ..box("Sofa", 200, 90), height, comes_apart }
  furnished(Plan(:centimeters, empty_room(doors: [door]).room, ceiling), [(sofa, at(100, 0))])
}

// The bookcase is taller than the door, and tipping it up from its end takes a ceiling of 242.
pub fn bookcase_room(
  ceiling: Length = 240,
  walls: Str = "400 x 300",
  offset: Length = 160,
) -> Plan {
  room = empty_room(walls, [Door { ..entrance, wall: 2, offset, height: 200 }]).room
  bookcase = Piece { ..box("Bookcase", 120, 30), height: 210 }
  furnished(Plan(:centimeters, room, ceiling), [(bookcase, at(0, 0))])
}

// Nothing here is in another piece's way, so only the rules for rugs, parts and marks set the
// order.
pub fn study() -> Plan {
  furnished(empty_room("500 x 400", [Door { ..entrance, wall: 2, offset: 210 }]), [
    (box("Desk", 120, 60), at(0, 0)),
    (box("Chest", 80, 50), at(420, 0)),
    (Piece { ..box("Bed", 140, 200), comes_apart: true }, at(180, 0)),
    (Piece { ..box("Rug", 100, 100), is_rug: true }, at(200, 220)),
  ])
}

// Marks the pieces of these names to go in first.
pub fn marked(take start: Plan, names: [Str]) -> Plan {
  for name in names {
    index = start.pieces.find_where(piece => piece.name == name) else panic("there's no such piece")
    start.replace_piece(index, Piece { ..start.pieces[index], goes_first: true })
  }

  start
}

// Neither piece can get past the other. The arguments are their distances from the top.
pub fn corridor(chest: Coordinate, desk: Coordinate) -> Plan {
  furnished(empty_room("100 x 400", [Door { ..entrance, wall: 2, offset: 10 }]), [
    (box("Chest", 70, 50), at(15, chest)),
    (box("Desk", 70, 50), at(15, desk)),
    (Piece { ..box("Rug", 80, 200), is_rug: true }, at(10, 100)),
  ])
}

// The sofa and the bed each need the other's floor to be tipped on. The stool only passes between
// them on its back.
pub fn jammed_room() -> Plan {
  walls = "r 23, u 16, r 20, d 16, r 23, d 30, l 66"
  furnished(empty_room(walls, [Door { ..entrance, wall: 6, offset: 23, width: 20 }]), [
    (Piece { ..box("Sofa", 30, 30), height: 20 }, at(0, 16, :right)),
    (Piece { ..box("Bed", 30, 30), height: 20 }, at(36, 16, :left)),
    (Piece { ..box("Stool", 10, 10), height: 5 }, at(23, 0, :right)),
  ])
}

pub fn bedroom() -> Plan {
  doors = [
    Door { ..entrance, wall: 5, offset: 30, swing: :right },
    Door { name: "Closet", wall: 6, offset: 20, width: 120, swing: :double },
  ]
  drawers = WorkingSpace { front: 45 }
  furnished(empty_room("r 440, d 260, l 40 d 40, l 120, d 60, l 280", doors), [
    (Piece { ..box("Bed", 150, 200), access: :both_sides }, at(245, 0)),
    (Piece { ..box("Dresser", 120, 45), space: drawers }, at(150, 315, :up)),
    (Piece { ..box("Rug", 160, 120), is_rug: true }, at(110, 100)),
    (box("Chest", 90, 45), at(40, 0)),
  ])
}

// Each is at most 24 by 20. The first two are L-shaped, and their walls are listed in opposite
// directions.
const small_rooms: List<Text> = [
  "r 24, d 10, l 12, d 10, l 12",
  "d 20, r 24, u 11, l 14, u 9, l 10",
  "r 11, d 10, r 1, u 10, r 12, d 20, l 24",  // A thin partition makes it a U.
  "r 13, r 11 d 7, d 13, l 24",
  "r 24, d 20, l 9, l 4 u 9, l 2 d 9, l 9",
  "24 x 20",
]

// A small room with up to three doors and six pieces, so that much is blocked or cut off.
pub fn drawn_plan(seed: u64, scale: Int = 1) -> Plan {
  var rng = random.new(seed)
  corners = read_outline(small_rooms[rng.below(small_rooms.size)], :centimeters).corners
  outline = Outline.of(corners.map(corner => Point { x: scale * corner.x, y: scale * corner.y }))
  var plan = Plan(:centimeters, Room.without_doors(outline else panic("scaling keeps walls apart")))
  door_count = rng.between(1, 3)
  while plan.room.doors.size < door_count {
    door = Door {
      name: "Door {plan.room.doors.size}",
      wall: rng.below(plan.room.outline.corners.size),
      offset: rng.below(16 * scale),
      width: rng.between(3 * scale, 10 * scale),
      swing: Swing.all[rng.below(4)],
    }

    plan.replace_room(Room.of(plan.room.outline, plan.room.doors + [door]) catch _ { continue })
  }

  plan.walker = rng.between(1, 8 * scale)
  for index in 0..rng.between(1, 6) {
    plan.add_piece(Piece {
      ..box("Piece {index}", rng.between(1, 12 * scale), rng.between(1, 6 * scale)),
      is_rug: rng.below(10) == 0,
      space: WorkingSpace { front: rng.below(2) * rng.below(5), left: rng.below(2) },
      access: Access.all[rng.below(5)],
    })

    // A piece is left out if neither place fits.
    for _ in 0..2 {
      place = at(rng.below(22 * scale), rng.below(18 * scale), Direction.all[rng.below(4)])
      plan.place(index, place) catch _ {}
    }

    // Many are pushed up against something, as they would be in a real room.
    moves.slide(edit plan, index, Direction.all[rng.below(4)], rng.below(2) * 24 * scale) catch _ {}
  }

  plan
}

// The plan's file, as if it were edited by hand to add these to every corner and every position.
pub fn file_moved_by(original: Plan, dx: Int, dy: Int) -> Text {
  added_to(`"y":`, dy, added_to(`"x":`, dx, json.encode(original)))
}

fn added_to(key: Str, amount: Int, text: Str) -> Text {
  parts = text.split_text(key).list()
  var edited = Text(parts[0])
  for part in parts[1..] {
    end = part.find_in(ascii_set(",}")) else panic("a number is never last")
    edited.add("{key}{(part[..end].to_int() else panic("it's a number")) + amount}{part[end..]}")
  }

  edited
}
