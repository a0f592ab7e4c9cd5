// Plans for other modules' tests.
import ./furniture { Piece, Placement, WorkingSpace }
import ./geometry { Coordinate, Direction, Length, Point }
import ./outline_text { read_outline }
import ./plan { Plan }
import ./room { Door, Room }

pub const entrance = Door { name: "Door", wall: 0, offset: 20, width: 80, swing: :left }

pub fn empty_room(walls: Str = "400 x 300", doors: [Door] = [entrance]) -> Plan {
  Plan(:centimeters, Room.of(read_outline(walls, :centimeters), copy doors))
}

pub fn at(x: Coordinate, y: Coordinate, facing: Direction = :down) -> Placement {
  Placement { corner: Point { x, y }, facing }
}

pub fn box(name: Str, width: Length, depth: Length) -> Piece { Piece { name, width, depth } }

pub fn furnished(take start: Plan, items: [(Piece, Placement)]) -> Plan {
  for (piece, place) in items {
    start.add_piece(piece)
    start.place(start.pieces.size - 1, place)
  }

  start
}

pub fn bedroom() -> Plan {
  doors = [
    Door { ..entrance, wall: 5, offset: 30, swing: :right },
    Door { name: "Closet", wall: 6, offset: 20, width: 120, swing: :double },
  ]
  drawers = WorkingSpace { front: 45 }
  furnished(empty_room("r 440, d 260, l 40 d 40, l 120, d 60, l 280", doors), [
    (Piece { ..box("Bed", 150, 200), access: :both_sides }, at(245, 0)),
    (Piece { ..box("Dresser", 120, 45), space: drawers }, at(150, 315, :up)),
    (Piece { ..box("Rug", 160, 120), is_rug: true }, at(110, 100)),
    (box("Chest", 90, 45), at(40, 0)),
  ])
}
