// Plans for other modules' tests.
import ./furniture { Piece, Placement }
import ./geometry { Coordinate, Direction, Length, Point }
import ./outline_text { read_outline }
import ./plan { Plan }
import ./room { Door, Room }

pub const entrance = Door { name: "Door", wall: 0, offset: 20, width: 80, swing: :left }

pub fn empty_room(walls: Str = "400 x 300", doors: [Door] = [entrance]) -> Plan {
  Plan(:centimeters, Room.of(read_outline(walls, :centimeters), copy doors))
}

pub fn at(x: Coordinate, y: Coordinate, facing: Direction = :down) -> Placement {
  Placement { corner: Point { x, y }, facing }
}

pub fn box(name: Str, width: Length, depth: Length) -> Piece { Piece { name, width, depth } }

pub fn furnished(take start: Plan, items: [(Piece, Placement)]) -> Plan {
  for (piece, place) in items {
    start.add_piece(piece)
    start.place(start.pieces.size - 1, place)
  }

  start
}
