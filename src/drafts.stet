// What's been typed into a form, and how it becomes part of a plan.
import ./furniture { Access, Piece, WorkingSpace }
import ./geometry { Distance, Length }
import ./names { Name, read_name }
import ./outline { Outline }
import ./outline_text { read_outline, write_outline }
import ./plan { Plan }
import ./room { Door, DoorProblem, Room, Swing }
import ./units { BadInput, Unit }

const walls_hint = """
  Give width x length, as in "400 x 300", or go around the room, as in
  "right 400, down 250, left 50 down 50, left 350", whose third wall slants.
  """

pub table Field | title: Str       | hint: Str {
  unit          | "Unit"           | "Left and Right choose. It can't be changed later."
  walls         | "Walls"          | walls_hint
  ceiling       | "Ceiling"        | "Its height, for moving day. A blank limits nothing."
  called        | "Name"           | ""
  wall          | "Wall"           | "The wall's number on the plan."
  offset        | "From corner"    | "From the wall's left or top end on the plan to the opening."
  opening       | "Width"          | "The clear width of the opening."
  swing         | "Opens"          | "As seen from inside the room. The first three swing into it."
  headroom      | "Height"         | "The clear height of the opening. A blank limits nothing."
  hall          | "Hall width"     | "From the door to the far wall outside. A blank limits nothing."
  way_in        | "Way in"         | "Every walk starts from the way in, and all furniture comes by it."
  walker        | "Width"          | "About 60 cm (24 in) to walk, or 90 cm (36 in) for a wheelchair."
  width         | "Width"          | "Along its front. For a bed, that's the foot."
  depth         | "Depth"          | "From its front to its back."
  kind          | "Kind"           | "Left and Right choose. A rug can lie under anything."
  access        | "Used from"      | "The side that a person has to be able to walk to."
  front_space   | "Space in front" | "How far its drawers, doors or chairs come out, if at all."
  left_space    | "Space at left"  | "On your left, as you face its front."
  right_space   | "Space at right" | "On your right, as you face its front."
  back_space    | "Space behind"   | "Such as for the chairs on a table's far side."
  height        | "Height"         | "For moving day. With no height, it's only carried upright."
  comes_apart   | "Comes apart"    | "If so, it's carried in parts, and last unless it goes in first."
  goes_first    | "Goes in first"  | "If so, it follows the rugs, unless it would shut a piece out."
}

pub data BadField { field: Field, message: Text }

fn Field.read<T>(self, parse: fn() -> T fails BadInput) -> T {
  parse() catch e { fail BadField { field: self, message: e.message } }
}

pub fn read_title(typed: Str) -> Name { Field.called.read(() => read_name(typed)) }

fn Field.read_optional(self, typed: Str, unit: Unit) -> Length? {
  if typed.is_blank() { none } else { @read(() => unit.read_length(typed)) }
}

fn write_optional(length: Length?, unit: Unit) -> Text { unit.number(length else return "") }

table door_complaint(problem: DoorProblem) -> (Field, Str) {
  :no_such_wall     => (:wall, "would have no wall")
  :slanted_wall     => (:wall, "would be in a slanted wall")
  :past_the_end     => (:offset, "would run past the end of its wall")
  :overlaps_another => (:offset, "would overlap another door")
}

pub data RoomDraft { unit: Unit = :centimeters, walls: Text = "", ceiling: Text = "" }

pub fn RoomDraft.of(plan: Plan) -> RoomDraft {
  RoomDraft {
    unit: plan.unit,
    walls: write_outline(plan.room.outline, plan.unit),
    ceiling: write_optional(plan.ceiling, plan.unit),
  }
}

pub fn RoomDraft.read_ceiling(self) -> Length? { Field.ceiling.read_optional(@ceiling, @unit) }

pub fn RoomDraft.outline(self) -> Outline { Field.walls.read(() => read_outline(@walls, @unit)) }

// Returns the room with these walls in place of its own.
pub fn RoomDraft.read(self, room: Room) -> Room {
  outline = @outline()
  room.with_walls(outline) catch e {
    fail BadField {
      field: :walls,
      message: "{e.name} {door_complaint(e.problem).1}. Move it or delete it first.",
    }
  }
}

// `index` is none for a new door.
pub data DoorDraft {
  index: Size? = none,
  name: Text = "",
  wall: Text = "",
  offset: Text = "",
  width: Text = "",
  swing: Swing = :left,
  height: Text = "",
  hall: Text = "",
  becomes_way_in: Bool = false,
}

pub fn DoorDraft.next(plan: Plan) -> DoorDraft {
  DoorDraft { name: if plan.room.doors.is_empty() { "Door" } else { "" } }
}

pub fn DoorDraft.of(plan: Plan, index: Size) -> DoorDraft {
  Door { name, wall, offset, width, swing, height, hall } = plan.room.doors[index]
  DoorDraft {
    index,
    name,
    wall: "{wall + 1}",
    offset: plan.unit.number(offset),
    width: plan.unit.number(width),
    swing,
    height: write_optional(height, plan.unit),
    hall: write_optional(hall, plan.unit),
  }
}

// Where the door will be in the room's list.
pub fn DoorDraft.position(self, plan: Plan) -> Size {
  if @becomes_way_in { 0 } else { @index else plan.room.doors.size }
}

// Returns the room with this door in it.
pub fn DoorDraft.read(self, plan: Plan) -> Room {
  name = read_title(@name)
  wall_count = plan.room.outline.corners.size
  number = @wall.trim().to_int() else 0
  if not 1 <= number <= wall_count {
    fail BadField { field: :wall, message: "Give a wall's number, from 1 to {wall_count}." }
  }

  offset = Field.offset.read(() => plan.unit.read_distance(@offset))
  width = Field.opening.read(() => plan.unit.read_length(@width))
  height = Field.headroom.read_optional(@height, plan.unit)
  hall = Field.hall.read_optional(@hall, plan.unit)
  var doors = plan.room.doors
  if @index is some(index) { _ = doors.remove(index) }
  doors.insert(@position(plan), Door {
    name,
    wall: number - 1,
    offset,
    width,
    swing: @swing,
    height,
    hall,
  })

  Room.of(plan.room.outline, doors) catch e {
    (field, complaint) = door_complaint(e.problem)
    fail BadField { field, message: "{name} {complaint}." }
  }
}

pub fn read_walker(typed: Str, unit: Unit) -> Length {
  Field.walker.read(() => unit.read_length(typed))
}

// `index` is none for a new piece.
pub data PieceDraft {
  index: Size? = none,
  name: Text = "",
  width: Text = "",
  depth: Text = "",
  is_rug: Bool = false,
  access: Access = :front,
  front: Text = "",
  left: Text = "",
  right: Text = "",
  back: Text = "",
  height: Text = "",
  comes_apart: Bool = false,
  goes_first: Bool = false,
}

pub fn PieceDraft.of(plan: Plan, index: Size) -> PieceDraft {
  Piece { name, width, depth, is_rug, space, access, height, comes_apart, goes_first } =
    plan.pieces[index]
  unit = plan.unit
  PieceDraft {
    index,
    name,
    width: unit.number(width),
    depth: unit.number(depth),
    is_rug,
    access,
    front: write_space(space.front, unit),
    left: write_space(space.left, unit),
    right: write_space(space.right, unit),
    back: write_space(space.back, unit),
    height: write_optional(height, unit),
    comes_apart,
    goes_first,
  }
}

fn write_space(space: Distance, unit: Unit) -> Text {
  if space == 0 { "" } else { unit.number(space) }
}

fn read_space(typed: Str, unit: Unit) -> Distance {
  if typed.is_blank() { 0 } else { unit.read_distance(typed) }
}

pub fn PieceDraft.read(self, unit: Unit) -> Piece {
  name = read_title(@name)
  width = Field.width.read(() => unit.read_length(@width))
  depth = Field.depth.read(() => unit.read_length(@depth))
  if @is_rug { return Piece { name, width, depth, is_rug: true } }

  space = WorkingSpace {
    front: Field.front_space.read(() => read_space(@front, unit)),
    left: Field.left_space.read(() => read_space(@left, unit)),
    right: Field.right_space.read(() => read_space(@right, unit)),
    back: Field.back_space.read(() => read_space(@back, unit)),
  }

  height = Field.height.read_optional(@height, unit)
  Piece {
    name,
    width,
    depth,
    space,
    access: @access,
    height,
    comes_apart: @comes_apart,
    goes_first: @goes_first,
  }
}
