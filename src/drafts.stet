// What's been typed into a form, and how it becomes part of a plan.
import ./geometry { Length }
import ./names { read_name }
import ./outline_text { read_outline, write_outline }
import ./plan { Plan }
import ./room { Door, DoorProblem, Room, Swing }
import ./units { BadInput, Unit }

pub table Field | title: Str    | hint: Str {
  unit          | "Unit"        | "Left and Right choose. It can't be changed later."
  walls         | "Walls"       | `Give width x length, or go around the room: "right 400, down 250, left 50 down 50, left 350". A wall with two directions slants.`
  called        | "Name"        | ""
  wall          | "Wall"        | "The wall's number on the plan."
  offset        | "From corner" | "From the wall's left or top end on the plan to the opening."
  opening       | "Width"       | "The clear width of the opening."
  swing         | "Opens"       | "As seen from inside the room. The first three swing into it."
  way_in        | "Way in"      | "Every walk starts from the way in."
  walker        | "Width"       | "About 60 cm (24 in) to walk, or 90 cm (36 in) for a wheelchair."
}

pub data BadField { field: Field, message: Text }

fn Field.read<T>(self, parse: fn() -> T fails BadInput) -> T {
  parse() catch e { fail BadField { field: self, message: e.message } }
}

table door_complaint(problem: DoorProblem) -> (Field, Str) {
  :no_such_wall     => (:wall, "would have no wall")
  :slanted_wall     => (:wall, "would be in a slanted wall")
  :past_the_end     => (:offset, "would run past the end of its wall")
  :overlaps_another => (:offset, "would overlap another door")
}

pub data RoomDraft { unit: Unit = :centimeters, walls: Text = "" }

pub fn RoomDraft.of(plan: Plan) -> RoomDraft {
  RoomDraft { unit: plan.unit, walls: write_outline(plan.room.outline, plan.unit) }
}

pub fn RoomDraft.read(self, doors: [Door]) -> Room {
  outline = Field.walls.read(() => read_outline(@walls, @unit))
  Room.of(outline, copy doors) catch e {
    fail BadField {
      field: :walls,
      message: "{e.name} {door_complaint(e.problem).1}. Move it or delete it first.",
    }
  }
}

// `index` is none for a new door.
pub data DoorDraft {
  index: Size? = none,
  name: Text = "",
  wall: Text = "",
  offset: Text = "",
  width: Text = "",
  swing: Swing = :left,
  becomes_way_in: Bool = false,
}

pub fn DoorDraft.next(plan: Plan) -> DoorDraft {
  DoorDraft { name: if plan.room.doors.is_empty() { "Door" } else { "" } }
}

pub fn DoorDraft.of(plan: Plan, index: Size) -> DoorDraft {
  Door { name, wall, offset, width, swing } = plan.room.doors[index]
  DoorDraft {
    index,
    name,
    wall: "{wall + 1}",
    offset: plan.unit.number(offset),
    width: plan.unit.number(width),
    swing,
  }
}

// Where the door will be in the room's list.
pub fn DoorDraft.position(self, plan: Plan) -> Size {
  if @becomes_way_in { 0 } else { @index else plan.room.doors.size }
}

// Returns the room with this door in it.
pub fn DoorDraft.read(self, plan: Plan) -> Room {
  name = Field.called.read(() => read_name(@name))
  wall_count = plan.room.outline.corners.size
  number = @wall.trim().to_int() else 0
  if not 1 <= number <= wall_count {
    fail BadField { field: :wall, message: "Give a wall's number, from 1 to {wall_count}." }
  }

  offset = Field.offset.read(() => plan.unit.read_distance(@offset))
  width = Field.opening.read(() => plan.unit.read_length(@width))
  var doors = plan.room.doors
  if @index is some(index) { _ = doors.remove(index) }
  doors.insert(@position(plan), Door { name, wall: number - 1, offset, width, swing: @swing })
  Room.of(plan.room.outline, doors) catch e {
    (field, complaint) = door_complaint(e.problem)
    fail BadField { field, message: "{name} {complaint}." }
  }
}

pub fn read_walker(typed: Str, unit: Unit) -> Length {
  Field.walker.read(() => unit.read_length(typed))
}
