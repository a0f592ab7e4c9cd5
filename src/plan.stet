// All that a user enters: a room, its furniture and the ways of arranging it. Only this module can
// change a plan, and every change keeps every arrangement sound.
import json { Json }
import ./furniture { Piece, Placement }
import ./geometry { Length, Rect }
import ./layout {
  Layout, Obstruction, carried_over, fits, is_carried_over, is_refitted, is_sound, obstruction,
  refitted,
}
import ./names { Name }
import ./room { Room }
import ./units { Unit }

pub data Arrangement { name: Name, layout: Layout }

// `layout` is the one that's being worked on, and `walker` is the width of the person.
pub type Plan {
  pub readonly unit: Unit,
  pub walker: Length,
  pub readonly room: Room,
  pub readonly pieces: List<Piece>,
  pub readonly layout: Layout,
  pub readonly saved: List<Arrangement>,
  pub ceiling: Length? = none,
}
  claim is_sound(@room.outline, @pieces, @layout), "the furniture doesn't fit as it's placed"
  claim every each in @saved { is_sound(@room.outline, @pieces, each.layout) },
    "a saved arrangement doesn't fit"

pub fn Plan.new(unit: Unit, take room: Room, ceiling: Length? = none) -> Plan {
  walker: Length = match unit {
    :centimeters => 60
    :inches => 24 * unit.ticks
  }

  Plan { unit, walker, room, pieces: [], layout: [], saved: [], ceiling }
}

pub spec fn has_same_names(first: [Arrangement], second: [Arrangement]) -> Bool {
  first.size == second.size and every i in 0..first.size { first[i].name == second[i].name }
}

pub fn Plan.obstruction(self, index: Size, place: Placement?) -> Obstruction? {
  require index < @pieces.size

  obstruction(@room.outline, @pieces, @layout, index, place)
}

// The floor that a piece takes up, if it's solid and in the room.
pub spec fn Plan.solid_floor(self, index: Size) -> Rect? {
  if index < @pieces.size and @layout[index] is some(place) and not @pieces[index].is_rug {
    @pieces[index].footprint(place)
  } else {
    none
  }
}

// The index and the footprint of each solid piece that's in the room.
pub fn Plan.solids(self) -> List<(Size, Rect)> {
  claim every i: Size {
    if @solid_floor(i) is some(footprint) { result.has((i, footprint)) }
  }

  claim every (i, footprint) in result { @solid_floor(i) == footprint and footprint.has_area() }

  var solids = List<(Size, Rect)>()
  for index, piece in @pieces {
    if @layout[index] is some(place) and not piece.is_rug {
      solids.push((index, piece.footprint(place)))
    }
  }

  solids
}

// Moves a piece straight to a place, or out of the room.
pub fn Plan.place(edit self, index: Size, place: Placement?) {
  require index < @pieces.size
  spec wanted = (old @layout).with_item_at(index, place)
  claim succeeds == is_sound(@room.outline, @pieces, wanted)
  claim fails == (place is some(to) and not fits(@room.outline, @pieces, old @layout, index, to))
  claim @layout == if succeeds { wanted } else { old @layout }
  claim @saved == old @saved and @pieces == old @pieces and @room == old @room

  if @obstruction(index, place) is some(reason) { fail reason }
  @layout[index] = place
}

pub fn Plan.take_out(edit self, index: Size) {
  require index < @pieces.size
  claim @layout == (old @layout).with_item_at(index, none)
  claim @saved == old @saved and @pieces == old @pieces and @room == old @room

  @layout[index] = none
}

// The piece starts outside the room.
pub fn Plan.add_piece(edit self, take piece: Piece) {
  claim @pieces == old @pieces + [old piece] and @layout == old @layout + [none]
  claim @room == old @room and has_same_names(@saved, old @saved)
  claim every i, each in old @saved { @saved[i].layout == each.layout + [none] }

  @pieces.push(piece)
  @layout.push(none)
  for edit arrangement in @saved { arrangement.layout.push(none) }
}

pub fn Plan.remove_piece(edit self, index: Size) {
  require index < @pieces.size
  claim @pieces == (old @pieces).without(index) and @layout == (old @layout).without(index)
  claim @room == old @room and has_same_names(@saved, old @saved)
  claim every i, each in old @saved { @saved[i].layout == each.layout.without(index) }

  _ = @pieces.remove(index)
  _ = @layout.remove(index)
  for edit arrangement in @saved { _ = arrangement.layout.remove(index) }
}

// The piece is taken out of each arrangement where it no longer fits.
pub fn Plan.replace_piece(edit self, index: Size, take piece: Piece) {
  require index < @pieces.size
  claim @pieces == (old @pieces).with_item_at(index, old piece)
  claim @room == old @room and has_same_names(@saved, old @saved)
  claim is_refitted(@room.outline, @pieces, index, old @layout, @layout)
  claim every i, each in old @saved {
    is_refitted(@room.outline, @pieces, index, each.layout, @saved[i].layout)
  }

  // Marking a piece to go in first, or unmarking it, moves nothing.
  claim if old piece == Piece { ..old @pieces[index], goes_first: old piece.goes_first } {
    @layout == old @layout and @saved == old @saved
  }

  @pieces[index] = piece
  @layout = refitted(@room.outline, @pieces, @layout, index)
  for edit each in @saved {
    each.layout = refitted(@room.outline, @pieces, each.layout, index)
  }
}

// In every arrangement, each piece stays on its spot of floor, or is taken out if it no longer
// fits.
pub fn Plan.replace_room(edit self, take room: Room) {
  claim @room == old room and @pieces == old @pieces and has_same_names(@saved, old @saved)
  spec lined_up = (old @room.outline).shift_to(old room.outline)
  claim is_carried_over(@room.outline, @pieces, lined_up, old @layout, @layout)
  claim every i, each in old @saved {
    is_carried_over(@room.outline, @pieces, lined_up, each.layout, @saved[i].layout)
  }

  // A change to the doors alone moves nothing.
  claim if @room.outline == old @room.outline { @layout == old @layout and @saved == old @saved }

  shift = @room.outline.shift_to(room.outline)
  @room = room
  @layout = carried_over(@room.outline, @pieces, shift, @layout)
  for edit each in @saved {
    each.layout = carried_over(@room.outline, @pieces, shift, each.layout)
  }
}

// Positions are from the room's leftmost and topmost points, which a file may have anywhere.
pub fn Plan.at_origin(take self) -> Plan {
  outline = @room.outline.at_origin()
  if outline == @room.outline { return self }
  @replace_room(Room.of(outline, @room.doors) catch _ { panic("the doors fit the same walls") })
  self
}

pub fn Plan.find_saved(self, name: Str) -> Size? { @saved.find_where(each => each.name == name) }

// This replaces any arrangement of the same name.
pub fn Plan.save_arrangement(edit self, name: Name) {
  claim @saved.has(Arrangement { name, layout: @layout }) and @layout == old @layout
  claim every i, each in old @saved { each.name == name or @saved[i] == each }
  claim @saved.size
    == (old @saved).size + if (old @saved).any(each => each.name == name) { 0 } else { 1 }

  arrangement = Arrangement { name, layout: @layout }
  if @find_saved(name) is some(index) {
    @saved[index] = arrangement
  } else {
    @saved.push(arrangement)
  }
}

pub fn Plan.open_arrangement(edit self, index: Size) {
  require index < @saved.size
  claim @saved == old @saved and @layout == @saved[index].layout

  @layout = @saved[index].layout
}

pub fn Plan.delete_arrangement(edit self, index: Size) {
  require index < @saved.size
  claim @saved == (old @saved).without(index)
  claim @layout == old @layout and @pieces == old @pieces and @room == old @room

  _ = @saved.remove(index)
}

// A plan as its file holds it.
pub data SavedPlan {
  unit: Unit,
  walker: Length,
  room: Room,
  pieces: List<Piece>,
  layout: Layout,
  saved: List<Arrangement>,
  ceiling: Length? = none,
}

pub SavedPlan is Json
pub Plan is Json { is_saved = true }

// A file may have been edited by hand, so each piece is placed again under the usual rule.
pub Plan is StandIn {
  rejection = "the furniture doesn't fit as it's placed"

  fn stand_in(self) -> SavedPlan {
    SavedPlan {
      unit: @unit,
      walker: @walker,
      room: @room,
      pieces: @pieces,
      layout: @layout,
      saved: @saved,
      ceiling: @ceiling,
    }
  }

  fn from_stand_in(take file: SavedPlan) -> Plan? {
    claim if result is some(plan) { plan.stand_in() == old file }
    claim (result is not none)
      == (is_sound(old file.room.outline, old file.pieces, old file.layout)
        and every each in old file.saved {
          is_sound(old file.room.outline, old file.pieces, each.layout)
        })

    var plan = Plan(file.unit, file.room, file.ceiling)
    plan.walker = file.walker
    for piece in file.pieces { plan.add_piece(piece) }
    for each in file.saved {
      if not plan.arrange(each.layout) { return none }
      plan.saved.push(Arrangement { name: each.name, layout: plan.layout })
    }

    if plan.arrange(file.layout) { plan } else { none }
  }
}

// Empties the room and places each piece. Returns false if one doesn't fit.
fn Plan.arrange(edit self, places: [Placement?]) -> Bool {
  claim result == is_sound(@room.outline, @pieces, places)
  claim if result { @layout == places }
  claim self == Plan { ..old self, layout: @layout }

  if places.size != @pieces.size { return false }
  @layout = List.filled(@pieces.size, none)
  for index, place in places {
    invariant every i in 0..places.size {
      @layout[i] == if i < index { places[i] } else { none }
    }

    @place(index, place) catch _ { return false }
  }

  true
}

pub proof fn a_plan_reads_back_as_it_was(plan: Plan) {
  claim Plan.from_stand_in(plan.stand_in()) == plan
}
