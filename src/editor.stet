// A plan while it's being arranged: what's selected, what's lifted, and what can be undone.
import ./drawing { Ghost }
import ./furniture { Piece, Placement }
import ./geometry { Direction, Length }
import ./layout { fits }
import ./moves
import ./names { Name }
import ./plan { Plan }
import ./survey { Item, Survey }
import ./wording { item_name, obstruction_name }

// What's on show. While a piece is lifted, it's the plan as it would be if that were put down.
pub type Scene { pub readonly plan: Plan, pub readonly survey: Survey, pub readonly ghost: Ghost? }
  claim @survey == Survey(@plan)

fn Scene.new(take plan: Plan, ghost: Ghost?) -> Frozen<Scene> {
  Frozen.of(Scene { survey: Survey(plan), plan, ghost })
}

// A lifted piece keeps its old place in `plan` until it's put down.
pub data Lift { piece: Size, place: Placement }

pub type Editor {
  pub readonly plan: Plan,
  pub readonly scene: Frozen<Scene>,
  pub readonly selected: Item? = none,
  pub readonly lift: Lift? = none,
  pub notice: Text = "",
  past: List<Frozen<Plan>> = [],
  // The piece that the last change slid. A run of slides is undone as one.
  sliding: Size? = none,
}
  claim @lift is not none or @scene.plan == @plan

pub fn Editor.new(plan: Plan) -> Editor {
  Editor { plan, scene: Scene(plan, none), selected: items(plan).first() }
}

// All that can be selected, in the order that it's listed.
pub fn items(plan: Plan) -> List<Item> {
  List.filled_by(plan.pieces.size, i => Item.piece(i))
    + List.filled_by(plan.room.doors.size, i => Item.door(i))
}

fn Editor.show(edit self, take plan: Plan) {
  (@plan, @lift, @sliding) = (plan, none, none)
  @scene = Scene(@plan, none)
  if not (@selected is some(item) and items(@plan).has(item)) { @selected = items(@plan).first() }
}

// Makes a change that can be undone. A lifted piece goes back to where it was.
pub fn Editor.change<E>(edit self, apply: fn(edit Plan) fails E) {
  var changed = @plan
  apply(edit changed)
  if changed != @plan { @past.push(Frozen.of(@plan)) }
  @show(changed)
}

pub fn Editor.undo(edit self) {
  if @lift is not none { return @put_back() }
  if @past.pop() is some(earlier) { @show(earlier) } else { @notice = "There's nothing to undo." }
}

pub fn Editor.select(edit self, item: Item) {
  @put_back()
  @selected = item
}

pub fn Editor.select_next(edit self, step: Int) {
  all = items(@plan)
  position = all.find(@selected else return) else panic("the selection is always an item")
  @select(all[(position + step).floor_mod(all.size)])
}

// The selected piece and where it's shown, if it's lifted or in the room.
pub fn Editor.in_hand(self) -> (Size, Placement)? {
  some(:piece(index)) = @selected else return none
  (index, try (@lift?.place else @plan.layout[index]))
}

pub fn Editor.slide(edit self, way: Direction, ticks: Size) {
  claim @plan.saved == old @plan.saved

  (index, place) = @in_hand() else return
  if @lift is not none {
    corner = place.corner.moved(way.dx * ticks, way.dy * ticks) else return
    wanted = Placement { ..place, corner }
    if moves.in_sight(@plan, index, wanted) == wanted { @hold(index, wanted) }
    return
  }

  var changed = @plan
  moves.slide(edit changed, index, way, ticks) catch obstruction {
    @notice = "{@plan.pieces[index].name} is against {obstruction_name(@plan, obstruction)}. Space lifts it."
  }

  if changed == @plan { return }
  if @sliding != index { @past.push(Frozen.of(@plan)) }
  @show(changed)
  @sliding = index
}

// A piece that can't turn where it stands is nudged aside, or else lifted.
pub fn Editor.turn(edit self, clockwise_quarters: Int) {
  claim @plan.saved == old @plan.saved

  (index, place) = @in_hand() else return
  piece = @plan.pieces[index]
  wanted = piece.turned(place, clockwise_quarters) else return
  if @lift is not none { return @hold(index, moves.in_sight(@plan, index, wanted)) }

  if moves.nearest_fit(@plan, index, wanted) is some(fit)
      and piece.footprint(fit).overlaps(piece.footprint(place)) {
    @put(index, fit)
  } else {
    @hold(index, wanted)
    @notice = "There's no room to turn {piece.name} here, so it's lifted. Esc puts it back."
  }
}

fn Editor.hold(edit self, piece: Size, place: Placement) {
  @lift = Lift { piece, place }
  var preview = @plan, ghost: Ghost? = none
  preview.take_out(piece)
  preview.place(piece, place) catch _ { ghost = Ghost { piece, place } }
  @scene = Scene(preview, ghost)
}

fn Editor.put(edit self, index: Size, place: Placement) {
  @change(plan => plan.place(index, place)) catch obstruction {
    culprit = obstruction_name(@plan, obstruction)
    @notice = "{@plan.pieces[index].name} can't go here: {culprit} is in the way."
  }
}

// A lifted piece passes over everything. One that was left out is brought in.
pub fn Editor.lift_or_put_down(edit self) {
  claim @plan.saved == old @plan.saved
  claim if old @lift is some(Lift { piece, place })
      and piece < @plan.pieces.size
      and fits(@plan.room.outline, @plan.pieces, old @plan.layout, piece, place) {
    @plan.layout[piece] == place
  }

  if @lift is some(Lift { piece, place }) { return @put(piece, place) }
  some(:piece(index)) = @selected else return
  @hold(
    index,
    @plan.layout[index] else moves.find_room(@plan, index) else moves.centered(@plan, index, :down),
  )
}

pub fn Editor.put_back(edit self) {
  claim @plan.saved == old @plan.saved

  if @lift is not none { @show(@plan) }
}

pub fn Editor.leave_out(edit self) {
  claim @plan.saved == old @plan.saved

  some(:piece(index)) = @selected else return
  @change(plan => plan.take_out(index))
  @notice = "{@plan.pieces[index].name} is left out. Space brings it back in."
}

pub fn Editor.set_walker(edit self, width: Length) {
  claim @plan.walker == width
    and @plan.layout == old @plan.layout
    and @plan.saved == old @plan.saved

  @change(plan => plan.walker = width)
}

pub fn Editor.widen_walker(edit self, ticks: Int) {
  claim @plan.saved == old @plan.saved

  @set_walker(Length.of(@plan.walker + ticks) else return)
}

pub fn Editor.add(edit self, piece: Piece) {
  index = @plan.pieces.size
  @change(plan => {
    plan.add_piece(piece)
    plan.place(index, moves.find_room(plan, index)) catch _ { panic("the place was found to fit") }
  })

  @selected = :piece(index)
  if @plan.layout[index] is none {
    @notice = "No room was found for {piece.name}, so it's left out. Space lifts it in."
  }
}

pub fn Editor.delete_selected(edit self) {
  item = @selected else return
  @notice = "{item_name(@plan, item)} is deleted from every arrangement. u undoes it."
  @change(plan => match item {
    :piece(index) => plan.remove_piece(index)
    :door(index) => plan.replace_room(plan.room.without_door(index))
  })

  if item == :door(0) and @plan.room.doors.first() is some(next) {
    @notice.add(" {next.name} is now the way in.")
  }
}

pub fn Editor.save_arrangement(edit self, name: Name) {
  @notice = match @plan.find_saved(name) {
    some(index) if @plan.saved[index].layout != @plan.layout =>
      "Saved over the old \"{name}\". u undoes it."
    else => "Saved as \"{name}\". Press c to compare."
  }

  @change(plan => plan.save_arrangement(name))
}

pub fn Editor.open_arrangement(edit self, index: Size) {
  claim @plan.saved == old @plan.saved

  @notice = "This is a copy of \"{@plan.saved[index].name}\"."
  if @plan.layout != @plan.saved[index].layout { @notice.add(" u brings back what you had.") }
  @change(plan => plan.open_arrangement(index))
}

pub fn Editor.delete_arrangement(edit self, index: Size) {
  @notice = "\"{@plan.saved[index].name}\" is deleted. u undoes it."
  @change(plan => plan.delete_arrangement(index))
}
