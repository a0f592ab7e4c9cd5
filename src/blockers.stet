// What stands in the way of a door, or in a piece's working space.
import ./furniture { Side }
import ./geometry { Rect }
import ./layout { Obstruction }
import ./outline { has_floor_for }
import ./plan { Plan }
import ./room { Sweep }

// A piece blocks a door by standing in its swing, or right against its opening.
pub spec fn blocks_door(plan: Plan, piece: Size, sill: Rect, sweeps: [Sweep]) -> Bool {
  plan.solid_floor(piece) is some(floor)
    and (floor.shares_floor(sill) or any sweep in sweeps { sweep.enters(floor) })
}

pub spec fn blocks_space(plan: Plan, culprit: Obstruction, area: Rect) -> Bool {
  match culprit {
    :wall => not has_floor_for(plan.room.outline.walls(), area)
    :piece(other) => plan.solid_floor(other) is some(floor) and floor.shares_floor(area)
  }
}

pub spec fn blocks_side(plan: Plan, culprit: Obstruction, index: Size, side: Side) -> Bool {
  index < plan.pieces.size
    and plan.layout[index] is some(place)
    and plan.pieces[index].working_area(place, side) is some(area)
    and blocks_space(plan, culprit, area)
}

pub fn door_blockers(plan: Plan, door: Size) -> List<Size> {
  claim every piece: Size {
    result.has(piece)
      == blocks_door(plan, piece, plan.room.doorway(door).ahead(1), plan.room.sweeps(door))
  }

  (sill, sweeps) = (plan.room.doorway(door).ahead(1), plan.room.sweeps(door))
  prove sill.has_area()
  solids = plan.solids()
  var culprits = List<Size>()
  for done, (piece, floor) in solids {
    invariant every each in culprits { blocks_door(plan, each, sill, sweeps) }
    invariant every i in 0..done {
      if blocks_door(plan, solids[i].0, sill, sweeps) { culprits.has(solids[i].0) }
    }

    if floor.overlaps(sill) or sweeps.any(sweep => sweep.hits(floor)) { culprits.push(piece) }
  }

  culprits
}

pub fn space_blockers(plan: Plan, area: Rect) -> List<Obstruction> {
  proved require area.has_area()
  claim every culprit: Obstruction { result.has(culprit) == blocks_space(plan, culprit, area) }

  var culprits = List<Obstruction>()
  if not plan.room.outline.holds(area) { culprits.push(:wall) }
  solids = plan.solids()
  for done, (other, floor) in solids {
    invariant every culprit in culprits { blocks_space(plan, culprit, area) }
    invariant every i in 0..done {
      if solids[i].1.shares_floor(area) { culprits.has(:piece(solids[i].0)) }
    }

    if floor.overlaps(area) { culprits.push(:piece(other)) }
  }

  culprits
}
