// The rule for where a piece may stand. A layout is a list with a place for each piece, which is
// none if the piece is left out of the room.
import ./furniture { Piece, Placement }
import ./geometry { Shift }
import ./outline { Outline, floor_is_on_the_plan, has_floor_for }

pub type Layout = List<Placement?>

pub type Obstruction = wall | piece(Size)

// Whether both pieces are solid, and stand on some of the same floor. Nothing else counts, so rugs
// and working space are in nobody's way.
pub fn collide(a: Piece, a_place: Placement?, b: Piece, b_place: Placement?) -> Bool {
  claim result
    == (a_place is some(first) and b_place is some(second) and share_floor(a, first, b, second))

  (some(first), some(second)) = (a_place, b_place) else return false
  not a.is_rug and not b.is_rug and a.footprint(first).overlaps(b.footprint(second))
}

pub fn is_inside(outline: Outline, piece: Piece, place: Placement?) -> Bool {
  outline.holds(piece.footprint(place else return true))
}

// Every piece is inside the walls, and no two solid pieces overlap.
pub spec fn is_sound(outline: Outline, pieces: [Piece], layout: [Placement?]) -> Bool {
  layout.size == pieces.size
    and every i in 0..pieces.size { is_inside(outline, pieces[i], layout[i]) }
    and every i in 0..pieces.size {
      every j in 0..pieces.size {
        i == j or not collide(pieces[i], layout[i], pieces[j], layout[j])
      }
    }
}

// Whether some square of floor is under both pieces, and both are solid.
pub spec fn share_floor(a: Piece, first: Placement, b: Piece, second: Placement) -> Bool {
  not a.is_rug and not b.is_rug and a.footprint(first).shares_floor(b.footprint(second))
}

// What it means for a piece to fit, without relying on `holds`, `collide` or `overlaps`.
pub spec fn fits(
  outline: Outline,
  pieces: [Piece],
  layout: [Placement?],
  index: Size,
  place: Placement,
) -> Bool {
  has_floor_for(outline.walls(), pieces[index].footprint(place)) and every other in 0..pieces.size {
    if other != index and layout[other] is some(taken) {
      not share_floor(pieces[index], place, pieces[other], taken)
    }
  }
}

// Says what keeps a piece from moving to this place, if anything does.
pub fn obstruction(
  outline: Outline,
  pieces: [Piece],
  layout: [Placement?],
  index: Size,
  place: Placement?,
) -> Obstruction? {
  require index < pieces.size, layout.size == pieces.size
  claim (result is none)
    == (is_inside(outline, pieces[index], place) and every other in 0..pieces.size {
      other == index or not collide(pieces[index], place, pieces[other], layout[other])
    })

  claim if place is some(wanted) {
    match result {
      none => fits(outline, pieces, layout, index, wanted)
      some(:wall) => not has_floor_for(outline.walls(), pieces[index].footprint(wanted))
      some(:piece(other)) => other < pieces.size
        and other != index
        and layout[other] is some(taken)
        and share_floor(pieces[index], wanted, pieces[other], taken)
    }
  }

  if not is_inside(outline, pieces[index], place) { return :wall }
  for other in 0..pieces.size {
    if other != index and collide(pieces[index], place, pieces[other], layout[other]) {
      return :piece(other)
    }
  }

  none
}

// Whether the piece is on the same spot of floor as before, whose figures have changed by `shift`,
// and faces the same way. It's left out just if it isn't inside the walls there.
pub spec fn keeps_its_spot(
  outline: Outline,
  piece: Piece,
  shift: Shift,
  before: Placement?,
  after: Placement?,
) -> Bool {
  if before is some(was) and has_floor_for(outline.walls(), piece.footprint(was).moved(shift)) {
    after is some(now)
      and now.corner.x == was.corner.x + shift.dx
      and now.corner.y == was.corner.y + shift.dy
      and now.facing == was.facing
  } else {
    after is none
  }
}

fn same_spot(outline: Outline, piece: Piece, shift: Shift, place: Placement?) -> Placement? {
  claim keeps_its_spot(outline, piece, shift, place, result)

  was = try place
  proof floor_is_on_the_plan(outline, piece.footprint(was).moved(shift))
  now = Placement { ..was, corner: try was.corner.moved(shift.dx, shift.dy) }
  if is_inside(outline, piece, now) { now } else { none }
}

pub spec fn is_carried_over(
  outline: Outline,
  pieces: [Piece],
  shift: Shift,
  before: [Placement?],
  after: [Placement?],
) -> Bool {
  after.size == before.size and every i in 0..before.size {
    keeps_its_spot(outline, pieces[i], shift, before[i], after[i])
  }
}

// Keeps each piece on its spot after the walls have changed, or takes it out if it no longer fits.
pub fn carried_over(
  outline: Outline,
  pieces: [Piece],
  shift: Shift,
  layout: [Placement?],
) -> Layout {
  require layout.size == pieces.size
  claim is_carried_over(outline, pieces, shift, layout, result)

  List.filled_by(layout.size, i => same_spot(outline, pieces[i], shift, layout[i]))
}

// Whether `after` is `before` if that's still sound, and otherwise `before` less this one piece.
pub spec fn is_refitted(
  outline: Outline,
  pieces: [Piece],
  index: Size,
  before: [Placement?],
  after: [Placement?],
) -> Bool {
  after == if is_sound(outline, pieces, before) { before } else { before.with_item_at(index, none) }
}

// Takes out one piece if it no longer fits after it was measured again.
pub fn refitted(outline: Outline, pieces: [Piece], take layout: Layout, index: Size) -> Layout {
  require index < pieces.size, layout.size == pieces.size

  if obstruction(outline, pieces, layout, index, layout[index]) is not none { layout[index] = none }
  layout
}

// This says what soundness is for, without relying on `collide` or `overlaps`.
pub proof fn no_floor_is_under_two_solid_pieces(
  outline: Outline,
  pieces: [Piece],
  layout: [Placement?],
  i: Size,
  j: Size,
  x: Int,
  y: Int,
) {
  require is_sound(outline, pieces, layout), i < j < pieces.size
  claim if layout[i] is some(first)
      and layout[j] is some(second)
      and not pieces[i].is_rug
      and not pieces[j].is_rug {
    not (pieces[i].footprint(first).covers(x, y) and pieces[j].footprint(second).covers(x, y))
  }
}

pub proof fn no_piece_sticks_through_a_wall(
  outline: Outline,
  pieces: [Piece],
  layout: [Placement?],
  index: Size,
) {
  require is_sound(outline, pieces, layout), index < pieces.size
  claim if layout[index] is some(place) {
    has_floor_for(outline.walls(), pieces[index].footprint(place))
  }
}
