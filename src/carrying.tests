// Compares moving day with the slow model of carrying, on drawn plans.
import random
import ./carrying_model { Held, at_home, has_plain_way, replay }
import ./carrying_samples { crowded_move, drawn_move, tall_move }
import ./course { Course }
import ./flood { Effort }
import ./furniture { Piece }
import ./moving_day { Schedule, pieces_of }
import ./plan { Plan }
import ./room { Door, Room }
import ./routing { find_route }
import ./samples { at, box, empty_room, entrance, furnished, jammed_room, marked }

fn schedule_of(plan: Plan) -> Schedule {
  :checked(schedule) = moving_day.check(plan) else panic("a small plan is always checked")
  schedule
}

test "following the list takes no piece through a wall, the ceiling or an earlier piece" (
  seed: u64,
) {
  plan = each(drawn_move(seed), tall_move(seed))
  steps = schedule_of(plan).steps
  for i, step in steps {
    if step.method is :whole(route) { replay(plan, step.piece, pieces_of(steps[..i]), route) }
  }
}

test "no plain way is missed in choosing the order, how each is carried, or why it's stuck" (
  seed: u64,
) {
  // Drawn pieces hardly ever block each other.
  plan = if seed == 0 { jammed_room() } else { each(drawn_move(seed), tall_move(seed)) }
  Schedule { steps, stuck, deadlocked, .. } = schedule_of(plan)
  expect (pieces_of(steps) + stuck.map(each => each.0) + deadlocked).sorted()
    == List.filled_by(plan.pieces.size, i => i).filter(i => plan.layout[i] is not none)

  for piece in deadlocked { expect not has_plain_way(plan, piece, deadlocked) }
  for i, step in steps {
    :whole(route) = step.method else continue
    expect not has_plain_way(plan, step.piece, pieces_of(steps[..i]), better_than: route.way())
    rest = pieces_of(steps[..i + 1].filter(each => each.method is :whole(_))) + deadlocked
    expect not rest.any(later => later > step.piece and has_plain_way(plan, later, rest))
  }

  var lofty = plan
  lofty.ceiling = none
  var open = lofty
  open.replace_room(Room.of(plan.room.outline, [Door { ..plan.room.doors[0], hall: none }]))
  for (piece, reason) in stuck {
    (still_stuck, freed): (Plan, Plan?) = match reason {
      :ceiling => (plan, some(lofty))
      :hall => (lofty, some(open))
      :doorway | :walls => (open, none)
    }

    expect not has_plain_way(still_stuck, piece, [])
    if freed is some(eased) { expect schedule_of(eased).stuck.all(each => each.0 != piece) }
  }
}

// The rugs, then the marked pieces in the order that they'd have alone, and then the others in
// their usual order. It's worked out from two plans that have nothing marked.
fn wanted_order(plan: Plan, marks: [Size]) -> List<Size> {
  var alone = plan
  for index in 0..plan.pieces.size {
    if not marks.has(index) { alone.take_out(index) }
  }

  usual = pieces_of(schedule_of(plan).steps)
  usual.filter(index => plan.pieces[index].is_rug)
    + pieces_of(schedule_of(alone).steps).filter(index => usual.has(index))
    + usual.filter(index => not plan.pieces[index].is_rug and not marks.has(index))
}

test "marks leave no more stuck, do no harm, and give way only where they have to" (seed: u64) {
  unmarked = if seed == 0 {
    jammed_room()
  } else if seed % 2 == 0 {
    each(drawn_move(seed), tall_move(seed))
  } else {
    crowded_move(seed)
  }

  var rng = random.new(seed +% 2), plan = copy unmarked, marks = List<Size>()
  for index, piece in unmarked.pieces {
    if piece.is_rug or rng.below(2) == 0 { continue }
    plan.replace_piece(index, Piece { ..piece, goes_first: true })
    marks.push(index)
  }

  (usual, found, wanted) = (schedule_of(unmarked), schedule_of(plan), wanted_order(unmarked, marks))
  order = pieces_of(found.steps)
  expect found.stuck == usual.stuck and found.deadlocked == usual.deadlocked
  expect order.sorted() == pieces_of(usual.steps).sorted()
  for i, step in found.steps {
    piece = plan.pieces[step.piece]
    expect (step.method is :rolled_up) == piece.is_rug
    expect (step.method is :in_parts) == (piece.comes_apart and not piece.is_rug)
    if step.method is :whole(route) {
      replay(plan, step.piece, order[..i], route)
      expect not has_plain_way(plan, step.piece, order[..i], better_than: route.way())
    }

    // A piece that was wanted later than this one is earlier only if it can't get in after it.
    position = wanted.find(step.piece) else panic("the same pieces are listed")
    for early in wanted[position + 1..].filter(later => order[..i].has(later)) {
      expect not plan.pieces[early].is_rug and not plan.pieces[early].comes_apart
      expect not has_plain_way(plan, early, order[..i + 1])
    }
  }
}

test "however little work is allowed, a plan that's answered without marks is answered with them" (
  seed: u64,
) {
  var rng = random.new(seed +% 2)
  unmarked = crowded_move(seed)
  plan =
    marked(unmarked, unmarked.pieces.filter(_ => rng.below(2) == 0).map(piece => piece.name[..]))

  // This is about the least that the usual order can be found with.
  var allowed = 1000
  while moving_day.check(unmarked, allowed) is :too_large {
    expect moving_day.check(plan, allowed) is :too_large
    allowed += allowed / 2
  }

  :checked(found) = moving_day.check(plan, allowed) else panic("the marks took the answer away")
  usual = schedule_of(unmarked)
  expect found.stuck == usual.stuck and found.deadlocked == usual.deadlocked
  expect found
    == if found.ignores_marks {
      Schedule { ..usual, ignores_marks: true }
    } else {
      schedule_of(plan)
    }
}

test "a winding way is found when there are posts 2 cm from it all around" (seed: u64) {
  var rng = random.new(seed)
  piece = box("Bench", rng.between(8, 20), rng.between(1, 6))
  var plan = furnished(empty_room("44 x 50", [Door { ..entrance, offset: 0, width: 44 }]), [
    (piece, at(12, 34)),
  ])
  var way: List<Held> = [at_home(plan, 0)]
  for y in [26.0, 14.0, 2.0, -12.0] {
    from = way[way.size - 1]
    (dx, turn) = (13.0 + 18.0 * rng.float() - from.x, 3.0 * rng.float() - 1.5)
    for n in 1..=100 {
      part = F64(n) / 100.0
      way.push(Held {
        ..from,
        x: from.x + part * dx,
        y: from.y + part * (y - from.y),
        angle: from.angle + part * turn,
      })
    }
  }

  // No point of the piece moves by over 0.4 cm from one of those poses to the next.
  for x in 0..44 {
    for y in 0..50 {
      near = way.filter(now => (now.x - F64(x)).abs() < 15.0 and (now.y - F64(y)).abs() < 15.0)
      if near.all(now => now.distance_to_post(x, y) >= 2.2)
          and near.any(now => now.distance_to_post(x, y) < 3.2) {
        plan = furnished(plan, [(box("Post", 1, 1), at(x, y))])
      }
    }
  }

  posts: List<Size> = List.filled_by(plan.pieces.size - 1, i => i + 1)
  var effort = Effort { left: Int.max_value() }
  expect find_route(Course(plan, posts), piece, at(12, 34), edit effort) is not none
}
