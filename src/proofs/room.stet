// Why a door hits a rectangle just if the rectangle's nearest point to the hinge is near enough.
part of room

// How far a position is from a range.
spec fn distance_to(position: Int, low: Int, high: Int) -> Int {
  max(0, max(low - position, position - high))
}

proof fn nothing_inside_is_nearer(position: Int, low: Int, high: Int, at: Int, scale: Int) {
  require scale > 0, scale * low < at < scale * high

  spec least = scale * distance_to(position, low, high)
  claim (at - scale * position) * (at - scale * position) >= least * least

  prove 0 <= least <= (at - scale * position).abs()
}

proof fn scaled_circle(dx: Int, dy: Int, radius: Int, scale: Int) {
  require scale > 0
  claim (dx * dx + dy * dy < radius * radius)
    == ((scale * dx) * (scale * dx) + (scale * dy) * (scale * dy)
      < (scale * radius) * (scale * radius))
}

// Along one axis, a position just inside both the square and the rectangle, at the hinge's end.
spec fn just_inside(hinge: Int, start: Int, low: Int, high: Int, scale: Int) -> Int {
  step = scale * distance_to(hinge, low, high) + 1
  scale * hinge + if hinge == start { step } else { -step }
}

proof fn is_just_inside(hinge: Int, start: Int, end: Int, low: Int, high: Int, scale: Int) {
  require scale >= 2, hinge == start or hinge == end, max(start, low) < min(end, high)

  spec at = just_inside(hinge, start, low, high, scale)
  spec step = scale * distance_to(hinge, low, high) + 1
  claim scale * start < at < scale * end and scale * low < at < scale * high
  claim (at - scale * hinge) * (at - scale * hinge) == step * step
}

proof fn nearest_point_decides(sweep: Sweep, rect: Rect) {
  require sweep.is_quarter_circle(), rect.has_area()

  spec square = sweep.square
  spec radius = square.right - square.left
  spec dx = distance_to(sweep.hinge.left, rect.left, rect.right)
  spec dy = distance_to(sweep.hinge.top, rect.top, rect.bottom)
  spec is_near = max(square.left, rect.left) < min(square.right, rect.right)
    and max(square.top, rect.top) < min(square.bottom, rect.bottom)
    and dx * dx + dy * dy < radius * radius
  claim sweep.enters(rect) == is_near

  prove every point: ExactPoint {
    if rect.surrounds(point) and sweep.passes_over(point) { is_near }
  } by {
    nothing_inside_is_nearer(sweep.hinge.left, rect.left, rect.right, point.x, point.scale)
    nothing_inside_is_nearer(sweep.hinge.top, rect.top, rect.bottom, point.y, point.scale)
    scaled_circle(dx, dy, radius, point.scale)
  }

  if is_near {
    scale = 2 * (dx + dy) + 2
    point = ExactPoint {
      x: just_inside(sweep.hinge.left, square.left, rect.left, rect.right, scale),
      y: just_inside(sweep.hinge.top, square.top, rect.top, rect.bottom, scale),
      scale,
    }

    is_just_inside(sweep.hinge.left, square.left, square.right, rect.left, rect.right, scale)
    is_just_inside(sweep.hinge.top, square.top, square.bottom, rect.top, rect.bottom, scale)
    prove rect.surrounds(point) and sweep.passes_over(point)
  }
}
