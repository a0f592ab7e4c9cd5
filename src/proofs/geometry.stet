// Why a segment enters a rectangle just if it straddles it.
part of geometry

pub proof fn entering_is_straddling(line: Segment, rect: Rect) {
  require line.from != line.to, rect.has_area()
  claim line.enters(rect) == line.straddles(rect)

  prove every share: Share {
    if 0 <= share.k <= share.n and rect.surrounds(line.point_at(share)) { line.straddles(rect) }
  } by {
    any_point_inside_is_a_cut(line, rect, share.k, share.n)
  }

  if line.straddles(rect) {
    (dx, dy) = (line.to.x - line.from.x, line.to.y - line.from.y)
    (left, right) = (rect.left - line.from.x, rect.right - line.from.x)
    (top, bottom) = (rect.top - line.from.y, rect.bottom - line.from.y)
    share_is_inside(dx, dy, left, top, right, bottom)

    // This is the point by which it enters.
    prove rect.surrounds(line.point_at(share_inside(dx, dy, left, top, right, bottom)))
  }
}

proof fn any_point_inside_is_a_cut(line: Segment, rect: Rect, k: Int, n: Int) {
  require line.from != line.to, 0 <= k <= n, rect.surrounds(line.point_at(Share { k, n }))
  claim line.straddles(rect)

  (dx, dy) = (line.to.x - line.from.x, line.to.y - line.from.y)
  (left, right) = (rect.left - line.from.x, rect.right - line.from.x)
  (top, bottom) = (rect.top - line.from.y, rect.bottom - line.from.y)
  has_corner_on_right(dx, dy, left, top, right, bottom, k, n)
  has_corner_on_right(-dx, -dy, left, top, right, bottom, -k, n)
}

proof fn has_corner_on_right(
  dx: Int,
  dy: Int,
  left: Int,
  top: Int,
  right: Int,
  bottom: Int,
  k: Int,
  n: Int,
) {
  require n > 0, dx != 0 or dy != 0
  require n * left < k * dx < n * right, n * top < k * dy < n * bottom

  spec x = if dy > 0 { left } else { right }
  spec y = if dx > 0 { bottom } else { top }
  claim dx * y - dy * x > 0
}

// The middle of the part of the segment from (0, 0) to (dx, dy) that's inside a rectangle.
spec fn share_inside(dx: Int, dy: Int, left: Int, top: Int, right: Int, bottom: Int) -> Share {
  (across, down) = (max(1, dx.abs()), max(1, dy.abs()))
  (x_start, x_end) = stretch(dx, left, right)
  (y_start, y_end) = stretch(dy, top, bottom)
  Share {
    k: max(x_start * down, y_start * across) + min(x_end * down, y_end * across),
    n: 2 * across * down,
  }
}

// How far a move of `delta` has gone when it enters and leaves a range. With no move, it's 0 and 1.
spec fn stretch(delta: Int, low: Int, high: Int) -> (Int, Int) {
  if delta == 0 { return (0, 1) }
  if delta > 0 { (max(0, low), min(delta, high)) } else { (max(0, -high), min(-delta, -low)) }
}

proof fn within_stretch(delta: Int, low: Int, high: Int, scale: Int, k: Int) {
  require scale > 0, low < max(0, delta), min(0, delta) < high
  require stretch(delta, low, high).0 * scale < k < stretch(delta, low, high).1 * scale

  spec n = max(1, delta.abs()) * scale
  claim 0 <= k <= n and n * low < k * delta < n * high
}

proof fn share_is_inside(dx: Int, dy: Int, left: Int, top: Int, right: Int, bottom: Int) {
  require left < right, left < max(0, dx), min(0, dx) < right
  require top < bottom, top < max(0, dy), min(0, dy) < bottom
  require max(dx * top, dx * bottom) > min(dy * left, dy * right)
  require min(dx * top, dx * bottom) < max(dy * left, dy * right)

  spec share = share_inside(dx, dy, left, top, right, bottom)
  claim 0 <= share.k <= share.n and share.n > 0
  claim share.n * left < share.k * dx < share.n * right
  claim share.n * top < share.k * dy < share.n * bottom

  (across, down) = (max(1, dx.abs()), max(1, dy.abs()))
  within_stretch(dx, left, right, 2 * down, share.k)
  within_stretch(dy, top, bottom, 2 * across, share.k)
}
