// Why a piece whose center is outside one of a barrier's bands doesn't overlap it.
part of pose

proof fn products_are_ordered(small: Int, large: Int, factor: Int) {
  require small.abs() < large
  claim (small * factor).abs() <= large * factor.abs()
  claim factor == 0 or (small * factor).abs() < large * factor.abs()
}

// A point of the piece is no further along any axis than its furthest corner.
proof fn inside_its_corners(base: Base, heading: Heading, offset: ExactPoint, a: Int, b: Int) {
  require base.covers(heading, offset), a != 0 or b != 0
  claim (a * offset.x + b * offset.y).abs() * heading.length
    < offset.scale * base.exact_reach(heading, a, b)

  (length, scale) = (heading.length, offset.scale)
  (u, v) = (heading.along(offset.x, offset.y), heading.aside(offset.x, offset.y))
  (p, q) = (heading.along(a, b), heading.aside(a, b))
  turning_keeps_products(heading, offset.x, offset.y, a, b)
  turning_keeps_products(heading, a, b, a, b)
  prove p != 0 or q != 0
  products_are_ordered(u, scale * length * base.width, p)
  products_are_ordered(v, scale * length * base.depth, q)
  prove (u * p + v * q).abs() < scale * base.exact_reach(heading, a, b) * length
  cancel(
    (a * offset.x + b * offset.y).abs() * length,
    scale * base.exact_reach(heading, a, b),
    length,
  )
}

proof fn turning_keeps_products(heading: Heading, x: Int, y: Int, a: Int, b: Int) {
  claim heading.along(x, y) * heading.along(a, b) + heading.aside(x, y) * heading.aside(a, b)
    == (a * x + b * y) * (heading.length * heading.length)
}

proof fn a_side_is_no_longer(side: Int, other: Int, diagonal: Int) {
  require diagonal > 0, side * side + other * other == diagonal * diagonal
  claim side.abs() <= diagonal
}

proof fn least_at_an_end(low: Int, high: Int, scale: Int, x: Int, a: Int) {
  require scale > 0, scale * low <= x <= scale * high
  claim scale * min(a * low, a * high) <= a * x
}

proof fn cancel(small: Int, large: Int, factor: Int) {
  require factor > 0, small * factor < large * factor
  claim small < large
}

proof fn within_range_on(rect: Rect, point: ExactPoint, a: Int, b: Int) {
  require is_on(rect, point)
  claim point.scale * least_on(rect, a, b) <= a * point.x + b * point.y

  least_at_an_end(rect.left, rect.right, point.scale, point.x, a)
  least_at_an_end(rect.top, rect.bottom, point.scale, point.y, b)
}

proof fn within_range(barrier: Barrier, contact: Contact, a: Int, b: Int) {
  require barrier.has(contact.point, contact.share)
  claim contact.point.scale * barrier.least(a, b) <= a * contact.point.x + b * contact.point.y

  if barrier is :block(rect) { within_range_on(rect, contact.point, a, b) }
}

proof fn a_gap_is_no_contact(
  barrier: Barrier,
  base: Base,
  heading: Heading,
  centers: Rect,
  a: Int,
  b: Int,
  contact: Contact,
) {
  require barrier.has_gap(base, heading, centers, a, b)
  claim not barrier.is_hit_at(base, heading, centers, contact)

  if barrier.is_hit_at(base, heading, centers, contact) {
    within_range(barrier, contact, a, b)
    within_range_on(centers, contact.center(), -a, -b)
    gap = barrier.least(a, b) + least_on(centers, -a, -b)
    within_reach(base, heading, contact.offset(), a, b, gap)
  }
}

proof fn a_gap_is_no_hit(
  barrier: Barrier,
  base: Base,
  heading: Heading,
  centers: Rect,
  a: Int,
  b: Int,
) {
  claim if barrier.has_gap(base, heading, centers, a, b) {
    not barrier.is_hit(base, heading, centers)
  }

  if barrier.has_gap(base, heading, centers, a, b) {
    prove every contact: Contact { not barrier.is_hit_at(base, heading, centers, contact) } by {
      a_gap_is_no_contact(barrier, base, heading, centers, a, b, contact)
    }
  }
}

proof fn padding_covers(base: Base, padded: Heading, turned: Heading, offset: ExactPoint) {
  require base.is_near(padded, turned)
  claim if base.covers(turned, offset) { base.padded().covers(padded, offset) }

  if base.covers(turned, offset) {
    both = padded.length * turned.length

    // The cosine and the sine of the turn are the sides of a right triangle.
    turning_keeps_products(turned, padded.dx, padded.dy, padded.dx, padded.dy)
    a_side_is_no_longer(
      turned.along(padded.dx, padded.dy),
      turned.aside(padded.dx, padded.dy),
      both,
    )
    prove base.exact_reach(turned, padded.dx, padded.dy) <= both * (base.width + 1)
    prove base.exact_reach(turned, -padded.dy, padded.dx) <= both * (base.depth + 1)
    within_reach(base, turned, offset, padded.dx, padded.dy, padded.length * (base.width + 1))
    within_reach(base, turned, offset, -padded.dy, padded.dx, padded.length * (base.depth + 1))
  }
}

proof fn within_reach(
  base: Base,
  heading: Heading,
  offset: ExactPoint,
  a: Int,
  b: Int,
  limit: Int,
) {
  require base.covers(heading, offset), a != 0 or b != 0
  require base.exact_reach(heading, a, b) <= limit * heading.length
  claim (a * offset.x + b * offset.y).abs() < offset.scale * limit

  inside_its_corners(base, heading, offset, a, b)
}

proof fn padding_covers_a_turn(
  barrier: Barrier,
  base: Base,
  from: Heading,
  to: Heading,
  now: Heading,
  centers: Rect,
) {
  require base.is_near(from, to), now.is_as_near(from, to)
  claim barrier.is_hit(base.padded(), from, centers) or not barrier.is_hit(base, now, centers)

  prove every contact: Contact {
    if barrier.is_hit_at(base, now, centers, contact) {
      barrier.is_hit_at(base.padded(), from, centers, contact)
    }
  } by {
    padding_covers(base, from, now, contact.offset())
  }
}

proof fn a_small_turn_passes(base: Base, from: Pose, to: Pose, barrier: Barrier) {
  spec centers = between(from.center, to.center)

  require from.heading != to.heading,
    base.is_near(from.heading, to.heading),
    base.is_near(to.heading, from.heading)
  require not barrier.is_hit(base.padded(), from.heading, centers)
    or not barrier.is_hit(base.padded(), to.heading, centers)

  claim base.passes(from, to, barrier)

  prove every now: Heading {
    if now.is_as_near(from.heading, to.heading) and now.is_as_near(to.heading, from.heading) {
      not barrier.is_hit(base, now, centers)
    }
  } by {
    padding_covers_a_turn(barrier, base, from.heading, to.heading, now, centers)
    padding_covers_a_turn(barrier, base, to.heading, from.heading, now, centers)
  }
}

proof fn a_square_heading_divides_exactly(heading: Heading, size: Size) {
  claim if heading.is_square() { heading.dx.abs() + heading.dy.abs() == heading.length }
  claim (heading.length * size + heading.length - 1) / heading.length == size
}
