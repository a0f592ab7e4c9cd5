// The four reasons why a spot may be far from every point of a slanted wall.
part of shape

proof fn squares_keep_order(small: Int, large: Int) {
  require 0 <= small <= large.abs()
  claim small * small <= large * large
}

proof fn scaling_keeps_order(small: Int, large: Int, factor: Int) {
  claim if factor >= 0 and small <= large { small * factor <= large * factor }
  claim if factor > 0 and small * factor <= large * factor { small <= large }
}

proof fn outside_band(x: Int, middle: Int, reach: Int, scale: Int) {
  require scale > 0
  require x < (middle - reach).floor_div(scale) or x > (middle + reach).floor_div(scale)
  claim (x * scale - middle).abs() >= reach
}

proof fn far_from_line(x: Int, y: Int, dx: Int, dy: Int, radius: Int) {
  spec across = x * dy - y * dx
  spec length = dx * dx + dy * dy
  claim if length > 0 and across * across >= radius * radius * length {
    is_far_from_all(x, y, dx, dy, radius)
  }

  if length > 0 and across * across >= radius * radius * length {
    prove every k: Int {
      every n: Int { is_far(x, y, dx, dy, radius, k, n) }
    } by {
      spec u = n * x - k * dx
      spec v = n * y - k * dy

      // This is Lagrange's identity.
      prove (u * u + v * v) * length
        == n * n * (across * across) + (u * dx + v * dy) * (u * dx + v * dy)
      squares_keep_order(0, u * dx + v * dy)
      scaling_keeps_order(n * n * radius * radius, u * u + v * v, length)
    }
  }
}

proof fn far_behind_start(x: Int, y: Int, dx: Int, dy: Int, radius: Int) {
  spec applies = x * dx + y * dy <= 0 and x * x + y * y >= radius * radius
  claim if applies { is_far_from_all(x, y, dx, dy, radius) }
}

proof fn far_past_end(x: Int, y: Int, dx: Int, dy: Int, radius: Int) {
  spec applies = x * dx + y * dy >= dx * dx + dy * dy
    and (x - dx) * (x - dx) + (y - dy) * (y - dy) >= radius * radius
  claim if applies { is_far_from_all(x, y, dx, dy, radius) }

  if applies {
    far_behind_start(x - dx, y - dy, -dx, -dy, radius)
    prove every k: Int {
      every n: Int {
        if 0 <= k <= n { is_far(x, y, dx, dy, radius, k, n) }
      }
    } by {
      prove is_far(x - dx, y - dy, -dx, -dy, radius, n - k, n)
    }
  }
}

// Along one axis, no point of a segment is nearer than its nearer end.
proof fn no_nearer_than_ends(x: Int, dx: Int, gap: Int, k: Int, n: Int) {
  require 0 <= k <= n, gap == max(0, max(min(0, dx) - x, x - max(0, dx)))
  claim (n * x - k * dx) * (n * x - k * dx) >= n * n * (gap * gap)

  squares_keep_order(n * gap, n * x - k * dx)
}

pub proof fn clear_of_bounds(wall: Segment, x: Int, y: Int, radius: Int) {
  require squared_distance(wall.bounds(), x, y) >= radius * radius
  claim is_clear_of_wall(wall, x, y, radius)

  (u, v) = (x - 2 * wall.from.x, y - 2 * wall.from.y)
  (dx, dy) = (2 * (wall.to.x - wall.from.x), 2 * (wall.to.y - wall.from.y))
  gap_x = max(0, max(min(0, dx) - u, u - max(0, dx)))
  gap_y = max(0, max(min(0, dy) - v, v - max(0, dy)))
  prove gap_x * gap_x + gap_y * gap_y >= radius * radius
  prove every k: Int {
    every n: Int {
      if 0 <= k <= n { is_far(u, v, dx, dy, radius, k, n) }
    }
  } by {
    no_nearer_than_ends(u, dx, gap_x, k, n)
    no_nearer_than_ends(v, dy, gap_y, k, n)
  }
}
