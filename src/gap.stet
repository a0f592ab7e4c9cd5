// The narrowest place between two shapes.
import ./geometry { Rect, Spot, round_div }
import ./shape { Shape }

// A line across a gap, from the first shape to the second. An end on a slanted wall is rounded to a
// spot, but that doesn't affect `width`, which is in whole ticks, rounded down.
pub data Gap { from: Spot, to: Spot, width: Size, is_straight: Bool }

// A straight gap of exactly a person's width is enough, but a diagonal one may not be.
pub fn Gap.may_stop(self, person: Int) -> Bool {
  @width < person or (@width == person and not @is_straight)
}

pub fn Gap.middle(self) -> Spot { Spot { x: (@from.x + @to.x) / 2, y: (@from.y + @to.y) / 2 } }

// This is 1 on one side of the gap's line, -1 on the other, and 0 on it.
pub fn Gap.side_of(self, spot: Spot) -> Int {
  ((@to.x - @from.x) * (spot.y - @from.y) - (@to.y - @from.y) * (spot.x - @from.x)).sign()
}

pub fn Gap.separates(self, first: Spot, second: Spot) -> Bool {
  @side_of(first) * @side_of(second) < 0
}

// Whether the spot is opposite some part of the gap, and not beyond one of its ends.
pub fn Gap.is_abreast_of(self, spot: Spot) -> Bool {
  along = (spot.x - @from.x) * (@to.x - @from.x) + (spot.y - @from.y) * (@to.y - @from.y)
  0 <= along <= @from.squared_distance(@to)
}

pub fn nearest_spot(shape: Shape, spot: Spot) -> Spot {
  match shape {
    :block(rect) => Spot {
      x: spot.x.clamp(2 * rect.left, 2 * rect.right),
      y: spot.y.clamp(2 * rect.top, 2 * rect.bottom),
    }
    :slant(wall) => {
      (from, to) = (wall.from.spot(), wall.to.spot())
      (dx, dy, whole) = (to.x - from.x, to.y - from.y, from.squared_distance(to))
      along = ((spot.x - from.x) * dx + (spot.y - from.y) * dy).clamp(0, whole)
      Spot { x: from.x + round_div(dx * along, whole), y: from.y + round_div(dy * along, whole) }
    }
  }
}

// How far the spot is from the shape, in half ticks, rounded down.
pub fn distance(shape: Shape, spot: Spot) -> Size {
  if shape is :slant(wall) {
    (from, to) = (wall.from.spot(), wall.to.spot())
    (dx, dy, whole) = (to.x - from.x, to.y - from.y, from.squared_distance(to))
    (x, y) = (spot.x - from.x, spot.y - from.y)
    if 0 < x * dx + y * dy < whole { return ((x * dy - y * dx).pow(2) / whole).isqrt() }
  }

  nearest_spot(shape, spot).squared_distance(spot).isqrt()
}

fn corners(shape: Shape) -> List<Spot> {
  match shape {
    :block(Rect { left, top, right, bottom }) => [
      (left, top),
      (right, top),
      (right, bottom),
      (left, bottom),
    ].map(((x, y)) => Spot { x: 2 * x, y: 2 * y })
    :slant(wall) => [wall.from.spot(), wall.to.spot()]
  }
}

// A spot along a slanted wall may have been rounded.
fn is_exact(shape: Shape, spot: Spot) -> Bool { shape is :block(_) or corners(shape).has(spot) }

// Where the shapes run side by side, this picks the part of the gap that's closest to `near`.
pub fn gap_between(first: Shape, second: Shape, near: Spot) -> Gap {
  distances = corners(first).map(corner => distance(second, corner))
    + corners(second).map(corner => distance(first, corner))
  width = (distances.min() else panic("every shape has corners")) / 2
  gaps = ([near] + corners(first) + corners(second)).map(seed => {
    from = nearest_spot(first, seed)
    to = nearest_spot(second, from)
    is_straight =
      (from.x == to.x or from.y == to.y) and is_exact(first, from) and is_exact(second, to)
    Gap { from, to, width, is_straight }
  })

  gaps.min_by(gap => (gap.from.squared_distance(gap.to), gap.from.squared_distance(near)))
    else panic("there's a gap for each seed")
}
