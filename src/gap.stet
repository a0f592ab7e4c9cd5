// The narrowest place between two shapes.
import ./geometry { Rect, Spot, round_div }
import ./shape { Shape }

// A line across a gap, from the first shape to the second.
pub data Gap { from: Spot, to: Spot }

// This is in whole ticks, rounded down.
pub fn Gap.width(self) -> Size { @from.squared_distance(@to).isqrt() / 2 }

pub fn nearest_spot(shape: Shape, spot: Spot) -> Spot {
  match shape {
    :block(rect) => Spot {
      x: spot.x.clamp(2 * rect.left, 2 * rect.right),
      y: spot.y.clamp(2 * rect.top, 2 * rect.bottom),
    }
    :slant(wall) => {
      (from, to) = (wall.from.spot(), wall.to.spot())
      (dx, dy, whole) = (to.x - from.x, to.y - from.y, from.squared_distance(to))
      along = ((spot.x - from.x) * dx + (spot.y - from.y) * dy).clamp(0, whole)
      Spot { x: from.x + round_div(dx * along, whole), y: from.y + round_div(dy * along, whole) }
    }
  }
}

fn corners(shape: Shape) -> List<Spot> {
  match shape {
    :block(Rect { left, top, right, bottom }) => [
      (left, top),
      (right, top),
      (right, bottom),
      (left, bottom),
    ].map(((x, y)) => Spot { x: 2 * x, y: 2 * y })
    :slant(wall) => [wall.from.spot(), wall.to.spot()]
  }
}

// Where the shapes run side by side, this picks the part of the gap that's closest to `near`.
pub fn gap_between(first: Shape, second: Shape, near: Spot) -> Gap {
  gaps = ([near] + corners(first) + corners(second)).map(seed => {
    from = nearest_spot(first, seed)
    Gap { from, to: nearest_spot(second, from) }
  })

  gaps.min_by(gap => (gap.from.squared_distance(gap.to), gap.from.squared_distance(near)))
    else panic("there's a gap for each seed")
}
