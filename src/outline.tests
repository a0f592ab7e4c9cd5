import ./outline_text { read_outline }

// The room is 12 by 10, with its top left corner cut off and a chimney breast in its bottom wall.
const clockwise = "r 4 u 4, r 8, d 10, l 4, u 3, l 2, d 3, l 6"
const counterclockwise = "d 6, r 6, u 3, r 2, d 3, r 4, u 10, l 8, l 4 d 4"

fn is_in_that_room(rect: Rect) -> Bool {
  is_in_bounds = rect.left >= 0 and rect.top >= 0 and rect.right <= 12 and rect.bottom <= 10
  is_in_chimney = rect.left < 8 and rect.right > 6 and rect.bottom > 7
  is_in_bounds and rect.left + rect.top >= 4 and not is_in_chimney
}

test "a room holds exactly the rectangles that are inside its walls" {
  shape = read_outline(each(clockwise, counterclockwise), :centimeters)
  (width, height) = (each(1, 2, 5, 12, 14), each(1, 3, 6, 10, 12))
  for left in -3..14 {
    for top in -3..12 {
      rect = Rect { left, top, right: left + width, bottom: top + height }
      expect shape.holds(rect) == is_in_that_room(rect)
    }
  }
}

test "of equal ways to line up, the least change is taken, and then the smaller figures" {
  (walls, dx, dy) = each(
    ("20 x 20", 0, 0),
    ("r 5 d 5, l 5 d 5, l 5 u 5, r 5 u 5", -5, 0),  // It ties with 5 right, 5 up and 5 down.
    ("r 20 u 5, d 20, l 20 u 15", 0, -5),           // It ties with 5 down.
  )
  expect Outline.rectangle(10, 10).shift_to(read_outline(walls, :centimeters)) == Shift { dx, dy }
}
