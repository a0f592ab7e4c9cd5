fn metric(text: Str) -> Outline { read_outline(text, :centimeters) }

fn refusal(text: Str) -> Text {
  _ = metric(text) catch e { return e.message }
  "accepted"
}

test "a rectangle can be typed in several ways" {
  text =
    each("400 x 300", "4m X 3m", "right 400, down 300, left 400, up 300", "R 4 m, d 300, l 400,")
  expect metric(text) == Outline.rectangle(400, 300)
}

test "a walk may start at any corner, go either way around and have slanted walls" {
  text = "up 250, left 50 up 50, left 350, down 300, right 400"
  expect metric(text).corners[0] == Point { x: 400, y: 300 }
  expect write_outline(metric(text), :centimeters) == text
}

test "feet and inches" {
  expect read_outline(`right 12' 6", down 10', left 150`, :inches) == Outline.rectangle(300, 240)
}

test "walls that don't make a room are refused" {
  expect refusal(each("", "400, 300", "right 1,, down 1")) == syntax_help
  expect refusal("right 400") == "A room needs three walls or more."
  expect refusal("right 400 down 300 left 400") == "Put a comma between walls."
  expect refusal("right 400, down 300, left 398")
    == "The walls don't meet yet. The start is left 2 up 300 from the end."
  expect refusal("r 90m, r 90m, d 1, l 90m, l 90m") == "A room can't be over 10000 cm across."
}

test "walls can't cross, touch or double back" {
  text =
    each("r 9, d 9, l 4, u 12, l 5", "r 9, d 9, l 4 u 9, l 5 d 9", "r 9, l 4, d 5, l 5", "r 4, r 4")
  expect refusal(text) == "The walls run into each other."
}

type Short = Int where 1 <= it <= 6

test "a stepped outline reads back as it's written" (
  unit: Unit,
  steps: List<(Short, Short, Bool)>,
) {
  var text = "right 1, down 1"
  for (across, down, is_slanted) in steps {
    text.add(", right {across}{if is_slanted { "" } else { "," }} down {down}")
  }

  shape = read_outline("{text}, down 1, left {1 + steps.sum(step => step.0)}", unit)
  expect read_outline(write_outline(shape, unit), unit) == shape
}

test "a width with no unit takes the length's meters or feet" {
  expect metric(each("4 x 3m", "400cm x 3m", "4m x 300")) == Outline.rectangle(400, 300)
  expect metric("4.2 x 3.1m") == Outline.rectangle(420, 310)
  expect read_outline("12 x 10ft", :inches) == Outline.rectangle(288, 240)
  expect read_outline("12 x 10", :inches) == Outline.rectangle(24, 20)
  expect refusal("400 x 3m") == "It can't be over 10000 cm."
}

// What follows a number, whether it's in meters or feet, and how many ticks it adds after those.
fn endings(unit: Unit) -> List<(Text, Bool, Int)> {
  match unit {
    :centimeters => [
      ("cm", false, 0),
      (" CM ", false, 0),
      ("m", true, 0),
      (" M", true, 0),
      ("m 20cm", true, 20),
    ]
    :inches => [
      (" in", false, 0),
      (`"`, false, 0),
      ("FT", true, 0),
      ("'", true, 0),
      (`' 6"`, true, 12),
    ]
  }
}

test "however width x length is written, each is as long as a listing would mean" (
  unit: Unit,
  width: Short,
  length: Short,
) {
  all = endings(unit) + [("", false, 0), (" ", false, 0)]
  for (width_ending, is_width_large, width_extra) in all {
    for (length_ending, is_length_large, length_extra) in all {
      is_large = if width_ending.is_blank() { is_length_large } else { is_width_large }
      expect read_outline("{width}{width_ending}x{length}{length_ending}", unit)
        == Outline.rectangle(
          width * (if is_large { unit.large_ticks } else { unit.ticks }) + width_extra,
          length * (if is_length_large { unit.large_ticks } else { unit.ticks }) + length_extra,
        )
    }
  }
}
