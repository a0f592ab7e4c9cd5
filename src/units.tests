test "metric lengths" {
  expect Unit.centimeters.read_length(each("210", " 210 cm ", "2.1m", "2M 10", "210.0")) == 210
}

test "feet and inches" {
  expect Unit.inches.read_length(each("78", `78"`, "78 in", "6.5ft", `6'6"`, "6 ft 6 in")) == 156
  expect Unit.inches.read_length("30.5") == 61 and Unit.inches.show(61) == "30.5 in"
}

test "what isn't a length is refused" {
  text = each("", " ", "m", "cm", ".", "-5", "+5", "5mm", "6ft", "1e3", "1 2", "1.2.3", "２")
  expect Unit.centimeters.read_distance(text) fails BadInput {
    message: "Give a length such as 210 or 2.1m.",
  }
}

test "a length is never rounded or cut down to size" {
  expect Unit.centimeters.read_length("90.5") fails BadInput {
    message: "Round it to the nearest 1 cm.",
  }

  expect Unit.inches.read_length("30.25") fails BadInput {
    message: "Round it to the nearest 0.5 in.",
  }

  expect Unit.centimeters.read_length("100m") == 10_000
  expect Unit.centimeters.read_length("10001") fails BadInput {
    message: "It can't be over 10000 cm.",
  }

  expect Unit.centimeters.read_length("9223372036854775807m") fails BadInput { .. }
  expect Unit.centimeters.read_length("0") fails BadInput { message: "It can't be 0." }
}

test "a length reads back as it's shown" (unit: Unit, ticks: Distance) {
  expect unit.read_distance(unit.show(ticks)) == ticks
  expect unit.read_distance(unit.number(ticks)) == ticks
}

test "any text is read or refused" (unit: Unit, text: Text) {
  _ = unit.read_distance(text) catch _ { 0 }
}
