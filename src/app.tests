// Measuring the room again.
import random
import ./driver { Driver, clear, down, escape }
import ./plan { Plan }
import ./room { Door }
import ./samples { at, box, empty_room, entrance, furnished, bed_and_desk_room, sofa_room }

fn Driver.type_walls(edit self, walls: Str) -> ignorable Text { @press("w{clear}{walls}\r") }

test "new walls are lined up with the old" {
  (walls, bed, desk, wall_number, offset) = each(
    // An alcove in the left wall.
    ("r 400, d 300, l 400, u 100, l 50, u 100, r 50, u 100", at(310, 0), at(50, 0), 3, 20),
    // A chimney breast in the top wall, and a bay.
    ("r 130, d 30, r 120, u 30, r 150, d 300, l 400, u 300", at(260, 0), at(0, 0), 7, 20),
    ("r 130, u 50, r 120, d 50, r 150, d 300, l 400, u 300", at(260, 50), at(0, 50), 7, 20),
    // The same room from another corner.
    ("u 300, l 400, d 300, r 400", at(260, 0), at(0, 0), 4, 20),
    ("410 x 310", at(260, 0), at(0, 0), 3, 20),
    // The door's wall is longer to the left.
    ("r 400, d 300, l 450, u 150, r 50, u 150", at(310, 0), at(50, 0), 3, 70),
  )
  var user = Driver(bed_and_desk_room())
  expect not user.type_walls(walls).contains("Left out")
  expect user.plan().layout == [bed, desk] and user.plan().saved[0].layout == [bed, desk]
  expect user.plan().room.doors == [Door { ..entrance, wall: wall_number - 1, offset }]
  user.press("u")
  expect user.plan() == bed_and_desk_room()
}

test "a door swings over the same floor when the walls are typed from another corner" {
  var user = Driver(bed_and_desk_room())
  user.type_walls("up 300, left 400, down 300, right 400")
  expect user.plan().room.sweeps(0) == bed_and_desk_room().room.sweeps(0)
}

test "a piece whose spot is gone is left out, and the user is told" {
  (walls, desk) = each(
    ("390 x 300", at(0, 0)),
    ("r 390, r 10 d 300, l 400, u 100, l 50, u 100, r 50, u 100", at(50, 0)),
  )
  var user = Driver(bed_and_desk_room())
  expect user.type_walls(walls).contains(`Left out for lack of room: Bed, Bed in "A". u undoes it.`)
  expect user.plan().layout == [none, desk] and user.plan().saved[0].layout == [none, desk]
  expect user.plan().room.doors == bed_and_desk_room().room.doors
}

test "a long list of what's left out names every piece, and how to undo it" {
  names = ["Bookcase", "Sideboard", "Wardrobe", "Chest of drawers", "Dressing table", "Armchair"]
  row = List.filled_by(6, i => (box(names[i], 70, 40), at(70 * i, 360)))
  var plan = furnished(empty_room("500 x 400"), row + [(box("Piano", 150, 60), at(250, 170))])
  for number in 1..=7 { plan.save_arrangement("Sofa by the window {number}") }
  plan.place(6, at(350, 170))
  plan.save_arrangement("Sofa by the window 8")
  plan.place(6, at(250, 170))

  var user = Driver(plan)
  screen = user.type_walls("499 x 399")
  expect screen.contains(`Piano: in "Sofa by the window 8"`) and screen.contains("u undoes it")
  for name in names {
    expect screen.contains("{name}: now, and in all 8 saved arrangements")
  }

  // No stray key loses the list, or comes between the change and its undoing.
  expect user.press("\rjx{down}") == screen
  expect user.press(each("u", "qu", "{escape}u")).contains("Person") and user.plan() == plan
}

// Crates in a row, each of which is often against the bottom wall, and otherwise out of the way.
fn drawn_crates(edit rng: random.Rng) -> Plan {
  var plan = empty_room("400 x 100", [])
  for _ in 0..rng.between(1, 12) { plan.add_piece(box(drawn_name(edit rng), 10, 10)) }
  (saved_count, odds) = (rng.below(12), rng.between(2, 20))
  for number in 0..=saved_count {
    for index in 0..plan.pieces.size {
      plan.place(index, at(20 * index, if rng.below(odds) == 0 { 0 } else { 90 }))
    }

    if number < saved_count { plan.save_arrangement(drawn_name(edit rng)) }
  }

  plan
}

// A name may be longer than a row, or than the whole screen, and may have nowhere to break it.
fn drawn_name(edit rng: random.Rng) -> Text {
  words = if rng.below(30) == 0 { 200 } else { rng.between(1, 4) }
  List.filled_by(words, _ => "n{rng.below(1_000_000_000)}").join(["", " "][rng.below(2)])
}

fn letters(text: Str) -> Text {
  text.chars.filter(char => '!' <= char <= '~').map(char => "{char}").join("")
}

// All that can be read, with Down if the plan isn't on show, and without spaces or line breaks.
fn Driver.read(edit self) -> Text {
  var screen = @press(""), text = letters(screen.lines()[..23].join(""))
  while not screen.contains("Person") and @press(down) != screen {
    screen = @press("")
    text.add(letters(screen.lines()[22]))
  }

  text + letters(screen.lines()[23])
}

test "however much is left out, all of it can be read at 80 by 24, and then undone" (seed: u64) {
  var rng = random.new(seed)
  before = drawn_crates(edit rng)
  var user = Driver(before)
  user.press(each("w{clear}400 x 99\r", "e\t\t{clear}11\r"))
  after = user.plan()

  // It may be told in one sentence, or in a line for each piece.
  var mentions = List<Text>(), lines = List<Text>()
  for index, piece in after.pieces {
    saved = after.saved.filter(each => each.layout[index] is none).map(each => "\"{each.name}\"")
    var places = List<Text>()
    if after.layout[index] is none {
      mentions.push(piece.name)
      places.push("now")
    }

    mentions.append(saved.map(name => "{piece.name} in {name}"))
    if saved.size == after.saved.size > 1 {
      places.push("in all {saved.size} saved arrangements")
    } else if saved.size > 0 {
      places.push("in {saved.join(", ")}")
    }

    if places.size > 0 { lines.push("{piece.name}: {places.join(", and ")}") }
  }

  text = user.read()
  expect text.contains(letters("u undoes it")) == (mentions.size > 0)
  expect text.contains(letters(mentions.join(", "))) or text.contains(letters(lines.join("")))
  expect user.press("u").contains("Person") and user.plan() == before
}

test "a step in the middle of the doorway is refused" {
  var user = Driver(bed_and_desk_room())
  expect user.type_walls("right 400, down 300, left 340, down 40, left 60, up 340")
    .contains("Door would have no wall.")
  expect user.plan() == bed_and_desk_room()
}

test "new walls keep the heights and the hall" {
  plan = sofa_room(hall: 100)
  var user = Driver(plan)
  user.type_walls(each("410 x 310", "u 300, l 400, d 300, r 400"))
  after = user.plan()
  expect after.room.outline != plan.room.outline
  expect after.ceiling == 240 and after.pieces == plan.pieces
  expect after.room.doors[0].height == 200 and after.room.doors[0].hall == 100
}

test "a ceiling that's lower than a piece leaves it where it stands, and can be undone" {
  var user = Driver(sofa_room(hall: 100))
  user.press("w\t{clear}60\r")
  expect user.plan() == sofa_room(ceiling: 60, hall: 100)
  user.press("u")
  expect user.plan() == sofa_room(hall: 100)
}
