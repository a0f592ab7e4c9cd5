// These tests run the real main on a simulated machine.
import tasks
import extra/tui
import server/scenarios {
  HostProcess, becomes_true, read_file, run_command, start_command, write_file,
}
import ./driver { Driver }
import ./samples { bedroom, file_moved_by, bed_and_desk_room }

fn with_bedroom(scene: fn()) {
  scenarios.run(main, autostart: false, () => {
    write_file("room.json", storage.encode(bedroom()))
    scene()
  })
}

fn shows(process: HostProcess, text: Str) -> Bool {
  becomes_true(5s, () => {
    var pane = tui.Pane.new(80, 24, 0)
    _ = pane.push(process.terminal_output().bytes)
    pane.frame(0).text().contains(text)
  })
}

fn open_bedroom() -> HostProcess {
  process = start_command("room.json", has_terminal: true)
  expect shows(process, "Person")
  process
}

fn file_has(path: Str, text: Str) -> Bool {
  read_file(path) is some(found) and found.contains(text)
}

test "a change is saved at q or Ctrl-C, and is there the next time" with scenarios {
  (key, code) = each(("q", 0), ("\x03", 130))
  with_bedroom(() => {
    process = open_bedroom()
    process.type_text("+{key}")
    expect process.wait_for_exit(5s) == code
    expect shows(open_bedroom(), "Person: 65 cm wide")
  })
}

test "a change is saved if the terminal is closed" with scenarios {
  with_bedroom(() => {
    process = open_bedroom()
    process.type_text("+")
    expect shows(process, "65 cm")
    process.signal(:hup)
    _ = process.wait_for_exit(10s)
    expect file_has("room.json", `"walker": 65`)
  })
}

test "an arrangement that was just saved is in the file by the end of c, p or m" with scenarios {
  (key, answer) = each(("c", "Walkable"), ("p", "ready to print"), ("m", "Moving day"))
  with_bedroom(() => {
    process = open_bedroom()
    process.type_text("sBest\r{key}")
    expect shows(process, answer)
    process.signal(:kill)
    expect file_has("room.json", "Best")
  })
}

test "the whole plan is in the file at any wait, and as soon as I'm told that it's saved"
    with scenarios {
  keys = if each(false, true) {
    "+sBest\r"
  } else {
    "sBest\r{each("+", "o", " j")}{each("c", "p", "m", "cx", "cu", "cp")}"
  }

  var user = Driver(bedroom())
  user.press(keys)
  expected = storage.encode(user.plan())
  with_bedroom(() => {
    process = open_bedroom()
    process.type_text(keys)
    _ = tasks.sleep(save_interval / 10)
    process.signal(:kill)
    expect read_file("room.json") == expected
  })
}

test "a wait is announced, with any warning, and the keys that were typed during it still count"
    with scenarios {
  (key, is_overwritten) = (each("c", "p", "m"), each(false, true))
  with_bedroom(() => {
    process = open_bedroom()
    if is_overwritten { write_file("room.json", "milk") }
    process.type_text("{key}{if key == "p" { "" } else { "q" }}+")
    expect shows(process, "65 cm") and not shows(process, "Working")
    output = process.terminal_output()
    said = output.cut_text("Working…").1 else panic("it didn't say so")
    expect said.first_bytes(40).contains("Not saved") == is_overwritten
    expect shows(process, "Not saved") == is_overwritten
  })
}

test "of two copies that change one file, the later is warned and hands its plan back"
    with scenarios {
  with_bedroom(() => {
    (first, second) = (open_bedroom(), open_bedroom())
    first.type_text("+")
    _ = tasks.sleep(2 * save_interval)
    second.type_text("-")
    expect shows(second, "Not saved: something else has changed the file")
    second.type_text("q")
    expect second.wait_for_exit(5s) == 1 and second.terminal_output().contains(`"walker": 55`)
    expect file_has("room.json", `"walker": 65`)
  })
}

test "a plan that's overwritten after its last change is warned of, and handed back"
    with scenarios {
  with_bedroom(() => {
    process = open_bedroom()
    process.type_text("+")
    expect becomes_true(5s, () => file_has("room.json", `"walker": 65`))
    write_file("room.json", storage.encode(bedroom()))
    expect shows(process, "Not saved: something else has changed the file")
    process.type_text("q")
    expect process.wait_for_exit(5s) == 1 and process.terminal_output().contains(`"walker": 65`)
    expect read_file("room.json") == storage.encode(bedroom())
  })
}

test "a file that isn't a plan is left alone" with scenarios {
  with_bedroom(() => {
    write_file("list.txt", "milk")
    outcome = run_command("list.txt")
    expect outcome.exit_code == 1 and outcome.stderr.contains("can't read the plan")
    expect read_file("list.txt") == "milk"
  })
}

test "it says so if there's no terminal" with scenarios {
  with_bedroom(() => {
    outcome = run_command("room.json")
    expect outcome.exit_code == 1 and outcome.stderr.contains("can't use the terminal")
  })
}

test "no file is made until a room is entered" with scenarios {
  with_bedroom(() => {
    process = start_command("new.json", has_terminal: true)
    expect shows(process, "The room")
    process.type_text("\x1b")
    expect process.wait_for_exit(5s) == 0 and read_file("new.json") is none
  })
}

test "p and --print give the same printout" with scenarios {
  keys = each("pp", "cp")
  with_bedroom(() => {
    process = open_bedroom()
    process.type_text(keys)
    expect shows(process, "room.json.txt")
    expect read_file("room.json.txt") == printout.pages(bedroom())
    expect run_command("room.json --print").stdout == printout.pages(bedroom())
    expect run_command("missing.json --print").exit_code == 1
  })
}

test "a printout doesn't replace some other file" with scenarios {
  with_bedroom(() => {
    write_file("room.json.txt", "milk")
    process = open_bedroom()
    process.type_text("p")
    expect shows(process, "Can't write the printout") and read_file("room.json.txt") == "milk"
  })
}

test "a plan whose corners start at 100, 100 behaves as it does at 0, 0" with scenarios {
  scenarios.run(main, autostart: false, () => {
    write_file("room.json", file_moved_by(bed_and_desk_room(), 100, 100))
    expect run_command("room.json --print").stdout == printout.pages(bed_and_desk_room())
    process = start_command("room.json", has_terminal: true)
    expect shows(process, "260 from left, 0 from top")
    process.type_text("w\rq")
    expect process.wait_for_exit(5s) == 0
    expect run_command("room.json --print").stdout == printout.pages(bed_and_desk_room())
  })
}
