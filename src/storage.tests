import sim
import system { FakeDisk }
import ./samples { bedroom, drawn_plan, file_moved_by, marked, sofa_room, study }

with Fs, Disk, FileInfo, FileControl = FakeDisk.new()

fn wider() -> Plan {
  var plan = bedroom()
  plan.walker = 90
  plan.save_arrangement("First")
  plan
}

fn saved_bedroom() -> PlanFile {
  var file = PlanFile.open("plan")
  file.save("plan", bedroom())
  file
}

test "a plan comes back as it was saved" {
  var file = PlanFile.open("plan")
  expect file.saved is none
  file.save("plan", wider())
  expect PlanFile.open("plan").saved == wider()
}

test "the heights, the hall and what comes apart are saved" {
  var file = PlanFile.open("plan")
  plan = sofa_room(comes_apart: each(false, true), hall: 100)
  file.save("plan", plan)
  expect PlanFile.open("plan").saved == plan
}

test "a file from before moving day opens with every new measurement blank" {
  io.save(
    "plan",
    [
      `{"unit":"centimeters","walker":60,"room":{"outline":{"corners":[{"x":0,"y":0},`,
      `{"x":400,"y":0},{"x":400,"y":300},{"x":0,"y":300}]},"doors":[{"name":"Door","wall":2,`,
      `"offset":160,"width":80,"swing":"left"}]},"pieces":[{"name":"Sofa","width":200,"depth":90,`,
      `"is_rug":false,"space":{"front":0,"left":0,"back":0,"right":0},"access":"front"}],`,
      `"layout":[{"corner":{"x":100,"y":0},"facing":"down"}],"saved":[]}`,
    ].join(""),
  )
  plan = PlanFile.open("plan").saved else panic("the file is there")
  (door, sofa) = (plan.room.doors[0], plan.pieces[0])
  expect [plan.ceiling, door.height, door.hall, sofa.height].all(length => length is none)
  expect not sofa.comes_apart and plan.layout == sofa_room().layout
}

test "a mark is saved, and a file from before marks opens with none" {
  var file = PlanFile.open("plan")
  file.save("plan", marked(study(), ["Chest"]))
  expect PlanFile.open("plan").saved == marked(study(), ["Chest"])

  older = json.encode(study()).replace(`,"goes_first":false`, "")
  io.save("plan", older)
  expect not older.contains("first") and PlanFile.open("plan").saved == study()
}

test "any plan that was saved is there after a power cut" (seed: u64) {
  var file = saved_bedroom(), plan = drawn_plan(seed)
  plan.save_arrangement("First")
  plan.take_out(0)
  file.save("plan", plan)
  Disk.restart(Sim.below(9))
  expect PlanFile.open("plan").saved == plan
}

// A drawn plan is at most 24 across, so this can take it to the edge of the largest.
type Margin = Int where 0 <= it <= 9976

test "wherever a file's corners start, it opens as the same plan, and isn't rewritten for that" (
  seed: u64,
  margin: (Margin, Margin),
) {
  var plan = drawn_plan(seed)
  plan.save_arrangement("First")
  plan.take_out(0)
  text = file_moved_by(plan, margin.0, margin.1)
  io.save("plan", text)
  var file = PlanFile.open("plan")
  expect file.saved == plan
  file.save("plan", plan)
  expect contents() == text
}

test "a file that's empty, cut short or someone else's JSON isn't taken for a plan" {
  whole = encode(bedroom())
  io.save("plan", each("", `{}`, "[]", "null", `{"name": "milk"}`, whole[..whole.size / 2]))
  expect PlanFile.open("plan") fails json.Error { .. }
}

test "a file that breaks a rule is refused" {
  (before, after) = each(
    (`"x":245`, `"x":100`),  // The bed is on the chest.
    (`"x":245`, `"x":291`),  // It's in a wall.
    (`"wall":5`, `"wall":2`),
    (`"wall":5`, `"wall":6`),
    (`"x":440,"y":260`, `"x":0,"y":260`),
    (`"width":150`, `"width":0`),
    (`"name":"Bed"`, `"name":"\u001b[2J"`),
    (`"layout":[`, `"layout":[null,`),
    (`"saved":[]`, `"saved":[{"name":"Short","layout":[]}]`),
  )
  io.save("plan", json.encode(bedroom()).replace(before, after))
  expect PlanFile.open("plan") fails json.Error { .. }
}

test "what someone else saved isn't overwritten" {
  var first = PlanFile.open("plan")
  _ = saved_bedroom()
  expect first.save("plan", wider()) fails ChangedElsewhere {}
  expect PlanFile.open("plan").saved == bedroom()
}

test "whatever goes wrong in a save, the file holds the old plan or the new, and saving can go on" {
  var file = saved_bedroom()
  simulate(() => {
    file.save("plan", wider()) catch _ {}
  })

  found = PlanFile.open("plan").saved
  expect found == bedroom() or found == wider()

  next = each(bedroom(), wider())
  file.save("plan", next)
  expect PlanFile.open("plan").saved == next
}

// Each Bool chooses between two plans.
type Event = save(Bool) | other_copy_saves(Bool) | other_program_writes | deleted

fn either(is_wider: Bool) -> Plan {
  if is_wider { wider() } else { bedroom() }
}

fn contents() -> Text? {
  io.read_text("plan") catch io.Error { reason: :missing, .. } { none }
}

test "a save succeeds only if the file then holds the plan, whatever else has touched it" (
  events: [Event; 8],
) {
  var file = saved_bedroom(), is_theirs = false
  for event in events {
    before = contents()
    match event {
      :save(choice) => {
        file.save("plan", either(choice)) catch ChangedElsewhere(_) {
          expect is_theirs and contents() == before
          continue
        }

        expect before != "milk" and PlanFile.open("plan").saved == either(choice)
        is_theirs = false
      }
      :other_copy_saves(choice) => io.save("plan", encode(either(choice)))
      :other_program_writes => io.save("plan", "milk")
      :deleted => io.remove("plan")
    }

    if event is not :save(_) and contents() != before { is_theirs = contents() is not none }
  }
}
