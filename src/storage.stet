// The files that the program writes: the plan, and its printout.
import io
import json
import system
import ./plan { Plan }
import ./printout

// `saved` is the plan that was last read or written. `ours` lists what the file may contain if
// nobody else has touched it, which is more than one thing after a save that failed partway.
pub type PlanFile { pub readonly saved: Plan?, ours: List<List<u8>> }

pub data ChangedElsewhere {}

pub ChangedElsewhere is Shown {
  fn text(self) -> LogLine { "something else has changed the file" }
}

// Only a limit can tell that a pipe never ends. This is forty times what 100 arrangements of 100
// pieces take.
const max_piped_bytes = 64_000_000

// A device is refused unread, since it may never end.
fn read_if_there(path: Path) -> List<u8>? {
  kind = io.stat(path)?.kind
  if kind is some(:char_device | :block_device) { fail io.error(path, :not_file) }
  max_bytes = if kind is some(:pipe | :socket) { max_piped_bytes } else { system.no_limit }
  io.read(path, max_bytes) catch io.Error { reason: :missing, .. } { none }
}

// A file that's missing is a plan that hasn't been started.
pub fn PlanFile.open(path: Path) -> PlanFile {
  bytes = read_if_there(path) else return PlanFile { saved: none, ours: [] }
  PlanFile { saved: json.decode_saved<Plan>(bytes).at_origin(), ours: [bytes] }
}

pub fn encode(plan: Plan) -> Text { json.pretty(json.encode(plan)) + "\n" }

// Even if the plan hasn't changed, something else may have changed or deleted the file.
pub fn PlanFile.save(edit self, path: Path, plan: Plan) {
  if @saved == plan and read_if_there(path) is some(found) and @ours.has(found) { return }
  bytes = encode(plan).into_bytes()
  @saved = none
  @ours.push_unique(bytes)
  io.update(path, wait: 1s, contents => {
    if contents is some(found) and not @ours.any(known => known == found) {
      fail ChangedElsewhere {}
    }

    bytes
  })

  (@saved, @ours) = (plan, [bytes])
}

// This replaces an earlier printout, but no other file.
pub fn save_printout(path: Path, take pages: Text) {
  bytes = pages.into_bytes()
  io.update(path, wait: 1s, contents => {
    if contents is some(found) and not found.starts_with(printout.heading) {
      fail io.error(path, :exists)
    }

    bytes
  })
}
