// sofa FILE [--print]
//
// Arranges furniture on a floor plan in the terminal. The plan is saved in FILE as it changes.
import cli
import cores
import io
import screen_io { ScreenIo }
import terminal
import extra/term_ui as ui
import extra/tui { Run, Style }
import ./app { App }
import ./comparison
import ./moving_day
import ./printout
import ./screens/styles { notice_style }
import ./storage { PlanFile }
import ./view

// Arranges furniture in a room, and shows what each position would block.
data Options {
  file: cli.File,  // the plan, which is started if it isn't there
  print: Bool,     // write every arrangement to standard output, and exit
}

Options is cli.Cli { file as "FILE" }

const save_interval = 1s

// How long the program has to finish after a signal such as SIGTERM.
const time_to_stop = 5s

const warning_style = Style { color: :red, reverse: true }

type State { app: App, save_failure: Text? = none }

// After a panic, State is put back as it was before that key. A save can't be taken back, so what's
// known of the file is kept here.
shared port KnownFile = FileSlot { get, set }

type FileSlot { file: PlanFile }

fn FileSlot.get(self) -> PlanFile { @file }
fn FileSlot.set(edit self, take file: PlanFile) { @file = file }

fn State.save(self, path: Path) {
  if not @app.has_room { return }
  var file = KnownFile.get()
  file.save(path, @app.editor.plan) catch e {
    KnownFile.set(file)
    fail e
  }

  KnownFile.set(file)
}

// Work goes on after a save fails, under a warning that stays until one succeeds.
fn State.save_or_warn(edit self, path: Path) {
  @save_failure = none
  @save(path) catch e { @save_failure = "Not saved: {e}" }
}

// No frame is painted until a key has been handled, so this writes on the last row itself. Returns
// none if a signal stops the work.
fn State.wait_for<R: Copy + Owned>(self, work: pure fn() -> R) -> R? {
  var runs: List<Run> = [Run { text: "Working… ", style: notice_style }]
  if @save_failure is some(text) { runs.push(Run { text, style: warning_style }) }
  (_, rows) = ScreenIo.size()
  _ = ScreenIo.draw("\x1b[{rows};1H\x1b[2K{tui.format_runs(runs, ScreenIo.palette())}")
  ui.repaint()
  cores.compute(work)
}

fn State.wait_for_app(edit self, work: pure fn(edit App)) {
  @app = @wait_for(() => {
    var changed = @app
    work(edit changed)
    changed
  }) else return
}

// The printout goes in the working folder, and is named after the plan.
fn State.print(edit self, source: cli.File) {
  name = "{source.text().cut_last('/').1 else source.text()}.txt"
  pages = @wait_for(() => printout.pages(@app.editor.plan)) else return
  @app.editor.notice = "Wrote {name}, ready to print."
  storage.save_printout("./{name}", pages) catch e {
    @app.editor.notice = "Can't write the printout: {e}"
  }
}

// All that's done for a key or a timer is done here.
fn run_pass(edit state: State, source: cli.File) {
  // No timer fires while a key is being handled. So no key checks moving day, which can take
  // minutes, until it has tried to save the plan.
  claim before comparison.entries(_, _) { State.save called }
  claim before App.open_moving_day(_) { State.save called }
  claim never uses moving_day.check except [comparison.entries, App.open_moving_day]

  view.show(edit state.app)
  if state.app.request.take() is some(request) {
    state.save_or_warn(source.path())
    match request {
      :save => {}
      :compare => state.wait_for_app(app => app.compare())
      :moving_day => state.wait_for_app(app => app.open_moving_day())
      :print => state.print(source)
    }
  }

  if ui.every("save", save_interval) { state.save_or_warn(source.path()) }
  if state.save_failure is some(message) { ui.text(message, style: warning_style) }
}

fn run_on_screen(edit state: State, source: cli.File) -> ui.Ending {
  options = ui.Options { uses_mouse: false, uses_alt: false }
  (ending, received) = terminal.full_screen(time_to_stop, screen => with ScreenIo = screen.io() {
    ui.run(edit state, options, (edit draft, edit provider) => with ui.View = edit provider {
      run_pass(edit draft, source)
    })
  })

  // If a signal stopped the program, it exits by that signal once main has returned.
  if received is some(signal) { Signals.exit_with_signal(signal) }
  ending
}

fn arrange(source: cli.File) -> u8 {
  var state = State { app: App(KnownFile.get().saved) }
  code: u8 = match run_on_screen(edit state, source) {
    :quit => 0
    :interrupted => 130  // as a shell reports Ctrl-C
  } catch e {
    io.report(1, "sofa: can't use the terminal: {e}")
  }

  state.save(source.path()) catch e {
    Console.print(storage.encode(state.app.editor.plan))
    return io.report(1, "sofa: can't save the plan, so it's printed above: {e}")
  }

  code
}

fn main() -> u8 {
  options = cli.read<Options>("sofa") catch e { return cli.report(e) }
  path = options.file.path()
  file = PlanFile.open(path) catch e { return io.report(1, "sofa: can't read the plan: {e}") }
  if not options.print {
    with KnownFile = FileSlot { file } { return arrange(options.file) }
  }

  plan = file.saved else return io.report(1, "sofa: {io.error(path, :missing)}")
  io.write_stdout(printout.pages(plan)) catch e { return io.report(1, "sofa: can't print: {e}") }
  0
}
