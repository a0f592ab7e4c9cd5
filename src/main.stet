// sofa FILE [--print]
//
// Arranges furniture on a floor plan in the terminal. The plan is saved in FILE as it changes.
import cli
import io
import screen_io { ScreenIo }
import terminal
import extra/term_ui as ui
import extra/tui { Style }
import ./app { App }
import ./comparison
import ./moving_day
import ./printout
import ./storage { PlanFile }
import ./view

// Arranges furniture in a room, and shows what each position would block.
data Options {
  file: cli.File,  // the plan, which is started if it isn't there
  print: Bool,     // write every arrangement to standard output, and exit
}

Options is cli.Cli { file as "FILE" }

const save_interval = 1s

// How long the program has to finish after a signal such as SIGTERM.
const time_to_stop = 5s

type State { app: App, file: PlanFile, save_failure: Text? = none }

fn State.save(edit self, path: Path) {
  if @app.has_room { @file.save(path, @app.editor.plan) }
}

// Work goes on after a save fails, under a warning that stays until one succeeds.
fn autosave(edit state: State, path: Path) {
  if ui.every("save", save_interval) {
    state.save_failure = none
    state.save(path) catch e { state.save_failure = "Not saved: {e}" }
  }

  if state.save_failure is some(message) {
    ui.text(message, style: Style { color: :red, reverse: true })
  }
}

// The printout goes in the working folder, and is named after the plan.
fn print_on_request(edit app: App, source: cli.File) {
  if app.screen is :arranging | :comparing(_) and ui.is_pressed(:char('p')) {
    name = "{source.text().cut_last('/').1 else source.text()}.txt"
    app.editor.put_back()
    app.editor.notice = "Wrote {name}, ready to print."
    storage.save_printout("./{name}", app.editor.plan) catch e {
      app.editor.notice = "Can't write the printout: {e}"
    }
  }
}

// All that's done for a key or a timer is done here.
fn run_pass(edit state: State, source: cli.File) {
  // No timer fires while a key is being handled. So no key checks moving day, which can take
  // minutes, until it has tried to save the plan.
  claim before comparison.entries(_, _) { State.save called }
  claim before App.open_moving_day(_) { State.save called }
  claim never uses moving_day.check except [comparison.entries, App.open_moving_day]

  view.show(edit state.app)
  print_on_request(edit state.app, source)
  autosave(edit state, source.path())
}

fn run_on_screen(edit state: State, source: cli.File) -> ui.Ending {
  options = ui.Options { uses_mouse: false, uses_alt: false }
  (ending, received) = terminal.full_screen(time_to_stop, screen => with ScreenIo = screen.io() {
    ui.run(edit state, options, (edit draft, edit provider) => with ui.View = edit provider {
      run_pass(edit draft, source)
    })
  })

  // If a signal stopped the program, it exits by that signal once main has returned.
  if received is some(signal) { Signals.exit_with_signal(signal) }
  ending
}

fn arrange(take file: PlanFile, source: cli.File) -> u8 {
  var state = State { app: App(file.saved), file }
  code: u8 = match run_on_screen(edit state, source) {
    :quit => 0
    :interrupted => 130  // as a shell reports Ctrl-C
  } catch e {
    io.report(1, "sofa: can't use the terminal: {e}")
  }

  state.save(source.path()) catch e {
    Console.print(storage.encode(state.app.editor.plan))
    return io.report(1, "sofa: can't save the plan, so it's printed above: {e}")
  }

  code
}

fn main() -> u8 {
  options = cli.read<Options>("sofa") catch e { return cli.report(e) }
  path = options.file.path()
  file = PlanFile.open(path) catch e { return io.report(1, "sofa: can't read the plan: {e}") }
  if not options.print { return arrange(file, options.file) }

  plan = file.saved else return io.report(1, "sofa: {io.error(path, :missing)}")
  io.write_stdout(printout.pages(plan)) catch e { return io.report(1, "sofa: can't print: {e}") }
  0
}
