// Runs the view with no terminal, for the tests of each screen.
import extra/term_ui as ui
import ./app { App }
import ./plan { Plan }
import ./view

pub const escape = "\x1b"
pub const up = "\x1b[A"
pub const down = "\x1b[B"
pub const right = "\x1b[C"
pub const left = "\x1b[D"

pub data Driver { app: App, session: ui.Session }

pub fn Driver.new(saved: Plan?, columns: Int = 80, rows: Int = 24) -> Driver {
  Driver { app: App(saved), session: ui.Session((columns, rows)) }
}

// Returns the text on the screen after these keys.
pub fn Driver.press(edit self, keys: Str) -> ignorable Text {
  @session.send_keys(keys, uses_alt: false)
  @session
    .render((edit provider) => with ui.View = edit provider {
      view.show(edit @app)

      // This stands in for main, and writes no files.
      match @app.request.take() {
        some(:compare) => @app.compare()
        some(:moving_day) => @app.open_moving_day()
        some(:save | :print) | none => {}
      }
    })
    .text()
}

pub fn Driver.plan(self) -> Plan { @app.editor.plan }
