// Runs the view with no terminal, for the tests of each screen.
import extra/term_ui as ui
import ./app { App }
import ./plan { Plan }
import ./view

pub const escape = "\x1b"
pub const up = "\x1b[A"
pub const down = "\x1b[B"
pub const right = "\x1b[C"
pub const left = "\x1b[D"

// This is Ctrl-U, which empties a field.
pub const clear = "\x15"

pub data Driver { app: App, session: ui.Session }

pub fn Driver.new(saved: Plan?, columns: Int = 80, rows: Int = 24) -> Driver {
  Driver { app: App(saved), session: ui.Session((columns, rows)) }
}

// Returns the text on the screen after these keys.
pub fn Driver.press(edit self, keys: Str) -> ignorable Text {
  @session.send_keys(keys, uses_alt: false)
  @session
    .render((edit provider) => with ui.View = edit provider {
      view.show(edit @app)

      // This stands in for main, and writes no files.
      match @app.request.take() {
        some(:compare) => @app.compare()
        some(:moving_day) => @app.open_moving_day()
        some(:save | :print) | none => {}
      }
    })
    .text()
}

pub fn Driver.plan(self) -> Plan { @app.editor.plan }

// On moving day's screen, at 80 by 24, the picture is this wide, and a blank column follows it.
const picture_columns = 49

// Each row above the legend, as its part of the picture and its part of the list.
fn moving_rows(screen: Str) -> List<(Text, Text)> {
  screen.lines()[..22].map(line => {
    cells = line.pad_end(80).char_list().map(char => "{char}")
    (cells[..picture_columns].join(""), Text(cells[picture_columns + 1..].join("").trim_end()))
  })
}

pub fn moving_picture(screen: Str) -> Text { moving_rows(screen).map(row => row.0).join("\n") }

// The list under its title, as one line.
pub fn moving_list(screen: Str) -> Text {
  moving_rows(screen)[1..].map(row => row.1).filter(text => not text.is_empty()).join(" ")
}
