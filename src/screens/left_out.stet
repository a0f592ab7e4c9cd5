// What measuring again has left out, if that's too much for a notice.
import extra/term_ui as ui
import extra/tui { Style }
import /src/app { App }
import /src/losses
import ./styles { notice_style }

pub fn show(edit app: App, take lines: Frozen<List<Text>>) {
  ui.label(losses.heading(), style: notice_style)
  ui.scroll_list("losses", lines.size, row => ui.text(lines[row]))
  ui.label("↑↓ PgUp PgDn scroll  u undo  Esc back", style: Style { dim: true })
  if ui.is_pressed(:escape) or ui.is_pressed(:char('q')) { app.screen = :arranging }
  if ui.is_pressed(:char('u')) {
    app.editor.undo()
    app.screen = :arranging
  }
}
