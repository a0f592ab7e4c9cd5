// What measuring again has left out, if that's too much for a notice.
import extra/term_ui as ui
import extra/tui { Style }
import /src/app { App }

pub fn show(edit app: App, take lines: Frozen<List<Text>>) {
  ui.label("Left out for lack of room. u undoes it.", style: Style { color: :yellow, bold: true })
  ui.scroll_list("losses", lines.size, row => ui.text(lines[row]))
  ui.label("↑↓ PgUp PgDn scroll  u undo  Esc back", style: Style { dim: true })
  if ui.is_pressed(:escape) or ui.is_pressed(:char('q')) { app.screen = :arranging }
  if ui.is_pressed(:char('u')) {
    app.editor.undo()
    app.screen = :arranging
  }
}
