// Two arrangements side by side, over a table of them all.
import extra/term_ui as ui
import extra/tui { Style }
import /src/app { App, Comparison }
import /src/comparison { Entry, headings, not_checked }
import /src/drawing { draw_plan }
import ./styles { notice_style }

const max_table_rows = 6

pub fn show(edit app: App, take state: Comparison) {
  ui.with_size((columns, _) => ui.row(height: :fill, gap: 1, () => {
    // Equal widths give both drawings the same scale.
    for index in [state.pinned, state.selected] {
      picture(state.entries[index], max(0, columns - 1) / 2)
    }
  }))

  state.selected = figures(state.entries, state.selected)
  if state.entries.size == 1 { ui.label("Nothing is saved yet. Go back, and press s.") }
  if not app.editor.notice.is_empty() { ui.text(app.editor.notice, style: notice_style) }

  ui.label("↑↓ choose  Space show on left  Enter open  x delete  p print  Esc back", style: Style {
    dim: true,
  })

  if ui.is_pressed(:char(' ')) { state.pinned = state.selected }
  app.screen = :comparing(state)
  if ui.is_pressed(:escape) or ui.is_pressed(:char('q')) { app.screen = :arranging }

  // The first row is the layout that's being worked on.
  saved = Size.of(state.selected - 1)
  if ui.is_pressed(:enter) {
    if saved is some(index) { app.editor.open_arrangement(index) }
    app.screen = :arranging
  }

  if saved is some(index) and ui.is_pressed(:char('x')) {
    app.editor.delete_arrangement(index)
    app.ask_for(:compare)
  }

  if ui.is_pressed(:char('p')) { app.ask_for(:print) }
  if ui.is_pressed(:char('u')) {
    app.editor.undo()
    app.ask_for(:compare)
  }
}

fn picture(entry: Entry, columns: Size) {
  ui.column(width: :fixed(columns), () => {
    ui.label(entry.name, style: Style { bold: true }, align: :center)
    ui.canvas((edit frame) => draw_plan(edit frame, entry.plan, entry.survey))
  })
}

fn figures(entries: [Entry], selected: Size) -> Size {
  var columns =
    headings.map(title => ui.TableColumn { title, width: :fixed(title.size), align: :right })
  columns[0] = ui.TableColumn { title: headings[0] }
  if entries.any(entry => entry.day is :too_large) {
    columns[columns.size - 1].width = :fixed(not_checked.size)
  }

  ui.table_list(
    "arrangements",
    columns,
    entries.size,
    selected,
    height: :fixed(min(entries.size, max_table_rows) + 1),
    (row, column) => {
      ui.label(entries[row].figures()[column], align: columns[column].align)
    },
  )
}
