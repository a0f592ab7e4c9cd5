// The list of keys, and what the marks on the plan mean.
import extra/term_ui as ui
import extra/tui { Style }
import /src/app { App }
import /src/drawing

const keys: List<(Text, Text)> = [
  ("w", "change the walls"),
  ("d", "add a door or a closet"),
  ("a", "add a piece of furniture or a rug"),
  ("e, x", "edit or delete what's selected"),
  ("Tab, Shift-Tab", "select the next or the previous piece or door"),
  ("arrows, h j k l", "slide 10 cm or 4 in; with Shift, 1 cm or half an inch"),
  ("r, R", "turn clockwise, or the other way"),
  ("Space", "lift a piece over the others, or put it down"),
  ("o", "leave a piece out of this arrangement"),
  ("+, -, W", "make the person wider or narrower, or type their width"),
  ("PgUp, PgDn", "scroll the list of problems"),
  ("s", "save this arrangement under a name"),
  ("c", "compare, open or delete saved arrangements"),
  ("m", "moving day: how each piece gets in, and in what order"),
  ("p", "write all the arrangements to a text file, to print"),
  ("u", "undo"),
  ("q", "quit; the file is saved as you go"),
]

pub fn show(edit app: App) {
  ui.panel(
    "Keys",
    height: :fill,
    () => ui.scroll(
      "keys",
      () => for (key, action) in keys {
        ui.row(gap: 1, () => {
          ui.label(key, style: Style { bold: true }, width: :fixed(15))
          ui.text(action, width: :fill)
        })
      },
    ),
  )

  ui.text(drawing.legend)
  ui.label("Esc back", style: Style { dim: true })
  if ui.is_pressed(:escape) or ui.is_pressed(:char('?')) or ui.is_pressed(:char('q')) {
    app.screen = :arranging
  }
}
