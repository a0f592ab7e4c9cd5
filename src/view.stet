// Chooses what's on the screen.
import extra/term_ui as ui
import ./app { App }
import ./screens/arranging
import ./screens/comparing
import ./screens/forms
import ./screens/help
import ./screens/left_out
import ./screens/moving

// This runs again after every key or timer, so the state may change only inside a handler.
pub fn show(edit app: App) {
  // A notice stays until the next key.
  ui.intercept_keys(_ => {
    app.editor.notice.clear()
    false
  })

  match app.screen {
    :arranging => arranging.show(edit app)
    :form(form) => forms.show(edit app, form)
    :comparing(state) => comparing.show(edit app, state)
    :moving(state) => moving.show(edit app, state)
    :left_out(lines) => left_out.show(edit app, lines)
    :help => help.show(edit app)
  }
}
