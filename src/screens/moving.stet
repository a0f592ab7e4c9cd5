// Moving day: the order of the pieces and what's stuck, beside the route of the one that's chosen.
import extra/term_ui as ui
import extra/tui { Style }
import /src/app { App, Moving }
import /src/drawing { draw_step, route_legend }
import /src/moving_day { Step }
import /src/wording

const list_columns = 30

pub fn show(edit app: App, take state: Moving) {
  plan = app.editor.plan
  lines = wording.moving_list(plan, state.day)
  var steps = List<Step>(), stuck_count = 0
  if state.day is :checked(schedule) {
    (steps, stuck_count) = (schedule.steps, schedule.stuck_count())
  }

  position = lines[state.selected].step
  ui.row(height: :fill, gap: 1, () => {
    ui.canvas((edit frame) => draw_step(edit frame, plan, steps, position))
    ui.column(width: :fixed(list_columns), () => {
      ui.label("Moving day", style: Style { bold: true })
      state.selected = ui.list("steps", lines.size, state.selected, row => {
        color: tui.Color = if lines[row].step is none and stuck_count > 0 { :red } else { :usual }
        ui.text(lines[row].text, style: Style { color })
      })
    })
  })

  is_rolled =
    position is some(shown) and steps[shown].method is :whole(route) and route.way() is :rolled
  ui.label(route_legend(is_rolled))
  ui.label("↑↓ choose a piece  Esc back", style: Style { dim: true })
  app.screen = :moving(state)
  if ui.is_pressed(:escape) or ui.is_pressed(:char('q')) { app.screen = :arranging }
}
