// The forms, each under a drawing of the plan as it would be if the form were accepted.
import extra/term_ui as ui
import extra/tui { Style }
import /src/app { App, Form }
import /src/drafts { DoorDraft, Field, PieceDraft, RoomDraft }
import /src/drawing { draw_plan }
import /src/furniture { Access }
import /src/plan { Plan }
import /src/room { Room, Swing }
import /src/survey { Survey }
import /src/units { Unit }

pub fn show(edit app: App, take form: Form) {
  preview(app, form)
  var is_accepted = false
  ui.panel(title(app, form), () => {
    // This takes Enter wherever the focus is.
    ui.intercept_keys(event => {
      is_accepted = event is :key(:enter, _)
      is_accepted
    })

    var rows = Rows {}
    rows.fields(app, edit form)
    if ui.is_pressed(:down) { rows.move_focus(1) }
    if ui.is_pressed(:up) { rows.move_focus(-1) }
  })

  app.screen = :form(form)
  advice(app)
  if is_accepted {
    app.accept(form) catch e {
      app.editor.notice = e.message
      ui.focus(e.field.name)
    }
  }

  if ui.is_pressed(:escape) {
    if app.has_room { app.screen = :arranging } else { ui.quit() }
  }
}

fn title(app: App, form: Form) -> Text {
  unit = app.editor.plan.unit.name
  match form {
    :room(draft) => "The room, in {draft.unit.name}"
    :door(_) => "A door or a closet, in {unit}"
    :piece(_) => "A piece of furniture, in {unit}"
    :arrangement(_) => "Save this arrangement"
    :walker(_) => "The person, in {unit}"
  }
}

fn preview(app: App, form: Form) {
  (plan, scene) = (app.editor.plan, app.editor.scene)
  match form {
    :room(draft) => bare_room(Room.without_doors(draft.outline() catch _ { return ui.spacer() }))
    :door(draft) => bare_room(draft.read(plan) catch _ { plan.room })
    :piece(_) | :arrangement(_) | :walker(_) =>
      ui.canvas((edit frame) => draw_plan(edit frame, scene.plan, scene.survey))
  }
}

fn bare_room(room: Room) {
  ui.canvas((edit frame) => draw_plan(edit frame, Plan(:centimeters, room), Survey.blank()))
}

fn advice(app: App) {
  ui.column(height: :fixed(2), () => if not app.editor.notice.is_empty() {
    ui.text(app.editor.notice, style: Style { color: :red, bold: true })
  } else if Field.all.first_where(field => ui.has_focus(field.name)) is some(field) {
    ui.text(field.hint)
  })

  ui.label("↑↓ or Tab next field  Enter accept  Esc cancel", style: Style { dim: true })
}

// Draws a form's fields, and remembers their order for the arrow keys.
type Rows { shown: List<Field> = [] }

fn Rows.move_focus(self, step: Int) {
  position = @shown.find_where(field => ui.has_focus(field.name)) else return
  ui.focus(@shown[(position + step).floor_mod(@shown.size)].name)
}

fn Rows.fields(edit self, app: App, edit form: Form) {
  match edit form {
    :room(draft) => @room_fields(edit draft, asks_unit: not app.has_room)
    :door(draft) => @door_fields(edit draft, app.editor.plan)
    :piece(draft) => @piece_fields(edit draft)
    :arrangement(typed) => @input(:called, edit typed)
    :walker(typed) => @input(:walker, edit typed)
  }
}

fn Rows.room_fields(edit self, edit draft: RoomDraft, asks_unit: Bool) {
  @input(:walls, edit draft.walls)
  if asks_unit {
    draft.unit = Unit.all[@choice(:unit, Unit.all.map(unit => unit.name), Int(draft.unit))]
  }

  @input(:ceiling, edit draft.ceiling)
}

fn Rows.door_fields(edit self, edit draft: DoorDraft, plan: Plan) {
  @input(:called, edit draft.name)
  @input(:wall, edit draft.wall)
  @input(:offset, edit draft.offset)
  @input(:opening, edit draft.width)
  draft.swing = Swing.all[@choice(:swing, Swing.all.map(swing => swing.title), Int(draft.swing))]
  @input(:headroom, edit draft.height)
  @input(:hall, edit draft.hall)
  if (draft.index else plan.room.doors.size) > 0 {
    @toggle(:way_in, "no", "yes", edit draft.becomes_way_in)
  }
}

fn Rows.piece_fields(edit self, edit draft: PieceDraft) {
  @input(:called, edit draft.name)
  @input(:width, edit draft.width)
  @input(:depth, edit draft.depth)
  @toggle(:kind, "solid", "rug", edit draft.is_rug)
  if draft.is_rug { return }

  draft.access = Access.all[@choice(:access, Access.all.map(each => each.title), Int(draft.access))]
  @input(:front_space, edit draft.front)
  @input(:left_space, edit draft.left)
  @input(:right_space, edit draft.right)
  @input(:back_space, edit draft.back)
  @input(:height, edit draft.height)
  @toggle(:comes_apart, "no", "yes", edit draft.comes_apart)
  @toggle(:goes_first, "no", "yes", edit draft.goes_first)
}

fn Rows.labeled(edit self, field: Field, control: fn()) {
  @shown.push(field)
  ui.row(gap: 1, () => {
    style = if ui.has_focus(field.name) { ui.theme().focus } else { Style {} }
    ui.label(field.title, style: style, width: :fixed(14))
    control()
  })
}

fn Rows.input(edit self, field: Field, edit typed: Text) {
  @labeled(field, () => {
    _ = ui.text_input(field.name, edit typed, max_rows: if field is :walls { 3 } else { 1 })
  })
}

fn Rows.choice(edit self, field: Field, titles: [Str], current: Size) -> Size {
  var chosen = current
  @labeled(field, () => ui.tabs(field.name, titles, edit chosen))
  chosen
}

fn Rows.toggle(edit self, field: Field, off: Str, on: Str, edit is_on: Bool) {
  is_on = @choice(field, [off, on], if is_on { 1 } else { 0 }) == 1
}
