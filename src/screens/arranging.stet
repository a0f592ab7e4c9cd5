// The main screen: the floor plan, a list of what's on it, and what that blocks.
import extra/term_ui as ui
import extra/tui { Key, Run, Style }
import /src/app { App }
import /src/drafts { DoorDraft, PieceDraft, RoomDraft }
import /src/drawing { draw_plan }
import /src/editor { Editor, items }
import /src/geometry { Direction }
import /src/survey { Item }
import /src/wording { Finding }
import ./styles { notice_style }

const sidebar_columns = 30

pub fn show(edit app: App) {
  ui.row(height: :fill, gap: 1, () => {
    scene = app.editor.scene
    ui.canvas(
      (edit frame) => draw_plan(
        edit frame,
        scene.plan,
        scene.survey,
        app.editor.selected,
        scene.ghost,
      )
    )
    ui.column(width: :fixed(sidebar_columns), () => sidebar(app.editor))
  })

  status_line(app.editor)
  key_hints(app.editor)
  slide_keys(edit app.editor)
  editor_keys(edit app.editor)
  screen_keys(edit app)
}

fn sidebar(editor: Editor) {
  ui.label("Person: {editor.plan.unit.show(editor.plan.walker)} wide", style: Style { bold: true })
  ui.with_size((_, rows) => {
    item_list(editor, max(1, rows / 2))
    ui.separator()
    problem_list(editor)
  })
}

fn item_list(editor: Editor, max_rows: Size) {
  (plan, all) = (editor.scene.plan, items(editor.plan))
  position = all.find_where(item => editor.selected == item) else return
  first = (position - max_rows / 2).clamp(0, max(0, all.size - max_rows))
  for item in all[first..].first_items(max_rows) {
    status = editor.scene.survey.status(plan, item)
    ui.row(gap: 1, () => {
      ui.label(
        wording.item_name(plan, item),
        style: Style { reverse: editor.selected == item },
        width: :fill,
      )
      color: tui.Color = if status.is_bad {
        :red
      } else if status is :reachable {
        :green
      } else {
        :usual
      }

      is_aloft = editor.scene.ghost is not none and editor.selected == item
      ui.label(
        if is_aloft { "no room" } else { status.title },
        style: Style { color },
        width: :fixed(9),
      )
    })
  }

  if all.size > max_rows {
    ui.label("and {all.size - max_rows} more", style: Style { dim: true })
  }
}

fn concerns(finding: Finding, item: Item?) -> Bool {
  finding.problems.any(
    problem => item == problem.victim()
      or (item is some(:piece(index)) and problem.is_caused_by(index))
  )
}

// The selected item's problems come first, in bold.
fn problem_list(editor: Editor) {
  scene = editor.scene
  findings = wording.findings(scene.plan, scene.survey)
    .sorted_by(finding => not concerns(finding, editor.selected))
  if scene.plan.room.doors.is_empty() {
    ui.text("Press d to add a door, and see where you can walk.")
  } else if findings.is_empty() and scene.plan.pieces.is_empty() {
    ui.text("Press a to add furniture, or d for a closet or another door.")
  } else if findings.is_empty() {
    ui.text("Nothing is blocked.", style: Style { color: :green })
  }

  ui.scroll(
    "problems",
    takes_focus: false,
    () => for finding in findings {
      ui.row(gap: 1, () => {
        ui.label("!", style: Style { color: :red, bold: true }, width: :fixed(1))
        style = Style { bold: concerns(finding, editor.selected) }
        ui.text(finding.text, style: style, width: :fill)
      })
    },
  )
}

fn status_line(editor: Editor) {
  if not editor.notice.is_empty() { return ui.text(editor.notice, style: notice_style) }

  plan = editor.plan
  ui.label(match editor.selected {
    some(:piece(index)) => {
      place = if editor.in_hand() is some((_, held)) {
        wording.describe_place(plan, held)
      } else {
        "left out"
      }

      "{plan.pieces[index].name}: {wording.describe_size(plan, plan.pieces[index])}, {place}"
    }
    some(:door(index)) => {
      door = plan.room.doors[index]
      "{door.name}: {plan.unit.show(door.width)} wide, {plan.unit.show(door.offset)} along wall {door.wall + 1}{if index == 0 { ", the way in" } else { "" }}"
    }
    none => ""
  })
}

// There's room for only one space between hints, so the keys are brighter than their words.
const hints = "←↑↓→ slide r turn Tab next a add e edit s save c compare m moving ? help q quit"

fn key_hints(editor: Editor) {
  if editor.lift is not none {
    lifted = "Lifted:  ←↑↓→ carry  r turn  Space put down  Esc put back"
    return ui.label(lifted, style: Style { dim: true })
  }

  words = hints.words().list()
  runs =
    List.filled_by(words.size, i => Run { text: "{words[i]} ", style: Style { dim: i % 2 == 1 } })
  ui.styled_text(runs, wraps: false)
}

table Steer | arrow: Key | letter: Char | capital: Char | way: Direction {
  up        | :up        | 'k'          | 'K'           | :up
  right     | :right     | 'l'          | 'L'           | :right
  down      | :down      | 'j'          | 'J'           | :down
  left      | :left      | 'h'          | 'H'           | :left
}

fn slide_keys(edit editor: Editor) {
  stride = editor.plan.unit.stride()

  // These are intercepted so that the list of problems doesn't take the arrows to scroll by.
  ui.intercept_keys(event => {
    :key(key, mods) = event else return false
    steer = Steer.all.first_where(
      each => [each.arrow, :char(each.letter), :char(each.capital)].has(key)
    ) else return false
    if mods is not :plain | :shift { return false }
    editor.slide(steer.way, if mods is :shift or key == :char(steer.capital) { 1 } else { stride })
    true
  })
}

// The other keys that act at once, on the plan or on what's selected.
fn editor_keys(edit editor: Editor) {
  if ui.is_pressed(:char('r')) { editor.turn(1) }
  if ui.is_pressed(:char('R')) { editor.turn(-1) }
  if ui.is_pressed(:char(' ')) { editor.lift_or_put_down() }
  if ui.is_pressed(:escape) { editor.put_back() }
  if ui.is_pressed(:char('o')) { editor.leave_out() }
  if ui.is_pressed(:char('x')) { editor.delete_selected() }
  if ui.is_pressed(:tab) { editor.select_next(1) }
  if ui.is_pressed(:tab, mods: :shift) { editor.select_next(-1) }
  widening = editor.plan.unit.stride() / 2
  if ui.is_pressed(:char('+')) or ui.is_pressed(:char('=')) { editor.widen_walker(widening) }
  if ui.is_pressed(:char('-')) { editor.widen_walker(-widening) }
  if ui.is_pressed(:char('u')) { editor.undo() }
}

// The keys that open another screen, print or quit.
fn screen_keys(edit app: App) {
  if ui.is_pressed(:char('a')) { app.open(:piece(PieceDraft {})) }
  if ui.is_pressed(:char('d')) { app.open(:door(DoorDraft.next(app.editor.plan))) }
  if ui.is_pressed(:char('w')) { app.open(:room(RoomDraft.of(app.editor.plan))) }
  if ui.is_pressed(:char('W')) { app.open(:walker("")) }
  if ui.is_pressed(:char('e')) { app.edit_selected() }
  if ui.is_pressed(:char('s')) { app.open(:arrangement("")) }
  if ui.is_pressed(:char('c')) { app.ask_for(:compare) }
  if ui.is_pressed(:char('m')) { app.ask_for(:moving_day) }
  if ui.is_pressed(:char('p')) { app.ask_for(:print) }
  if ui.is_pressed(:char('?')) { app.screen = :help }
  if ui.is_pressed(:char('q')) { ui.quit() }
}
