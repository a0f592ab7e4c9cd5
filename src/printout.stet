// The plan as plain text for a printer: the comparison, and then a page for each arrangement.
import unicode
import extra/tui { Frame, Run }
import ./comparison { Entry }
import ./drawing { draw_plan }
import ./plan { Plan }
import ./wording

pub const heading = "WILL THE SOFA FIT\n"

// This leaves room for the furniture list on a 66-line page.
const page_columns = 80
const drawing_rows = 30

pub fn pages(plan: Plan) -> Text {
  var entries = comparison.entries(plan)

  // The working layout needs no page of its own if it's been saved.
  if plan.saved.any(each => each.layout == plan.layout) { _ = entries.remove(0) }

  var rows: List<List<Text>> = [comparison.headings.map(title => Text(title))]
  for entry in entries { rows.push(entry.figures()) }
  summary = named_rows(rows, [:left, :right, :right, :right, :right, :right, :right])
  sheets = entries.map(entry => page(entry)).join("\x0c")
  "{heading}For a person {plan.unit.show(plan.walker)} wide\n\n{summary}\n{sheets}"
}

fn page(entry: Entry) -> Text {
  var frame = Frame((page_columns, drawing_rows))
  draw_plan(edit frame, entry.plan, entry.survey)
  picture = frame.text().trim_chars("\n")
  lists = "{furniture_list(entry)}\n{findings(entry)}\n{moving_list(entry)}"
  "{wrapped(entry.name)}\n{picture}\n\n{drawing.legend}\n\n{lists}"
}

fn moving_list(entry: Entry) -> Text {
  "Moving day\n"
    + wording.moving_list(entry.plan, entry.day).map(line => wrapped(line.text)).join("")
}

fn furniture_list(entry: Entry) -> Text {
  plan = entry.plan
  rows = List.filled_by(plan.pieces.size, index => {
    piece = plan.pieces[index]
    place = if plan.layout[index] is some(found) { wording.describe_place(plan, found) } else { "" }
    status = entry.survey.status(plan, :piece(index))
    row: List<Text> = [piece.name, wording.describe_size(plan, piece), status.title, place]
    row
  })

  named_rows(rows, [])
}

fn findings(entry: Entry) -> Text {
  var sentences = wording.findings(entry.plan, entry.survey).map(finding => finding.text)
  if entry.survey.reach is none {
    sentences.push("The room has no door, so no walkways were checked.")
  }

  if sentences.is_empty() { sentences.push("Nothing is blocked.") }
  sentences.map(text => wrapped(text)).join("")
}

// A table whose first column has names. If it's too wide, each name goes above the rest of its row.
fn named_rows(rows: [List<Text>], alignments: [unicode.Align]) -> Text {
  whole = unicode.format_table(rows, alignments)
  if whole.lines().all(line => tui.display_width(line) <= page_columns) { return whole }

  nameless = unicode.format_table(rows.map(row => [Text()] + row[1..]), alignments)
  var text = ""
  for index, line in nameless.lines() { text.add("{wrapped(rows[index][0])}{line}\n") }
  text
}

fn wrapped(text: Str) -> Text {
  lines = tui.wrap([Run { text }], page_columns).map(runs => runs.map(run => run.text).join(""))
  lines.map(line => "{line.trim_end()}\n").join("")
}
