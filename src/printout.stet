// The plan as plain text for a printer: the comparison, and then a page for each arrangement.
import unicode
import extra/tui { Frame, Run }
import ./comparison { Entry }
import ./drawing { draw_plan }
import ./plan { Plan }
import ./wording

pub const heading = "WILL THE SOFA FIT\n"

// This leaves room for the furniture list on a 66-line page.
const page_columns = 80
const drawing_rows = 30

pub fn pages(plan: Plan) -> Text {
  var entries = comparison.entries(plan)

  // The working layout needs no page of its own if it's been saved.
  if plan.saved.any(each => each.layout == plan.layout) { _ = entries.remove(0) }

  var rows: List<List<Text>> = [comparison.headings.map(title => Text(title))]
  for entry in entries { rows.push(entry.figures()) }
  summary = unicode.format_table(rows, [:left, :right, :right, :right, :right, :right])
  sheets = entries.map(entry => page(entry)).join("\x0c")
  "{heading}For a person {plan.unit.show(plan.walker)} wide\n\n{summary}\n{sheets}"
}

fn page(entry: Entry) -> Text {
  var frame = Frame((page_columns, drawing_rows))
  draw_plan(edit frame, entry.plan, entry.survey)
  picture = frame.text().trim_chars("\n")
  "{entry.name}\n\n{picture}\n\n{drawing.legend}\n\n{furniture_list(entry)}\n{findings(entry)}"
}

fn furniture_list(entry: Entry) -> Text {
  plan = entry.plan
  rows = List.filled_by(plan.pieces.size, index => {
    piece = plan.pieces[index]
    place = if plan.layout[index] is some(found) { wording.describe_place(plan, found) } else { "" }
    status = entry.survey.status(plan, :piece(index))
    row: List<Text> = [piece.name, wording.describe_size(plan, piece), status.title, place]
    row
  })

  unicode.format_table(rows, [])
}

fn findings(entry: Entry) -> Text {
  var sentences = wording.findings(entry.plan, entry.survey).map(finding => finding.text)
  if entry.survey.reach is none {
    sentences.push("The room has no door, so no walkways were checked.")
  }

  if sentences.is_empty() { sentences.push("Nothing is blocked.") }
  lines = sentences.flat_map(text => tui.wrap([Run { text }], page_columns))
  lines.map(runs => runs.map(run => run.text).join("") + "\n").join("")
}
