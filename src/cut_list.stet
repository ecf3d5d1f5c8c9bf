// The printable cut list: plain text, with a drawing and numbered cuts for each sheet.
import printf { replace_control_chars }
import unicode
import extra/tui { display_width }
import ./drawing
import ./inventory
import ./job { Settings, part_letter }
import ./layout { labels }
import ./plan { Plan }
import ./reasons { Shortfall, shortfalls }
import ./shopping
import ./steps { Step }
import ./summary

const drawing_columns = 76
const drawing_rows = 30

pub fn write(plan: Plan) -> Text {
  missing = shortfalls(plan)
  to_buy = shopping.purchases(plan, missing).map(purchase => purchase.message(plan.job))
  var sections: List<Text> = [
    (heading(plan) + to_buy).join("\n"),
    missing_section(plan, missing),
    parts_section(plan),
  ]
  for index in 0..plan.sheets.size { sections.push(sheet_section(plan, index)) }
  sections.push(stock_section(plan))
  sections.filter(section => not section.is_empty()).join("\n\n") + "\n"
}

fn heading(plan: Plan) -> List<Text> {
  Settings { unit, kerf, trim, .. } = plan.job.settings
  var lines: List<Text> = [
    "CUT LIST: {summary.one_line(plan)}",
    "Sizes are length × width in {unit.name}. One that starts with ~ is rounded.",
    "The blade is {unit.show(kerf)} wide, and runs just beyond each measure.",
  ]
  if trim > 0 {
    lines.push("Whole sheets lose {unit.show(trim)} at each edge.")
  }

  lines.push("In the drawings the grain runs left to right, * is a pin and # is scrap.")
  lines
}

// This comes first, so that nobody starts sawing without having seen it.
fn missing_section(plan: Plan, missing: [Shortfall]) -> Text {
  lines = missing.map(shortfall => {
    name = replace_control_chars(plan.job.parts[shortfall.part].name)
    "{name} ({labels(shortfall.panels)}): {shortfall.reason.message()}"
  })

  if lines.is_empty() { "" } else { "NOT PLACED\n{lines.join("\n")}" }
}

fn parts_section(plan: Plan) -> Text {
  var rows: List<List<Text>> = [["", "Part", "Size", "Qty", "Grain", "Material"]]
  for index, part in plan.job.parts {
    size = plan.job.settings.unit.show_size(part.length, part.width)
    rows.push([
      part_letter(index),
      part.name,
      size,
      "{part.quantity}",
      part.grain.title,
      part.material,
    ])
  }

  "PARTS\n{table_with_materials(plan, rows)}"
}

fn sheet_section(plan: Plan, index: Size) -> Text {
  var rows: List<List<Text>> = [["", "Cut", "Piece", "Which", "At", "Frees"]]
  for cut in 0..plan.sawings[index].cuts.size {
    step = Step { sheet: index, cut }.instruction(plan)
    rows.push([
      "{cut + 1}",
      step.verb,
      step.piece,
      step.source,
      step.measure,
      step.frees.join(", "),
    ])
  }

  cuts = if rows.size == 1 { "It needs no cuts." } else { lined_up(rows) }
  "SHEET {index + 1} OF {plan.sheets.size}\n{plain_drawing(plan, index)}\n\n{cuts}"
}

// Uses characters that any printer has.
fn plain_drawing(plan: Plan, index: Size) -> Text {
  picture = drawing.planned_sheet(plan, index, _ => :plain)
  longest = plan.sawings.map(sawing => sawing.sheet.length()).max() else panic("there's this sheet")
  scale = max(longest.ceil_div(drawing_columns), picture.bounds.width().ceil_div(2 * drawing_rows))
  var text = picture.draw(scale, 1 + display_width(picture.title.fit())).text()
  for (fancy, plain) in [("▕", "|"), ("▁", "_"), ("░", "#"), ("·", "."), (drawing.pin_mark, "*")] {
    text = text.replace(fancy, plain)
  }

  text.trim_end()
}

fn stock_section(plan: Plan) -> Text {
  var rows: List<List<Text>> = [["Stock", "Size", "Qty", "Kind", "Material"]]
  for stock in inventory.stock_left(plan) {
    size = plan.job.settings.unit.show_size(stock.length, stock.width)
    rows.push([stock.name, size, "{stock.count}", stock.kind.name, stock.material])
  }

  listed = if rows.size == 1 { "None." } else { table_with_materials(plan, rows) }
  "STOCK LEFT, with the grain along each length\n{listed}"
}

// Each row ends with its material. That column is left out of a job that has only blanks.
fn table_with_materials(plan: Plan, rows: [List<Text>]) -> Text {
  if plan.job.names_a_material() { return lined_up(rows) }
  lined_up(rows.map(row => copy row[..row.size - 1]))
}

fn lined_up(rows: [List<Text>]) -> Text { unicode.format_table(rows, []).trim_end() }
