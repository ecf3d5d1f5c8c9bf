// The parts table, and the keys that act on a panel.
part of view

const part_columns = [
  ui.TableColumn { title: "", width: :fit },
  ui.TableColumn { title: "Part" },
  ui.TableColumn { title: "Length × width", width: :fit },
  ui.TableColumn { title: "", width: :fixed(1) },
  ui.TableColumn { title: "Qty", width: :fit, align: :right },
]

fn parts_table(edit app: App) {
  ui.panel("Parts, in {app.plan().job.settings.unit.name}", height: :fill, () => {
    count = app.plan().job.parts.size
    if count == 0 {
      return ui.text("Press a to add a part, and 2 to enter your stock.")
    }

    selected = ui.table_list(
      "parts",
      part_columns,
      count,
      app.selected.part,
      takes_focus: false,
      (row, column) => { part_cell(app, row, column) },
    )
    if app.mode is :browsing { app.select_part(selected) }
    selected_material_label(app, app.selected_part_material())
  })
}

fn part_cell(app: App, row: Size, column: Size) {
  part = app.plan().job.parts[row]
  missing = app.shortfalls().first_where(shortfall => shortfall.part == row)?.panels.size else 0
  style = if missing > 0 { alarming } else { Style {} }
  match column {
    0 => ui.label(part_letter(row), style: drawing.part_style(row))
    1 => ui.label(part.name, style: style)
    2 => ui.label(app.plan().job.settings.unit.show_size(part.length, part.width), style: style)
    3 => ui.label(part.grain.mark, style: style)
    else => {
      quantity = if missing > 0 {
        "{part.quantity - missing}/{part.quantity}"
      } else {
        "{part.quantity}"
      }

      ui.label(quantity, style: style, align: :right)
    }
  }
}

fn draw_parts(edit frame: Frame, app: App) {
  plan = app.plan()
  draw_sheets(edit frame, app, sheet_bounds(plan), app.selected_sheet(), index => {
    drawing.planned_sheet(plan, index, placement => if placement.panel == app.selected {
      :selected
    } else {
      :plain
    })
  })
}

fn describe_selection(app: App) -> Text {
  job = app.plan().job
  part = job.parts.get(app.selected.part) else return ""

  // While the foot's height is limited, a long name would push out what's said about the panel.
  name_columns = if app.shortfalls().is_empty() { Size.largest() } else { 50 }
  name = "{app.selected.label()} {short_name(part.name, name_columns)}"
  (index, placement) = app.plan().find(app.selected) else return "{name} isn't placed."
  "{name}: {describe_place(job, app.plan().sheets[index].id, placement, name_columns)}"
}

// The stock's name takes at most `name_columns`.
fn describe_place(
  job: Job,
  sheet: layout.SheetId,
  placement: layout.Placement,
  name_columns: Size,
) -> Text {
  unit = job.settings.unit
  name = short_name(job.stock[sheet.stock].name, name_columns)
  var text = "{name} #{sheet.number}, {unit.show(placement.x)} from the left, {unit.show(placement.y)} from the top"
  if placement.is_turned { text.add(", turned") }
  if placement.is_pinned { text.add(", pinned") }
  text
}

fn parts_keys(edit app: App) {
  if ui.is_pressed(:left) { app.step_panel(false) }
  if ui.is_pressed(:right) { app.step_panel(true) }
  if ui.is_pressed(:char('[')) { app.step_sheet(-1) }
  if ui.is_pressed(:char(']')) { app.step_sheet(1) }
  if ui.is_pressed(:char('p')) { app.toggle_pin() }
  if ui.is_pressed(:char('m')) or ui.is_pressed(:enter) { app.pick_up() }
  if ui.is_pressed(:char('t')) { app.turn() }
  if ui.is_pressed(:char('a')) { app.add_part() }
  if ui.is_pressed(:char('e')) { app.edit_part() }
  if ui.is_pressed(:char('d')) { app.remove_part() }
}
