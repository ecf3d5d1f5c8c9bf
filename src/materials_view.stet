// The table of materials, with what to buy.
part of view

const material_columns = [
  ui.TableColumn { title: "Material" },
  ui.TableColumn { title: "Panels", width: :fit, align: :right },
  ui.TableColumn { title: "Unplaced", width: :fit, align: :right },
  ui.TableColumn { title: "Sheets", width: :fit, align: :right },
  ui.TableColumn { title: "Leftovers", width: :fit, align: :right },
  ui.TableColumn { title: " To buy", width: :fit },
]

// The table is wide, so the sheets are drawn beside it only on a large screen.
fn materials_table_width(columns: Size) -> Size {
  if columns < 120 { columns } else { 80 }
}

fn materials_table(edit app: App) {
  ui.panel("Materials: the stock that's used, and what to buy", height: :fill, () => {
    materials = app.plan().job.materials()
    if materials.is_empty() {
      return ui.text("Press 1 or 2 to add parts and stock, each with its material.")
    }

    selected = ui.table_list(
      "materials",
      material_columns,
      materials.size,
      app.selected_material,
      takes_focus: false,
      (row, column) => {
        ui.label(material_cell(app, materials[row], column), align: material_columns[column].align)
      },
    )
    app.selected_material = selected
  })
}

fn material_cell(app: App, material: Str, column: Size) -> Text {
  job = app.plan().job
  match column {
    0 => material_title(material)
    1 => "{job.only(material).panel_count()}"
    2 => "{unplaced_count(app, material)}"
    3 => "{app.plan().stock_used_of(material).sheets}"
    4 => "{app.plan().stock_used_of(material).leftovers}"
    else => {
      purchase = purchase_of(app, material) else return ""
      " {purchase.count.with_noun("sheet", "sheets")}, {purchase.size(job)}"
    }
  }
}

fn unplaced_count(app: App, material: Str) -> Int {
  parts = app.plan().job.parts
  app.shortfalls().sum(shortfall => {
    if parts[shortfall.part].material == material { shortfall.panels.size } else { 0 }
  })
}

fn purchase_of(app: App, material: Str) -> Purchase? {
  app.purchases().first_where(purchase => purchase.material(app.plan().job) == material)
}

fn draw_material(edit frame: Frame, app: App) {
  plan = app.plan()
  material = plan.job.materials().get(app.selected_material) else return
  focus = plan.sheets.find_where(sheet => sheet.id.material(plan.job) == material) else 0
  draw_sheets(edit frame, app, sheet_bounds(plan), focus, index => {
    drawing.planned_sheet(plan, index, _ => :plain)
  })
}

fn describe_material(app: App) -> Text {
  job = app.plan().job
  material = job.materials().get(app.selected_material) else return ""
  if purchase_of(app, material) is some(purchase) { return purchase.message(job) }
  advice = if unplaced_count(app, material) == 0 { "nothing to buy" } else { "no sheet to suggest" }
  "{material_title(material)}: {advice}."
}

fn materials_keys(edit app: App) {
  if ui.is_pressed(:char('e')) or ui.is_pressed(:enter) { app.rename_material() }
}
