// The stock table: what's on hand, and what there will be after the job.
part of view

const stock_columns = [
  ui.TableColumn { title: "Stock" },
  ui.TableColumn { title: "Length × width", width: :fit },
  ui.TableColumn { title: "Have", width: :fit, align: :right },
  ui.TableColumn { title: "Left", width: :fit, align: :right },
]

fn stock_table(edit app: App) {
  ui.panel("Stock, before and after this job", height: :fill, () => {
    plan = app.plan()
    if plan.job.stock.is_empty() {
      return ui.text("Press a to add the sheets and leftovers that you have.")
    }

    offcuts = inventory.offcuts(plan)
    selected = ui.table_list(
      "stock",
      stock_columns,
      inventory.row_count(plan),
      app.selected_stock,
      takes_focus: false,
      (index, column) => {
        row = inventory.row_at(plan, offcuts, index) else panic("the table has it")
        stock_cell(plan, row, index, column)
      },
    )
    selected_row = inventory.row_at(plan, offcuts, selected) else panic("the table has it")
    selected_material_label(app, selected_row.stock().material)
    app.selected_stock = selected
  })
}

fn stock_cell(plan: Plan, row: StockRow, index: Size, column: Size) {
  (stock, is_on_hand) = (row.stock(), row is :on_hand(_))
  text = match column {
    0 => stock.name
    1 => plan.job.settings.unit.show_size(stock.length, stock.width)
    2 => if is_on_hand { "{stock.count}" } else { "" }
    else => if is_on_hand { "{inventory.unused_count(plan, index)}" } else { "+1" }
  }

  ui.label(
    text,
    style: Style { color: if is_on_hand { :usual } else { :green } },
    align: stock_columns[column].align,
  )
}

fn draw_stock(edit frame: Frame, app: App) {
  plan = app.plan()
  offcut: Offcut? = if app.selected_stock_row() is some(:offcut(found)) { found } else { none }
  focus =
    offcut?.sheet else plan.sheets.find_where(sheet => sheet.id.stock == app.selected_stock) else 0
  draw_sheets(edit frame, app, sheet_bounds(plan), focus, index => {
    var picture = drawing.planned_sheet(plan, index, _ => :plain)
    for edit block in picture.blocks {
      if index == focus and offcut?.rect == block.rect { block.style.reverse = true }
    }

    picture
  })
}

fn describe_stock(app: App) -> Text {
  plan = app.plan()
  row = app.selected_stock_row() else return ""
  match row {
    :on_hand(stock) => {
      used = stock.count - inventory.unused_count(plan, app.selected_stock)
      "{stock.name} ({stock.kind.name}): this job uses {used} of {stock.count}."
    }
    :offcut(offcut) => "An offcut from {plan.sheets[offcut.sheet].id.title(plan.job)}. Saving adds it to the stock that's left."
  }
}

fn stock_keys(edit app: App) {
  if ui.is_pressed(:char('a')) { app.add_stock() }
  if ui.is_pressed(:char('e')) or ui.is_pressed(:enter) { app.edit_stock() }
  if ui.is_pressed(:char('d')) { app.remove_stock() }
}
