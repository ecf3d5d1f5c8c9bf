// Stepping through the cuts in order.
part of view

const cut_columns = [
  ui.TableColumn { title: "Cut", width: :fit, align: :right },
  ui.TableColumn { title: "", width: :fixed(8) },
  ui.TableColumn { title: "At" },
]

fn selected_step(app: App) -> Step? { all_steps(app.plan()).get(app.selected_cut) }

fn cuts_table(edit app: App) {
  steps = all_steps(app.plan())
  title = if steps.is_empty() { "Cuts" } else { "Step {app.selected_cut + 1} of {steps.size}" }
  ui.panel(title, height: :fill, () => {
    if steps.is_empty() { return ui.text("There's nothing to cut yet.") }
    plan = app.plan()
    selected = ui.table_list(
      "cuts",
      cut_columns,
      steps.size,
      app.selected_cut,
      takes_focus: false,
      (row, column) => {
        step = steps[row]
        style = if row < app.selected_cut { muted } else if step.cut == 0 { bold } else { Style {} }
        text = match column {
          0 => "{step.sheet + 1}.{step.cut + 1}"
          1 => step.instruction(plan).verb
          else => step.instruction(plan).measure
        }

        ui.label(text, style: style, align: cut_columns[column].align)
      },
    )
    app.selected_cut = selected
  })
}

// Only the piece in hand has its colors.
fn draw_cut(edit frame: Frame, app: App) {
  plan = app.plan()
  step = selected_step(app) else return draw_parts(edit frame, app)
  sawing = plan.sawings[step.sheet]
  cut = sawing.cuts[step.cut]
  sides_so_far =
    Set.of(sawing.cuts[..step.cut].flat_map(done => [done.near_side(), done.far_side(sawing.kerf)]))
  var picture = drawing.planned_sheet(plan, step.sheet, placement => {
    rect = placement.rect(plan.job)
    if cut.board.contains(rect) { :plain } else if sides_so_far.has(rect) { :freed } else { :faded }
  })

  picture.blade = cut
  draw_one_sheet(edit frame, app, picture, "sheet {step.sheet + 1} of {plan.sheets.size}")
}

fn describe_cut(app: App) -> Text {
  (selected_step(app) else return "").instruction(app.plan()).sentence()
}

fn cuts_keys(edit app: App) {
  if ui.is_pressed(:right) or ui.is_pressed(:char(' ')) or ui.is_pressed(:enter) { app.step_cut(1) }
  if ui.is_pressed(:left) { app.step_cut(-1) }
  if ui.is_pressed(:char('[')) { app.step_cut_sheet(false) }
  if ui.is_pressed(:char(']')) { app.step_cut_sheet(true) }
}
