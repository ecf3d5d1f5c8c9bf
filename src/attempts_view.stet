// The table that compares attempts.
part of view

const attempt_columns = [
  ui.TableColumn { title: "", width: :fit },
  ui.TableColumn { title: "Sheets", width: :fit },
  ui.TableColumn { title: "Short", width: :fit },
  ui.TableColumn { title: "Waste", width: :fit },
  ui.TableColumn { title: "Largest offcut" },
]

fn attempts_table(edit app: App) {
  ui.panel("Attempts: ▶ in use, ★ best", height: :fill, () => {
    attempts = app.attempts()
    best = attempts.map(attempt => attempt.score).min()
    app.selected_attempt = ui.table_list(
      "attempts",
      attempt_columns,
      attempts.size,
      app.selected_attempt,
      takes_focus: false,
      (row, column) => {
        attempt = attempts[row]
        marks = "{if attempt.plan.value == app.plan() { "▶" } else { " " }}{if attempt.score == best { "★" } else { " " }}"
        ui.label(if column == 0 { "{marks}{row + 1}" } else { attempt_cell(attempt.value, column) })
      },
    )
  })
}

fn attempt_cell(attempt: Attempt, column: Size) -> Text {
  plan = attempt.plan.value
  match column {
    1 => {
      used = attempt.score.cost.stock
      if used.leftovers == 0 { "{used.sheets}" } else { "{used.sheets} + {used.leftovers}" }
    }
    2 => "{attempt.unplaced_count()}"
    3 => "{summary.waste_percent(plan)}%"
    else => {
      largest = plan.all_offcuts().max_by(offcut => offcut.area()) else return "none"
      plan.job.settings.unit.show_size(largest.length(), largest.width())
    }
  }
}

fn draw_attempt(edit frame: Frame, app: App) {
  plan = app.shown().plan
  focus = app.attempt_sheet.floor_mod(max(plan.sheets.size, 1))
  draw_sheets(
    edit frame,
    app,
    sheet_bounds(plan.value),
    focus,
    index => drawing.planned_sheet(plan.value, index, _ => :plain),
  )
}

fn describe_attempt(app: App) -> Text {
  plan = app.shown().plan
  cuts = plan.sawings.sum(sawing => sawing.cuts.size).with_noun("cut", "cuts")
  pins = plan.sheets.sum(sheet => sheet.pins().size).with_noun("pin", "pins")
  "Attempt {app.selected_attempt + 1}: {summary.one_line(plan.value)}, {cuts}, {pins}"
}

fn attempts_keys(edit app: App) {
  if ui.is_pressed(:enter) { app.use_attempt() }
  if ui.is_pressed(:char('d')) { app.remove_attempt() }
  if ui.is_pressed(:char('[')) { app.attempt_sheet -= 1 }
  if ui.is_pressed(:char(']')) { app.attempt_sheet += 1 }
}
