// The screen and the keys while a panel is being carried.
part of view

// The panel's old place, and the panels that would make way, are faded.
fn draw_move(edit frame: Frame, app: App, move: Move) {
  plan = app.plan()
  var sheets = plan.sheets.map(sheet => sheet.id)
  sheets.push_unique(move.carry.sheet)
  layout.sort_by_material(plan.job, edit sheets, id => id)
  focus = sheets.find(move.carry.sheet) else panic("it was just added")
  draw_sheets(edit frame, app, sheets.map(id => id.rect(plan.job)), focus, index => {
    var picture = if plan.sheets.find_where(sheet => sheet.id == sheets[index]) is some(used) {
      drawing.planned_sheet(plan, used, placement => {
        makes_way = move.outlook is :fits(moved) and moved.has(placement.panel)
        if makes_way or placement.panel == app.selected { :faded } else { :plain }
      })
    } else {
      drawing.bare_sheet(plan.job, sheets[index])
    }

    if index == focus {
      picture.add_panel(
        plan.job,
        move.carry.placement,
        if move.outlook is :fits(_) { :carried } else { :refused },
      )
    }

    picture
  })
}

fn move_heading(app: App, move: Move, name_columns: Size) -> Text {
  place = describe_place(app.plan().job, move.carry.sheet, move.carry.placement, name_columns)
  "Moving {app.selected.label()}: {place}"
}

fn describe_move(app: App, move: Move) {
  ui.with_size(height: :fixed(1), (columns, _) => {
    spare_columns = columns - tui.display_width(move_heading(app, move, 0))
    ui.label(move_heading(app, move, max(spare_columns, drawing.least_name_columns)), style: bold)
  })

  if app.notice is some(notice) { return show_notice(notice) }
  match move.outlook {
    :fits([]) => ui.label("It fits here.", style: Style { color: :green })
    :fits(moved) =>
      ui.label("{layout.labels(moved)} would make way.", style: Style { color: :yellow })
    :refused(reason) => ui.label(reason.message(), style: alarming)
  }
}

// The capitals are for terminals that don't report Shift with an arrow.
table Direction | key: Key | capital: Char | axis: Axis | is_forward: Bool {
  left          | :left    | 'H'           | :x         | false
  down          | :down    | 'J'           | :y         | true
  up            | :up      | 'K'           | :y         | false
  right         | :right   | 'L'           | :x         | true
}

fn moving_keys(edit app: App) {
  for direction in Direction.all {
    if ui.is_pressed(direction.key) { app.slide(direction.axis, direction.is_forward, false) }
    if ui.is_pressed(direction.key, mods: :shift) or ui.is_pressed(:char(direction.capital)) {
      app.slide(direction.axis, direction.is_forward, true)
    }
  }

  if ui.is_pressed(:char('+')) or ui.is_pressed(:char('=')) { app.change_step(1) }
  if ui.is_pressed(:char('-')) { app.change_step(-1) }
  if ui.is_pressed(:char('[')) { app.carry_to_next_sheet(false) }
  if ui.is_pressed(:char(']')) { app.carry_to_next_sheet(true) }
  if ui.is_pressed(:char('t')) { app.turn() }
  if ui.is_pressed(:char('z')) { app.is_zoomed = not app.is_zoomed }
  if ui.is_pressed(:enter) or ui.is_pressed(:char('m')) { app.put_down(false) }
  if ui.is_pressed(:char('p')) { app.put_down(true) }
  if ui.is_pressed(:escape) { app.cancel() }
}

fn moving_hints(app: App) {
  unit = app.plan().job.settings.unit
  step = "{unit.show(app.step())}{unit.symbol}"
  hints("←↓↑→ {step}|+- step|HJKL slide|[] sheet|t turn|Enter drop|p pin|Esc back")
}
