// What the screen shows, and what each key does.
//
// All of this runs again after every key, so it changes the state only inside a handler.
part moving_view, parts_view

import extra/term_ui as ui
import extra/tui { Frame, Key, Run, Style }
import ./app { App, Move }
import ./drawing { Picture }
import ./gallery
import ./geometry { Axis, Rect }
import ./job { Job, part_letter }
import ./layout
import ./plan { Plan }
import ./summary

const muted = Style { dim: true }
const bold = Style { bold: true }
const alarming = Style { color: :red, bold: true }

pub fn show(edit app: App) {
  ui.intercept_keys(_ => {
    app.notice = none
    false
  })

  // These come first, so that a table doesn't take the arrows from a panel that's being moved.
  match app.mode {
    :moving(_) => moving_keys(edit app)
    :browsing => {
      parts_keys(edit app)
      common_keys(edit app)
    }
  }

  ui.with_size((columns, _) => ui.row(height: :fill, () => {
    ui.column(width: :fixed((columns * 3 / 8).clamp(42, 60)), () => {
      parts_table(edit app)
      unplaced_parts(app)
    })

    ui.column(width: :fill, () => {
      ui.label(" {summary.one_line(app.plan())}", style: bold)
      ui.canvas((edit frame) => {
        if app.mode is :moving(move) {
          draw_move(edit frame, app, move)
        } else {
          draw_parts(edit frame, app)
        }
      })
    })
  }))

  status_line(app)
  if app.mode is :moving(_) { return moving_hints(app) }
  hints(parts_hints)
  hints("r repack|u undo|z zoom|q quit")
}

// A row of keys and what they do, written as "a add|d delete".
fn hints(text: Str) {
  var runs = List<Run>()
  for hint in text.split('|') {
    (key, action) = hint.cut(' ')
    runs.push(Run { text: key, style: Style { color: :cyan, bold: true } })
    runs.push(Run { text: " {action else ""}  " })
  }

  tui.trim_row_end(edit runs)
  ui.styled_text(runs, wraps: false)
}

fn common_keys(edit app: App) {
  if ui.is_pressed(:char('r')) { app.repack() }
  if ui.is_pressed(:char('u')) { app.undo() }
  if ui.is_pressed(:char('U')) { app.redo() }
  if ui.is_pressed(:char('z')) { app.is_zoomed = not app.is_zoomed }
  if ui.is_pressed(:char('q')) { ui.quit() }
}

fn status_line(app: App) {
  if app.notice is some(notice) {
    return ui.text(
      notice.text,
      style: if notice.is_warning { alarming } else { Style { color: :green } },
    )
  }

  if app.mode is :moving(move) {
    describe_move(app, move)
  } else {
    ui.label(describe_selection(app))
  }
}

// The selected part comes first, so that its reason can be read however long the list is.
fn unplaced_parts(app: App) {
  if app.shortfalls().is_empty() { return }
  count = app.shortfalls().sum(shortfall => shortfall.panels.size)
  in_order = app.shortfalls().sorted_by(shortfall => shortfall.part != app.selected.part)
  ui.panel(
    "Not placed: {count.with_noun("panel", "panels")}",
    height: :at_most(10),
    border_style: alarming,
    () => {
      for shortfall in in_order.first_items(10) {
        name = app.plan().job.parts[shortfall.part].name
        ui.styled_text([
          Run {
            text: "{part_letter(shortfall.part)} {name} ×{shortfall.panels.size}: ",
            style: alarming,
          },
          Run { text: shortfall.reason.message() },
        ])
      }
    },
  )
}

// Draws all of the sheets, or only the one at `focus` if the view is zoomed.
fn draw_sheets(
  edit frame: Frame,
  app: App,
  sheets: [Rect],
  focus: Size,
  picture_of: fn(Size) -> Picture,
) {
  if sheets.is_empty() { return frame.put(1, 1, "Nothing is on a sheet yet.", muted) }
  if not app.is_zoomed { return gallery.draw(edit frame, sheets, focus, picture_of) }
  gallery.draw(edit frame, sheets[focus..focus + 1], 0, _ => picture_of(focus))
  frame.put(11, frame.rows - 1, "sheet {focus + 1} of {sheets.size}, z for all", muted)
}

fn sheet_bounds(plan: Plan) -> List<Rect> { plan.sawings.map(sawing => sawing.sheet) }
